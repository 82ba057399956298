// Finds where a plow drove without being known to plow, and looks those places up by road and time.
import ./passes { arrival }
import ./reports { GapLimits, Link, Report, link }
import ./storm { Storm }
import ./units { Block, Period, Second, Span }

// Two reports that show a plow moving along a lane, but don't count as plowing. `link` says why.
pub data Miss { first: Report, last: Report, link: Link }

pub fn Miss.span(self) -> Span {
  Span { low: min(@first.milepost, @last.milepost), high: max(@first.milepost, @last.milepost) }
}

// When the truck left a span that it drove on, or sent its second report if that's from inside it.
// It's taken to keep a steady speed, which across a gap is only a guess.
pub fn Miss.leaves(self, span: Span) -> Second {
  exit = match @first.lane.direction {
    :rising => min(span.high, @last.milepost)
    :falling => max(span.low, @last.milepost)
  }

  arrival(@first, @last, exit)
}

// The road that a miss drove, from its first second through its last.
fn Miss.block(self) -> Block {
  Block { span: @span(), period: Period { start: @first.time.second, end: @last.time.second + 1 } }
}

// A miss that's all outside the storm's hours would be off the chart, and can feed no patch.
pub fn find_misses(storm: Storm, log: [Report], limits: GapLimits) -> List<Miss> {
  var misses = List<Miss>()
  for i in 1..log.size {
    (first, last) = (log[i - 1], log[i])
    kind = link(first, last, limits)
    if kind is :blade_up | :blade_moved | :too_far_apart and storm.overlaps(first.time, last.time) {
      misses.push(Miss { first, last, link: kind })
    }
  }

  misses
}

// Misses that are close in the log are mostly close in road and time, so a search can skip a batch.
const batch_size = 32

// One lane's misses, in the log's order.
pub type Misses { pub readonly all: List<Miss>, batch_bounds: List<Block> }
  claim @all.size <= @batch_bounds.size * batch_size < @all.size + batch_size
  claim every i, miss in @all { encloses(@batch_bounds[i / batch_size], miss) }

spec fn encloses(bounds: Block, miss: Miss) -> Bool {
  bounds.span.low <= min(miss.first.milepost, miss.last.milepost)
    and max(miss.first.milepost, miss.last.milepost) <= bounds.span.high
    and bounds.period.start <= miss.first.time.second
    and miss.last.time.second < bounds.period.end
}

pub fn Misses.new(take all: List<Miss>) -> Misses {
  batch_bounds = all.chunks(batch_size).map(batch => bounds_of(batch))
  Misses { all, batch_bounds }
}

fn bounds_of(batch: [Miss]) -> Block {
  claim every miss in batch { encloses(result, miss) }

  var bounds = batch[0].block()
  for miss in batch { bounds = bounds.hull(miss.block()) }
  bounds
}

// Those that were on some of the block's road during some of its time, in the log's order.
pub fn Misses.overlapping(self, block: Block) -> List<Miss> {
  var found = List<Miss>()
  for index, bounds in @batch_bounds {
    if not bounds.overlaps(block) { continue }
    for miss in @all[index * batch_size..].first_items(batch_size) {
      if miss.block().overlaps(block) { found.push(miss) }
    }
  }

  found
}
