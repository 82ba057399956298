// Reconstructs when every stretch of every lane was cleared.
import ./passes { Pass, find_passes, in_travel_order }
import ./reports { GapLimits, Link, Report, link }
import ./storm { Storm }
import ./stretch { Stretch }
import ./units { Direction, Lane, Milepost, Span, per_mile }

// A plow takes about 12 seconds over this, so one time of clearing is right for all of it.
const longest_stretch = per_mile / 10

// Two reports that show a plow moving along a lane, but don't count as plowing. `link` says why.
pub data Miss { first: Report, last: Report, link: Link }

pub fn Miss.span(self) -> Span {
  Span { low: min(@first.milepost, @last.milepost), high: max(@first.milepost, @last.milepost) }
}

// The stretches are in order of milepost.
pub data LaneHistory {
  lane: Lane,
  passes: List<Pass>,
  misses: List<Miss>,
  stretches: List<Stretch>,
}

// Returns each route's two lanes in turn.
pub fn reconstruct(storm: Storm, limits: GapLimits) -> List<LaneHistory> {
  log = in_travel_order(storm.reports)
  all_passes = find_passes(log, limits)
  all_misses = find_misses(log, limits)
  var lanes = List<LaneHistory>()
  for index, route in storm.routes {
    for direction in Direction.all {
      lane = Lane { route: index, direction }
      passes = all_passes.filter(pass => pass.start().lane == lane)
      misses = all_misses.filter(miss => miss.first.lane == lane)
      ends = passes.flat_map(pass => [pass.start().milepost, pass.finish().milepost]).sorted()
      spans = route.sections.flat_map(section => cut(section.span, ends))
      stretches = spans.map(span => Stretch(lane, span, passes))
      lanes.push(LaneHistory { lane, passes, misses, stretches })
    }
  }

  lanes
}

pub fn history_of(lanes: [LaneHistory], lane: Lane) -> read LaneHistory {
  lanes.first_where(history => history.lane == lane) else panic("every lane has a history")
}

fn find_misses(log: [Report], limits: GapLimits) -> List<Miss> {
  var misses = List<Miss>()
  for i in 1..log.size {
    kind = link(log[i - 1], log[i], limits)
    if kind is :blade_up | :too_far_apart {
      misses.push(Miss { first: log[i - 1], last: log[i], link: kind })
    }
  }

  misses
}

// Cuts the road at each tenth of a mile, and wherever a pass began or ended. So a pass covers
// all of a stretch or none of it, and is never rounded to more or less than it was.
fn cut(road: Span, pass_ends: [Milepost]) -> List<Span> {
  require pass_ends.is_sorted()
  claim result.size > 0 and result[0].low == road.low and result[result.size - 1].high == road.high
  claim every i in 1..result.size { result[i - 1].high == result[i].low }
  claim every span in result {
    every end in pass_ends { not (span.low < end < span.high) }
  }

  var spans = List<Span>(), low = road.low
  while low < road.high {
    var high: Milepost = min((low + 1).round_up(longest_stretch), road.high)
    next = pass_ends.partition_point(end => end <= low)
    if pass_ends.get(next) is some(end) { high = min(high, end) }
    spans.push(Span { low, high })
    low = high
  }

  spans
}
