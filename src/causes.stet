// Says why a patch stayed buried, using only what the reports show.
import ./history { LaneHistory, Miss, history_of }
import ./overruns { Overrun }
import ./patches { Patch, middle_by_area }
import ./reports { Link }
import ./storm { Storm }
import ./units { Period, Span, miles_text }

// Returns one or more sentences.
pub fn explain(storm: Storm, lanes: [LaneHistory], patch: Patch) -> List<Text> {
  history = history_of(lanes, patch.lane)

  // The deepest stretch is often a sliver where the plows turn, which says little about the rest.
  typical = middle_by_area(patch.overruns.sorted_by(overrun => overrun.block.period.seconds()))
  span = typical.block.span
  wait = wait_behind(typical, history)
  var sentences: List<Text> = [describe_wait(storm, span, wait)]

  misses = history.misses.filter(miss => would_have_helped(miss, patch, history))
  if longest_run(misses, :blade_up) is some(miss) {
    sentences.push("Plow {miss.first.plow} had its blade up {describe_miss(storm, miss)}.")
  }

  if longest_run(misses, :too_far_apart) is some(miss) {
    sentences.push(
      "Plow {miss.first.plow}'s reports are too far apart {describe_miss(storm, miss)}."
    )
  }

  // One pass the other way is just the first half of a round trip.
  other = history_of(lanes, patch.lane.reversed())
  count = other.passes.count(pass => pass.clears(other.lane, span) is some(time) and wait.has(time))
  if count > 1 {
    sentences.push("The other direction was plowed {count} times meanwhile.")
  }

  sentences
}

// The whole time that an overrun's snow was piling up.
fn wait_behind(overrun: Overrun, history: LaneHistory) -> Period {
  period = overrun.block.period
  start = history.stretches[overrun.stretch].last_clearing(period.start)?.time else 0
  Period { start, end: period.end }
}

fn would_have_helped(miss: Miss, patch: Patch, history: LaneHistory) -> Bool {
  span = miss.span()
  span.overlaps(patch.bounds.span) and patch.overruns.any(overrun => {
    span.overlaps(overrun.block.span)
      and miss.first.time < overrun.block.period.end
      and miss.last.time > wait_behind(overrun, history).start
  })
}

// Joins the misses of one kind that follow on from each other, and returns the longest by distance.
fn longest_run(misses: [Miss], link: Link) -> Miss? {
  var runs = List<Miss>()
  for miss in misses {
    if miss.link != link { continue }
    if runs.last()?.last == miss.first {
      runs[runs.size - 1].last = miss.last
    } else {
      runs.push(miss)
    }
  }

  runs.max_by(run => run.span().length())
}

fn describe_wait(storm: Storm, span: Span, wait: Period) -> Text {
  when = match (wait.start > 0, wait.end < storm.end()) {
    (true, true) => "from {storm.clock(wait.start)} to {storm.clock(wait.end)}"
    (true, false) => "after {storm.clock(wait.start)}"
    (false, true) => "until {storm.clock(wait.end)}"
    (false, false) => "during the storm"
  }

  "No known pass at mile {miles_text(span.low)}-{miles_text(span.high)} {when}."
}

fn describe_miss(storm: Storm, miss: Miss) -> Text {
  "between mile {miles_text(miss.first.milepost)} ({storm.clock(miss.first.time)})"
    + " and mile {miles_text(miss.last.milepost)} ({storm.clock(miss.last.time)})"
}
