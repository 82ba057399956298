// Says why a patch or a spot stayed buried, using only what the reports show.
import ./history { LaneHistory, history_of }
import ./misses { Miss }
import ./overruns { Overrun }
import ./patches { Patch, middle_by_area }
import ./reports { Report }
import ./storm { Storm }
import ./units { Block, Period, Span, miles_text }

// Returns one or more sentences.
pub fn explain(storm: Storm, lanes: [LaneHistory], patch: Patch) -> List<Text> {
  history = history_of(lanes, patch.lane)

  // The deepest stretch is often a sliver where the plows turn, which says little about the rest.
  typical = middle_by_area(patch.overruns.sorted_by(overrun => overrun.block.period.seconds()))
  span = typical.block.span
  wait = wait_behind(typical, history)
  var sentences: List<Text> = [describe_wait(storm, span, wait)]

  // An overrun lasts to the end of its wait, so its peak is the wait's.
  worst = patch.worst
  if typical.peak_mm != worst.peak_mm {
    sentences.push("That stretch reached {typical.peak_mm} mm.")
    sentences.push("The {worst.peak_mm} mm was at {describe_span(worst.block.span)}.")
  }

  misses = misses_behind(storm, patch, history)
  raised =
    misses.filter(miss => miss.link is :blade_up | :blade_moved).map(miss => reported_up(miss))
  if longest_run(raised) is some(miss) {
    sentences.push("Plow {miss.first.plow} had its blade up {describe_miss(storm, miss)}.")
  }

  if longest_run(misses.filter(miss => miss.link == :too_far_apart)) is some(miss) {
    sentences.push(
      "Plow {miss.first.plow}'s reports are too far apart {describe_miss(storm, miss)}."
    )
  }

  // One pass the other way is just the first half of a round trip.
  count = times_plowed(history_of(lanes, patch.lane.reversed()), span, wait)
  if count > 1 {
    sentences.push("The other direction was plowed {count} times meanwhile.")
  }

  if typical.nearby is some(nearby) {
    stretch = history.stretches[nearby.stretch]
    clearing = stretch.clearings[nearby.clearing]
    sentences.push(
      "Plow {clearing.plow} cleared nearby {describe_span(stretch.span)} at {storm.clock(clearing.time)}."
    )
  }

  sentences
}

// The whole time that an overrun's snow was piling up.
fn wait_behind(overrun: Overrun, history: LaneHistory) -> Period {
  history.stretches[overrun.stretch].wait_behind(overrun.block.period)
}

// How often all of `span` was cleared. That may take two passes, if a plow stopped partway along
// it.
fn times_plowed(history: LaneHistory, span: Span, period: Period) -> Int {
  first = history.stretches.partition_point(stretch => stretch.span.high <= span.low)
  end = history.stretches.partition_point(stretch => stretch.span.low < span.high)
  counts = history.stretches[first..end].map(
    stretch => stretch.clearings.count(clearing => period.has(clearing.time))
  )
  counts.min() else panic("both lanes cover the same road")
}

// The misses that left one of the patch's stretches during its wait, when it needed plowing.
fn misses_behind(storm: Storm, patch: Patch, history: LaneHistory) -> List<Miss> {
  var bounds = patch.bounds
  for overrun in patch.overruns {
    bounds = bounds.hull(Block { ..overrun.block, period: wait_behind(overrun, history) })
  }

  by_stretch = patch.overruns.chunks_by(overrun => overrun.stretch)
  history.misses.overlapping(bounds).filter(miss => {
    span = miss.span()
    first = by_stretch.partition_point(overruns => overruns[0].block.span.high <= span.low)
    end = by_stretch.partition_point(overruns => overruns[0].block.span.low < span.high)
    by_stretch[first..end].any(overruns => feeds(storm, history, miss, overruns))
  })
}

// The overruns have to be in order of time, and all on one stretch that the miss drove on.
fn feeds(storm: Storm, history: LaneHistory, miss: Miss, overruns: [Overrun]) -> Bool {
  stretch = history.stretches[overruns[0].stretch]
  left = miss.leaves(stretch.span)
  next = overruns.partition_point(overrun => overrun.block.period.end <= left)
  overruns.get(next) is some(overrun)
    and wait_behind(overrun, history).has(left)
    and stretch.needs_plowing(storm.snowfall_on(stretch), left)
}

// Leaves out an end whose report says down, so that a driver is blamed only for what was reported.
fn reported_up(miss: Miss) -> Miss {
  claim if miss.first.blade == :up or miss.last.blade == :up {
    result.first.blade == :up and result.last.blade == :up
  }

  if miss.first.blade == :down { return Miss { ..miss, first: miss.last } }
  if miss.last.blade == :down { return Miss { ..miss, last: miss.first } }
  miss
}

// Joins the misses that follow on from each other, and returns the longest by distance.
fn longest_run(misses: [Miss]) -> Miss? {
  var runs = List<Miss>()
  for miss in misses {
    if runs.last()?.last == miss.first {
      runs[runs.size - 1].last = miss.last
    } else {
      runs.push(miss)
    }
  }

  runs.max_by(run => run.first.distance_to(run.last.milepost))
}

// It names both ends of the wait, since a plow may have come before the storm or after it.
fn describe_wait(storm: Storm, span: Span, wait: Period) -> Text {
  when = match (wait.start > 0, wait.end < storm.end()) {
    (true, true) => "from {storm.clock(wait.start)} to {storm.clock(wait.end)}"
    (true, false) => "from {storm.clock(wait.start)} to the storm's end"
    (false, true) => "from the storm's start to {storm.clock(wait.end)}"
    (false, false) => "during the storm"
  }

  "No known pass at {describe_span(span)} {when}."
}

fn describe_span(span: Span) -> Text { "mile {miles_text(span.low)}-{miles_text(span.high)}" }

fn describe_miss(storm: Storm, miss: Miss) -> Text {
  if miss.first == miss.last { return "at {describe_report(storm, miss.first)}" }
  "between {describe_report(storm, miss.first)} and {describe_report(storm, miss.last)}"
}

fn describe_report(storm: Storm, report: Report) -> Text {
  "mile {miles_text(report.milepost)} ({storm.clock(report.time.second)})"
}
