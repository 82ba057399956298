// Joins reports into passes, and finds when a pass cleared a piece of road.
import ./order { comes_before, has_no_repeats, is_in_travel_order }
import ./reports { GapLimits, Report, instant, link, shows_plowing }
import ./units { Lane, Milepost, Second, Span, nanos_per_second }

// An unbroken run of plowing. Only this module can make one, so every pass obeys its limits.
pub type Pass { pub readonly reports: List<Report>, pub readonly limits: GapLimits }
  claim @reports.size >= 2
  claim every report in @reports { report.lane == @reports[0].lane }
  claim every report in @reports { report.plow == @reports[0].plow }
  claim every i in 1..@reports.size { shows_plowing(@reports[i - 1], @reports[i], @limits) }

// Whether `run` is in `log` with nothing left out of it, such as a report of a raised blade.
pub spec fn is_run_of(run: [Report], log: [Report]) -> Bool {
  any first in 0..=log.size - run.size { log[first..first + run.size] == run }
}

pub spec fn has_both(passes: [Pass], first: Report, second: Report) -> Bool {
  any pass in passes { pass.reports.has(first) and pass.reports.has(second) }
}

// Whether the plow sent no other report between any two that `pass` joins.
pub spec fn Pass.skips_none_of(self, reports: [Report]) -> Bool {
  every i in 1..@reports.size {
    every other in reports {
      not (comes_before(@reports[i - 1], other) and comes_before(other, @reports[i]))
    }
  }
}

// Whether all else that the plow sent came before `first` or after `second`.
pub spec fn are_in_a_row(first: Report, second: Report, reports: [Report]) -> Bool {
  every other in reports {
    if other.plow == first.plow and other != first and other != second {
      comes_before(other, first) or comes_before(second, other)
    }
  }
}

// Whether `pass` is made of these reports, within these limits. They may be in any order.
pub spec fn Pass.is_shown_by(self, reports: [Report], limits: GapLimits) -> Bool {
  @limits == limits and @reports.all(report => reports.has(report)) and @skips_none_of(reports)
}

// Whether two reports are neither both before the storm's hours, nor both after them.
pub spec fn reach_storm(first: Report, last: Report, storm_end: Int) -> Bool {
  instant(last) >= 0 and instant(first) <= storm_end * 1_000_000_000
}

// Whether `passes` join every two reports in a row that show plowing in this lane during the storm.
pub spec fn has_all_plowing(
  passes: [Pass],
  lane: Lane,
  reports: [Report],
  limits: GapLimits,
  storm_end: Int,
) -> Bool {
  every first in reports {
    every second in reports {
      if first.lane == lane
          and shows_plowing(first, second, limits)
          and reach_storm(first, second, storm_end)
          and are_in_a_row(first, second, reports) {
        has_both(passes, first, second)
      }
    }
  }
}

// Whether the plow sent these three reports in a row, and plowed all the way through them.
pub spec fn plows_through(
  first: Report,
  middle: Report,
  last: Report,
  reports: [Report],
  limits: GapLimits,
) -> Bool {
  shows_plowing(first, middle, limits)
    and shows_plowing(middle, last, limits)
    and are_in_a_row(first, middle, reports)
    and are_in_a_row(middle, last, reports)
}

// Whether `pass` doesn't end, or begin, at a report that the plow just plowed through.
pub spec fn Pass.is_whole(self, reports: [Report], limits: GapLimits) -> Bool {
  opaque
  every before in reports {
    every after in reports {
      not plows_through(before, @reports[0], after, reports, limits)
        and not plows_through(before, @reports[@reports.size - 1], after, reports, limits)
    }
  }
}

// Whether no plow is on two of these passes at once, as it would be if one were listed twice.
pub spec fn never_overlap(passes: [Pass]) -> Bool {
  every j in 0..passes.size {
    every i in 0..j {
      if passes[i].start().plow == passes[j].start().plow {
        instant(passes[i].finish()) <= instant(passes[j].start())
      }
    }
  }
}

pub fn find_passes(log: [Report], limits: GapLimits) -> List<Pass> {
  proved require is_in_travel_order(log), has_no_repeats(log)
  claim every pass in result { pass.limits == limits and is_run_of(pass.reports, log) }
  claim every pass in result { pass.skips_none_of(log) }
  claim never_overlap(result)
  claim every pass in result { pass.is_whole(log, limits) }

  // No plowing is left out.
  claim every i in 1..log.size {
    if shows_plowing(log[i - 1], log[i], limits) { has_both(result, log[i - 1], log[i]) }
  }

  var passes = List<Pass>(), first = 0
  for last in 0..log.size {
    invariant if 0 < first < log.size { not shows_plowing(log[first - 1], log[first], limits) }
    invariant every i in 1..min(first + 1, log.size) {
      if shows_plowing(log[i - 1], log[i], limits) { has_both(passes, log[i - 1], log[i]) }
    }

    invariant every pass in passes {
      every k in first..log.size {
        if log[k].plow == pass.start().plow { instant(pass.finish()) <= instant(log[k]) }
      }
    }

    if last + 1 < log.size and link(log[last], log[last + 1], limits) == :plowed { continue }
    if first < last {
      pass = Pass { reports: copy log[first..last + 1], limits }
      proof is_whole_between_breaks(pass, log, first, last, limits)
      passes.push(pass)
    }

    first = last + 1
  }

  passes
}

proof fn is_whole_between_breaks(
  pass: Pass,
  log: [Report],
  first: Int,
  last: Int,
  limits: GapLimits,
) {
  require is_in_travel_order(log), has_no_repeats(log), 0 <= first < last < log.size
  require pass.reports[0] == log[first], pass.reports[pass.reports.size - 1] == log[last]
  require first == 0 or not shows_plowing(log[first - 1], log[first], limits)
  require last + 1 == log.size or not shows_plowing(log[last], log[last + 1], limits)
  claim pass.is_whole(log, limits)

  // Nothing plows into the first report.
  prove every i in 0..log.size {
    not (shows_plowing(log[i], log[first], limits) and are_in_a_row(log[i], log[first], log))
  } by {
    // Only the report just before it could.
    are_neighbors(log, i, first, limits)
  }

  // Nothing plows on from the last.
  prove every i in 0..log.size {
    not (shows_plowing(log[last], log[i], limits) and are_in_a_row(log[last], log[i], log))
  } by {
    // Only the report just after it could.
    are_neighbors(log, last, i, limits)
  }
}

// With no repeat to come between them, two reports in a row are side by side in the log.
proof fn are_neighbors(log: [Report], i: Int, j: Int, limits: GapLimits) {
  require is_in_travel_order(log), has_no_repeats(log), 0 <= i < log.size, 0 <= j < log.size
  claim if shows_plowing(log[i], log[j], limits) and are_in_a_row(log[i], log[j], log) {
    i < j and log[i + 1] == log[j] and log[j - 1] == log[i]
  }
}

// What `find_passes` claims of a log holds of the rows that it came from.
pub proof fn order_and_repeats_dont_matter(
  passes: [Pass],
  log: [Report],
  rows: [Report],
  limits: GapLimits,
  storm_end: Int,
) {
  require is_in_travel_order(log), has_no_repeats(log)
  require every row in rows { log.has(row) }
  require every report in log { rows.has(report) }
  require every pass in passes { pass.is_whole(log, limits) }
  require every i in 1..log.size {
    if shows_plowing(log[i - 1], log[i], limits) { has_both(passes, log[i - 1], log[i]) }
  }

  claim every pass in passes { pass.is_whole(rows, limits) }
  claim every lane: Lane { has_all_plowing(passes, lane, rows, limits, storm_end) }

  prove every pass in passes { pass.is_whole(rows, limits) } by {
    unfold pass.is_whole(log, limits)
  }
}

pub fn Pass.start(self) -> read Report {
  claim @reports.has(result) and @reports.all(report => instant(result) <= instant(report))

  @reports[0]
}

pub fn Pass.finish(self) -> read Report {
  claim @reports.has(result) and @reports.all(report => instant(report) <= instant(result))

  @reports[@reports.size - 1]
}

// Whether the plow drove all of `span`, in this lane.
pub spec fn Pass.traveled(self, lane: Lane, span: Span) -> Bool {
  from = @reports[0].milepost
  to = @reports[@reports.size - 1].milepost
  @reports[0].lane == lane and match lane.direction {
    :rising => from <= span.low and span.high <= to
    :falling => to <= span.low and span.high <= from
  }
}

// Returns when the plow left `span`, or none unless it plowed all of it.
pub fn Pass.clears(self, lane: Lane, span: Span) -> Second? {
  claim (result is not none) == @traveled(lane, span)
  claim every time: Second {
    (result == time) == (@traveled(lane, span) and @reaches(far_end(span, lane), time))
  }

  (entry, exit) = match lane.direction {
    :rising => (span.low, span.high)
    :falling => (span.high, span.low)
  }

  if @start().lane != lane { return none }
  if @start().distance_to(entry) < 0 or @finish().distance_to(exit) > 0 { return none }
  next = @reports.partition_point(report => report.distance_to(exit) > 0)
  time = arrival(@reports[next - 1], @reports[next], exit)
  prove every other: Second {
    if @reaches(exit, other) { other == time }
  } by {
    reaches_once(self, exit, time, other)
  }

  time
}

proof fn never_turns_back(pass: Pass, i: Int, j: Int) {
  require 0 <= i <= j < pass.reports.size
  claim pass.reports[i].distance_to(pass.reports[j].milepost) >= 0
}

proof fn arrives_once(before: Report, after: Report, milepost: Int, one: Int, other: Int) {
  require arrives(before, after, milepost, one), arrives(before, after, milepost, other)
  claim one == other
}

proof fn reaches_once(pass: Pass, milepost: Int, one: Int, other: Int) {
  require pass.reaches(milepost, one), pass.reaches(milepost, other)
  claim one == other

  spec log = pass.reports
  prove every i in 1..log.size {
    every j in 1..log.size {
      if arrives(log[i - 1], log[i], milepost, one)
          and arrives(log[j - 1], log[j], milepost, other) {
        one == other
      }
    }
  } by {
    if i < j { never_turns_back(pass, i, j - 1) }
    if j < i { never_turns_back(pass, j, i - 1) }
    if i == j { arrives_once(log[i - 1], log[i], milepost, one, other) }
  }
}

pub spec fn far_end(span: Span, lane: Lane) -> Int {
  if lane.direction == :rising { span.high } else { span.low }
}

// Whether a plow that drove steadily between two reports got to `milepost` by `time`, and wasn't
// there a second earlier.
pub spec fn arrives(before: Report, after: Report, milepost: Int, time: Int) -> Bool {
  leg = (after.milepost - before.milepost).abs()
  part = (milepost - before.milepost).abs()
  nanos = instant(after) - instant(before)
  until = time * 1_000_000_000 - instant(before)
  (before.milepost < milepost <= after.milepost or after.milepost <= milepost < before.milepost)
    and (until - 1_000_000_000) * leg < part * nanos <= until * leg
}

pub spec fn Pass.reaches(self, milepost: Int, time: Int) -> Bool {
  any i in 1..@reports.size { arrives(@reports[i - 1], @reports[i], milepost, time) }
}

// When a plow at a steady speed reached `milepost`. It's rounded up, so it's never early.
pub fn arrival(before: Report, after: Report, milepost: Milepost) -> Second {
  require before.time <= after.time
  require 0 < before.distance_to(milepost) <= before.distance_to(after.milepost)
  claim arrives(before, after, milepost, result)

  (start, end) = (before.time.in_nanos(), after.time.in_nanos())
  (part, leg) = (before.distance_to(milepost), before.distance_to(after.milepost))
  time = (start * leg + (end - start) * part).div_round(leg * nanos_per_second, :ceiling)
  Int(time else never)
}
