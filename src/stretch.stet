// One short piece of one lane: when it was cleared, and how deep the snow on it was.
import ./passes { Pass, far_end }
import ./snowfall { Snowfall, lands_one_at_a_time, never_shrinks }
import ./units { Lane, Period, Second, Span }

// A truck this close behind a plow had no call to lower its blade.
const just_cleared_seconds = 15 * 60

pub data Clearing { time: Second, plow: Text }

pub type Stretch {
  pub readonly lane: Lane,
  pub readonly span: Span,
  pub readonly clearings: List<Clearing>,
}
  claim every i in 0..@clearings.size {
    every j in i..@clearings.size { @clearings[i].time <= @clearings[j].time }
  }

// Whether `clearing` names the plow of `pass`, and the second at which it had driven all of `span`.
pub spec fn is_made_by(clearing: Clearing, pass: Pass, lane: Lane, span: Span) -> Bool {
  pass.traveled(lane, span)
    and pass.reaches(far_end(span, lane), clearing.time)
    and clearing.plow == pass.reports[0].plow
}

// Whether each of `passes` that drove this stretch is listed exactly once, and nothing else is.
pub spec fn Stretch.is_cleared_by(self, passes: [Pass]) -> Bool {
  every clearing: Clearing {
    @clearings.count_of(clearing) == passes.count(pass => is_made_by(clearing, pass, @lane, @span))
  }
}

// Makes a stretch of each span.
pub fn stretches_of(lane: Lane, spans: [Span], passes: [Pass]) -> List<Stretch> {
  proved require every i in 1..spans.size { spans[i - 1].high <= spans[i].low }
  claim result.size == spans.size
  claim every i, stretch in result { stretch.lane == lane and stretch.span == spans[i] }
  claim every stretch in result { stretch.is_cleared_by(passes) }
  claim every stretch in result {
    stretch.clearings.size == passes.count(pass => pass.traveled(lane, stretch.span))
  }

  var cleared = List.filled(spans.size, List<Clearing>())
  for at, pass in passes {
    invariant every i in 0..spans.size { are_made_by(cleared[i], passes[..at], lane, spans[i]) }

    // A messy log has many short passes and many short stretches, so a pass visits only its own.
    (first, end) = spans_along(pass, spans)
    for next in first..end {
      invariant every i in 0..spans.size {
        are_made_by(cleared[i], passes[..if next <= i < end { at } else { at + 1 }], lane, spans[i])
      }

      if pass.clears(lane, spans[next]) is some(time) {
        clearing = Clearing { time, plow: pass.start().plow }
        proof adds_one(cleared[next], clearing, passes, at, lane, spans[next])
        cleared[next].push(clearing)
      } else {
        proof adds_nothing(cleared[next], passes, at, lane, spans[next])
      }
    }
  }

  var stretches = List<Stretch>()
  for at, span in spans {
    invariant every stretch in stretches {
      are_made_by(stretch.clearings, passes, lane, stretch.span)
    }

    var clearings = replace(edit cleared[at], [])
    clearings.sort_by(clearing => clearing.time)
    stretches.push(Stretch { lane, span, clearings })
  }

  stretches
}

// Whether `clearings` has one for each of `passes` that drove `span`, in any order, and no others.
spec fn are_made_by(clearings: [Clearing], passes: [Pass], lane: Lane, span: Span) -> Bool {
  opaque
  clearings.size == passes.count(pass => pass.traveled(lane, span)) and every clearing: Clearing {
    clearings.count_of(clearing) == passes.count(pass => is_made_by(clearing, pass, lane, span))
  }
}

proof fn adds_nothing(clearings: [Clearing], passes: [Pass], at: Int, lane: Lane, span: Span) {
  require 0 <= at < passes.size, not passes[at].traveled(lane, span)
  require are_made_by(clearings, passes[..at], lane, span)
  claim are_made_by(clearings, passes[..at + 1], lane, span)
}

proof fn adds_one(
  clearings: [Clearing],
  added: Clearing,
  passes: [Pass],
  at: Int,
  lane: Lane,
  span: Span,
) {
  require 0 <= at < passes.size
  require every other: Clearing {
    is_made_by(other, passes[at], lane, span) == (other == added)
  }

  require are_made_by(clearings, passes[..at], lane, span)
  claim are_made_by(clearings + [added], passes[..at + 1], lane, span)
}

// The positions of the spans between a pass's ends, as the first and the one after the last.
fn spans_along(pass: Pass, spans: [Span]) -> (Size, Size) {
  proved require every i in 1..spans.size { spans[i - 1].high <= spans[i].low }
  claim result.0 <= result.1 <= spans.size
  claim every i, span in spans {
    if pass.traveled(pass.reports[0].lane, span) { result.0 <= i < result.1 }
  }

  (from, to) = (pass.start().milepost, pass.finish().milepost)
  first = spans.partition_point(span => span.high <= min(from, to))
  (first, spans.partition_point(span => span.low < max(from, to)))
}

// The latest clearing up to `time`. Every road is bare at 0, when the storm begins.
pub spec fn last_bare(clearings: [Clearing], time: Int) -> Int {
  claim 0 <= result <= max(time, 0)
  claim result == 0 or any clearing in clearings { clearing.time == result }
  claim every clearing in clearings { not (result < clearing.time <= time) }

  last = clearings.last() else return 0
  others = last_bare(clearings[..clearings.size - 1], time)
  if last.time <= time { max(others, last.time) } else { others }
}

pub spec fn Stretch.snow_since_clearing(self, snowfall: Snowfall, time: Int) -> Int {
  snowfall.fallen(time) - snowfall.fallen(last_bare(@clearings, time))
}

// The latest clearing from the start of the storm up to `time`.
pub fn Stretch.last_clearing(self, time: Second) -> read Clearing? {
  claim (result?.time else 0) == last_bare(@clearings, time)

  done = @clearings.partition_point(clearing => clearing.time <= time)
  if done == 0 or @clearings[done - 1].time < 0 { return none }
  @clearings[done - 1]
}

// The whole time that the snow of `period` was piling up.
pub fn Stretch.wait_behind(self, period: Period) -> Period {
  claim every wait: Period {
    every storm_end: Int {
      if @ends_a_wait(period, storm_end)
          and @is_whole_wait(wait, storm_end)
          and wait.overlaps(period) {
        result == wait
      }
    }
  }

  Period { start: @last_clearing(period.start)?.time else 0, end: period.end }
}

// The depth in millimeters.
pub fn Stretch.depth_at(self, snowfall: Snowfall, time: Second) -> Int {
  require time >= 0
  claim result == @snow_since_clearing(snowfall, time)

  // A road never holds more snow than has fallen, and none goes away without a plow.
  claim 0 <= result <= snowfall.fallen(time)
  claim if @clearings.all(clearing => clearing.time > time) { result == snowfall.fallen(time) }

  since = @last_clearing(time)?.time else 0
  proof never_shrinks(snowfall, since, time)
  snowfall.total_by(time) - snowfall.total_by(since)
}

// Whether there was snow for a truck to clear, and no plow had only just been.
pub fn Stretch.needs_plowing(self, snowfall: Snowfall, time: Second) -> Bool {
  require time >= 0
  claim result
    == (@snow_since_clearing(snowfall, time) >= 1
      and @clearings.all(clearing => not (max(time - 900, 0) <= clearing.time <= time)))

  if @last_clearing(time) is some(last) and time - last.time <= just_cleared_seconds {
    return false
  }

  @depth_at(snowfall, time) > 0
}

// When the wait that began at clearing `index` ends: at the next one, or else with the storm.
pub spec fn Stretch.wait_end(self, index: Int, storm_end: Int) -> Int {
  if index + 1 < @clearings.size { min(@clearings[index + 1].time, storm_end) } else { storm_end }
}

// The snow that fell from clearing `index` until the next, which is what the next plow took away.
pub fn Stretch.snow_after(self, snowfall: Snowfall, index: Size) -> Int {
  require index < @clearings.size and 0 <= @clearings[index].time <= snowfall.end()
  spec end = @wait_end(index, snowfall.end())

  // It's the depth in the wait's last second, with any millimeter that landed as the plow came.
  claim result
    == if @clearings[index].time == end {
      0
    } else {
      @snow_since_clearing(snowfall, end - 1) + snowfall.fallen(end) - snowfall.fallen(end - 1)
    }

  claim if @clearings[index].time < end {
    0 <= result - @snow_since_clearing(snowfall, end - 1) <= 1
  }

  // If no plow came again, it's what was left on the road.
  claim if @clearings[index + 1..].all(later => later.time > snowfall.end()) {
    result == @snow_since_clearing(snowfall, snowfall.end())
  }

  until = @clearings.get(index + 1)?.time else snowfall.end()
  proof lands_one_at_a_time(snowfall, end)
  snowfall.total_by(until) - snowfall.total_by(@clearings[index].time)
}

// Cuts the storm at each clearing, into the periods that the stretch spent waiting for a plow.
pub fn Stretch.waits(self, storm_end: Second) -> List<Period> {
  claim every time in 0..storm_end {
    any wait in result { wait.has(time) }
  }

  claim every wait in result { @is_wait(wait) and wait.end <= storm_end }
  claim every wait in result { @is_whole_wait(wait, storm_end) }

  var waits = List<Period>(), start: Second = 0
  for at, clearing in @clearings {
    invariant start == 0
      or (0 < start < storm_end and any done in @clearings { done.time == start })
    invariant every done in @clearings[..at] { done.time <= start or done.time >= storm_end }

    if start < clearing.time < storm_end {
      waits.push(Period { start, end: clearing.time })
      start = clearing.time
    }
  }

  if start < storm_end { waits.push(Period { start, end: storm_end }) }
  waits
}

// Whether the stretch was bare when `period` began, and wasn't cleared again during it.
pub spec fn Stretch.is_wait(self, period: Period) -> Bool {
  period.start >= 0
    and every time in period.start..period.end { last_bare(@clearings, time) == period.start }
}

// Whether it also lasted until the next clearing, or else until the storm's end.
pub spec fn Stretch.is_whole_wait(self, period: Period, storm_end: Int) -> Bool {
  @is_wait(period)
    and period.end <= storm_end
    and (period.end == storm_end or any clearing in @clearings { clearing.time == period.end })
}

// Whether `period` is the last part of a wait.
pub spec fn Stretch.ends_a_wait(self, period: Period, storm_end: Int) -> Bool {
  opaque
  any wait: Period {
    @is_whole_wait(wait, storm_end) and wait.start <= period.start and wait.end == period.end
  }
}

pub spec fn Stretch.is_deepest_at_end(self, snowfall: Snowfall, period: Period) -> Bool {
  every time in period.start..period.end {
    @snow_since_clearing(snowfall, time) <= @snow_since_clearing(snowfall, period.end - 1)
  }
}

// The periods with more than `mm` on the road, in order. Each lies within one wait.
pub fn Stretch.deeper_than(self, snowfall: Snowfall, mm: Int) -> List<Period> {
  claim every time in 0..snowfall.end() {
    (any period in result { period.has(time) }) == (@snow_since_clearing(snowfall, time) > mm)
  }

  claim every period in result { 0 <= period.start and period.end <= snowfall.end() }
  claim every period in result { @is_deepest_at_end(snowfall, period) }
  claim every period in result { @ends_a_wait(period, snowfall.end()) }

  waits = @waits(snowfall.end())
  var periods = List<Period>()
  for at, wait in waits {
    // All that's been found was too deep, and all that was too deep so far has been found.
    invariant every period in periods {
      0 <= period.start
        and period.end <= snowfall.end()
        and every time in period.start..period.end { @snow_since_clearing(snowfall, time) > mm }
    }

    invariant every done in waits[..at] {
      every time in done.start..done.end {
        if @snow_since_clearing(snowfall, time) > mm {
          any period in periods { period.has(time) }
        }
      }
    }

    start = snowfall.first_over(mm, wait.start, wait.end)
    prove every time in start..wait.end {
      snowfall.fallen(time) <= snowfall.fallen(wait.end - 1)
    } by {
      never_shrinks(snowfall, time, wait.end - 1)
    }

    if start < wait.end { periods.push(Period { start, end: wait.end }) }
  }

  periods
}
