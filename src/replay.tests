// A slow model, which plays a storm second by second. It calls none of the code that it checks.
import ./counties { tight_limits }
import ./reports { Report }
import ./storm { Section, Storm }
import ./units { Direction, Lane }

const billion = 1_000_000_000

// A report's time in nanoseconds.
pub fn exact_time(report: Report) -> Int { report.time.second * billion + report.time.nanos }

// Two reports in a row from one plow.
pub data Leg { from: Report, to: Report }

pub fn Leg.miles(self) -> Int { (@to.milepost - @from.milepost).abs() }

pub fn Leg.drives(self, lane: Lane) -> Bool {
  @from.lane == lane
    and @to.lane == lane
    and @miles() > 0
    and (@to.milepost > @from.milepost) == (lane.direction == :rising)
}

pub fn Leg.is_too_long(self) -> Bool {
  nanos = exact_time(@to) - exact_time(@from)
  nanos > tight_limits.seconds * billion
    or @miles() > tight_limits.distance
    or @miles() * 36 * billion > nanos * tight_limits.mph * 10
}

pub fn Leg.plows(self, lane: Lane) -> Bool {
  @drives(lane) and not @is_too_long() and @from.blade == :down and @to.blade == :down
}

// The first second by which the plow had driven this far, or else had sent its second report.
pub fn Leg.time_after(self, distance: Int) -> Int {
  (start, end) = (exact_time(@from), exact_time(@to))
  var time: Int = @from.time.second
  while (time * billion - start) * @miles() < (end - start) * min(distance, @miles()) { time += 1 }
  time
}

// The model's stretch. `depths` and `fallen` have each second of the storm, and then its end.
// `passed` has each time that a plow left it with its blade down, even on a pass that doesn't
// count.
pub data Strip {
  lane: Lane,
  low: Int,
  high: Int,
  section: Section,
  cleared: List<(Int, Text)>,
  passed: List<Int>,
  depths: List<Int>,
  fallen: List<Int>,
}

// The seconds in a row that one strip spent in a patch or a spot.
pub data Spell { strip: Size, start: Int, end: Int }

pub data Buried { lane: Lane, priority: Int, area: Int, spells: List<Spell> }

// The strips are in the chart's order, and the worst patch and the worst spot are first.
pub data Replay { legs: List<Leg>, strips: List<Strip>, patches: List<Buried>, spots: List<Buried> }

// Each plow's reports that count, in the order that it sent them.
pub fn logs_of(storm: Storm) -> List<List<Report>> {
  Set.of(storm.reports.map(report => report.plow))
    .map(plow => as_driven(storm.reports.filter(report => report.plow == plow)))
}

pub fn replay(storm: Storm, spot_length: Int? = none) -> Replay {
  var legs = List<Leg>(), strips = List<Strip>()
  for log in logs_of(storm) {
    for i in 1..log.size { legs.push(Leg { from: log[i - 1], to: log[i] }) }
  }

  for index, route in storm.routes {
    for direction in Direction.all {
      lane = Lane { route: index, direction }
      passes = passes_in(legs, lane)
      counted = passes.filter(pass => is_in_hours(pass, storm))
      ends = counted.flat_map(pass => [pass[0].from.milepost, pass[pass.size - 1].to.milepost])
      for section in route.sections {
        var low: Int = section.span.low
        for high in section.span.low + 1..=section.span.high {
          if high % 100 == 0 or high == section.span.high or ends.has(high) {
            strips.push(play(storm, passes, lane, section, low, high))
            low = high
          }
        }
      }
    }
  }

  in_spots = List.filled_by(strips.size, row => seconds_in_spots(strips, row, spot_length))
  in_patches = in_spots.map(seconds => seconds.map(is_in_spot => not is_in_spot))
  Replay {
    legs,
    strips,
    patches: worst_first(flood(strips, in_patches)),
    spots: worst_first(flood(strips, in_spots)),
  }
}

fn worst_first(patches: [Buried]) -> List<Buried> {
  patches.sorted_by(patch => (-(patch.area / patch.priority), patch.priority, -patch.area))
}

// The strip's clearings that are inside the wait from `start` to `end`.
pub fn Strip.inside(self, start: Int, end: Int) -> List<(Int, Text)> {
  @cleared.filter(clearing => clearing.0 - start > 900 and end - clearing.0 > 900)
}

// The length of a wait's whole shared road, and the strips that stopped it, in the chart's order.
pub fn shared_road(strips: [Strip], row: Int, start: Int, end: Int) -> (Int, List<Int>) {
  var length = strips[row].high - strips[row].low, stoppers = List<Int>()
  for step in [-1, 1] {
    var here = row
    while strips.get(here + step) is some(next)
        and next.lane == strips[here].lane
        and (next.low == strips[here].high or next.high == strips[here].low) {
      here += step
      if not next.inside(start, end).is_empty() {
        stoppers.push(here)
        break
      }

      length += next.high - next.low
    }
  }

  (length, stoppers)
}

// For each second of the storm, whether this strip was in a wait that's a spot's.
fn seconds_in_spots(strips: [Strip], row: Int, spot_length: Int?) -> List<Bool> {
  storm_end = strips[row].depths.size - 1
  limit = spot_length else return List.filled(storm_end, false)
  times = strips[row].cleared.map(clearing => clearing.0).filter(time => 0 < time < storm_end)
  var seconds = List<Bool>()
  for end in times + [storm_end] {
    (length, stoppers) = shared_road(strips, row, seconds.size, end)
    seconds.grow_to(end, length < limit and not stoppers.is_empty())
  }

  seconds
}

// Follows one plow. Of its earliest reports, it takes the one furthest back in the lane that it's
// in, or if there's none, in the lane that the file has first. It skips one that says the same as
// the one before. After a silence that began before the storm, it's in no lane.
fn as_driven(take left: List<Report>) -> List<Report> {
  var log = List<Report>()
  while left.map(exact_time).min() is some(time) {
    earliest = left.filter(report => exact_time(report) == time)
    known = log.last_items(1).first_where(
      last => last.time.second >= 0 or time - exact_time(last) <= tight_limits.seconds * billion
    )
    lane = (earliest.first_where(report => known?.lane == report.lane) else earliest[0]).lane
    next = earliest
        .filter(report => report.lane == lane)
        .min_by(report => if lane.direction == :rising {
          report.milepost
        } else {
          -report.milepost
        })
      else panic("the lane is a report's")
    report = left.remove(left.find(next) else panic("it's one of those left"))
    if log.last() != report { log.push(report) }
  }

  log
}

// The legs of each pass.
fn passes_in(legs: [Leg], lane: Lane) -> List<List<Leg>> {
  var passes = List<List<Leg>>()
  for i, leg in legs {
    if not leg.plows(lane) { continue }
    if not (legs.get(i - 1) is some(before) and before.to == leg.from and before.plows(lane)) {
      passes.push([])
    }

    passes[passes.size - 1].push(leg)
  }

  passes
}

// Whether a pass's reports are neither all before the storm's hours, nor all after them.
fn is_in_hours(pass: [Leg], storm: Storm) -> Bool {
  times = pass.flat_map(leg => [exact_time(leg.from), exact_time(leg.to)])
  not times.all(time => time < 0) and not times.all(time => time > storm.hours * 3600 * billion)
}

// The legs that a lane's panel has: those of each pass, and each other leg, that's partly in the
// hours.
pub fn legs_shown(legs: [Leg], lane: Lane, storm: Storm) -> List<Leg> {
  others: List<List<Leg>> =
    legs.filter(leg => leg.drives(lane) and not leg.plows(lane)).map(leg => [leg])
  (passes_in(legs, lane) + others).filter(run => is_in_hours(run, storm)).flat_map(run => run)
}

fn play(
  storm: Storm,
  passes: [List<Leg>],
  lane: Lane,
  section: Section,
  low: Int,
  high: Int,
) -> Strip {
  exit = if lane.direction == :rising { high } else { low }
  var cleared = List<(Int, Text)>(), passed = List<Int>()
  for pass in passes {
    for leg in pass {
      (a, b) = (leg.from, leg.to)
      if a.milepost < exit <= b.milepost or b.milepost <= exit < a.milepost {
        time = leg.time_after((exit - a.milepost).abs())
        passed.push(time)
        if is_in_hours(pass, storm) { cleared.push((time, a.plow)) }
      }
    }
  }

  cleared.sort()
  times = cleared.map(clearing => clearing.0)
  hourly = storm.districts[section.district].snowfall.hourly

  // `falling` is in 3,600ths of a millimeter, and lands once it's more than a half.
  var depths = List<Int>(), fallen = List<Int>(), depth = 0, total = 0, falling = 0
  for time in 0..=storm.hours * 3600 {
    if falling > 1800 {
      (depth, total, falling) = (depth + 1, total + 1, falling - 3600)
    }

    if times.has(time) { depth = 0 }
    depths.push(depth)
    fallen.push(total)
    if time < storm.hours * 3600 { falling += hourly[time / 3600] }
  }

  Strip { lane, low, high, section, cleared, passed, depths, fallen }
}

fn are_joined(lower: Strip, higher: Strip) -> Bool {
  lower.lane == higher.lane
    and lower.high == higher.low
    and lower.section.priority == higher.section.priority
}

// Erases each patch by a flood fill, a spell at a time. It sees only the `wanted` seconds.
fn flood(strips: [Strip], wanted: [List<Bool>]) -> List<Buried> {
  var too_deep = List.filled_by(
    strips.size,
    row => List.filled_by(
      wanted[row].size,
      time => wanted[row][time] and strips[row].depths[time] > strips[row].section.allowed_mm,
    ),
  )
  var patches = List<Buried>()
  for first, strip in strips {
    while too_deep[first].find(true) is some(first_time) {
      var patch = Buried { lane: strip.lane, priority: strip.section.priority, area: 0, spells: [] }
      var pending: List<(Int, Int)> = [(first, first_time)]
      while pending.pop() is some((row, time)) {
        if not too_deep[row][time] { continue }
        joins_lower = row > 0 and are_joined(strips[row - 1], strips[row])
        joins_higher = row + 1 < strips.size and are_joined(strips[row], strips[row + 1])
        var start = time
        while too_deep[row].get(start - 1) == true { start -= 1 }
        var end = start
        while too_deep[row].get(end) == true {
          too_deep[row][end] = false
          patch.area += strips[row].high - strips[row].low
          if joins_lower { pending.push((row - 1, end)) }
          if joins_higher { pending.push((row + 1, end)) }
          end += 1
        }

        patch.spells.push(Spell { strip: row, start, end })
      }

      patches.push(patch)
    }
  }

  patches
}

// The lowest and highest milepost, and the first second and the one after the last.
pub fn Replay.bounds(self, patch: Buried) -> (Int, Int, Int, Int) {
  var low = Int.max_value(), high = 0, start = Int.max_value(), end = 0
  for spell in patch.spells {
    (low, high) = (min(low, @strips[spell.strip].low), max(high, @strips[spell.strip].high))
    (start, end) = (min(start, spell.start), max(end, spell.end))
  }

  (low, high, start, end)
}

pub data Peak { depth: Int, allowed: Int, seconds: Int, low: Int, high: Int }

// Where the patch was furthest over its limit, then over it for longest, and then lowest.
pub fn Replay.worst(self, patch: Buried) -> Peak {
  var peaks = patch.spells.map(spell => {
    strip = @strips[spell.strip]
    Peak {
      depth: strip.depths[spell.start..spell.end].max() else panic("a spell has a second"),
      allowed: strip.section.allowed_mm,
      seconds: spell.end - spell.start,
      low: strip.low,
      high: strip.high,
    }
  })

  peaks.sort_by(peak => (peak.allowed - peak.depth, -peak.seconds, peak.low))
  peaks[0]
}

// The rest word things as the output does.

pub fn heading_of(storm: Storm, lane: Lane) -> Text {
  turns = Int(storm.routes[lane.route].heading) + (if lane.direction == :rising { 0 } else { 2 })
  ["northbound", "eastbound", "southbound", "westbound"][turns % 4]
}

pub fn mile(milepost: Int) -> Text { "{F64(milepost) / 1000.0}" }

// An area divided by a priority, to the nearest hundredth of a mile-hour.
pub fn mile_hours(area: Int, priority: Int = 1) -> Text {
  hundredths = area.mul_div(100, priority * 1000 * 3600, :half_up) else panic("areas are small")
  (F64(hundredths) / 100.0).to_fixed(2)
}

pub fn date_and_time(time: Int) -> Text {
  since_new_year = (6 * 24 + 23) * 3600 + time
  [hour, minute, second] = [
    since_new_year / 3600 % 24,
    since_new_year / 60 % 60,
    since_new_year % 60,
  ]
  "2027-01-{(1 + since_new_year / 86_400).zero_pad(2)} {hour.zero_pad(2)}:{minute.zero_pad(2)}:{second.zero_pad(2)}"
}

pub fn weekday_and_time(time: Int) -> Text {
  "{if time < 3600 { "Thu" } else { "Fri" }} {date_and_time(time)[11..16]}"
}
