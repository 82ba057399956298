// Plow reports, and what two of them in a row say about the road between.
import ./units { ExactTime, Lane, Milepost, nanos_per_second, per_hour, per_mile }

pub type Blade = up | down

pub data Report { plow: Text, time: ExactTime, lane: Lane, milepost: Milepost, blade: Blade }

// A report from a route that isn't charted. It only says that the plow was there, so all of a
// route's are put at one place, and no two of them show any travel.
pub fn skipped_report(plow: Str, time: ExactTime, route: Size) -> Report {
  Report { plow, time, lane: Lane { route, direction: :rising }, milepost: 0, blade: :up }
}

pub type Mph = Int where 1 <= it <= 1000

// Two reports are too far apart if they're beyond any of these.
pub data GapLimits { seconds: Int, distance: Milepost, mph: Mph }

pub fn GapLimits.is_too_late(self, first: Report, second: Report) -> Bool {
  second.time.in_nanos() - first.time.in_nanos() > i128(@seconds) * nanos_per_second
}

pub type Link =
  | no_travel  // They don't show one plow moving forward in one lane.
  | too_far_apart
  | blade_up
  | blade_moved  // One says up and the other down.
  | plowed

// A report's time in nanoseconds, for claims.
pub spec fn instant(report: Report) -> Int {
  report.time.second * 1_000_000_000 + report.time.nanos
}

// The rule in the spec's words, for claims. It shares no code with `link`.
pub spec fn shows_plowing(first: Report, second: Report, limits: GapLimits) -> Bool {
  distance = (second.milepost - first.milepost).abs()
  nanos = instant(second) - instant(first)
  first.plow == second.plow
    and first.lane == second.lane
    and first.blade == :down
    and second.blade == :down
    and distance > 0
    and (first.lane.direction == :rising) == (first.milepost < second.milepost)
    and 0 < nanos <= limits.seconds * 1_000_000_000
    and distance <= limits.distance
    and distance * 3600 * 1_000_000_000 <= limits.mph * 1000 * nanos
}

pub fn link(first: Report, second: Report, limits: GapLimits) -> Link {
  claim (result == :plowed) == shows_plowing(first, second, limits)
  claim if result == :blade_up { first.blade == :up and second.blade == :up }
  claim if result == :blade_moved { first.blade != second.blade }

  distance = first.distance_to(second.milepost)
  nanos = second.time.in_nanos() - first.time.in_nanos()
  if first.plow != second.plow or first.lane != second.lane or distance <= 0 { return :no_travel }

  is_too_fast = i128(distance) * per_hour * nanos_per_second > nanos * limits.mph * per_mile
  if limits.is_too_late(first, second) or distance > limits.distance or is_too_fast {
    return :too_far_apart
  }

  if first.blade != second.blade { return :blade_moved }
  if first.blade == :up { :blade_up } else { :plowed }
}

// How far ahead of the plow a milepost is. It's negative for one behind it.
pub fn Report.distance_to(self, milepost: Milepost) -> Int {
  match @lane.direction {
    :rising => milepost - @milepost
    :falling => @milepost - milepost
  }
}
