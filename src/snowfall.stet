// How much snow had fallen on a district by any second of the storm.
import ./units { Second, per_hour }

// No storm comes near a meter an hour, but a gauge's code for "no reading" may.
pub type HourlyMm = Int where 0 <= it <= 1000

pub type Snowfall { pub readonly hourly: List<HourlyMm>, before_hour: List<Int> }
  claim @before_hour.size == @hourly.size + 1
  claim every hour in 0..=@hourly.size { @before_hour[hour] == @hourly[..hour].sum() }

pub fn Snowfall.new(take hourly: List<HourlyMm>) -> Snowfall {
  claim result.hourly == old hourly

  var before_hour: List<Int> = [0]
  for hour, mm in hourly { before_hour.push(before_hour[hour] + mm) }

  Snowfall { hourly, before_hour }
}

// When the storm's last hour ends.
pub fn Snowfall.end(self) -> Int {
  claim result == @hourly.size * 3600

  @hourly.size * per_hour
}

// The part of an hour's snow that falls in its first `seconds`, to the nearest millimeter. A half
// counts as falling later, so it stays on a road that's plowed at that moment.
fn share(mm: HourlyMm, seconds: Int) -> Int {
  require 0 <= seconds < per_hour
  claim -1800 <= result * 3600 - mm * seconds < 1800
  claim 0 <= result <= mm

  (mm * seconds + per_hour / 2 - 1) / per_hour
}

// All the whole hours before `time`, and a share of the hour that it's in.
pub spec fn Snowfall.fallen(self, time: Int) -> Int {
  if time < 0 { return 0 }
  hour = time / 3600
  if hour >= @hourly.size { return @hourly.sum() }
  @hourly[..hour].sum() + (@hourly[hour] * (time % 3600) + 1799) / 3600
}

// Every depth is a difference of two of these totals, so rounding never loses or adds snow.
pub fn Snowfall.total_by(self, time: Int) -> Int {
  claim result == @fallen(time)

  if time < 0 { return 0 }
  hour = time / per_hour
  if hour >= @hourly.size { return @before_hour[@hourly.size] }
  @before_hour[hour] + share(@hourly[hour], time % per_hour)
}

pub proof fn never_shrinks(snowfall: Snowfall, earlier: Int, later: Int) {
  require earlier <= later
  claim snowfall.fallen(earlier) <= snowfall.fallen(later)
}

pub proof fn lands_one_at_a_time(snowfall: Snowfall, time: Int) {
  claim 0 <= snowfall.fallen(time) - snowfall.fallen(time - 1) <= 1
}

// Returns the first second in `start..end` by which more than `mm` has fallen since `start`, or
// `end` if there's none.
pub fn Snowfall.first_over(self, mm: Int, start: Second, end: Second) -> Second {
  require start <= end
  claim start <= result <= end
  claim every time in start..end { (time >= result) == (@fallen(time) - @fallen(start) > mm) }

  base = @total_by(start)
  var low: Second = start, high: Second = end
  while low < high {
    invariant low == start or @fallen(low - 1) - base <= mm
    invariant high == end or @fallen(high) - base > mm

    middle = low + (high - low) / 2
    if @total_by(middle) - base > mm { high = middle } else { low = middle + 1 }
  }

  prove every time in start..low { @fallen(time) - base <= mm } by {
    never_shrinks(self, time, low - 1)
  }

  prove every time in low..end { @fallen(time) - base > mm } by { never_shrinks(self, low, time) }
  low
}
