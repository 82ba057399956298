// Tells a short spot that the plows missed from a road that they left buried.
import ./stretch { Stretch }
import ./units { Period, per_mile }

// A wait is only a spot's if it was shared by less road than this, in thousandths of a mile.
pub type SpotLength = Int where 0 < it <= 2 * per_mile

// A clearing this close to either end of a wait may be from the trip that began or ended it.
const margin_seconds = 15 * 60

// The clearing that shows a wait to be a spot's, as positions in a lane's stretches and in that
// stretch's clearings.
pub data Nearby { stretch: Size, clearing: Size }

// Returns none unless this wait of stretch `at` is a spot's. Then it's the earliest clearing inside
// the wait, of the stretches that stopped its shared road. A tie goes to the lower stretch.
pub fn nearby_clearing(
  stretches: [Stretch],
  at: Size,
  wait: Period,
  spot_length: SpotLength,
) -> Nearby? {
  var first = at, last = at, below: Nearby? = none, above: Nearby? = none
  while below is none
      and is_short(stretches, first, last, spot_length)
      and adjoins(stretches, first) {
    below = first_inside(stretches, first - 1, wait)
    if below is none { first -= 1 }
  }

  while above is none
      and is_short(stretches, first, last, spot_length)
      and adjoins(stretches, last + 1) {
    above = first_inside(stretches, last + 1, wait)
    if above is none { last += 1 }
  }

  if not is_short(stretches, first, last, spot_length) { return none }
  lower = below else return above
  higher = above else return below
  if higher.time_in(stretches) < lower.time_in(stretches) { higher } else { lower }
}

fn Nearby.time_in(self, stretches: [Stretch]) -> Int {
  stretches[@stretch].clearings[@clearing].time
}

fn is_short(stretches: [Stretch], first: Size, last: Size, spot_length: SpotLength) -> Bool {
  stretches[last].span.high - stretches[first].span.low < spot_length
}

// Whether stretch `at` begins where another ends.
fn adjoins(stretches: [Stretch], at: Int) -> Bool {
  0 < at < stretches.size and stretches[at - 1].span.high == stretches[at].span.low
}

// The first clearing of stretch `at` that's inside the wait.
fn first_inside(stretches: [Stretch], at: Size, wait: Period) -> Nearby? {
  clearings = stretches[at].clearings
  next = clearings.partition_point(clearing => clearing.time <= wait.start + margin_seconds)
  time = try clearings.get(next)?.time
  if time < wait.end - margin_seconds { Nearby { stretch: at, clearing: next } } else { none }
}
