// Tells a short spot that the plows missed from a road that they left buried.
import ./stretch { Stretch }
import ./units { Period, per_mile }

// A wait is only a spot's if it was shared by less road than this, in thousandths of a mile.
pub type SpotLength = Int where 0 < it <= 2 * per_mile

// A clearing this close to either end of a wait may be from the trip that began or ended it.
const margin_seconds = 15 * 60

// The clearing that shows a wait to be a spot's, as positions in a lane's stretches and in that
// stretch's clearings.
pub data Nearby { stretch: Size, clearing: Size }

// The rule in NOTES.md's words, for claims. It shares no code with the search.
pub spec fn is_inside(time: Int, wait: Period) -> Bool {
  time - wait.start > 900 and wait.end - time > 900
}

pub spec fn is_cleared_inside(stretch: Stretch, wait: Period) -> Bool {
  any clearing in stretch.clearings { is_inside(clearing.time, wait) }
}

// Whether there are stretches at `lower` and the next position, with no gap between them.
pub spec fn meet(stretches: [Stretch], lower: Int) -> Bool {
  0 <= lower < stretches.size - 1 and stretches[lower].span.high == stretches[lower + 1].span.low
}

// Whether stretches `first` to `last` are the whole shared road of this wait of stretch `at`.
pub spec fn is_shared_road(
  stretches: [Stretch],
  at: Int,
  wait: Period,
  first: Int,
  last: Int,
) -> Bool {
  0 <= first <= at <= last < stretches.size
    and (every i in first..last { meet(stretches, i) })
    and (every i in first..last + 1 { i == at or not is_cleared_inside(stretches[i], wait) })
    and (not meet(stretches, first - 1) or is_cleared_inside(stretches[first - 1], wait))
    and (not meet(stretches, last) or is_cleared_inside(stretches[last + 1], wait))
}

// Whether stretch `other` adjoins one end of the road from `first` to `last`.
pub spec fn stops(stretches: [Stretch], other: Int, first: Int, last: Int) -> Bool {
  (other == first - 1 and meet(stretches, other)) or (other == last + 1 and meet(stretches, last))
}

// Whether this is, of the clearings that are inside the wait and on a stretch that stopped its
// shared road, the earliest, and then the first in the table of clearings.
pub spec fn Nearby.is_first(
  self,
  stretches: [Stretch],
  wait: Period,
  first: Int,
  last: Int,
) -> Bool {
  stops(stretches, @stretch, first, last)
    and stretches[@stretch].clearings.get(@clearing) is some(named)
    and is_inside(named.time, wait)
    and every other, stretch in stretches {
      every index, clearing in stretch.clearings {
        if stops(stretches, other, first, last) and is_inside(clearing.time, wait) {
          (named.time, @stretch, @clearing) <= (clearing.time, other, index)
        }
      }
    }
}

// Whether `nearby` is there just if the wait is a spot's, and is then the clearing to name.
pub spec fn follows_spot_rule(
  nearby: Nearby?,
  stretches: [Stretch],
  at: Int,
  wait: Period,
  spot_length: Int,
) -> Bool {
  opaque
  every first in 0..stretches.size {
    every last in 0..stretches.size {
      if is_shared_road(stretches, at, wait, first, last) {
        (nearby is not none)
            == (stretches[last].span.high - stretches[first].span.low < spot_length
              and (meet(stretches, first - 1) or meet(stretches, last)))
          and (if nearby is some(named) { named.is_first(stretches, wait, first, last) })
      }
    }
  }
}

// Returns none unless this wait of stretch `at` is a spot's. Then it's the earliest clearing inside
// the wait, of the stretches that stopped its shared road. A tie goes to the lower stretch.
pub fn nearby_clearing(
  stretches: [Stretch],
  at: Size,
  wait: Period,
  spot_length: SpotLength,
) -> Nearby? {
  require at < stretches.size
  claim follows_spot_rule(result, stretches, at, wait, spot_length)

  // Whatever the rule, nothing is called a spot unless a plow came close to it while it waited.
  claim if result is some(nearby) {
    nearby.stretch != at
      and stretches.get(nearby.stretch) is some(cleared)
      and cleared.clearings.any(clearing => wait.start < clearing.time < wait.end)
      and cleared.span.low - stretches[at].span.low < spot_length
      and stretches[at].span.high - cleared.span.high < spot_length
  }

  var first = at, last = at, below: Nearby? = none, above: Nearby? = none
  while below is none
      and is_short(stretches, first, last, spot_length)
      and adjoins(stretches, first) {
    invariant first <= at and every i in first..at {
      meet(stretches, i) and not is_cleared_inside(stretches[i], wait)
    }

    invariant if below is not none {
      meet(stretches, first - 1) and below == first_inside(stretches, first - 1, wait)
    }

    below = first_inside(stretches, first - 1, wait)
    if below is none { first -= 1 }
  }

  while above is none
      and is_short(stretches, first, last, spot_length)
      and adjoins(stretches, last + 1) {
    invariant at <= last < stretches.size and every i in at..last {
      meet(stretches, i) and not is_cleared_inside(stretches[i + 1], wait)
    }

    invariant if above is not none {
      meet(stretches, last) and above == first_inside(stretches, last + 1, wait)
    }

    above = first_inside(stretches, last + 1, wait)
    if above is none { last += 1 }
  }

  // If the search stopped early, the whole shared road is at least as long, at both ends.
  prove every low in 0..first + 1 {
    every high in last..stretches.size {
      if is_shared_road(stretches, at, wait, low, high) {
        stretches[low].span.low <= stretches[first].span.low
          and stretches[last].span.high <= stretches[high].span.high
      }
    }
  } by {
    // The road only grows toward its low end,
    rises(stretches, low, first)

    // and toward its high end.
    rises(stretches, last, high)
  }

  if not is_short(stretches, first, last, spot_length) { return none }
  lower = below else return above
  higher = above else return below
  if higher.time_in(stretches) < lower.time_in(stretches) { higher } else { lower }
}

// So `follows_spot_rule` always has a road to judge.
pub proof fn every_wait_has_a_shared_road(stretches: [Stretch], at: Int, wait: Period) {
  require 0 <= at < stretches.size
  claim any first in 0..stretches.size {
    any last in 0..stretches.size { is_shared_road(stretches, at, wait, first, last) }
  }

  prove is_shared_road(
    stretches,
    at,
    wait,
    lowest_shared(stretches, at, wait),
    highest_shared(stretches, at, wait),
  )
}

spec fn lowest_shared(stretches: [Stretch], at: Int, wait: Period) -> Int {
  require 0 <= at < stretches.size
  claim 0 <= result <= at
  claim every i in result..at {
    meet(stretches, i) and not is_cleared_inside(stretches[i], wait)
  }

  claim not meet(stretches, result - 1) or is_cleared_inside(stretches[result - 1], wait)

  if not meet(stretches, at - 1) or is_cleared_inside(stretches[at - 1], wait) { return at }
  lowest_shared(stretches, at - 1, wait)
}

spec fn highest_shared(stretches: [Stretch], at: Int, wait: Period) -> Int {
  require 0 <= at < stretches.size
  claim at <= result < stretches.size
  claim every i in at..result {
    meet(stretches, i) and not is_cleared_inside(stretches[i + 1], wait)
  }

  claim not meet(stretches, result) or is_cleared_inside(stretches[result + 1], wait)
  decreases stretches.size - at

  if not meet(stretches, at) or is_cleared_inside(stretches[at + 1], wait) { return at }
  highest_shared(stretches, at + 1, wait)
}

proof fn rises(stretches: [Stretch], first: Int, last: Int) {
  require 0 <= first <= last < stretches.size
  claim if (every i in first..last { meet(stretches, i) }) {
    stretches[first].span.low <= stretches[last].span.low
      and stretches[first].span.high <= stretches[last].span.high
  }

  if first < last { rises(stretches, first, last - 1) }
}

fn Nearby.time_in(self, stretches: [Stretch]) -> Int {
  stretches[@stretch].clearings[@clearing].time
}

fn is_short(stretches: [Stretch], first: Size, last: Size, spot_length: SpotLength) -> Bool {
  stretches[last].span.high - stretches[first].span.low < spot_length
}

// Whether stretch `at` begins where another ends.
fn adjoins(stretches: [Stretch], at: Int) -> Bool {
  0 < at < stretches.size and stretches[at - 1].span.high == stretches[at].span.low
}

// The first clearing of stretch `at` that's inside the wait.
fn first_inside(stretches: [Stretch], at: Size, wait: Period) -> Nearby? {
  claim (result is not none) == is_cleared_inside(stretches[at], wait)
  claim if result is some(found) {
    found.stretch == at
      and stretches[at].clearings.get(found.clearing) is some(named)
      and is_inside(named.time, wait)
      and every index, other in stretches[at].clearings {
        if is_inside(other.time, wait) { found.clearing <= index and named.time <= other.time }
      }
  }

  clearings = stretches[at].clearings
  next = clearings.partition_point(clearing => clearing.time <= wait.start + margin_seconds)
  time = try clearings.get(next)?.time
  if time < wait.end - margin_seconds { Nearby { stretch: at, clearing: next } } else { none }
}
