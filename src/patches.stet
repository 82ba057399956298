// Finds the patches and spots of road and time that were deeper than allowed, and ranks them.
import graph { UnionFind }
import ./history { LaneHistory }
import ./overruns { Kind, Overrun, is_too_deep, overruns_in }
import ./spots { SpotLength }
import ./storm { Priority, Storm }
import ./units { Block, Lane, Span }

// In thousandths of a mile, times seconds.
pub type Area = Int where it > 0

// Overruns that touch each other, on road of one priority. They're in order of stretch, and then of
// time. `worst` is the furthest over its limit. A spot is one of these too.
pub data Patch {
  lane: Lane,
  priority: Priority,
  area: Area,
  bounds: Block,
  worst: Overrun,
  overruns: List<Overrun>,
}

pub fn Patch.score(self) -> Int {
  claim result * @priority <= @area < (result + 1) * @priority

  @area / @priority
}

// The overrun that has half of the area on each side of it in the list.
pub fn middle_by_area(overruns: [Overrun]) -> Overrun {
  whole = overruns.sum(overrun => overrun.block.area())
  var area = 0
  for overrun in overruns {
    area += overrun.block.area()
    if 2 * area >= whole { return overrun }
  }

  panic("a patch has an overrun")
}

// Each list has its worst first. There are spots only if there's a `spot_length`.
pub data Ranking { patches: List<Patch>, spots: List<Patch>, spot_length: SpotLength? }

pub fn ranking_of(storm: Storm, lanes: [LaneHistory], spot_length: SpotLength? = none) -> Ranking {
  claim every history in lanes { miss_nothing(result.patches, result.spots, storm, history) }
  claim are_sound(result.patches, :patch, storm, lanes, spot_length) and is_ranked(result.patches)
  claim are_sound(result.spots, :spot, storm, lanes, spot_length) and is_ranked(result.spots)
  claim result.spot_length == spot_length
  claim if spot_length is none { result.spots.is_empty() }

  var patches = List<Patch>(), spots = List<Patch>()
  for at, history in lanes {
    invariant every done in lanes[..at] { miss_nothing(patches, spots, storm, done) }
    invariant are_sound(patches, :patch, storm, lanes, spot_length)
    invariant are_sound(spots, :spot, storm, lanes, spot_length)

    (lane_patches, lane_spots) = patches_and_spots_in(storm, history, spot_length)
    patches.append(lane_patches)
    spots.append(lane_spots)
  }

  // Ranking only reorders each list, so what's true of its members stays true.
  spec unranked = (patches, spots)
  ranking = Ranking { patches: rank(patches), spots: rank(spots), spot_length }
  proof permutation_all(
    ranking.patches,
    unranked.0,
    patch => lanes.any(history => patch.is_sound(:patch, storm, history, spot_length)),
  )
  proof permutation_all(
    ranking.spots,
    unranked.1,
    spot => lanes.any(history => spot.is_sound(:spot, storm, history, spot_length)),
  )
  ranking
}

pub spec fn are_sound(
  patches: [Patch],
  kind: Kind,
  storm: Storm,
  lanes: [LaneHistory],
  spot_length: SpotLength?,
) -> Bool {
  every patch in patches {
    any history in lanes { patch.is_sound(kind, storm, history, spot_length) }
  }
}

// Whether higher scores come first, and nothing is below something that plainly matters less.
pub spec fn is_ranked(patches: [Patch]) -> Bool {
  opaque
  (every i in 1..patches.size { patches[i - 1].score() >= patches[i].score() })
    and every above in 0..patches.size {
      every below in above..patches.size { not is_plainly_worse(patches[below], patches[above]) }
    }
}

// Patches that tie on everything keep their order, which is by route, direction and milepost.
fn rank(take patches: List<Patch>) -> List<Patch> {
  claim is_permutation(result, old patches)
  claim every i in 1..result.size { result[i - 1].score() >= result[i].score() }
  claim every i in 1..result.size {
    if result[i - 1].score() == result[i].score() {
      (result[i - 1].priority, result[i].area) <= (result[i].priority, result[i - 1].area)
    }
  }

  claim every above in 0..result.size {
    every below in above..result.size { not is_plainly_worse(result[below], result[above]) }
  }

  patches.sort_by(patch => (-patch.score(), patch.priority, -patch.area))
  patches
}

// What any fair ranking has to respect, however it weighs size against priority.
spec fn is_plainly_worse(patch: Patch, other: Patch) -> Bool {
  patch.area >= other.area
    and patch.priority <= other.priority
    and (patch.area > other.area or patch.priority < other.priority)
}

// Whether each second in which a stretch of this lane was too deep is in a patch or a spot.
pub spec fn miss_nothing(
  patches: [Patch],
  spots: [Patch],
  storm: Storm,
  history: LaneHistory,
) -> Bool {
  every stretch in history.stretches {
    every time in 0..storm.end() {
      if is_too_deep(storm, stretch, time) {
        hold(patches, history.lane, stretch.span, time)
          or hold(spots, history.lane, stretch.span, time)
      }
    }
  }
}

pub spec fn hold(patches: [Patch], lane: Lane, span: Span, time: Int) -> Bool {
  any patch in patches {
    patch.lane == lane and any overrun in patch.overruns { overrun.has(span, time) }
  }
}

// Whether all of it was too deep in this lane, in waits that the rule gives to this kind.
pub spec fn Patch.is_sound(
  self,
  kind: Kind,
  storm: Storm,
  history: LaneHistory,
  spot_length: SpotLength?,
) -> Bool {
  opaque
  @lane == history.lane and every overrun in @overruns {
    overrun.is_true_in(storm, history)
      and overrun.is_marked_rightly(history.stretches, storm.end(), spot_length)
      and overrun.belongs_in(kind)
  }
}

// The two kinds are joined apart, so a spot never joins a patch, or links two.
fn patches_and_spots_in(
  storm: Storm,
  history: LaneHistory,
  spot_length: SpotLength?,
) -> (List<Patch>, List<Patch>) {
  claim miss_nothing(result.0, result.1, storm, history)
  claim every patch in result.0 { patch.is_sound(:patch, storm, history, spot_length) }
  claim every spot in result.1 { spot.is_sound(:spot, storm, history, spot_length) }
  claim if spot_length is none { result.1.is_empty() }

  overruns = overruns_in(storm, history, spot_length)

  // Without a length, no overrun is marked as a spot's.
  prove every overrun in overruns { spot_length is not none or not overrun.belongs_in(:spot) }
  (join(history.lane, overruns, :patch), join(history.lane, overruns, :spot))
}

// Joins just the overruns of one kind.
fn join(lane: Lane, overruns: [Overrun], kind: Kind) -> List<Patch> {
  claim every overrun in overruns {
    if overrun.belongs_in(kind) {
      any patch in result { patch.lane == lane and patch.overruns.has(overrun) }
    }
  }

  claim every patch in result {
    patch.lane == lane
      and not patch.overruns.is_empty()
      and every overrun in patch.overruns { overruns.has(overrun) and overrun.belongs_in(kind) }
  }

  of_kind = overruns.filter(overrun => overrun.kind() == kind)
  connected_groups(of_kind).map(group => patch_of(lane, group))
}

// Gathers the overruns that are one patch. They have to be in order of stretch.
fn connected_groups(overruns: [Overrun]) -> List<List<Overrun>> {
  claim every overrun in overruns {
    any group in result { group.has(overrun) }
  }

  claim every group in result {
    every overrun in group { overruns.has(overrun) }
  }

  var sets = UnionFind.new(), first_of_previous = 0, first = 0
  for index, overrun in overruns {
    if overrun.stretch != overruns[first].stretch { (first_of_previous, first) = (first, index) }
    for neighbor in first_of_previous..first {
      if are_one_patch(overruns[neighbor], overrun) { _ = sets.union(neighbor, index) }
    }
  }

  var groups = Map<Size, List<Overrun>>()
  for index, overrun in overruns {
    invariant every done in overruns[..index] {
      any _, group in groups { group.has(done) }
    }

    invariant every _, group in groups {
      every member in group { overruns.has(member) }
    }

    groups.get_or_insert(sets.find(index), []).push(overrun)
  }

  groups.values()
}

fn are_one_patch(lower: Overrun, higher: Overrun) -> Bool {
  lower.block.span.high == higher.block.span.low
    and lower.block.period.overlaps(higher.block.period)
    and lower.section.priority == higher.section.priority
}

// Whether `bounds` holds all the overruns, and one of them reaches each of its sides.
spec fn just_holds(bounds: Block, overruns: [Overrun]) -> Bool {
  overruns.all(
    each => bounds.span.holds(each.block.span)
      and bounds.period.start <= each.block.period.start
      and each.block.period.end <= bounds.period.end
  )
    and overruns.any(each => each.block.span.low == bounds.span.low)
    and overruns.any(each => each.block.span.high == bounds.span.high)
    and overruns.any(each => each.block.period.start == bounds.period.start)
    and overruns.any(each => each.block.period.end == bounds.period.end)
}

// Whether `one` was further over its limit, or else over it for longer, or else at a lower
// milepost.
spec fn is_worse(one: Overrun, other: Overrun) -> Bool {
  further = (one.peak_mm - one.section.allowed_mm) - (other.peak_mm - other.section.allowed_mm)
  longer = (one.block.period.end - one.block.period.start)
    - (other.block.period.end - other.block.period.start)
  if further != 0 { return further > 0 }
  if longer != 0 { return longer > 0 }
  one.block.span.low < other.block.span.low
}

fn patch_of(lane: Lane, overruns: [Overrun]) -> Patch {
  claim result.lane == lane and result.overruns == overruns
  claim result.area == overruns.sum(
    each => (each.block.span.high - each.block.span.low)
      * (each.block.period.end - each.block.period.start)
  )
  claim overruns.has(result.worst) and result.priority == result.worst.section.priority
  claim every other in overruns { not is_worse(other, result.worst) }

  claim just_holds(result.bounds, overruns)

  worst = overruns.max_by(
    overrun => (
      overrun.peak_mm - overrun.section.allowed_mm,
      overrun.block.period.seconds(),
      -overrun.block.span.low,
    )
  ) else panic("a patch has an overrun")
  var bounds = worst.block
  for overrun in overruns { bounds = bounds.hull(overrun.block) }
  area = overruns.sum(overrun => overrun.block.area())
  Patch { lane, priority: worst.section.priority, area, bounds, worst, overruns }
}
