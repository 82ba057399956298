import ./fixtures { report, section, storm_of, usual_limits }
import ./history { reconstruct }
import ./reports { Report }
import ./storm { Section }

// With 60 mm an hour, a millimeter lands 31 seconds into each minute.
fn northbound_ranking(sections: [Section], log: [Report], spot_length: SpotLength?) -> Ranking {
  storm = storm_of([60, 60], sections, log)
  ranking_of(storm, reconstruct(storm, usual_limits).lanes[..1], spot_length)
}

fn northbound_patches(sections: [Section], log: [Report]) -> List<Patch> {
  northbound_ranking(sections, log, none).patches
}

fn mileposts(patches: [Patch]) -> List<(Int, Int)> {
  patches.map(patch => (patch.bounds.span.low, patch.bounds.span.high))
}

test "a road that's never plowed is one patch, until the storm ends" {
  [patch] = northbound_patches([section(0, 1000)], []) else panic("expected one patch")
  expect (patch.bounds.period.start, patch.bounds.period.end) == (25 * 60 + 31, 7200)
  expect patch.area == 1000 * (7200 - 1531)
  expect patch.worst.peak_mm == 120
}

test "a patch is found even if it comes and goes within an hour" {
  patches = northbound_patches([section(0, 100)], [report(39, 0), report(40, 100)])
  expect patches.map(patch => (patch.bounds.period.start, patch.bounds.period.end))
    == [(65 * 60 + 31, 7200), (25 * 60 + 31, 40 * 60)]
}

test "two arms that meet later are one patch" {
  patches = northbound_patches([section(0, 300)], [report(19, 100), report(20, 200)])
  expect mileposts(patches) == [(0, 300)]
}

test "a patch crosses a change of allowed depth, but not of priority, or a gap in the route" {
  sections = [
    section(0, 100),
    section(100, 400, allowed_mm: 50),
    section(400, 600, 2),
    section(700, 800, 2),
  ]
  expect mileposts(northbound_patches(sections, [])) == [(0, 400), (400, 600), (700, 800)]
}

test "a patch on a priority 2 road has to be more than twice the size to rank higher" {
  sections = [section(0, 2000, 2), section(3000, 4000, 1), section(5000, 7001, 2)]
  expect mileposts(northbound_patches(sections, [])) == [(5000, 7001), (3000, 4000), (0, 2000)]
}

test "a spot doesn't link the patches beside it, in road or in time" {
  log = [report(39, 0), report(40, 100), report(39, 101, plow: "8"), report(40, 300, plow: "8")]
  expect mileposts(northbound_patches([section(0, 300)], log)) == [(0, 300)]

  ranking = northbound_ranking([section(0, 300)], log, 2)
  expect mileposts(ranking.patches) == [(101, 300), (0, 100), (101, 300), (0, 100)]
  expect mileposts(ranking.spots) == [(100, 101)]
}

test "a stretch can be in a spot for one wait, and in a patch for the next" {
  log = [report(19, 0), report(20, 100), report(59, 0), report(60, 200)]
  ranking = northbound_ranking([section(0, 200, allowed_mm: 50)], log, 500)
  expect ranking.spots.map(spot => (spot.bounds.span.low, spot.bounds.period.end)) == [(100, 3600)]
  expect mileposts(ranking.patches) == [(0, 200)]
}
