import ./fixtures { report, section, storm_of, usual_limits }

// Each stretch's ends, and how often it was cleared.
fn summary(history: LaneHistory) -> List<(Int, Int, Int)> {
  history.stretches.map(stretch => (stretch.span.low, stretch.span.high, stretch.clearings.size))
}

test "a pass clears exactly the road that it drove, in one direction" {
  storm = storm_of([10], [section(50, 300)], [report(1, 120), report(2, 237)])
  lanes = reconstruct(storm, usual_limits).lanes
  expect summary(lanes[0])
    == [(50, 100, 0), (100, 120, 0), (120, 200, 1), (200, 237, 1), (237, 300, 0)]
  expect summary(lanes[1]) == [(50, 100, 0), (100, 200, 0), (200, 300, 0)]
}

test "two plows that meet between the tenths leave nothing behind" {
  log = [report(1, 0), report(2, 37), report(8, 37, plow: "8"), report(9, 100, plow: "8")]
  expect summary(reconstruct(storm_of([10], [section(0, 100)], log), usual_limits).lanes[0])
    == [(0, 37, 1), (37, 100, 1)]
}

test "a pass may run over road that isn't charted" {
  storm = storm_of([10], [section(100, 200), section(500, 600)], [report(1, 0), report(3, 900)])
  expect summary(reconstruct(storm, usual_limits).lanes[0]) == [(100, 200, 1), (500, 600, 1)]
}
