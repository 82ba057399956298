import ./fixtures { report, section, storm_of, usual_limits }

// Each stretch's ends, and how often it was cleared.
fn summary(history: LaneHistory) -> List<(Int, Int, Int)> {
  history.stretches.map(stretch => (stretch.span.low, stretch.span.high, stretch.clearings.size))
}

test "a pass clears exactly the road that it drove, in one direction" {
  storm = storm_of([10], [section(50, 300)], [report(1, 120), report(2, 237)])
  lanes = reconstruct(storm, usual_limits)
  expect summary(lanes[0])
    == [(50, 100, 0), (100, 120, 0), (120, 200, 1), (200, 237, 1), (237, 300, 0)]
  expect summary(lanes[1]) == [(50, 100, 0), (100, 200, 0), (200, 300, 0)]
}

test "two plows that meet between the tenths leave nothing behind" {
  log = [report(1, 0), report(2, 37), report(8, 37, plow: "8"), report(9, 100, plow: "8")]
  expect summary(reconstruct(storm_of([10], [section(0, 100)], log), usual_limits)[0])
    == [(0, 37, 1), (37, 100, 1)]
}

test "a pass may run over road that isn't charted" {
  storm = storm_of([10], [section(100, 200), section(500, 600)], [report(1, 0), report(3, 900)])
  expect summary(reconstruct(storm, usual_limits)[0]) == [(100, 200, 1), (500, 600, 1)]
}

test "the misses in a block are those that a look at every miss finds" (minute: u8, tenth: u8) {
  // Three plows drive 20 miles with their blades up. Some of their reports share a minute.
  log = ["1", "2", "3"].flat_map(
    plow => List.filled_by(201, step => report(step - step / 7, step * 100, :up, plow: plow))
  )
  history = reconstruct(storm_of([0, 0, 0], [section(0, 100)], log), usual_limits)[0]
  expect history.misses.size == 600

  (start, low) = (Int(minute) * 60, Int(tenth) * 100)
  block = Block {
    span: Span { low, high: low + 5000 },
    period: Period { start, end: start + 3000 },
  }

  expect history.misses_in(block) == history.misses.filter(
    miss => miss.first.time.second < start + 3000
      and miss.last.time.second >= start
      and miss.first.milepost < low + 5000
      and miss.last.milepost > low
  )
}
