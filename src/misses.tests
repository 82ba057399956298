import ./fixtures { report, section, storm_of, usual_limits }
import ./history { reconstruct }

test "the misses in a block are those that a look at every miss finds" (minute: u8, tenth: u8) {
  // Three plows drive 20 miles with their blades up. Some of their reports share a minute.
  log = ["1", "2", "3"].flat_map(
    plow => List.filled_by(201, step => report(step - step / 7, step * 100, :up, plow: plow))
  )
  misses = reconstruct(storm_of([0, 0, 0], [section(0, 100)], log), usual_limits).lanes[0].misses
  expect misses.all.size == 600

  (start, low) = (Int(minute) * 60, Int(tenth) * 100)
  block = Block {
    span: Span { low, high: low + 5000 },
    period: Period { start, end: start + 3000 },
  }

  expect misses.overlapping(block) == misses.all.filter(
    miss => miss.first.time.second < start + 3000
      and miss.last.time.second >= start
      and miss.first.milepost < low + 5000
      and miss.last.milepost > low
  )
}
