import ./fixtures { northbound, pass_ending, southbound, usual_limits }
import ./passes { find_passes }
import ./reports { Report }

// The first tenth of a mile, which a northbound plow leaves at each of these times.
fn plowed_at_seconds(times: [Int], lane: Lane = northbound) -> Stretch {
  var log = List<Report>()
  for index, time in times { log.append(pass_ending(time, 0, 100, "{index}")) }
  stretches_of(lane, [Span { low: 0, high: 100 }], find_passes(log, usual_limits))[0]
}

fn plowed_at(minutes: [Int], lane: Lane = northbound) -> Stretch {
  plowed_at_seconds(minutes.map(minute => minute * 60), lane)
}

fn hourly_depths(stretch: Stretch) -> List<Int> {
  [1, 2, 3].map(hour => stretch.depth_at(Snowfall([10, 20, 30]), hour * 3600))
}

test "depth is the snowfall since the last clearing" {
  expect hourly_depths(plowed_at([])) == [10, 30, 60]
  expect hourly_depths(plowed_at([90])) == [10, 10, 40]
  expect hourly_depths(plowed_at([170, 60, 60])) == [0, 20, 5]
}

test "a pass in the other direction, or outside the storm, changes nothing" {
  expect hourly_depths(plowed_at([90], southbound)) == [10, 30, 60]
  expect hourly_depths(plowed_at([-30, 181, 999_999_999])) == [10, 30, 60]
}

test "a road is too deep from the millimeter that passes the limit until it's cleared" {
  expect plowed_at([90]).deeper_than(Snowfall([10, 20, 30]), 10)
    == [Period { start: 3691, end: 5400 }, Period { start: 7261, end: 10_800 }]
}

test "reaching the limit isn't exceeding it" {
  expect plowed_at([]).deeper_than(Snowfall([10, 20, 30]), 60) == []
}

test "the snow after a clearing is counted up to the next one, or the storm's end" {
  stretch = plowed_at([30, 90, 90, 200])
  expect [0, 1, 2].map(index => stretch.snow_after(Snowfall([10, 20, 30]), index)) == [15, 0, 40]
}

test "a millimeter that lands as the plow comes has fallen, but was never on the road" {
  // The 26th millimeter lands at 25:31.
  (stretch, snowfall) = (plowed_at_seconds([0, 1531]), Snowfall([60]))
  expect stretch.snow_after(snowfall, 0) == 26
  expect [1530, 1531].map(time => stretch.depth_at(snowfall, time)) == [25, 0]
}
