import ./fixtures { northbound, report, southbound, usual_limits }
import ./passes { find_passes }
import ./reports { Report }

// The first tenth of a mile, which a northbound plow leaves at each of these minutes.
fn plowed_at(minutes: [Int], lane: Lane = northbound) -> Stretch {
  var log = List<Report>()
  for index, minute in minutes {
    log.extend([report(minute - 1, 0, plow: "{index}"), report(minute, 100, plow: "{index}")])
  }

  Stretch(lane, Span { low: 0, high: 100 }, find_passes(log, usual_limits))
}

fn hourly_depths(stretch: Stretch) -> List<Int> {
  [1, 2, 3].map(hour => stretch.depth_at(Snowfall([10, 20, 30]), hour * 3600))
}

test "depth is the snowfall since the last clearing" {
  expect hourly_depths(plowed_at([])) == [10, 30, 60]
  expect hourly_depths(plowed_at([90])) == [10, 10, 40]
  expect hourly_depths(plowed_at([170, 60, 60])) == [0, 20, 5]
}

test "a pass in the other direction, or outside the storm, changes nothing" {
  expect hourly_depths(plowed_at([90], southbound)) == [10, 30, 60]
  expect hourly_depths(plowed_at([-30, 181, 999_999_999])) == [10, 30, 60]
}

test "a road is too deep from the millimeter that passes the limit until it's cleared" {
  expect plowed_at([90]).deeper_than(Snowfall([10, 20, 30]), 10)
    == [Period { start: 3691, end: 5400 }, Period { start: 7261, end: 10_800 }]
}

test "reaching the limit isn't exceeding it" {
  expect plowed_at([]).deeper_than(Snowfall([10, 20, 30]), 60) == []
}
