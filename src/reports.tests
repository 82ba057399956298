import ./fixtures { report, report_at, southbound, usual_limits }

fn link_from_mile_one(second: Report) -> Link { link(report(0, 1000), second, usual_limits) }

test "reports at each limit are joined, and those just past it aren't" {
  expect link_from_mile_one(report(10, 6000)) == :plowed
  expect link_from_mile_one(report(10, 6001)) == :too_far_apart
  expect link_from_mile_one(report_at(601, 2000)) == :too_far_apart
  expect link_from_mile_one(report(3, 5000)) == :plowed
  expect link_from_mile_one(report(3, 5001)) == :too_far_apart
  expect link_from_mile_one(report(0, 1001)) == :too_far_apart
}

test "a nanosecond past a limit is too far, and so are the first and last years" {
  expect link_from_mile_one(report_at(600, 2000, nanos: 1)) == :too_far_apart
  expect link(report_at(0, 1000, nanos: 1), report(3, 5000), usual_limits) == :too_far_apart
  expect link(report(-6_000_000_000, 0), report(6_000_000_000, 1), usual_limits) == :too_far_apart
}

test "the blade has to be down at both reports" {
  expect link_from_mile_one(report(2, 2000, :up)) == :blade_moved
  expect link(report(0, 1000, :up), report(2, 2000), usual_limits) == :blade_moved
  expect link(report(0, 1000, :up), report(2, 2000, :up), usual_limits) == :blade_up
}

test "standing, backing, turning, another route and another plow aren't travel" {
  second = each(
    report(2, 1000),
    report(2, 900),
    report(2, 2000, lane: southbound),
    report(2, 2000, lane: Lane { route: 1, direction: :rising }),
    report(2, 2000, plow: "8"),
  )
  expect link_from_mile_one(second) == :no_travel
}
