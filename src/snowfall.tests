test "whole hours add up, and nothing falls outside the storm" {
  snowfall = Snowfall([10, 0, 25])
  expect [-5, 0, 3600, 7200, 10_800, 99_999].map(time => snowfall.total_by(time))
    == [0, 0, 10, 10, 35, 35]
}

test "an hour's snow is split to the nearest millimeter, and a half falls later" {
  expect Snowfall([10]).total_by(20 * 60) == 3
  expect Snowfall([10]).total_by(40 * 60) == 7
  expect Snowfall([5]).total_by(30 * 60) == 2
}

test "all of an hour's snow is down by its last second" (mm: HourlyMm) {
  expect Snowfall([mm]).total_by(3599) == mm
}

test "a depth is passed when the next millimeter lands, even after a dry hour" {
  snowfall = Snowfall([10, 0, 10])
  expect snowfall.first_over(10, 0, 10_800) == 7200 + 181
  expect snowfall.first_over(20, 0, 10_800) == 10_800
}
