import ./fixtures { northbound, report, southbound, usual_limits }
import ./order { log_of }

fn passes_of(reports: [Report]) -> List<Pass> {
  find_passes(log_of(reports, usual_limits), usual_limits)
}

fn ends_of(reports: [Report]) -> List<(Int, Int)> {
  passes_of(reports).map(pass => (pass.start().milepost, pass.finish().milepost))
}

test "no reports, or just one, make no pass" {
  expect ends_of([]) == []
  expect ends_of([report(0, 0)]) == []
}

test "a silence splits a pass" {
  expect ends_of([report(0, 0), report(2, 1000), report(13, 2000), report(15, 3000)])
    == [(0, 1000), (2000, 3000)]
}

test "one report of a raised blade isn't skipped over" {
  expect ends_of([report(0, 0), report(1, 500, :up), report(2, 1000), report(3, 1500)])
    == [(1000, 1500)]
}

test "two plows' reports may be mixed, in any order" {
  expect ends_of([
    report(3, 1500, plow: "8"),
    report(2, 1000),
    report(1, 500, plow: "8"),
    report(0, 0),
  ]) == [(0, 1000), (500, 1500)]
}

test "one plow's reports with the same time and place are taken in the file's order" {
  (start, finish) = (report(0, 0), report(2, 1000))
  expect ends_of([finish, report(1, 500), report(1, 500, :up), start]) == [(0, 500)]
  expect ends_of([finish, report(1, 500, :up), report(1, 500), start]) == [(500, 1000)]
}

test "a pass clears a span as it leaves it, and only if it drove all of it in that lane" {
  pass = passes_of([report(0, 1000), report(2, 2000), report(8, 3000)])[0]
  expect pass.clears(northbound, Span { low: 1000, high: 1500 }) == 60
  expect pass.clears(northbound, Span { low: 1500, high: 2500 }) == 300
  expect pass.clears(northbound, Span { low: 999, high: 1500 }) is none
  expect pass.clears(northbound, Span { low: 2500, high: 3001 }) is none
  expect pass.clears(southbound, Span { low: 1000, high: 1500 }) is none
}

test "a pass toward lower mileposts leaves a span at its low end" {
  pass = passes_of([report(0, 2000, lane: southbound), report(4, 1000, lane: southbound)])[0]
  expect pass.clears(southbound, Span { low: 1750, high: 2000 }) == 60
}
