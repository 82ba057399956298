import ./fixtures { pass_ending, report, section, southbound, storm_of, usual_limits }
import ./history { reconstruct }
import ./reports { Report }
import ./storm { Section }
import ./units { Milepost }

// For the northbound stretch that begins at `low` and waits for a whole hour, this is where the
// nearby stretch begins, and when and by whom it was cleared.
fn nearby(
  low: Milepost,
  log: [Report],
  spot_length: SpotLength = 500,
  sections: [Section] = [section(0, 300)],
) -> (Int, Int, Text)? {
  stretches = reconstruct(storm_of([60], sections, log), usual_limits).lanes[0].stretches
  at = stretches.find_where(stretch => stretch.span.low == low) else panic("it's a stretch")
  found = try nearby_clearing(stretches, at, Period { start: 0, end: 3600 }, spot_length)
  clearing = stretches[found.stretch].clearings[found.clearing]
  (stretches[found.stretch].span.low, clearing.time, clearing.plow)
}

test "a clearing is inside a wait only if it's more than 15 minutes from both ends" {
  expect [900, 901, 2699, 2700].map(second => nearby(100, pass_ending(second, 0, 100)) is not none)
    == [false, true, true, false]
}

test "the shared road has to be shorter than the limit, counting both ways" {
  log = pass_ending(1800, 0, 100) + pass_ending(2000, 400, 500, "8")
  low = each(100, 200, 300)
  expect nearby(low, log, 300, [section(0, 500)]) is none
  expect nearby(low, log, 301, [section(0, 500)]) == (0, 1800, "7")
}

test "a short lane that nobody plowed has no spot, even if the other direction was plowed" {
  expect nearby(100, []) is none
  expect nearby(100, [report(29, 100, lane: southbound), report(30, 0, lane: southbound)]) is none
}

test "a gap between sections ends the shared road, and a clearing across it doesn't count" {
  sections = [section(0, 200), section(201, 3000)]
  expect nearby(100, pass_ending(1800, 0, 100), sections: sections) == (0, 1800, "7")
  expect nearby(100, pass_ending(1800, 201, 300), sections: sections) is none
}

test "the shared road crosses a change of priority and allowed depth" {
  sections = [section(0, 200), section(200, 400, 2, 500)]
  expect nearby(100, pass_ending(1800, 0, 100), 300, sections) is none
  expect nearby(100, pass_ending(1800, 300, 400), 301, sections) == (300, 1800, "7")
}

test "the earliest clearing inside is chosen, then the lower stretch's, then its first" {
  expect nearby(
    100,
    pass_ending(600, 0, 100) + pass_ending(2000, 0, 100) + pass_ending(1500, 200, 300, "8"),
  ) == (200, 1500, "8")
  expect nearby(100, pass_ending(1500, 0, 100, "8") + pass_ending(1500, 200, 300)) == (0, 1500, "8")
  expect nearby(100, pass_ending(1500, 0, 100, "8") + pass_ending(1500, 0, 100)) == (0, 1500, "7")
}
