import ./fixtures { report, report_at, section, southbound, storm_of, usual_limits }
import ./history { reconstruct }
import ./patches { ranking_of }

// Explains each northbound patch, worst first.
fn explanations(log: [Report]) -> List<Text> {
  storm = storm_of([60, 60], [section(0, 100)], log)
  lanes = reconstruct(storm, usual_limits).lanes
  ranking_of(storm, lanes[..1]).patches.map(patch => explain(storm, lanes, patch).join(" "))
}

const unplowed = "No known pass at mile 0-0.1 during the storm."

test "a wait is told by the passes around it" {
  expect explanations([]) == [unplowed]
  expect explanations([report(49, 0), report(50, 100), report(89, 0), report(90, 100)]) == [
    "No known pass at mile 0-0.1 from the storm's start to Fri 00:50.",
    "No known pass at mile 0-0.1 from Fri 00:50 to Fri 01:30.",
    "No known pass at mile 0-0.1 from Fri 01:30 to the storm's end.",
  ]
}

test "a wait says nothing of the time before or after the storm, when a plow may have come" {
  log = [-10, 60, 130].flat_map(minute => [report(minute - 1, 0), report(minute, 100)])
  expect explanations(log) == [
    "No known pass at mile 0-0.1 from the storm's start to Fri 01:00.",
    "No known pass at mile 0-0.1 from Fri 01:00 to the storm's end.",
  ]
}

test "a sliver that's never plowed doesn't speak for its patch" {
  expect explanations([report(79, 1), report(80, 100)]) == [
    "No known pass at mile 0.001-0.1 from the storm's start to Fri 01:20. "
      + "That stretch reached 80 mm. The 120 mm was at mile 0-0.001.",
  ]
}

test "of two slivers that are as deep for as long, the lower one is named" {
  expect explanations([report(79, 1), report(80, 99)])[0].ends_with("120 mm was at mile 0-0.001.")
}

test "a run with the blade up is named as a whole" {
  expect explanations([report(5, 0, :up), report(6, 50, :up), report(7, 100, :up)])
    == ["{unplowed} Plow 7 had its blade up between mile 0 (Fri 00:05) and mile 0.1 (Fri 00:07)."]
}

test "a blade is never said to be up where a report says down" {
  expect explanations([report(5, 0), report(6, 30, :up), report(7, 60), report(8, 100, :up)])
    == ["{unplowed} Plow 7 had its blade up at mile 0.03 (Fri 00:06)."]
  expect explanations([report(5, 0), report(6, 30, :up), report(7, 60, :up), report(8, 100)]) == [
    "{unplowed} Plow 7 had its blade up between mile 0.03 (Fri 00:06) and mile 0.06 (Fri 00:07).",
  ]
}

test "up, down, up from one time and place doesn't break a run with the blade up" {
  log = [
    report(5, 0, :up),
    report(6, 50, :up),
    report(6, 50),
    report(6, 50, :up),
    report(7, 100, :up),
  ]
  expect explanations(log)
    == ["{unplowed} Plow 7 had its blade up between mile 0 (Fri 00:05) and mile 0.1 (Fri 00:07)."]
}

test "a silence is named" {
  expect explanations([report(5, 0), report(30, 900)]) == [
    "{unplowed} Plow 7's reports are too far apart "
      + "between mile 0 (Fri 00:05) and mile 0.9 (Fri 00:30).",
  ]
}

test "a report from the week before doesn't look like one from the storm" {
  expect explanations([report(28 - 7 * 24 * 60, 0), report(30, 100)]) == [
    "{unplowed} Plow 7's reports are too far apart "
      + "between mile 0 (1 Jan 2027 00:28) and mile 0.1 (Fri 00:30).",
  ]
}

test "a raised blade isn't blamed if it was elsewhere, or before the snow" {
  expect explanations([report(5, 100, :up), report(6, 200, :up)]) == [unplowed]
  expect explanations([report(-9, 0, :up), report(-8, 100, :up)]) == [unplowed]
  expect explanations([report(5, 100, :up, southbound), report(6, 0, :up, southbound)])
    == [unplowed]
}

// Whether a truck is blamed that drives from mile 0 to `milepost`, after these reports.
fn is_blamed(log: [Report], start: Int, end: Int, milepost: Int = 100) -> Bool {
  truck = [report_at(start, 0, :up, plow: "9"), report_at(end, milepost, :up, plow: "9")]
  explanations(log + truck).any(why => why.contains("Plow 9"))
}

test "a truck is judged as it leaves a stretch, or at a second report from inside it" {
  // The first millimeter lands at 31 seconds.
  expect not is_blamed([], 0, 30) and is_blamed([], 0, 31)
  expect not is_blamed([], 0, 60, 200) and is_blamed([], 0, 61, 200)
  expect not is_blamed([], 0, 30, 50) and is_blamed([], 0, 31, 50)
  expect not is_blamed([], 30, 30) and is_blamed([], 31, 31)
  expect is_blamed([], 7100, 7199) and not is_blamed([], 7100, 7200)
}

test "only a clearing in the storm's hours excuses a truck that follows it" {
  expect not is_blamed([report(-1, 0), report(0, 100)], 240, 300)
  expect is_blamed([report(-2, 0), report(-1, 100)], 240, 300)
}

test "plowing only the other direction is named" {
  log = [10, 50].flat_map(minute => [
    report(minute, 100, lane: southbound),
    report(minute + 1, 0, lane: southbound),
  ])
  expect explanations(log) == ["{unplowed} The other direction was plowed 2 times meanwhile."]
}

test "a trip the other way counts if the plow paused, but not if it gave up" {
  trip = [(0, 100), (1, 50), (2, 50), (3, 0)]
  log = [10, 30, 50].flat_map(
    start => trip.map(((minute, milepost)) => report(start + minute, milepost, lane: southbound))
  )
  expect explanations(log) == ["{unplowed} The other direction was plowed 3 times meanwhile."]
  expect explanations(log[..log.size - 1])
    == ["{unplowed} The other direction was plowed 2 times meanwhile."]
}

test "a spot's last sentence is about the wait that its first one names" {
  // The spot has all of the road, but the clearing at 00:20 only stops the wait at mile 0.1-0.2.
  log = [report(19, 0), report(20, 100), report(59, 100, plow: "8"), report(60, 200, plow: "8")]
  storm = storm_of([60, 60], [section(0, 500)], log)
  lanes = reconstruct(storm, usual_limits).lanes
  expect ranking_of(storm, lanes[..1], 500).spots.map(spot => explain(storm, lanes, spot)) == [
    [
      "No known pass at mile 0.2-0.3 during the storm.",
      "Plow 8 cleared nearby mile 0.1-0.2 at Fri 01:00.",
    ],
  ]
}

test "a storm of more than six days is told by dates" {
  expect storm_of(List.filled(144, 0), [section(0, 100)], []).clock(60) == "Fri 00:01"
  expect storm_of(List.filled(145, 0), [section(0, 100)], []).clock(60) == "8 Jan 00:01"
}
