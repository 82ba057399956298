// How the command puts a plow's reports in order.
import server/scenarios { CommandResult }
import ./harness {
  Inputs, as_lines, clearings_header, hours_note, plows_csv, roads_csv, run_with, sample, snow_csv,
  with_tool,
}

// Expects the clearings that a plow makes with these reports, which are given oldest first.
fn expect_newest_first(reports: [Str], clearings: [Text]) {
  rows: List<Text> = reports.reversed().map(report => "A,7,2027-01-08 {report}")
  plows = "route,plow,time,milepost,direction,blade\n{as_lines(rows)}"
  with_tool(Inputs { ..sample(), plows }, () => {
    expect run_with("--show clearings")
      == CommandResult { stdout: clearings_header + as_lines(clearings) }
  })
}

test "newest first, a raised blade isn't skipped for sharing its minute" with scenarios {
  log = ["00:29,0,n,down", "00:30,0.05,n,up", "00:30,0.1,n,down", "00:31,0.2,n,down"]
  expect_newest_first(log, ["A,northbound,0.1,0.2,2027-01-08 00:31:00,7,2"])
}

test "newest first, a turn within one minute loses neither pass" with scenarios {
  log = ["00:29,0,n,down", "00:30,0.1,n,down", "00:30,0.1,s,down", "00:33,0,s,down"]
  expect_newest_first(log, [
    "A,northbound,0,0.1,2027-01-08 00:30:00,7,40",
    "A,southbound,0,0.1,2027-01-08 00:33:00,7,39",
  ])
}

test "newest first, a fraction of a second says when the blade rose" with scenarios {
  log = ["00:29,0,n,down", "00:30:00.2,0.1,n,down", "00:30:00.7,0.1,n,up", "00:31,0.2,n,down"]
  expect_newest_first(log, ["A,northbound,0,0.1,2027-01-08 00:30:01,7,40"])
}

test "at a tie in time, the lane that a plow was in comes first, unless that was long ago"
    with scenarios {
  log = """
    time,plow,route,milepost,direction,blade
    2027-01-08 00:09,4,A,0,north,down
    2027-01-08 00:10,4,A,0.1,south,down
    2027-01-08 00:10,4,A,0.1,north,down
    2027-01-08 00:15,4,A,0,south,down
    2026-12-20 09:00,5,A,0,north,down
    2027-01-08 00:29,5,A,0.1,south,down
    2027-01-08 00:29,5,A,0.1,north,down
    2027-01-08 00:30,5,A,0.2,north,down
    """
  stdout = clearings_header
    + "A,northbound,0,0.1,2027-01-08 00:10:00,4,10\n"
    + "A,northbound,0.1,0.2,2027-01-08 00:30:00,5,6\n"
    + "A,southbound,0,0.1,2027-01-08 00:15:00,4,9\n"
  inputs = Inputs {
    roads: roads_csv(["A,north,0,0.2,Hill,1,15"]),
    snow: snow_csv([12]),
    plows: log,
  }

  with_tool(inputs, () => {
    expect run_with("--show clearings") == CommandResult { stdout, stderr: "{hours_note}1 of 8\n" }
  })
}

// Expects the road that these reports clear to begin and end at these mileposts of route A.
fn expect_cleared(reports: [Text], from: Str, to: Str) {
  inputs = Inputs {
    roads: roads_csv(["A,north,0,5,Hill,1,15", "B,north,0,5,Hill,1,15"]),
    snow: snow_csv([10, 10]),
    plows: plows_csv(reports),
  }

  with_tool(inputs, () => {
    rows = run_with("--show clearings --skip-other-routes").stdout.lines()[1..].map(row => "{row}")
    expect rows[0].starts_with("A,northbound,{from},")
    expect rows[rows.size - 1].split(',').get(3) == to
  })
}

test "as README.md warns, a tie in time can join a pass across a detour" with scenarios {
  route = each("B", "Yard")
  (time, from, to) = each(("01:05", "0", "3"), ("01:04:59", "3", "3.5"))
  log: List<Text> = [
    "01:00,4,A,0,north,down",
    "{time},4,{route},0,north,down",
    "01:05,4,A,3,north,down",
    "01:06,4,A,3.5,north,down",
  ]
  expect_cleared(log, from, to)
}

test "as README.md warns, the order of the rows says when a blade rose" with scenarios {
  log: List<Text> = [
    "01:00,4,A,0,north,down",
    "01:02,4,A,1,north,down",
    "01:02,4,A,1,north,up",
    "01:04,4,A,2,north,down",
  ]
  if each(false, true) {
    expect_cleared(log.reversed(), "1", "2")
  } else {
    expect_cleared(log, "0", "1")
  }
}
