// Which reports are too far apart for the command to join.
import server/scenarios { CommandResult }
import ./harness {
  Inputs, clearings_header, plows_csv, roads_csv, run_with, sample, snow_csv, with_tool,
}

test "each limit can keep two reports apart" with scenarios {
  limit = each("--max-gap-minutes 5", "--max-gap-miles 0.199", "--max-mph 1")
  with_tool(sample(), () => {
    expect run_with("--show clearings {limit}") == CommandResult { stdout: clearings_header }
  })
}

test "reports within the limits by their exact times are joined, and then rounded" with scenarios {
  stdout = clearings_header
    + "A,northbound,0,0.025,2027-01-08 01:00:02,4,10\n"
    + "A,northbound,0.1,0.2,2027-01-08 01:40:11,6,3\n"
    + "A,northbound,0.2,0.3,2027-01-08 01:40:21,6,3\n"
    + "A,southbound,0.288,0.3,2027-01-08 01:30:02,5,5\n"
  inputs = Inputs {
    roads: roads_csv(["A,north,0,0.3,Hill,1,15"]),
    snow: snow_csv([10, 10]),
    plows: plows_csv([
      "01:00:00.01,4,A,0,north,down",
      "01:00:01.99,4,A,0.025,north,down",
      "01:30:01.01,5,A,0.3,south,down",
      "01:30:01.99,5,A,0.288,south,down",
      "01:40:00.5,6,A,0.1,north,down",
      "01:40:20.5,6,A,0.3,north,down",
    ]),
  }

  with_tool(inputs, () => {
    expect run_with("--show clearings") == CommandResult { stdout }
  })
}

test "reports beyond a limit by a fraction of a second aren't joined" with scenarios {
  stdout = clearings_header
    + "A,southbound,0.1,0.2,2027-01-08 01:30:01,6,5\n"
    + "A,southbound,0.2,0.3,2027-01-08 01:25:01,6,6\n"
  inputs = Inputs {
    roads: roads_csv(["A,north,0,0.3,Hill,1,15"]),
    snow: snow_csv([10, 10]),
    plows: plows_csv([
      "01:00:00.9,4,A,0,north,down",
      "01:00:02.0,4,A,0.044,north,down",
      "01:00:00.0,5,A,0,north,down",
      "01:10:00.9,5,A,0.3,north,down",
      "01:20:00.9,6,A,0.3,south,down",
      "01:30:00.9,6,A,0.1,south,down",
    ]),
  }

  with_tool(inputs, () => {
    expect run_with("--show clearings") == CommandResult { stdout }
  })
}

test "each option's limit is met exactly, and not passed" with scenarios {
  stdout = clearings_header
    + "A,northbound,0,0.1,2027-01-08 00:20:00,1,40\n"
    + "A,northbound,0.2,0.3,2027-01-08 00:27:30,3,33\n"
    + "A,northbound,0.3,0.4,2027-01-08 00:30:00,3,30\n"
    + "A,southbound,0,0.1,2027-01-08 00:40:00,5,20\n"
  inputs = Inputs {
    roads: roads_csv(["A,north,0,0.4,Hill,1,15"]),
    snow: snow_csv([60]),
    plows: plows_csv([
      "00:00,1,A,0,north,down",
      "00:20,1,A,0.1,north,down",
      "00:00,2,A,0.1,north,down",
      "00:20:01,2,A,0.2,north,down",
      "00:25,3,A,0.2,north,down",
      "00:30,3,A,0.4,north,down",
      "00:25,4,A,0.4,south,down",
      "00:30,4,A,0.199,south,down",
      "00:39:48,5,A,0.1,south,down",
      "00:40,5,A,0,south,down",
      "00:49:49,6,A,0.1,south,down",
      "00:50,6,A,0,south,down",
    ]),
  }

  with_tool(inputs, () => {
    expect run_with("--show clearings --max-gap-minutes 20 --max-gap-miles 0.2 --max-mph 30")
      == CommandResult { stdout }
  })
}
