// Which reports the command takes to be repeats.
import server/scenarios { CommandResult }
import ./harness {
  Inputs, clearings_header, hours_note, plows_csv, roads_csv, run_with, snow_csv, with_tool,
}

test "a repeated row isn't a stop, however it's written" with scenarios {
  repeat = each("00:31,7,CR 1,0.05,north,down", "00:31:00.000, 7,CR 1,0.050,NB,Down")
  stdout = clearings_header
    + "CR 1,northbound,0,0.1,2027-01-08 00:32:00,7,28\n"
    + "CR 1,northbound,0.1,0.2,2027-01-08 00:34:00,7,26\n"
  inputs = Inputs {
    roads: roads_csv(["CR 1,north,0,0.2,Hill,1,25"]),
    snow: snow_csv([60]),
    plows: plows_csv([
      "00:30,7,CR 1,0,north,down",
      "00:31,7,CR 1,0.05,north,down",
      repeat,
      "00:34,7,CR 1,0.2,north,down",
    ]),
  }

  with_tool(inputs, () => {
    expect run_with("--show clearings") == CommandResult { stdout }
  })
}

test "the title and the note about the hours don't count repeated rows" with scenarios {
  stdout = """
    route,direction,from_mile,to_mile,2027-01-08 01:00:00
    CR 1,northbound,0,0.1,28
    CR 1,northbound,0.1,0.2,26
    CR 1,southbound,0,0.1,60
    CR 1,southbound,0.1,0.2,60

    """
  stderr = "{hours_note}1 of 4\n"
  inputs = Inputs {
    roads: roads_csv(["CR 1,north,0,0.2,Hill,1,25"]),
    snow: snow_csv([60]),
    plows: plows_csv([
      "00:30,7,CR 1,0,north,down",
      "00:31,7,CR 1,0.05,north,down",
      "00:34,7,CR 1,0.2,north,down",
      "00:30,7,CR 1,0,north,down",
      "00:31:00,7,CR 1,0.050,north,down",
      "00:34,7,CR 1,0.2,north,down",
      "02:00,7,CR 1,0.2,south,up",
      "02:00,7,CR 1,0.2,south,up",
    ]),
  }

  with_tool(inputs, () => {
    expect run_with("--show depths") == CommandResult { stdout, stderr }
    expect run_with("").stdout.contains(" · 4 plow reports · ")
  })
}

test "a later report from one place is a stop, and another plow's isn't a repeat" with scenarios {
  stdout = clearings_header
    + "CR 1,northbound,0,0.05,2027-01-08 00:31:00,7,0\n"
    + "CR 1,northbound,0,0.05,2027-01-08 00:31:00,8,29\n"
    + "CR 1,northbound,0.05,0.1,2027-01-08 00:32:00,8,0\n"
    + "CR 1,northbound,0.05,0.1,2027-01-08 00:32:20,7,28\n"
    + "CR 1,northbound,0.1,0.2,2027-01-08 00:34:00,7,0\n"
    + "CR 1,northbound,0.1,0.2,2027-01-08 00:34:00,8,26\n"
  inputs = Inputs {
    roads: roads_csv(["CR 1,north,0,0.2,Hill,1,25"]),
    snow: snow_csv([60]),
    plows: plows_csv([
      "00:30,7,CR 1,0,north,down",
      "00:31,7,CR 1,0.05,north,down",
      "00:31:30,7,CR 1,0.05,north,down",
      "00:34,7,CR 1,0.2,north,down",
      "00:30,8,CR 1,0,north,down",
      "00:34,8,CR 1,0.2,north,down",
    ]),
  }

  with_tool(inputs, () => {
    expect run_with("--show clearings") == CommandResult { stdout }
  })
}

test "up, down, up from one time and place is three reports" with scenarios {
  inputs = Inputs {
    roads: roads_csv(["CR 1,north,0,0.2,Hill,1,25"]),
    snow: snow_csv([60]),
    plows: plows_csv([
      "00:30,7,CR 1,0,north,down",
      "00:31,7,CR 1,0.1,north,up",
      "00:31,7,CR 1,0.1,north,down",
      "00:31,7,CR 1,0.1,north,up",
      "00:34,7,CR 1,0.2,north,down",
    ]),
  }

  with_tool(inputs, () => {
    expect run_with("--show clearings") == CommandResult { stdout: clearings_header }
    expect run_with("").stdout.contains(" · 5 plow reports · ")
  })
}

test "a report isn't a repeat if anything in it differs" with scenarios {
  other = each(
    "00:31:00.001,7,CR 1,0.05,north,down",
    "00:31,8,CR 1,0.05,north,down",
    "00:31,7,CR 1,0.051,north,down",
    "00:31,7,CR 1,0.05,south,down",
    "00:31,7,CR 1,0.05,north,up",
  )
  inputs = Inputs {
    roads: roads_csv(["CR 1,north,0,0.2,Hill,1,25"]),
    snow: snow_csv([60]),
    plows: plows_csv(["00:31,7,CR 1,0.05,north,down", other]),
  }

  with_tool(inputs, () => { expect run_with("").stdout.contains(" · 2 plow reports · ") })
}
