// What --skip-other-routes does.
import server/scenarios { CommandResult, read_file, run_command }
import ./harness {
  Inputs, clearings_header, hours_note, plows_csv, ranked_rows, refused, roads_csv, run_with,
  skipped_note, snow_csv, with_tool,
}

const fleet_export: List<Text> = [
  "00:10,7,Yard,,,",
  "00:20,7,,,,up",
  "00:30,7,CR 1,0,north,down",
  "00:32,7,CR 1,0.2,north,down",
  "00:40,7,US 10,114.2857,NE,float",
  "00:55,7,Yard,,,",
]

test "a fleet's export is refused, unless its other routes are skipped and named" with scenarios {
  stdout = clearings_header
    + "CR 1,northbound,0,0.1,2027-01-08 00:31:00,7,29\n"
    + "CR 1,northbound,0.1,0.2,2027-01-08 00:32:00,7,28\n"
  stderr = "{skipped_note}Yard, (blank), US 10\n"
  inputs = Inputs {
    roads: roads_csv(["CR 1,north,0,0.2,Hill,1,25"]),
    snow: snow_csv([60]),
    plows: plows_csv(fleet_export),
  }

  with_tool(inputs, () => {
    expect run_with("--show clearings --skip-other-routes") == CommandResult { stdout, stderr }
    expect run_with("--out saved --skip-other-routes") == CommandResult { stderr }
    expect read_file("saved")?.contains(" · 2 plow reports · ") == true
    expect run_with("--show depths") == refused(
      1,
      "plows: line 2: the roads have no route named Yard "
        + "(use --skip-other-routes to skip such reports)",
    )
    expect run_command("--help").stdout.contains("--skip-other-routes  skip plow reports whose")
  })
}

test "a misspelled route is skipped, and another plow's skipped reports end no pass"
    with scenarios {
  rows: List<Text> = [
    "1,CR 1,southbound,0,0.2,2027-01-08 00:51:01,2027-01-08 02:00:00,60,25,0.23,1,0.23,"
      + "No known pass at mile 0-0.1 during the storm.",
    "2,CR 1,northbound,0,0.2,2027-01-08 01:31:01,2027-01-08 02:00:00,40,25,0.09,1,0.09,"
      + "No known pass at mile 0-0.1 from Fri 00:41 to the storm's end.",
  ]
  inputs = Inputs {
    roads: roads_csv(["CR 1,north,0,0.2,Hill,1,25"]),
    snow: snow_csv([30, 30]),
    plows: plows_csv([
      "00:40,7,CR 1,0,north,down",
      "00:41,8,Main St,0.1,north,down",
      "00:42,7,CR 1,0.2,north,down",
      "00:43,8,Main St,0.3,north,down",
      "00:05,8,cr 1,0,south,down",
      "00:07,8,cr 1,0.2,south,down",
    ]),
  }

  with_tool(inputs, () => {
    expect run_with("--show patches --skip-other-routes")
      == ranked_rows(rows, "{skipped_note}Main St, cr 1\n")
  })
}

test "if every report is skipped, the roads are unplowed" with scenarios {
  stdout = """
    route,direction,from_mile,to_mile,2027-01-08 01:00:00,2027-01-08 02:00:00
    CR 1,northbound,0,0.1,30,42
    CR 1,northbound,0.1,0.2,30,42
    CR 1,southbound,0,0.1,30,42
    CR 1,southbound,0.1,0.2,30,42

    """
  inputs = Inputs {
    roads: roads_csv(["CR 1,north,0,0.2,Hill,1,25"]),
    snow: snow_csv([30, 12]),
    plows: plows_csv(["00:30,7,CR1,0,north,down", "00:32,7,CR1,0.2,north,down"]),
  }

  with_tool(inputs, () => {
    expect run_with("--show depths --skip-other-routes")
      == CommandResult { stdout, stderr: "{skipped_note}CR1\n" }
  })
}

test "the note about the hours comes second, and counts no skipped report" with scenarios {
  stdout = """
    route,direction,from_mile,to_mile,2027-01-08 01:00:00
    CR 1,northbound,0,0.1,29
    CR 1,northbound,0.1,0.2,28
    CR 1,southbound,0,0.1,60
    CR 1,southbound,0.1,0.2,60

    """
  stderr = "{skipped_note}Yard\n{hours_note}1 of 3\n"
  inputs = Inputs {
    roads: roads_csv(["CR 1,north,0,0.2,Hill,1,25"]),
    snow: snow_csv([60]),
    plows: plows_csv([
      "00:30,7,CR 1,0,north,down",
      "00:32,7,CR 1,0.2,north,down",
      "02:00,7,CR 1,0.2,south,up",
      "03:00,7,Yard,,,",
      "04:00,7,Yard,,,",
    ]),
  }

  with_tool(inputs, () => {
    expect run_with("--show depths --skip-other-routes") == CommandResult { stdout, stderr }
  })
}

test "no pass is assumed across a plow's own skipped report" with scenarios {
  detour = each("00:31,7,Yard,,,", "00:31,7,,0.1,north,down", "00:30:00.5,7,cr 1,0.1,north,down")
  inputs = Inputs {
    roads: roads_csv(["CR 1,north,0,0.2,Hill,1,25"]),
    snow: snow_csv([60]),
    plows: plows_csv(["00:30,7,CR 1,0,north,down", "00:32,7,CR 1,0.2,north,down", detour]),
  }

  with_tool(inputs, () => {
    result = run_with("--show clearings --skip-other-routes")
    expect (result.exit_code, result.stdout) == (0, clearings_header)
  })
}

test "a plow that leaves and comes back within a minute keeps both passes, in any row order"
    with scenarios {
  log: List<Text> = [
    "00:29,7,CR 1,0,north,down",
    "00:30,7,CR 1,0.05,north,down",
    "00:30,7,Yard,,,",
    "00:31,7,Yard,,,",
    "00:31,7,CR 1,0.1,north,down",
    "00:32,7,CR 1,0.2,north,down",
  ]
  rows = if each(false, true) { log.reversed() } else { log }
  stdout = clearings_header
    + "CR 1,northbound,0,0.05,2027-01-08 00:30:00,7,30\n"
    + "CR 1,northbound,0.1,0.2,2027-01-08 00:32:00,7,28\n"
  inputs = Inputs {
    roads: roads_csv(["CR 1,north,0,0.2,Hill,1,25"]),
    snow: snow_csv([60]),
    plows: plows_csv(rows),
  }

  with_tool(inputs, () => {
    expect run_with("--show clearings --skip-other-routes")
      == CommandResult { stdout, stderr: "{skipped_note}Yard\n" }
  })
}

test "the note is one line, with every route in full" with scenarios {
  names: List<Text> = ["x".repeat(2000)] + List.filled_by(500, number => "Rue d'Été {number}")
  rows: List<Text> = (["Main\nSt"] + names).map(name => "00:30,7,\"{name}\",,,")
  inputs = Inputs {
    roads: roads_csv(["CR 1,north,0,0.2,Hill,1,25"]),
    snow: snow_csv([60]),
    plows: plows_csv(rows),
  }

  with_tool(inputs, () => {
    expect run_with("--show clearings --skip-other-routes") == CommandResult {
      stdout: clearings_header,
      stderr: "{skipped_note}Main\\x0aSt, {names.join(", ")}\n",
    }
  })
}

test "spots are found among skipped reports" with scenarios {
  rows: List<Text> = [
    "1,CR 1,northbound,0.9,1,2027-01-08 01:45:46,2027-01-08 02:00:00,80,70,0.02,1,0.02,"
      + "No known pass at mile 0.9-1 during the storm. "
      + "Plow 7 cleared nearby mile 0.8-0.9 at Fri 00:59.",
  ]
  inputs = Inputs {
    roads: roads_csv(["CR 1,north,0,1,Hill,1,70"]),
    snow: snow_csv([40, 40]),
    plows: plows_csv([
      "00:20,7,Yard,,,",
      "00:50,7,CR 1,0,north,down",
      "00:59,7,CR 1,0.9,north,down",
      "01:10,7,Yard,,,",
    ]),
  }

  with_tool(inputs, () => {
    expect run_with("--show spots --spot-miles 0.5 --skip-other-routes")
      == ranked_rows(rows, "{skipped_note}Yard\n")
  })
}

test "a bad time, or a mistake on a listed route, is refused and not skipped" with scenarios {
  (row, reason) = each(
    ("soon,7,Yard,,,", `time must be a date and time such as 2027-01-08 03:00, not "soon"`),
    (
      "2027-01-08 00:30,7,CR 1,,north,down",
      `milepost must be from 0 to 10000, with at most three decimals, not ""`,
    ),
  )
  inputs = Inputs {
    roads: roads_csv(["CR 1,north,0,0.2,Hill,1,25"]),
    snow: snow_csv([60]),
    plows: plows_csv(["00:10,7,Yard,,,"]) + "{row}\n",
  }

  with_tool(inputs, () => {
    expect run_with("--show depths --skip-other-routes") == refused(1, "plows: line 3: {reason}")
  })
}
