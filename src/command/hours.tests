// What the command does with reports from outside the storm's hours.
import server/scenarios { CommandResult }
import ./harness {
  Inputs, clearings_header, hours_note, plows_csv, ranked_rows, roads_csv, run_with, sample,
  snow_csv, with_tool,
}

test "reports from another day get a note" with scenarios {
  with_tool(Inputs { ..sample(), plows: sample().plows.replace("01-08", "01-07") }, () => {
    stderr = "{hours_note}2 of 2\n"
    expect run_with("--show clearings") == CommandResult { stdout: clearings_header, stderr }
  })
}

test "a report a fraction of a second outside the hours is in the note" with scenarios {
  stderr = "{hours_note}1 of 2\n"
  inputs = Inputs {
    roads: roads_csv(["A,north,0,0.3,Hill,1,15"]),
    snow: snow_csv([10]),
    plows: plows_csv(["01:00:00.0,4,A,0,north,up", "01:00:00.1,5,A,0,north,up"]),
  }

  with_tool(inputs, () => {
    expect run_with("--show clearings") == CommandResult { stdout: clearings_header, stderr }
  })
}

test "a pass from another day cuts no stretch, but one that's partly in the hours does"
    with scenarios {
  log = """
    time,plow,route,milepost,direction,blade
    2026-12-20 09:00,4,A,0.03,north,down
    2026-12-20 09:01,4,A,0.27,north,down
    2027-01-07 23:59,5,A,0.25,south,down
    2027-01-08 00:01,5,A,0.05,south,down
    2027-01-08 01:29,4,A,0,north,down
    2027-01-08 01:30,4,A,0.15,north,down
    2027-01-09 09:00,4,A,0.22,south,down
    2027-01-09 09:01,4,A,0.11,south,down
    """
  stdout = """
    route,direction,from_mile,to_mile,2027-01-08 01:00:00,2027-01-08 02:00:00
    A,northbound,0,0.1,10,5
    A,northbound,0.1,0.15,10,5
    A,northbound,0.15,0.2,10,20
    A,northbound,0.2,0.3,10,20
    A,southbound,0,0.05,10,20
    A,southbound,0.05,0.1,10,20
    A,southbound,0.1,0.2,10,20
    A,southbound,0.2,0.25,10,20
    A,southbound,0.25,0.3,10,20

    """
  stderr = "{hours_note}5 of 8\n"
  inputs = Inputs {
    roads: roads_csv(["A,north,0,0.3,Hill,1,15"]),
    snow: snow_csv([10, 10]),
    plows: log,
  }

  with_tool(inputs, () => {
    expect run_with("--show depths") == CommandResult { stdout, stderr }
    expect run_with("").stdout.contains(" · 8 plow reports · ")
  })
}

test "a pass from another day doesn't say which lane a plow began the storm in" with scenarios {
  log = """
    time,plow,route,milepost,direction,blade
    2026-12-20 09:00,4,A,0,north,down
    2026-12-20 09:01,4,A,0.3,north,down
    2027-01-08 00:29,4,A,0.1,south,down
    2027-01-08 00:29,4,A,0.1,north,down
    2027-01-08 00:30,4,A,0.2,north,down
    """
  inputs = Inputs {
    roads: roads_csv(["A,north,0,0.3,Hill,1,15"]),
    snow: snow_csv([10]),
    plows: log,
  }

  with_tool(inputs, () => {
    expect run_with("--show clearings").stdout
      == "{clearings_header}A,northbound,0.1,0.2,2027-01-08 00:30:00,4,5\n"
  })
}

test "a silence that began before the storm is a gap like any other" with scenarios {
  log = """
    time,plow,route,milepost,direction,blade
    2027-01-07 23:50,4,A,0,north,down
    2027-01-08 00:40,4,A,0.2,north,down
    """
  inputs = Inputs {
    roads: roads_csv(["A,north,0,0.2,Hill,1,15"]),
    snow: snow_csv([12, 12]),
    plows: log,
  }

  with_tool(inputs, () => {
    expect run_with("--show patches") == ranked_rows(
      [
        "1,A,northbound,0,0.2,2027-01-08 01:17:31,2027-01-08 02:00:00,24,15,0.14,1,0.14,"
          + "No known pass at mile 0-0.1 during the storm. "
          + "Plow 4's reports are too far apart between mile 0 (7 Jan 2027 23:50) and mile 0.2 (Fri 00:40).",
        "2,A,southbound,0,0.2,2027-01-08 01:17:31,2027-01-08 02:00:00,24,15,0.14,1,0.14,"
          + "No known pass at mile 0-0.1 during the storm.",
      ],
      "{hours_note}1 of 2\n",
    )
  })
}

test "a clearing before the storm's first hour excuses no truck" with scenarios {
  log = """
    time,plow,route,milepost,direction,blade
    2027-01-07 23:57,4,A,0,north,down
    2027-01-07 23:59,4,A,0.2,north,down
    2027-01-08 00:03,9,A,0,north,up
    2027-01-08 00:05,9,A,0.2,north,up
    2027-01-07 23:59,5,A,0.2,south,down
    2027-01-08 00:01,5,A,0,south,down
    2027-01-08 00:03,8,A,0.2,south,up
    2027-01-08 00:05,8,A,0,south,up
    """
  inputs = Inputs {
    roads: roads_csv(["A,north,0,0.2,Hill,1,15"]),
    snow: snow_csv([12, 12]),
    plows: log,
  }

  with_tool(inputs, () => {
    expect run_with("--show patches") == ranked_rows(
      [
        "1,A,northbound,0,0.2,2027-01-08 01:17:31,2027-01-08 02:00:00,24,15,0.14,1,0.14,"
          + "No known pass at mile 0-0.1 during the storm. "
          + "Plow 9 had its blade up between mile 0 (Fri 00:03) and mile 0.2 (Fri 00:05).",
        "2,A,southbound,0,0.2,2027-01-08 01:17:31,2027-01-08 02:00:00,24,15,0.14,1,0.14,"
          + "No known pass at mile 0-0.1 from Fri 00:01 to the storm's end.",
      ],
      "{hours_note}3 of 8\n",
    )
  })
}
