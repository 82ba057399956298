// These tests run the real main on a simulated machine.
import server/scenarios { CommandResult, read_file, run_command }
import ./command/harness {
  Inputs, as_lines, clearings_header, hours_note, plows_csv, ranked_rows, refused, roads_csv,
  run_with, sample, skipped_note, snow_csv, with_tool,
}
import ./counties { Seed, drawn_spot_length, drawn_storm, tight_limits }
import ./fixtures { usual_limits }
import ./replay { date_and_time, exact_time, heading_of, logs_of, mile }

test "each stretch gets its own district's snow, hour by hour" with scenarios {
  stdout = """
    route,direction,from_mile,to_mile,2027-01-08 01:00:00,2027-01-08 02:00:00
    A,northbound,0,0.1,10,40
    A,northbound,0.1,0.2,2,2
    A,southbound,0,0.1,20,50
    A,southbound,0.1,0.2,4,4

    """
  with_tool(sample(), () => { expect run_with("--show depths") == CommandResult { stdout } })
}

test "each clearing is listed with the snow that fell afterward" with scenarios {
  stdout = clearings_header
    + "A,northbound,0,0.1,2027-01-08 00:30:00,7,40\n"
    + "A,northbound,0.1,0.2,2027-01-08 00:33:00,7,2\n"
  with_tool(sample(), () => {
    expect run_with("--show clearings") == CommandResult { stdout }
  })
}

test "the patches are listed worst first, with reasons" with scenarios {
  with_tool(sample(), () => {
    expect run_with("--show patches") == ranked_rows([
      "1,A,southbound,0,0.1,2027-01-08 01:11:01,2027-01-08 02:00:00,50,25,0.08,1,0.08,"
        + "No known pass at mile 0-0.1 during the storm.",
      "2,A,northbound,0,0.1,2027-01-08 01:31:01,2027-01-08 02:00:00,40,25,0.05,1,0.05,"
        + "No known pass at mile 0-0.1 from Fri 00:30 to the storm's end.",
    ])
  })
}

test "each limit can keep two reports apart" with scenarios {
  limit = each("--max-gap-minutes 5", "--max-gap-miles 0.199", "--max-mph 1")
  with_tool(sample(), () => {
    expect run_with("--show clearings {limit}") == CommandResult { stdout: clearings_header }
  })
}

test "--out saves what would be printed, but never over an input" with scenarios {
  with_tool(sample(), () => {
    expect run_with("--out saved") == CommandResult {}
    expect read_file("saved") == run_with("").stdout
    expect run_with("--out ./snow") == refused(2, "--out is one of the inputs")
    expect read_file("snow") == sample().snow
  })
}

test "reports from another day get a note" with scenarios {
  with_tool(Inputs { ..sample(), plows: sample().plows.replace("01-08", "01-07") }, () => {
    stderr = "{hours_note}2 of 2\n"
    expect run_with("--show clearings") == CommandResult { stdout: clearings_header, stderr }
  })
}

// Expects the clearings that a plow makes with these reports, which are given oldest first.
fn expect_newest_first(reports: [Str], clearings: [Text]) {
  rows: List<Text> = reports.reversed().map(report => "A,7,2027-01-08 {report}")
  plows = "route,plow,time,milepost,direction,blade\n{as_lines(rows)}"
  with_tool(Inputs { ..sample(), plows }, () => {
    expect run_with("--show clearings")
      == CommandResult { stdout: clearings_header + as_lines(clearings) }
  })
}

test "newest first, a raised blade isn't skipped for sharing its minute" with scenarios {
  log = ["00:29,0,n,down", "00:30,0.05,n,up", "00:30,0.1,n,down", "00:31,0.2,n,down"]
  expect_newest_first(log, ["A,northbound,0.1,0.2,2027-01-08 00:31:00,7,2"])
}

test "newest first, a turn within one minute loses neither pass" with scenarios {
  log = ["00:29,0,n,down", "00:30,0.1,n,down", "00:30,0.1,s,down", "00:33,0,s,down"]
  expect_newest_first(log, [
    "A,northbound,0,0.1,2027-01-08 00:30:00,7,40",
    "A,southbound,0,0.1,2027-01-08 00:33:00,7,39",
  ])
}

test "newest first, a fraction of a second says when the blade rose" with scenarios {
  log = ["00:29,0,n,down", "00:30:00.2,0.1,n,down", "00:30:00.7,0.1,n,up", "00:31,0.2,n,down"]
  expect_newest_first(log, ["A,northbound,0,0.1,2027-01-08 00:30:01,7,40"])
}

test "a repeated row isn't a stop, however it's written" with scenarios {
  repeat = each("00:31,7,CR 1,0.05,north,down", "00:31:00.000, 7,CR 1,0.050,NB,Down")
  stdout = clearings_header
    + "CR 1,northbound,0,0.1,2027-01-08 00:32:00,7,28\n"
    + "CR 1,northbound,0.1,0.2,2027-01-08 00:34:00,7,26\n"
  inputs = Inputs {
    roads: roads_csv(["CR 1,north,0,0.2,Hill,1,25"]),
    snow: snow_csv([60]),
    plows: plows_csv([
      "00:30,7,CR 1,0,north,down",
      "00:31,7,CR 1,0.05,north,down",
      repeat,
      "00:34,7,CR 1,0.2,north,down",
    ]),
  }

  with_tool(inputs, () => {
    expect run_with("--show clearings") == CommandResult { stdout }
  })
}

test "the title and the note about the hours don't count repeated rows" with scenarios {
  stdout = """
    route,direction,from_mile,to_mile,2027-01-08 01:00:00
    CR 1,northbound,0,0.1,28
    CR 1,northbound,0.1,0.2,26
    CR 1,southbound,0,0.1,60
    CR 1,southbound,0.1,0.2,60

    """
  stderr = "{hours_note}1 of 4\n"
  inputs = Inputs {
    roads: roads_csv(["CR 1,north,0,0.2,Hill,1,25"]),
    snow: snow_csv([60]),
    plows: plows_csv([
      "00:30,7,CR 1,0,north,down",
      "00:31,7,CR 1,0.05,north,down",
      "00:34,7,CR 1,0.2,north,down",
      "00:30,7,CR 1,0,north,down",
      "00:31:00,7,CR 1,0.050,north,down",
      "00:34,7,CR 1,0.2,north,down",
      "02:00,7,CR 1,0.2,south,up",
      "02:00,7,CR 1,0.2,south,up",
    ]),
  }

  with_tool(inputs, () => {
    expect run_with("--show depths") == CommandResult { stdout, stderr }
    expect run_with("").stdout.contains(" · 4 plow reports · ")
  })
}

test "a later report from one place is a stop, and another plow's isn't a repeat" with scenarios {
  stdout = clearings_header
    + "CR 1,northbound,0,0.05,2027-01-08 00:31:00,7,0\n"
    + "CR 1,northbound,0,0.05,2027-01-08 00:31:00,8,29\n"
    + "CR 1,northbound,0.05,0.1,2027-01-08 00:32:00,8,0\n"
    + "CR 1,northbound,0.05,0.1,2027-01-08 00:32:20,7,28\n"
    + "CR 1,northbound,0.1,0.2,2027-01-08 00:34:00,7,0\n"
    + "CR 1,northbound,0.1,0.2,2027-01-08 00:34:00,8,26\n"
  inputs = Inputs {
    roads: roads_csv(["CR 1,north,0,0.2,Hill,1,25"]),
    snow: snow_csv([60]),
    plows: plows_csv([
      "00:30,7,CR 1,0,north,down",
      "00:31,7,CR 1,0.05,north,down",
      "00:31:30,7,CR 1,0.05,north,down",
      "00:34,7,CR 1,0.2,north,down",
      "00:30,8,CR 1,0,north,down",
      "00:34,8,CR 1,0.2,north,down",
    ]),
  }

  with_tool(inputs, () => {
    expect run_with("--show clearings") == CommandResult { stdout }
  })
}

test "up, down, up from one time and place is three reports" with scenarios {
  inputs = Inputs {
    roads: roads_csv(["CR 1,north,0,0.2,Hill,1,25"]),
    snow: snow_csv([60]),
    plows: plows_csv([
      "00:30,7,CR 1,0,north,down",
      "00:31,7,CR 1,0.1,north,up",
      "00:31,7,CR 1,0.1,north,down",
      "00:31,7,CR 1,0.1,north,up",
      "00:34,7,CR 1,0.2,north,down",
    ]),
  }

  with_tool(inputs, () => {
    expect run_with("--show clearings") == CommandResult { stdout: clearings_header }
    expect run_with("").stdout.contains(" · 5 plow reports · ")
  })
}

test "a report isn't a repeat if anything in it differs" with scenarios {
  other = each(
    "00:31:00.001,7,CR 1,0.05,north,down",
    "00:31,8,CR 1,0.05,north,down",
    "00:31,7,CR 1,0.051,north,down",
    "00:31,7,CR 1,0.05,south,down",
    "00:31,7,CR 1,0.05,north,up",
  )
  inputs = Inputs {
    roads: roads_csv(["CR 1,north,0,0.2,Hill,1,25"]),
    snow: snow_csv([60]),
    plows: plows_csv(["00:31,7,CR 1,0.05,north,down", other]),
  }

  with_tool(inputs, () => { expect run_with("").stdout.contains(" · 2 plow reports · ") })
}

test "a patch that has its depth from a sliver says so, in the table and on the chart"
    with scenarios {
  var reports = List<Text>()
  for hour in 1..8 {
    reports.extend(["0{hour}:00,7,CR 1,0,north,down", "0{hour}:02,7,CR 1,0.999,north,down"])
  }

  why = "No known pass at mile 0.9-0.999 from Fri 02:02 to Fri 03:02. "
    + "That stretch reached 30 mm. The 240 mm was at mile 0.999-1."
  inputs = Inputs {
    roads: roads_csv(["CR 1,north,0,1,Hill,1,20"]),
    snow: snow_csv(List.filled(8, 30)),
    plows: plows_csv(reports),
  }

  with_tool(inputs, () => {
    expect run_with("--show patches") == ranked_rows([
      "1,CR 1,southbound,0,1,2027-01-08 00:41:01,2027-01-08 08:00:00,240,20,7.32,1,7.32,"
        + "No known pass at mile 0.4-0.5 during the storm. "
        + "The other direction was plowed 7 times meanwhile.",
      "2,CR 1,northbound,0,1,2027-01-08 00:41:01,2027-01-08 08:00:00,240,20,2.53,1,2.53,{why}",
    ])
    expect run_with("").stdout.contains(why)
  })
}

test "the two depths come before a raised blade" with scenarios {
  inputs = Inputs {
    roads: roads_csv(["CR 1,north,0,0.3,Hill,1,40", "CR 1,north,0.3,0.4,Hill,1,10"]),
    snow: snow_csv([60, 60]),
    plows: plows_csv([
      "00:57,7,CR 1,0,north,down",
      "00:59,7,CR 1,0.3,north,down",
      "01:00,7,CR 1,0.35,north,up",
      "01:01,7,CR 1,0.4,north,up",
    ]),
  }

  with_tool(inputs, () => {
    expect run_with("--show patches") == ranked_rows([
      "1,CR 1,southbound,0,0.4,2027-01-08 00:10:31,2027-01-08 02:00:00,120,10,0.58,1,0.58,"
        + "No known pass at mile 0.2-0.3 during the storm.",
      "2,CR 1,northbound,0,0.4,2027-01-08 00:10:31,2027-01-08 02:00:00,120,10,0.38,1,0.38,"
        + "No known pass at mile 0.1-0.2 from Fri 00:58 to the storm's end. "
        + "That stretch reached 62 mm. The 120 mm was at mile 0.3-0.4. "
        + "Plow 7 had its blade up between mile 0.35 (Fri 01:00) and mile 0.4 (Fri 01:01).",
    ])
  })
}

test "the stretch that's named may be deeper than its patch's depth" with scenarios {
  rest = "0,0.55,2027-01-08 00:11:01,2027-01-08 01:00:00,30,5,0.12,1,0.12,"
    + "No known pass at mile 0.3-0.4 during the storm. "
    + "That stretch reached 60 mm. The 30 mm was at mile 0.5-0.55."
  inputs = Inputs {
    roads: roads_csv(["CR 1,north,0,0.5,Hill,1,50", "CR 1,north,0.5,0.55,Vale,1,5"]),
    snow: snow_csv([60]) + "2027-01-08 00:00,Vale,30\n",
    plows: plows_csv([]),
  }

  with_tool(inputs, () => {
    expect run_with("--show patches")
      == ranked_rows(["1,CR 1,northbound,{rest}", "2,CR 1,southbound,{rest}"])
  })
}

test "the end of a road is a spot, and no longer joins the waits beside it" with scenarios {
  inputs = Inputs {
    roads: roads_csv(["A,east,0,1,Hill,1,20"]),
    snow: snow_csv([30, 30, 30]),
    plows: plows_csv([
      "00:50,1,A,0,east,down",
      "00:53,1,A,0.9,east,down",
      "01:50,1,A,0,east,down",
      "01:53,1,A,0.9,east,down",
    ]),
  }

  with_tool(inputs, () => {
    expect run_with("--show patches --spot-miles 0.5") == ranked_rows([
      "1,A,westbound,0,1,2027-01-08 00:41:01,2027-01-08 03:00:00,90,20,2.32,1,2.32,"
        + "No known pass at mile 0.4-0.5 during the storm. "
        + "The other direction was plowed 2 times meanwhile.",
      "2,A,eastbound,0,0.9,2027-01-08 02:31:01,2027-01-08 03:00:00,35,20,0.41,1,0.41,"
        + "No known pass at mile 0.7-0.8 from Fri 01:52 to the storm's end. "
        + "That stretch reached 34 mm. The 35 mm was at mile 0-0.1.",
      "3,A,eastbound,0,0.9,2027-01-08 01:31:01,2027-01-08 01:53:00,30,20,0.29,1,0.29,"
        + "No known pass at mile 0.6-0.7 from Fri 00:52 to Fri 01:52.",
      "4,A,eastbound,0,0.9,2027-01-08 00:41:01,2027-01-08 00:53:00,26,20,0.16,1,0.16,"
        + "No known pass at mile 0.4-0.5 from the storm's start to Fri 00:51.",
    ])
    expect run_with("--show spots --spot-miles 0.5") == ranked_rows([
      "1,A,eastbound,0.9,1,2027-01-08 00:41:01,2027-01-08 03:00:00,90,20,0.23,1,0.23,"
        + "No known pass at mile 0.9-1 during the storm. "
        + "Plow 1 cleared nearby mile 0.8-0.9 at Fri 00:53.",
    ])
  })
}

test "a skipped bridge is a spot only if it's shorter than the limit, and splits by priority"
    with scenarios {
  inputs = Inputs {
    roads: roads_csv(["A,east,0,0.8,Hill,2,35", "A,east,0.8,2,Hill,1,35"]),
    snow: snow_csv([30, 30]),
    plows: plows_csv([
      "00:30,4,A,0,east,down",
      "00:32,4,A,0.7,east,down",
      "00:33,4,A,0.8,east,up",
      "00:34,4,A,0.9,east,down",
      "00:37,4,A,2,east,down",
      "01:30,4,A,0,east,down",
      "01:35,4,A,2,east,down",
    ]),
  }

  with_tool(inputs, () => {
    expect run_with("--show spots --spot-miles 0.201") == ranked_rows([
      "1,A,eastbound,0.8,0.9,2027-01-08 01:11:01,2027-01-08 01:32:15,46,35,0.04,1,0.04,"
        + "No known pass at mile 0.8-0.9 from the storm's start to Fri 01:32. "
        + "Plow 4 had its blade up at mile 0.8 (Fri 00:33). "
        + "Plow 4 cleared nearby mile 0.6-0.7 at Fri 00:32.",
      "2,A,eastbound,0.7,0.8,2027-01-08 01:11:01,2027-01-08 01:32:00,46,35,0.03,2,0.02,"
        + "No known pass at mile 0.7-0.8 from the storm's start to Fri 01:32. "
        + "Plow 4 had its blade up at mile 0.8 (Fri 00:33). "
        + "Plow 4 cleared nearby mile 0.6-0.7 at Fri 00:32.",
    ])
    expect run_with("--show spots --spot-miles 0.2") == ranked_rows([])
    expect run_with("--show patches --spot-miles 0.2") == ranked_rows([
      "1,A,westbound,0.8,2,2027-01-08 01:11:01,2027-01-08 02:00:00,60,35,0.98,1,0.98,"
        + "No known pass at mile 1.3-1.4 during the storm. "
        + "The other direction was plowed 2 times meanwhile.",
      "2,A,westbound,0,0.8,2027-01-08 01:11:01,2027-01-08 02:00:00,60,35,0.65,2,0.33,"
        + "No known pass at mile 0.3-0.4 during the storm. "
        + "The other direction was plowed 2 times meanwhile.",
      "3,A,eastbound,0.8,0.9,2027-01-08 01:11:01,2027-01-08 01:32:15,46,35,0.04,1,0.04,"
        + "No known pass at mile 0.8-0.9 from the storm's start to Fri 01:32. "
        + "Plow 4 had its blade up at mile 0.8 (Fri 00:33).",
      "4,A,eastbound,0.7,0.8,2027-01-08 01:11:01,2027-01-08 01:32:00,46,35,0.03,2,0.02,"
        + "No known pass at mile 0.7-0.8 from the storm's start to Fri 01:32. "
        + "Plow 4 had its blade up at mile 0.8 (Fri 00:33).",
    ])
  })
}

test "a clearing just 15 minutes from either end of a wait makes no spot" with scenarios {
  sections: List<Text> = [
    "A,east,0,0.3,Hill,1,25",
    "B,east,0,0.3,Hill,1,25",
    "C,east,0,0.3,Hill,1,25",
    "D,east,0,0.3,Hill,1,25",
  ]
  inputs = Inputs {
    roads: roads_csv(sections),
    snow: snow_csv([30]),
    plows: plows_csv([
      "00:14:00,1,A,0,east,down",
      "00:15:00,1,A,0.1,east,down",
      "00:14:00,2,B,0,east,down",
      "00:15:01,2,B,0.1,east,down",
      "00:44:00,3,C,0,east,down",
      "00:45:00,3,C,0.1,east,down",
      "00:44:00,4,D,0,east,down",
      "00:44:59,4,D,0.1,east,down",
    ]),
  }

  with_tool(inputs, () => {
    expect run_with("--show spots --spot-miles 0.5") == ranked_rows([
      "1,B,eastbound,0.1,0.3,2027-01-08 00:51:01,2027-01-08 01:00:00,30,25,0.03,1,0.03,"
        + "No known pass at mile 0.1-0.2 during the storm. "
        + "Plow 2 cleared nearby mile 0-0.1 at Fri 00:15.",
      "2,D,eastbound,0.1,0.3,2027-01-08 00:51:01,2027-01-08 01:00:00,30,25,0.03,1,0.03,"
        + "No known pass at mile 0.1-0.2 during the storm. "
        + "Plow 4 cleared nearby mile 0-0.1 at Fri 00:44.",
    ])
  })
}

test "a gap ends a spot, an unplowed lane isn't one, and a tie goes to the lower mile"
    with scenarios {
  sections: List<Text> = [
    "A,east,0,0.3,Hill,3,25",
    "A,east,0.4,3,Hill,3,25",
    "Lane,east,0,0.2,Hill,1,25",
    "Mill,north,0,1,Hill,1,25",
  ]
  inputs = Inputs {
    roads: roads_csv(sections),
    snow: snow_csv([30]),
    plows: plows_csv([
      "00:29,1,A,0,east,down",
      "00:30,1,A,0.1,east,down",
      "00:19,2,Mill,1,south,down",
      "00:20,2,Mill,0.6,south,down",
      "00:19,3,Mill,0.5,south,down",
      "00:24,3,Mill,0,south,down",
    ]),
  }

  with_tool(inputs, () => {
    expect run_with("--show spots --spot-miles 0.5") == ranked_rows([
      "1,Mill,southbound,0.5,0.6,2027-01-08 00:51:01,2027-01-08 01:00:00,30,25,0.01,1,0.01,"
        + "No known pass at mile 0.5-0.6 during the storm. "
        + "Plow 3 cleared nearby mile 0.4-0.5 at Fri 00:20.",
      "2,A,eastbound,0.1,0.3,2027-01-08 00:51:01,2027-01-08 01:00:00,30,25,0.03,3,0.01,"
        + "No known pass at mile 0.1-0.2 during the storm. "
        + "Plow 1 cleared nearby mile 0-0.1 at Fri 00:30.",
    ])
  })
}

test "--spot-miles is over 0 and at most 2, and --show spots needs it" with scenarios {
  with_tool(sample(), () => {
    for miles in ["0.001", "2"] {
      expect run_with("--show spots --spot-miles {miles}") == ranked_rows([])
    }

    for miles in ["0", "-1", "2.001", "0.0005", "0.1234", "far"] {
      result = run_with("--spot-miles {miles}")
      expect (result.exit_code, result.stdout) == (2, "")
      expect result.stderr.starts_with("snowroads: --spot-miles ")
    }

    expect run_with("--show spots") == refused(2, "--show spots needs --spot-miles (see --help)")
  })
}

test "the plow that drove over the snow is named, and not those before it or behind the clearing"
    with scenarios {
  inputs = Inputs {
    roads: roads_csv(["A,north,0,5,Hill,1,15"]),
    snow: snow_csv([0, 10, 10]),
    plows: plows_csv([
      "00:10,8,A,0,north,up",
      "00:20,8,A,5,north,up",
      "01:50,7,A,0,north,up",
      "01:58,7,A,4,north,up",
      "02:40,4,A,0,north,down",
      "02:50,4,A,5,north,down",
      "02:49,9,A,0,north,up",
      "02:59,9,A,5,north,up",
      "02:49,6,A,0,north,up",
      "03:00,6,A,5,north,up",
    ]),
  }

  with_tool(inputs, () => {
    expect run_with("--show patches") == ranked_rows([
      "1,A,southbound,0,5,2027-01-08 02:33:01,2027-01-08 03:00:00,20,15,2.25,1,2.25,"
        + "No known pass at mile 2.4-2.5 during the storm.",
      "2,A,northbound,0,5,2027-01-08 02:33:01,2027-01-08 02:50:00,18,15,1.01,1,1.01,"
        + "No known pass at mile 2.9-3 from the storm's start to Fri 02:46. "
        + "Plow 7 had its blade up between mile 0 (Fri 01:50) and mile 4 (Fri 01:58).",
    ])
  })
}

test "a truck 15 minutes behind the plow isn't named, but one a second later is" with scenarios {
  inputs = Inputs {
    roads: roads_csv(["A,north,0,0.3,Hill,1,15"]),
    snow: snow_csv([12, 12]),
    plows: plows_csv([
      "00:10,4,A,0,north,down",
      "00:13,4,A,0.3,north,down",
      "00:25,9,A,0,north,up",
      "00:28,9,A,0.3,north,up",
      "00:30,4,A,0.3,south,down",
      "00:33,4,A,0,south,down",
      "00:45:01,9,A,0.3,south,up",
      "00:48:01,9,A,0,south,up",
    ]),
  }

  with_tool(inputs, () => {
    expect run_with("--show patches") == ranked_rows([
      "1,A,northbound,0,0.3,2027-01-08 01:27:31,2027-01-08 02:00:00,22,15,0.15,1,0.15,"
        + "No known pass at mile 0-0.1 from Fri 00:11 to the storm's end.",
      "2,A,southbound,0,0.3,2027-01-08 01:47:31,2027-01-08 02:00:00,18,15,0.05,1,0.05,"
        + "No known pass at mile 0.1-0.2 from Fri 00:32 to the storm's end. "
        + "Plow 9 had its blade up between mile 0.3 (Fri 00:45) and mile 0 (Fri 00:48).",
    ])
  })
}

test "reports within the limits by their exact times are joined, and then rounded" with scenarios {
  stdout = clearings_header
    + "A,northbound,0,0.025,2027-01-08 01:00:02,4,10\n"
    + "A,northbound,0.1,0.2,2027-01-08 01:40:11,6,3\n"
    + "A,northbound,0.2,0.3,2027-01-08 01:40:21,6,3\n"
    + "A,southbound,0.288,0.3,2027-01-08 01:30:02,5,5\n"
  inputs = Inputs {
    roads: roads_csv(["A,north,0,0.3,Hill,1,15"]),
    snow: snow_csv([10, 10]),
    plows: plows_csv([
      "01:00:00.01,4,A,0,north,down",
      "01:00:01.99,4,A,0.025,north,down",
      "01:30:01.01,5,A,0.3,south,down",
      "01:30:01.99,5,A,0.288,south,down",
      "01:40:00.5,6,A,0.1,north,down",
      "01:40:20.5,6,A,0.3,north,down",
    ]),
  }

  with_tool(inputs, () => {
    expect run_with("--show clearings") == CommandResult { stdout }
  })
}

test "reports beyond a limit by a fraction of a second aren't joined" with scenarios {
  stdout = clearings_header
    + "A,southbound,0.1,0.2,2027-01-08 01:30:01,6,5\n"
    + "A,southbound,0.2,0.3,2027-01-08 01:25:01,6,6\n"
  inputs = Inputs {
    roads: roads_csv(["A,north,0,0.3,Hill,1,15"]),
    snow: snow_csv([10, 10]),
    plows: plows_csv([
      "01:00:00.9,4,A,0,north,down",
      "01:00:02.0,4,A,0.044,north,down",
      "01:00:00.0,5,A,0,north,down",
      "01:10:00.9,5,A,0.3,north,down",
      "01:20:00.9,6,A,0.3,south,down",
      "01:30:00.9,6,A,0.1,south,down",
    ]),
  }

  with_tool(inputs, () => {
    expect run_with("--show clearings") == CommandResult { stdout }
  })
}

test "a report a fraction of a second outside the hours is in the note" with scenarios {
  stderr = "{hours_note}1 of 2\n"
  inputs = Inputs {
    roads: roads_csv(["A,north,0,0.3,Hill,1,15"]),
    snow: snow_csv([10]),
    plows: plows_csv(["01:00:00.0,4,A,0,north,up", "01:00:00.1,5,A,0,north,up"]),
  }

  with_tool(inputs, () => {
    expect run_with("--show clearings") == CommandResult { stdout: clearings_header, stderr }
  })
}

test "a pass from another day cuts no stretch, but one that's partly in the hours does"
    with scenarios {
  log = """
    time,plow,route,milepost,direction,blade
    2026-12-20 09:00,4,A,0.03,north,down
    2026-12-20 09:01,4,A,0.27,north,down
    2027-01-07 23:59,5,A,0.25,south,down
    2027-01-08 00:01,5,A,0.05,south,down
    2027-01-08 01:29,4,A,0,north,down
    2027-01-08 01:30,4,A,0.15,north,down
    2027-01-09 09:00,4,A,0.22,south,down
    2027-01-09 09:01,4,A,0.11,south,down
    """
  stdout = """
    route,direction,from_mile,to_mile,2027-01-08 01:00:00,2027-01-08 02:00:00
    A,northbound,0,0.1,10,5
    A,northbound,0.1,0.15,10,5
    A,northbound,0.15,0.2,10,20
    A,northbound,0.2,0.3,10,20
    A,southbound,0,0.05,10,20
    A,southbound,0.05,0.1,10,20
    A,southbound,0.1,0.2,10,20
    A,southbound,0.2,0.25,10,20
    A,southbound,0.25,0.3,10,20

    """
  stderr = "{hours_note}5 of 8\n"
  inputs = Inputs {
    roads: roads_csv(["A,north,0,0.3,Hill,1,15"]),
    snow: snow_csv([10, 10]),
    plows: log,
  }

  with_tool(inputs, () => {
    expect run_with("--show depths") == CommandResult { stdout, stderr }
    expect run_with("").stdout.contains(" · 8 plow reports · ")
  })
}

test "a pass from another day doesn't say which lane a plow began the storm in" with scenarios {
  log = """
    time,plow,route,milepost,direction,blade
    2026-12-20 09:00,4,A,0,north,down
    2026-12-20 09:01,4,A,0.3,north,down
    2027-01-08 00:29,4,A,0.1,south,down
    2027-01-08 00:29,4,A,0.1,north,down
    2027-01-08 00:30,4,A,0.2,north,down
    """
  inputs = Inputs {
    roads: roads_csv(["A,north,0,0.3,Hill,1,15"]),
    snow: snow_csv([10]),
    plows: log,
  }

  with_tool(inputs, () => {
    expect run_with("--show clearings").stdout
      == "{clearings_header}A,northbound,0.1,0.2,2027-01-08 00:30:00,4,5\n"
  })
}

const fleet_export: List<Text> = [
  "00:10,7,Yard,,,",
  "00:20,7,,,,up",
  "00:30,7,CR 1,0,north,down",
  "00:32,7,CR 1,0.2,north,down",
  "00:40,7,US 10,114.2857,NE,float",
  "00:55,7,Yard,,,",
]

test "a fleet's export is refused, unless its other routes are skipped and named" with scenarios {
  stdout = clearings_header
    + "CR 1,northbound,0,0.1,2027-01-08 00:31:00,7,29\n"
    + "CR 1,northbound,0.1,0.2,2027-01-08 00:32:00,7,28\n"
  stderr = "{skipped_note}Yard, (blank), US 10\n"
  inputs = Inputs {
    roads: roads_csv(["CR 1,north,0,0.2,Hill,1,25"]),
    snow: snow_csv([60]),
    plows: plows_csv(fleet_export),
  }

  with_tool(inputs, () => {
    expect run_with("--show clearings --skip-other-routes") == CommandResult { stdout, stderr }
    expect run_with("--out saved --skip-other-routes") == CommandResult { stderr }
    expect read_file("saved")?.contains(" · 2 plow reports · ") == true
    expect run_with("--show depths") == refused(
      1,
      "plows: line 2: the roads have no route named Yard "
        + "(use --skip-other-routes to skip such reports)",
    )
    expect run_command("--help").stdout.contains("--skip-other-routes  skip plow reports whose")
  })
}

test "a misspelled route is skipped, and another plow's skipped reports end no pass"
    with scenarios {
  rows: List<Text> = [
    "1,CR 1,southbound,0,0.2,2027-01-08 00:51:01,2027-01-08 02:00:00,60,25,0.23,1,0.23,"
      + "No known pass at mile 0-0.1 during the storm.",
    "2,CR 1,northbound,0,0.2,2027-01-08 01:31:01,2027-01-08 02:00:00,40,25,0.09,1,0.09,"
      + "No known pass at mile 0-0.1 from Fri 00:41 to the storm's end.",
  ]
  inputs = Inputs {
    roads: roads_csv(["CR 1,north,0,0.2,Hill,1,25"]),
    snow: snow_csv([30, 30]),
    plows: plows_csv([
      "00:40,7,CR 1,0,north,down",
      "00:41,8,Main St,0.1,north,down",
      "00:42,7,CR 1,0.2,north,down",
      "00:43,8,Main St,0.3,north,down",
      "00:05,8,cr 1,0,south,down",
      "00:07,8,cr 1,0.2,south,down",
    ]),
  }

  with_tool(inputs, () => {
    expect run_with("--show patches --skip-other-routes")
      == ranked_rows(rows, "{skipped_note}Main St, cr 1\n")
  })
}

test "if every report is skipped, the roads are unplowed" with scenarios {
  stdout = """
    route,direction,from_mile,to_mile,2027-01-08 01:00:00,2027-01-08 02:00:00
    CR 1,northbound,0,0.1,30,42
    CR 1,northbound,0.1,0.2,30,42
    CR 1,southbound,0,0.1,30,42
    CR 1,southbound,0.1,0.2,30,42

    """
  inputs = Inputs {
    roads: roads_csv(["CR 1,north,0,0.2,Hill,1,25"]),
    snow: snow_csv([30, 12]),
    plows: plows_csv(["00:30,7,CR1,0,north,down", "00:32,7,CR1,0.2,north,down"]),
  }

  with_tool(inputs, () => {
    expect run_with("--show depths --skip-other-routes")
      == CommandResult { stdout, stderr: "{skipped_note}CR1\n" }
  })
}

test "the note about the hours comes second, and counts no skipped report" with scenarios {
  stdout = """
    route,direction,from_mile,to_mile,2027-01-08 01:00:00
    CR 1,northbound,0,0.1,29
    CR 1,northbound,0.1,0.2,28
    CR 1,southbound,0,0.1,60
    CR 1,southbound,0.1,0.2,60

    """
  stderr = "{skipped_note}Yard\n{hours_note}1 of 3\n"
  inputs = Inputs {
    roads: roads_csv(["CR 1,north,0,0.2,Hill,1,25"]),
    snow: snow_csv([60]),
    plows: plows_csv([
      "00:30,7,CR 1,0,north,down",
      "00:32,7,CR 1,0.2,north,down",
      "02:00,7,CR 1,0.2,south,up",
      "03:00,7,Yard,,,",
      "04:00,7,Yard,,,",
    ]),
  }

  with_tool(inputs, () => {
    expect run_with("--show depths --skip-other-routes") == CommandResult { stdout, stderr }
  })
}

test "no pass is assumed across a plow's own skipped report" with scenarios {
  detour = each("00:31,7,Yard,,,", "00:31,7,,0.1,north,down", "00:30:00.5,7,cr 1,0.1,north,down")
  inputs = Inputs {
    roads: roads_csv(["CR 1,north,0,0.2,Hill,1,25"]),
    snow: snow_csv([60]),
    plows: plows_csv(["00:30,7,CR 1,0,north,down", "00:32,7,CR 1,0.2,north,down", detour]),
  }

  with_tool(inputs, () => {
    result = run_with("--show clearings --skip-other-routes")
    expect (result.exit_code, result.stdout) == (0, clearings_header)
  })
}

test "a plow that leaves and comes back within a minute keeps both passes, in any row order"
    with scenarios {
  log: List<Text> = [
    "00:29,7,CR 1,0,north,down",
    "00:30,7,CR 1,0.05,north,down",
    "00:30,7,Yard,,,",
    "00:31,7,Yard,,,",
    "00:31,7,CR 1,0.1,north,down",
    "00:32,7,CR 1,0.2,north,down",
  ]
  rows = if each(false, true) { log.reversed() } else { log }
  stdout = clearings_header
    + "CR 1,northbound,0,0.05,2027-01-08 00:30:00,7,30\n"
    + "CR 1,northbound,0.1,0.2,2027-01-08 00:32:00,7,28\n"
  inputs = Inputs {
    roads: roads_csv(["CR 1,north,0,0.2,Hill,1,25"]),
    snow: snow_csv([60]),
    plows: plows_csv(rows),
  }

  with_tool(inputs, () => {
    expect run_with("--show clearings --skip-other-routes")
      == CommandResult { stdout, stderr: "{skipped_note}Yard\n" }
  })
}

test "the note is one line, with every route in full" with scenarios {
  names: List<Text> = ["x".repeat(2000)] + List.filled_by(500, number => "Rue d'Été {number}")
  rows: List<Text> = (["Main\nSt"] + names).map(name => "00:30,7,\"{name}\",,,")
  inputs = Inputs {
    roads: roads_csv(["CR 1,north,0,0.2,Hill,1,25"]),
    snow: snow_csv([60]),
    plows: plows_csv(rows),
  }

  with_tool(inputs, () => {
    expect run_with("--show clearings --skip-other-routes") == CommandResult {
      stdout: clearings_header,
      stderr: "{skipped_note}Main\\x0aSt, {names.join(", ")}\n",
    }
  })
}

test "spots are found among skipped reports" with scenarios {
  rows: List<Text> = [
    "1,CR 1,northbound,0.9,1,2027-01-08 01:45:46,2027-01-08 02:00:00,80,70,0.02,1,0.02,"
      + "No known pass at mile 0.9-1 during the storm. "
      + "Plow 7 cleared nearby mile 0.8-0.9 at Fri 00:59.",
  ]
  inputs = Inputs {
    roads: roads_csv(["CR 1,north,0,1,Hill,1,70"]),
    snow: snow_csv([40, 40]),
    plows: plows_csv([
      "00:20,7,Yard,,,",
      "00:50,7,CR 1,0,north,down",
      "00:59,7,CR 1,0.9,north,down",
      "01:10,7,Yard,,,",
    ]),
  }

  with_tool(inputs, () => {
    expect run_with("--show spots --spot-miles 0.5 --skip-other-routes")
      == ranked_rows(rows, "{skipped_note}Yard\n")
  })
}

test "a bad time, or a mistake on a listed route, is refused and not skipped" with scenarios {
  (row, reason) = each(
    ("soon,7,Yard,,,", `time must be a date and time such as 2027-01-08 03:00, not "soon"`),
    (
      "2027-01-08 00:30,7,CR 1,,north,down",
      `milepost must be from 0 to 10000, with at most three decimals, not ""`,
    ),
  )
  inputs = Inputs {
    roads: roads_csv(["CR 1,north,0,0.2,Hill,1,25"]),
    snow: snow_csv([60]),
    plows: plows_csv(["00:10,7,Yard,,,"]) + "{row}\n",
  }

  with_tool(inputs, () => {
    expect run_with("--show depths --skip-other-routes") == refused(1, "plows: line 3: {reason}")
  })
}

// A file's text, with more columns. Every row has the same `cells` in them.
fn with_columns(text: Str, names: Str, cells: Str) -> Text {
  "{text.lines()[0]},{names}\n" + text.lines()[1..].map(row => "{row},{cells}\n").join("")
}

test "unused columns may share a name, in all three files" with scenarios {
  stdout = """
    route,direction,from_mile,to_mile,2027-01-08 01:00:00,2027-01-08 02:00:00
    A,northbound,0,0.1,10,5
    A,northbound,0.1,0.2,10,5
    A,northbound,0.2,0.3,10,20
    A,southbound,0,0.1,10,20
    A,southbound,0.1,0.2,10,20
    A,southbound,0.2,0.3,10,20

    """
  plows = plows_csv(["01:29,4,A,0,north,down", "01:30,4,A,0.2,north,down"])
  inputs = Inputs {
    roads: with_columns(roads_csv(["A,north,0,0.3,Hill,1,15"]), "ID,id", "1,2"),
    snow: with_columns(snow_csv([10, 10]), "flag,flag", ",x"),
    plows: with_columns(plows, "Status,Status", "ok,ok"),
  }

  with_tool(inputs, () => { expect run_with("--show depths") == CommandResult { stdout } })
}

test "a needed column that's given twice is refused by name" with scenarios {
  with_tool(Inputs { ..sample(), plows: with_columns(sample().plows, "blade", "up") }, () => {
    expect run_with("--show depths") == refused(1, "plows: line 1: two columns are named blade")
  })
}

test "each kind of failure has its own exit code" with scenarios {
  with_tool(sample(), () => {
    expect run_command("roads plows snow") == refused(1, "plows: there's no column named hour")
    expect run_command("roads snow x") == refused(2, "x: no such file or folder")
    expect run_with("--max-gap-minutes 0").exit_code == 2
    expect run_with("-o no/x") == refused(3, "couldn't write no/x: no such file or folder")
  })
}

// A drawn storm's files, with each route's sections and each district's hours backward.
fn inputs_of(storm: Storm) -> Inputs {
  var road_rows = roads_csv([]), snow_rows = snow_csv([]), plow_rows = plows_csv([])
  for route in storm.routes {
    for _, section in reverse route.sections {
      road_rows.add(
        "{route.name},{route.heading.name},{mile(section.span.low)},{mile(section.span.high)},"
      )
      road_rows.add(
        "{storm.districts[section.district].name},{section.priority},{section.allowed_mm}\n"
      )
    }
  }

  for district in storm.districts {
    for hour, mm in reverse district.snowfall.hourly {
      snow_rows.add("{date_and_time(hour * 3600)},{district.name},{mm}\n")
    }
  }

  for index, report in storm.reports {
    plow_rows.add("{date_and_time(report.time)}.{report.nanos.zero_pad(9)},{report.plow},")
    if storm.other_routes.get(report.lane.route - storm.routes.size) is some(name) {
      plow_rows.add("{name},{[",,", "0.1,north,down", "-1.2345,NE,float"][index % 3]}\n")
      continue
    }

    plow_rows.add("{storm.routes[report.lane.route].name},")
    plow_rows.add("{mile(report.milepost)},{heading_of(storm, report.lane)},{report.blade.name}\n")
  }

  Inputs { roads: road_rows, snow: snow_rows, plows: plow_rows }
}

// Other tests compare these same calls with the model.
test "a drawn storm's files give the storm's chart, tables and counts" (seed: Seed) with scenarios {
  set_time_limit(120s)
  storm = drawn_storm(seed)
  lanes = reconstruct(storm, tight_limits)
  ranking = ranking_of(storm, lanes)
  with_spots = ranking_of(storm, lanes, drawn_spot_length(seed))
  option = "--spot-miles {mile(drawn_spot_length(seed))}"
  views: List<(Text, Text)> = [
    ("chart", draw_chart(storm, tight_limits, lanes, ranking)),
    ("patches", tables.ranking(storm, lanes, ranking.patches)),
    ("depths", tables.depths(storm, lanes)),
    ("clearings", tables.clearings(storm, lanes)),
    ("chart {option}", draw_chart(storm, tight_limits, lanes, with_spots)),
    ("patches {option}", tables.ranking(storm, lanes, with_spots.patches)),
    ("spots {option}", tables.ranking(storm, lanes, with_spots.spots)),
    ("depths {option}", tables.depths(storm, lanes)),
    ("clearings {option}", tables.clearings(storm, lanes)),
  ]
  counted = logs_of(storm).flat_map(log => log.filter(each => each.lane.route < storm.routes.size))
  strays =
    counted.count(report => not (0 <= exact_time(report) <= storm.hours * 3600 * 1_000_000_000))
  var stderr = ""
  if not storm.other_routes.is_empty() {
    names: List<Text> = storm.other_routes.map(name => if name == "" { "(blank)" } else { name })
    stderr.add("{skipped_note}{names.join(", ")}\n")
  }

  if strays > 0 { stderr.add("{hours_note}{strays} of {counted.size}\n") }

  expect views[0].1.contains(" · {counted.size} plow report")

  with_tool(inputs_of(storm), () => {
    for (view, output) in views {
      options = "--show {view} --max-gap-minutes 5 --max-gap-miles 0.2"
      expect run_with("{options} --skip-other-routes") == CommandResult { stdout: output, stderr }

      plain = run_with(options)
      if storm.other_routes.is_empty() {
        expect plain == CommandResult { stdout: output, stderr }
      } else {
        expect (plain.exit_code, plain.stdout) == (1, "")
        expect plain.stderr.contains("--skip-other-routes")
      }
    }
  })
}

// A cell that's valid somewhere, or at the edge of what's valid.
table OddCell | text: Str {
  blank       | ""
  zero        | "0"
  tiny        | "0.001"
  heaviest    | "1000"
  far         | "300"
  largest     | "9223372036854775807"
  first_year  | "0000-01-01 00:00"
  last_year   | "9999-12-31 23:00"
  zoned       | "2027-01-08 00:00+23:59"
  south       | "south"
  up          | "up"
  quote       | "\""
}

test "with any one cell replaced, the input is charted or refused" {
  Inputs { roads, snow, plows } = sample()
  for odd in OddCell.all {
    for file, text in [roads, snow, plows] {
      for line_index, line in text.lines() {
        for column in 0..=line.count(",") {
          var cells: List<Text> = line.split(',').map(cell => "{cell}")
          cells[column] = odd.text
          var lines: List<Text> = text.lines().map(each => "{each}")
          lines[line_index] = cells.join(",")
          var files: List<Text> = [roads, snow, plows]
          files[file] = lines.join("\n")
          for skip_other_routes in [false, true] {
            svg = chart_of(files, skip_other_routes) catch Invalid(_) { continue }
            expect svg.ends_with("</svg>\n")
          }
        }
      }
    }
  }
}

fn chart_of(files: [Text], skip_other_routes: Bool) -> Text {
  var storm = read_snowfall(files[1])
  storm.routes = read_roads(files[0], storm.districts)
  storm.reports = read_plows(files[2], storm.start, storm.routes, skip_other_routes).reports
  lanes = reconstruct(storm, usual_limits)
  draw_chart(storm, usual_limits, lanes, ranking_of(storm, lanes))
}
