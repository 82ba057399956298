// What --spot-miles does.
import server/scenarios
import ./harness {
  Inputs, plows_csv, ranked_rows, refused, roads_csv, run_with, sample, snow_csv, with_tool,
}

test "the end of a road is a spot, and no longer joins the waits beside it" with scenarios {
  inputs = Inputs {
    roads: roads_csv(["A,east,0,1,Hill,1,20"]),
    snow: snow_csv([30, 30, 30]),
    plows: plows_csv([
      "00:50,1,A,0,east,down",
      "00:53,1,A,0.9,east,down",
      "01:50,1,A,0,east,down",
      "01:53,1,A,0.9,east,down",
    ]),
  }

  with_tool(inputs, () => {
    expect run_with("--show patches --spot-miles 0.5") == ranked_rows([
      "1,A,westbound,0,1,2027-01-08 00:41:01,2027-01-08 03:00:00,90,20,2.32,1,2.32,"
        + "No known pass at mile 0.4-0.5 during the storm. "
        + "The other direction was plowed 2 times meanwhile.",
      "2,A,eastbound,0,0.9,2027-01-08 02:31:01,2027-01-08 03:00:00,35,20,0.41,1,0.41,"
        + "No known pass at mile 0.7-0.8 from Fri 01:52 to the storm's end. "
        + "That stretch reached 34 mm. The 35 mm was at mile 0-0.1.",
      "3,A,eastbound,0,0.9,2027-01-08 01:31:01,2027-01-08 01:53:00,30,20,0.29,1,0.29,"
        + "No known pass at mile 0.6-0.7 from Fri 00:52 to Fri 01:52.",
      "4,A,eastbound,0,0.9,2027-01-08 00:41:01,2027-01-08 00:53:00,26,20,0.16,1,0.16,"
        + "No known pass at mile 0.4-0.5 from the storm's start to Fri 00:51.",
    ])
    expect run_with("--show spots --spot-miles 0.5") == ranked_rows([
      "1,A,eastbound,0.9,1,2027-01-08 00:41:01,2027-01-08 03:00:00,90,20,0.23,1,0.23,"
        + "No known pass at mile 0.9-1 during the storm. "
        + "Plow 1 cleared nearby mile 0.8-0.9 at Fri 00:53.",
    ])
  })
}

test "a skipped bridge is a spot only if it's shorter than the limit, and splits by priority"
    with scenarios {
  inputs = Inputs {
    roads: roads_csv(["A,east,0,0.8,Hill,2,35", "A,east,0.8,2,Hill,1,35"]),
    snow: snow_csv([30, 30]),
    plows: plows_csv([
      "00:30,4,A,0,east,down",
      "00:32,4,A,0.7,east,down",
      "00:33,4,A,0.8,east,up",
      "00:34,4,A,0.9,east,down",
      "00:37,4,A,2,east,down",
      "01:30,4,A,0,east,down",
      "01:35,4,A,2,east,down",
    ]),
  }

  with_tool(inputs, () => {
    expect run_with("--show spots --spot-miles 0.201") == ranked_rows([
      "1,A,eastbound,0.8,0.9,2027-01-08 01:11:01,2027-01-08 01:32:15,46,35,0.04,1,0.04,"
        + "No known pass at mile 0.8-0.9 from the storm's start to Fri 01:32. "
        + "Plow 4 had its blade up at mile 0.8 (Fri 00:33). "
        + "Plow 4 cleared nearby mile 0.6-0.7 at Fri 00:32.",
      "2,A,eastbound,0.7,0.8,2027-01-08 01:11:01,2027-01-08 01:32:00,46,35,0.03,2,0.02,"
        + "No known pass at mile 0.7-0.8 from the storm's start to Fri 01:32. "
        + "Plow 4 had its blade up at mile 0.8 (Fri 00:33). "
        + "Plow 4 cleared nearby mile 0.6-0.7 at Fri 00:32.",
    ])
    expect run_with("--show spots --spot-miles 0.2") == ranked_rows([])
    expect run_with("--show patches --spot-miles 0.2") == ranked_rows([
      "1,A,westbound,0.8,2,2027-01-08 01:11:01,2027-01-08 02:00:00,60,35,0.98,1,0.98,"
        + "No known pass at mile 1.3-1.4 during the storm. "
        + "The other direction was plowed 2 times meanwhile.",
      "2,A,westbound,0,0.8,2027-01-08 01:11:01,2027-01-08 02:00:00,60,35,0.65,2,0.33,"
        + "No known pass at mile 0.3-0.4 during the storm. "
        + "The other direction was plowed 2 times meanwhile.",
      "3,A,eastbound,0.8,0.9,2027-01-08 01:11:01,2027-01-08 01:32:15,46,35,0.04,1,0.04,"
        + "No known pass at mile 0.8-0.9 from the storm's start to Fri 01:32. "
        + "Plow 4 had its blade up at mile 0.8 (Fri 00:33).",
      "4,A,eastbound,0.7,0.8,2027-01-08 01:11:01,2027-01-08 01:32:00,46,35,0.03,2,0.02,"
        + "No known pass at mile 0.7-0.8 from the storm's start to Fri 01:32. "
        + "Plow 4 had its blade up at mile 0.8 (Fri 00:33).",
    ])
  })
}

test "a clearing just 15 minutes from either end of a wait makes no spot" with scenarios {
  sections: List<Text> = [
    "A,east,0,0.3,Hill,1,25",
    "B,east,0,0.3,Hill,1,25",
    "C,east,0,0.3,Hill,1,25",
    "D,east,0,0.3,Hill,1,25",
  ]
  inputs = Inputs {
    roads: roads_csv(sections),
    snow: snow_csv([30]),
    plows: plows_csv([
      "00:14:00,1,A,0,east,down",
      "00:15:00,1,A,0.1,east,down",
      "00:14:00,2,B,0,east,down",
      "00:15:01,2,B,0.1,east,down",
      "00:44:00,3,C,0,east,down",
      "00:45:00,3,C,0.1,east,down",
      "00:44:00,4,D,0,east,down",
      "00:44:59,4,D,0.1,east,down",
    ]),
  }

  with_tool(inputs, () => {
    expect run_with("--show spots --spot-miles 0.5") == ranked_rows([
      "1,B,eastbound,0.1,0.3,2027-01-08 00:51:01,2027-01-08 01:00:00,30,25,0.03,1,0.03,"
        + "No known pass at mile 0.1-0.2 during the storm. "
        + "Plow 2 cleared nearby mile 0-0.1 at Fri 00:15.",
      "2,D,eastbound,0.1,0.3,2027-01-08 00:51:01,2027-01-08 01:00:00,30,25,0.03,1,0.03,"
        + "No known pass at mile 0.1-0.2 during the storm. "
        + "Plow 4 cleared nearby mile 0-0.1 at Fri 00:44.",
    ])
  })
}

test "a gap ends a spot, an unplowed lane isn't one, and a tie goes to the lower mile"
    with scenarios {
  sections: List<Text> = [
    "A,east,0,0.3,Hill,3,25",
    "A,east,0.4,3,Hill,3,25",
    "Lane,east,0,0.2,Hill,1,25",
    "Mill,north,0,1,Hill,1,25",
  ]
  inputs = Inputs {
    roads: roads_csv(sections),
    snow: snow_csv([30]),
    plows: plows_csv([
      "00:29,1,A,0,east,down",
      "00:30,1,A,0.1,east,down",
      "00:19,2,Mill,1,south,down",
      "00:20,2,Mill,0.6,south,down",
      "00:19,3,Mill,0.5,south,down",
      "00:24,3,Mill,0,south,down",
    ]),
  }

  with_tool(inputs, () => {
    expect run_with("--show spots --spot-miles 0.5") == ranked_rows([
      "1,Mill,southbound,0.5,0.6,2027-01-08 00:51:01,2027-01-08 01:00:00,30,25,0.01,1,0.01,"
        + "No known pass at mile 0.5-0.6 during the storm. "
        + "Plow 3 cleared nearby mile 0.4-0.5 at Fri 00:20.",
      "2,A,eastbound,0.1,0.3,2027-01-08 00:51:01,2027-01-08 01:00:00,30,25,0.03,3,0.01,"
        + "No known pass at mile 0.1-0.2 during the storm. "
        + "Plow 1 cleared nearby mile 0-0.1 at Fri 00:30.",
    ])
  })
}

test "--spot-miles is over 0 and at most 2, and --show spots needs it" with scenarios {
  with_tool(sample(), () => {
    for miles in ["0.001", "2"] {
      expect run_with("--show spots --spot-miles {miles}") == ranked_rows([])
    }

    for miles in ["0", "-1", "2.001", "0.0005", "0.1234", "far"] {
      result = run_with("--spot-miles {miles}")
      expect (result.exit_code, result.stdout) == (2, "")
      expect result.stderr.starts_with("snowroads: --spot-miles ")
    }

    expect run_with("--show spots") == refused(2, "--show spots needs --spot-miles (see --help)")
  })
}
