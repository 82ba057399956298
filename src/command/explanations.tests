// What the command says about a patch's depth, and whom it blames.
import server/scenarios
import ./harness { Inputs, plows_csv, ranked_rows, roads_csv, run_with, snow_csv, with_tool }

test "a patch that has its depth from a sliver says so, in the table and on the chart"
    with scenarios {
  var reports = List<Text>()
  for hour in 1..8 {
    reports.extend(["0{hour}:00,7,CR 1,0,north,down", "0{hour}:02,7,CR 1,0.999,north,down"])
  }

  why = "No known pass at mile 0.9-0.999 from Fri 02:02 to Fri 03:02. "
    + "That stretch reached 30 mm. The 240 mm was at mile 0.999-1."
  inputs = Inputs {
    roads: roads_csv(["CR 1,north,0,1,Hill,1,20"]),
    snow: snow_csv(List.filled(8, 30)),
    plows: plows_csv(reports),
  }

  with_tool(inputs, () => {
    expect run_with("--show patches") == ranked_rows([
      "1,CR 1,southbound,0,1,2027-01-08 00:41:01,2027-01-08 08:00:00,240,20,7.32,1,7.32,"
        + "No known pass at mile 0.4-0.5 during the storm. "
        + "The other direction was plowed 7 times meanwhile.",
      "2,CR 1,northbound,0,1,2027-01-08 00:41:01,2027-01-08 08:00:00,240,20,2.53,1,2.53,{why}",
    ])
    expect run_with("").stdout.contains(why)
  })
}

test "the two depths come before a raised blade" with scenarios {
  inputs = Inputs {
    roads: roads_csv(["CR 1,north,0,0.3,Hill,1,40", "CR 1,north,0.3,0.4,Hill,1,10"]),
    snow: snow_csv([60, 60]),
    plows: plows_csv([
      "00:57,7,CR 1,0,north,down",
      "00:59,7,CR 1,0.3,north,down",
      "01:00,7,CR 1,0.35,north,up",
      "01:01,7,CR 1,0.4,north,up",
    ]),
  }

  with_tool(inputs, () => {
    expect run_with("--show patches") == ranked_rows([
      "1,CR 1,southbound,0,0.4,2027-01-08 00:10:31,2027-01-08 02:00:00,120,10,0.58,1,0.58,"
        + "No known pass at mile 0.2-0.3 during the storm.",
      "2,CR 1,northbound,0,0.4,2027-01-08 00:10:31,2027-01-08 02:00:00,120,10,0.38,1,0.38,"
        + "No known pass at mile 0.1-0.2 from Fri 00:58 to the storm's end. "
        + "That stretch reached 62 mm. The 120 mm was at mile 0.3-0.4. "
        + "Plow 7 had its blade up between mile 0.35 (Fri 01:00) and mile 0.4 (Fri 01:01).",
    ])
  })
}

test "the stretch that's named may be deeper than its patch's depth" with scenarios {
  rest = "0,0.55,2027-01-08 00:11:01,2027-01-08 01:00:00,30,5,0.12,1,0.12,"
    + "No known pass at mile 0.3-0.4 during the storm. "
    + "That stretch reached 60 mm. The 30 mm was at mile 0.5-0.55."
  inputs = Inputs {
    roads: roads_csv(["CR 1,north,0,0.5,Hill,1,50", "CR 1,north,0.5,0.55,Vale,1,5"]),
    snow: snow_csv([60]) + "2027-01-08 00:00,Vale,30\n",
    plows: plows_csv([]),
  }

  with_tool(inputs, () => {
    expect run_with("--show patches")
      == ranked_rows(["1,CR 1,northbound,{rest}", "2,CR 1,southbound,{rest}"])
  })
}

test "the plow that drove over the snow is named, and not those before it or behind the clearing"
    with scenarios {
  inputs = Inputs {
    roads: roads_csv(["A,north,0,5,Hill,1,15"]),
    snow: snow_csv([0, 10, 10]),
    plows: plows_csv([
      "00:10,8,A,0,north,up",
      "00:20,8,A,5,north,up",
      "01:50,7,A,0,north,up",
      "01:58,7,A,4,north,up",
      "02:40,4,A,0,north,down",
      "02:50,4,A,5,north,down",
      "02:49,9,A,0,north,up",
      "02:59,9,A,5,north,up",
      "02:49,6,A,0,north,up",
      "03:00,6,A,5,north,up",
    ]),
  }

  with_tool(inputs, () => {
    expect run_with("--show patches") == ranked_rows([
      "1,A,southbound,0,5,2027-01-08 02:33:01,2027-01-08 03:00:00,20,15,2.25,1,2.25,"
        + "No known pass at mile 2.4-2.5 during the storm.",
      "2,A,northbound,0,5,2027-01-08 02:33:01,2027-01-08 02:50:00,18,15,1.01,1,1.01,"
        + "No known pass at mile 2.9-3 from the storm's start to Fri 02:46. "
        + "Plow 7 had its blade up between mile 0 (Fri 01:50) and mile 4 (Fri 01:58).",
    ])
  })
}

test "a truck 15 minutes behind the plow isn't named, but one a second later is" with scenarios {
  inputs = Inputs {
    roads: roads_csv(["A,north,0,0.3,Hill,1,15"]),
    snow: snow_csv([12, 12]),
    plows: plows_csv([
      "00:10,4,A,0,north,down",
      "00:13,4,A,0.3,north,down",
      "00:25,9,A,0,north,up",
      "00:28,9,A,0.3,north,up",
      "00:30,4,A,0.3,south,down",
      "00:33,4,A,0,south,down",
      "00:45:01,9,A,0.3,south,up",
      "00:48:01,9,A,0,south,up",
    ]),
  }

  with_tool(inputs, () => {
    expect run_with("--show patches") == ranked_rows([
      "1,A,northbound,0,0.3,2027-01-08 01:27:31,2027-01-08 02:00:00,22,15,0.15,1,0.15,"
        + "No known pass at mile 0-0.1 from Fri 00:11 to the storm's end.",
      "2,A,southbound,0,0.3,2027-01-08 01:47:31,2027-01-08 02:00:00,18,15,0.05,1,0.05,"
        + "No known pass at mile 0.1-0.2 from Fri 00:32 to the storm's end. "
        + "Plow 9 had its blade up between mile 0.3 (Fri 00:45) and mile 0 (Fri 00:48).",
    ])
  })
}
