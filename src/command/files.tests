// The ways that the three files may be written, and some that they may not.
import server/scenarios { CommandResult, run_command }
import ./harness {
  Inputs, as_lines, clearings_header, plows_csv, refused, roads_csv, run_with, sample, snow_csv,
  with_tool,
}

// A file's text, with more columns. Every row has the same `cells` in them.
fn with_columns(text: Str, names: Str, cells: Str) -> Text {
  "{text.lines()[0]},{names}\n" + text.lines()[1..].map(row => "{row},{cells}\n").join("")
}

test "unused columns may share a name, in all three files" with scenarios {
  stdout = """
    route,direction,from_mile,to_mile,2027-01-08 01:00:00,2027-01-08 02:00:00
    A,northbound,0,0.1,10,5
    A,northbound,0.1,0.2,10,5
    A,northbound,0.2,0.3,10,20
    A,southbound,0,0.1,10,20
    A,southbound,0.1,0.2,10,20
    A,southbound,0.2,0.3,10,20

    """
  plows = plows_csv(["01:29,4,A,0,north,down", "01:30,4,A,0.2,north,down"])
  inputs = Inputs {
    roads: with_columns(roads_csv(["A,north,0,0.3,Hill,1,15"]), "ID,id", "1,2"),
    snow: with_columns(snow_csv([10, 10]), "flag,flag", ",x"),
    plows: with_columns(plows, "Status,Status", "ok,ok"),
  }

  with_tool(inputs, () => { expect run_with("--show depths") == CommandResult { stdout } })
}

test "a needed column that's given twice is refused by name" with scenarios {
  with_tool(Inputs { ..sample(), plows: with_columns(sample().plows, "blade", "up") }, () => {
    expect run_with("--show depths") == refused(1, "plows: line 1: two columns are named blade")
  })
}

test "times are shown at the first snowfall's offset, even if the clocks change" with scenarios {
  log = """
    time,plow,route,milepost,direction,blade
    2027-03-14T07:55:00Z,4,A,0,north,down
    2027-03-14 03:05-05:00,4,A,0.2,north,down
    """
  stdout = clearings_header
    + "A,northbound,0,0.1,2027-03-14 02:00:00-06:00,4,24\n"
    + "A,northbound,0.1,0.2,2027-03-14 02:05:00-06:00,4,22\n"
  inputs = Inputs {
    roads: roads_csv(["A,north,0,0.2,Hill,1,15"]),
    snow: snow_csv([])
      + as_lines(["2027-03-14 01:00-06:00,Hill,12", "2027-03-14 03:00-05:00,Hill,24"]),
    plows: log,
  }

  with_tool(inputs, () => {
    expect run_with("--show clearings") == CommandResult { stdout }
  })
}

test "the files may be as a spreadsheet exports them, with directions in any form" with scenarios {
  inputs = Inputs {
    roads: "\u{feff}Allowed_mm, Route ,Heading,From_mile,To_mile,District,Priority\r\n"
      + "15,\"Main St, Old\",W,0.3,0.4,Vale,2\r\n"
      + ",,,,,,\r\n"
      + "15,\"Main St, Old\",WB,0,0.1,Hill,1\r\n",
    snow: "District,Snow_mm,Hour\r\n"
      + "Vale,6,2027-01-08 01:00\r\nHill,12,2027-01-08 00:00\r\n"
      + "Vale,30,2027-01-08 00:00\r\nHill,24,2027-01-08 01:00\r\n",
    plows: "Blade,Time,Plow,Route,Milepost,Direction\r\n"
      + "DOWN,2027-01-08 00:50,4,\"Main St, Old\",0,Eastbound\r\n"
      + "Down,2027-01-08 00:42,4,\"Main St, Old\",0.4,e\r\n",
  }

  stdout = """
    route,direction,from_mile,to_mile,2027-01-08 01:00:00,2027-01-08 02:00:00
    "Main St, Old",westbound,0,0.1,12,36
    "Main St, Old",westbound,0.3,0.4,30,36
    "Main St, Old",eastbound,0,0.1,2,26
    "Main St, Old",eastbound,0.3,0.4,8,14

    """
  with_tool(inputs, () => { expect run_with("--show depths") == CommandResult { stdout } })
}

test "a missing hour of snowfall is refused" with scenarios {
  inputs = Inputs {
    roads: roads_csv(["A,north,0,0.2,Hill,1,15"]),
    snow: snow_csv([12]) + "2027-01-08 02:00,Hill,12\n",
    plows: plows_csv([]),
  }

  with_tool(inputs, () => {
    expect run_with("--show depths")
      == refused(1, "snow: Hill has no row for 2027-01-08 01:00:00 (write 0 for a dry hour)")
  })
}

test "if several files are wrong, the snowfall is named first, and then the roads" with scenarios {
  with_tool(sample(), () => {
    expect run_command("x plows y") == refused(1, "plows: there's no column named hour")
    expect run_command("plows x y") == refused(2, "x: no such file or folder")
    expect run_command("plows snow y") == refused(1, "plows: there's no column named heading")
    expect run_command("x snow roads") == refused(2, "x: no such file or folder")
  })
}

test "a wrong heading, or mileposts beyond the route, clear nothing and get no note"
    with scenarios {
  road = each("A,south,0,0.2,Hill,1,25", "A,north,100,100.2,Hill,1,25")
  with_tool(Inputs { ..sample(), roads: roads_csv([road]) }, () => {
    expect run_with("--show clearings") == CommandResult { stdout: clearings_header }
  })
}
