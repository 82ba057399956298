// The ways that the three files may be written, and some that they may not.
import server/scenarios { CommandResult }
import ./harness { Inputs, plows_csv, refused, roads_csv, run_with, sample, snow_csv, with_tool }

// A file's text, with more columns. Every row has the same `cells` in them.
fn with_columns(text: Str, names: Str, cells: Str) -> Text {
  "{text.lines()[0]},{names}\n" + text.lines()[1..].map(row => "{row},{cells}\n").join("")
}

test "unused columns may share a name, in all three files" with scenarios {
  stdout = """
    route,direction,from_mile,to_mile,2027-01-08 01:00:00,2027-01-08 02:00:00
    A,northbound,0,0.1,10,5
    A,northbound,0.1,0.2,10,5
    A,northbound,0.2,0.3,10,20
    A,southbound,0,0.1,10,20
    A,southbound,0.1,0.2,10,20
    A,southbound,0.2,0.3,10,20

    """
  plows = plows_csv(["01:29,4,A,0,north,down", "01:30,4,A,0.2,north,down"])
  inputs = Inputs {
    roads: with_columns(roads_csv(["A,north,0,0.3,Hill,1,15"]), "ID,id", "1,2"),
    snow: with_columns(snow_csv([10, 10]), "flag,flag", ",x"),
    plows: with_columns(plows, "Status,Status", "ok,ok"),
  }

  with_tool(inputs, () => { expect run_with("--show depths") == CommandResult { stdout } })
}

test "a needed column that's given twice is refused by name" with scenarios {
  with_tool(Inputs { ..sample(), plows: with_columns(sample().plows, "blade", "up") }, () => {
    expect run_with("--show depths") == refused(1, "plows: line 1: two columns are named blade")
  })
}
