import ../fixtures { report, section, southbound, stamp_of }
import ../units { ExactTime }

fn plows_of(rows: Str, skip_other_routes: Bool = false) -> Plows {
  routes = [Route { name: "A", heading: :north, sections: [section(0, 1000)] }]
  read_plows(
    "time,plow,route,milepost,direction,blade\n{rows}",
    stamp_of("2027-01-08 00:00"),
    routes,
    skip_other_routes,
  )
}

fn refusal(rows: Str, skip_other_routes: Bool = false) -> Text {
  _ = plows_of(rows, skip_other_routes) catch e { return e.message() }
  "accepted"
}

test "a report may be from before the storm, or beyond the end of its route" {
  expect plows_of(
    "2027-01-07 23:58,7,A,0.25,N,down\n2027-01-08T00:05:00,7,A,3,Southbound,UP"
  ).reports == [report(-2, 250), report(5, 3000, :up, southbound)]
}

test "each mistake in the reports is named" {
  skips = each(false, true)
  expect refusal("2027-01-08 00:05,7,A,1,e,up", skips) == "line 2: A runs north and south, not east"
  expect refusal("2027-01-08 00:05,7,A,1,n,", skips) == `line 2: blade must be up or down, not ""`
  expect refusal("00:05,7,A,1,n,up", skips)
    == `line 2: time must be a date and time such as 2027-01-08 03:00, not "00:05"`
}

test "a blank or unknown route is refused, with a word about the option" {
  hint = "(use --skip-other-routes to skip such reports)"
  expect refusal("2027-01-08 00:05,7,B,1,n,up") == "line 2: the roads have no route named B {hint}"
  expect refusal("2027-01-08 00:05,7, ,,,") == "line 2: route must be a name, not \"\" {hint}"
}

test "a skipped report keeps its plow, time and route, whatever else it says" {
  rows = """
    2027-01-08 00:05,7,a,-1,NE,float
    2027-01-08 00:01:00.5,8, ,,,
    ,,,,,
    2027-01-08 00:02,7, A ,1,n,down
    2027-01-08 00:03,7, a,1,n,down
    """
  expect plows_of(rows, true) == Plows {
    reports: [
      skipped_report("7", ExactTime { second: 300 }, 1),
      skipped_report("8", ExactTime { second: 60, nanos: 500_000_000 }, 2),
      report(2, 1000),
      skipped_report("7", ExactTime { second: 180 }, 1),
    ],
    other_routes: ["a", ""],
  }
}

test "a skipped report's time and plow are checked as any other's" {
  row = each("soon,7", ",7", "2027-01-08 00:05Z,7", "2027-01-08 00:05,")
  expect refusal("{row},Yard,,,", true) == refusal("{row},A,1,n,up")
  expect refusal("{row},Yard,,,", true).starts_with("line 2: ")
}
