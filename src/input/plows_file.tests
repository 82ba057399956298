import ../fixtures { report, section, southbound, stamp_of }

fn reports_of(rows: Str) -> List<Report> {
  routes = [Route { name: "A", heading: :north, sections: [section(0, 1000)] }]
  read_plows(
    "time,plow,route,milepost,direction,blade\n{rows}",
    stamp_of("2027-01-08 00:00"),
    routes,
  )
}

fn refusal(rows: Str) -> Text {
  _ = reports_of(rows) catch e { return e.message() }
  "accepted"
}

test "a report may be from before the storm, or beyond the end of its route" {
  expect reports_of("2027-01-07 23:58,7,A,0.25,N,down\n2027-01-08T00:05:00,7,A,3,Southbound,UP")
    == [report(-2, 250), report(5, 3000, :up, southbound)]
}

test "each mistake in the reports is named" {
  expect refusal("2027-01-08 00:05,7,B,1,n,up") == "line 2: the roads have no route named B"
  expect refusal("2027-01-08 00:05,7,A,1,e,up") == "line 2: A runs north and south, not east"
  expect refusal("2027-01-08 00:05,7,A,1,n,") == `line 2: blade must be up or down, not ""`
  expect refusal("00:05,7,A,1,n,up")
    == `line 2: time must be a date and time such as 2027-01-08 03:00, not "00:05"`
}
