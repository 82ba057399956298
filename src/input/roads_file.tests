import ../fixtures { section }
import ../snowfall { Snowfall }

fn routes_of(rows: Str) -> List<Route> {
  read_roads("{columns.join(",")}\n{rows}", [District { name: "Hill", snowfall: Snowfall([1]) }])
}

fn refusal(rows: Str) -> Text {
  _ = routes_of(rows) catch e { return e.message() }
  "accepted"
}

test "a route's sections are gathered and put in order" {
  expect routes_of("B,W,2.5,4,Hill,2,50\nA,north,0,10000,Hill,1,0\nB,WB,0.001,2.5,Hill,1,25") == [
    Route { name: "B", heading: :west, sections: [section(1, 2500), section(2500, 4000, 2, 50)] },
    Route { name: "A", heading: :north, sections: [section(0, 10_000_000, 1, 0)] },
  ]
}

test "each mistake in the roads is named" {
  expect refusal("") == "there are no roads in it"
  expect refusal("A,n,1,1,Hill,1,25") == "line 2: from_mile must be less than to_mile"
  expect refusal("A,n,0,1,Dale,1,25") == "line 2: the snowfall has no district named Dale"
  expect refusal("A,n,0,1,Hill,0,25")
    == `line 2: priority must be a whole number from 1 up, not "0"`
  expect refusal("A,n,0,1,Hill,1,-1")
    == `line 2: allowed_mm must be a whole number from 0 up, not "-1"`
  expect refusal("A,up,0,1,Hill,1,25")
    == `line 2: heading must be north, south, east or west, not "up"`
  expect refusal("A,n,0,1,Hill,1,25\nA,s,1,2,Hill,1,25") == "line 3: A already heads north"
  expect refusal("A,n,0,3,Hill,1,25\nA,n,1,2,Hill,1,25")
    == "line 3: this overlaps another section of A"
}

test "a milepost is never rounded or out of range" {
  mile = each("-1", "1.0005", "10000.001", "x")
  expect refusal("A,n,0,{mile},Hill,1,25")
    == "line 2: to_mile must be from 0 to 10000, with at most three decimals, not \"{mile}\""
}
