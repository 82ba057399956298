fn refusal(rows: Str) -> Text {
  _ = read_snowfall("hour,district,snow_mm\n{rows}") catch e { return e.message() }
  "accepted"
}

test "rows and columns may be in any order, as a spreadsheet exports them" {
  weather = read_snowfall(
    "\u{feff}District, Snow_mm ,note,hour\r\nHill, 7 ,,2027-01-08 00:00\r\n,,,\r\n"
      + "Hill,3,windy,2027-01-07 23:00\r\n"
  )
  expect weather.start.text_after(0) == "2027-01-07 23:00:00"
  expect weather.districts.map(district => (district.name, district.snowfall.hourly))
    == [("Hill", [3, 7])]
}

test "a missing hour isn't taken for a dry one" {
  expect refusal("2027-01-08 00:00,Hill,1\n2027-01-08 01:00,Dale,1")
    == "Hill has no row for 2027-01-08 01:00:00 (write 0 for a dry hour)"
  expect refusal("2027-01-08 00:00,Hill,1\n9027-01-08 00:00,Hill,1")
    == "Hill has no row for 2027-01-08 01:00:00 (write 0 for a dry hour)"
}

test "snowfall is in whole millimeters" {
  amount = each("-1", "1.5", "9999", "")
  expect refusal("2027-01-08 00:00,Hill,{amount}")
    == "line 2: snow_mm must be a whole number from 0 to 1000, not \"{amount}\""
}

test "each other mistake is named" {
  expect refusal("") == "there's no snowfall in it"
  expect refusal("2027-01-08 00:30,Hill,1") == "line 2: hour must be on the hour"
  expect refusal("2027-01-08 00:00,,1") == "line 2: district must be a name, not \"\""
  expect refusal("2027-01-08 00:00,\"Hill,1") == "line 2: a quote isn't closed"
  expect refusal("2027-01-08 00:00,Hill,1\n2027-01-08 00:00,Hill,2")
    == "line 3: Hill already has snowfall for this hour"
  expect refusal("2027-01-08 00:00,Hill,1\n2027-01-08 01:00Z,Hill,2")
    == "line 3: either every snowfall and plow time has a UTC offset, or none may"
  expect read_snowfall("hour,district\n") fails Invalid {
    reason: "there's no column named snow_mm",
    ..,
  }
}
