import ./fixtures { stamp_of }

test "times with offsets are compared as instants" {
  start = stamp_of("2027-03-14 01:00-06:00")
  expect stamp_of("2027-03-14 03:00-05:00").since(start) == ExactTime { second: 3600 }
  expect stamp_of("2027-03-14T07:00:05.9Z").since(start)
    == ExactTime { second: 5, nanos: 900_000_000 }
  expect start.text_after(3600) == "2027-03-14 02:00:00-06:00"
}

test "a time with an offset can't be compared with one that has none" {
  expect stamp_of("2027-01-08 03:00Z").since(stamp_of("2027-01-08 03:00")) is none
}

test "the first and last years can be compared" {
  expect stamp_of("9999-12-31 23:59").since(stamp_of("0000-01-01 00:00"))
    == ExactTime { second: 315_569_519_940 }
}

test "a time needs a real date and a time of day" {
  expect Stamp.parse(each("", "2027-01-08", "03:00", "2027-02-30 03:00")) is none
}

test "a fraction is kept to the nanosecond, even in a leap second or before 1970" {
  expect stamp_of("1969-12-31 23:59:59.999999999").nanos == 999_999_999
  expect stamp_of("2016-12-31 23:59:60.5").nanos == 500_000_000
}
