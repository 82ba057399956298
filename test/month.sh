#!/bin/sh
# Charts a one-day storm from four weeks' log, which should cost little more than reading that log.
set -eu

# 40 routes of 10 miles. Each has a plow that reports every minute, and stops in one of twenty.
awk '
function below(n) { seed = seed * 16807 % 2147483647; return seed % n }
BEGIN {
  seed = 1
  print "route,heading,from_mile,to_mile,district,priority,allowed_mm" > "roads"
  print "hour,district,snow_mm" > "snow"
  print "time,plow,route,milepost,direction,blade" > "month"
  for (hour = 0; hour < 24; hour++) printf "2027-01-15 %02d:00,Hill,20\n", hour > "snow"
  for (route = 0; route < 40; route++) {
    printf "R%d,north,0,10,Hill,%d,15\n", route, 1 + route % 3 > "roads"
    way[route] = 1
  }

  for (minute = 0; minute < 28 * 1440; minute++) {
    time = sprintf("2027-01-%02d %02d:%02d", 1 + minute / 1440, minute / 60 % 24, minute % 60)
    for (route = 0; route < 40; route++) {
      at = place[route]
      printf "%s,P%d,R%d,%.3f,%s,down\n",
        time, route, route, at / 1000, (way[route] > 0 ? "north" : "south") > "month"
      if (at == (way[route] > 0 ? 10000 : 0)) way[route] = -way[route]
      else if (below(20) > 0) at += way[route] * (300 + below(300))
      place[route] = at < 0 ? 0 : at > 10000 ? 10000 : at
    }
  }
}'

# No pass lasts an hour, so this has all those that are partly in the storm.
grep -E '^(time|2027-01-(14 23|15|16 00))' month > day

# This is read to its last row, and then refused.
{ cat month; echo 'soon,P0,R0,0,north,down'; } > unreadable

# Prints the processor time of one run in milliseconds, which other work hardly changes.
milliseconds() {
  ("$PROGRAM" roads snow "$1" --out "$1.svg" 2> "$1.err" || true; times > times)
  awk -F '[ms ]+' 'NR == 2 { printf "%d\n", (($1 + $3) * 60 + $2 + $4) * 1000 }' times
}

day=$(milliseconds day)
reading=$(milliseconds unreadable)
month=$(milliseconds month)
grep -q 'line 1612802: time must be' unreadable.err
grep -q 'hours: 1555160 of 1612800$' month.err
test "$month" -lt $((3 * (day + reading))) ||
  { echo "$month ms for the month, $day ms for the day, and $reading ms to read"; exit 1; }

sed -E 's/[0-9,]+ plow reports/1,612,800 plow reports/' day.svg | cmp - month.svg
