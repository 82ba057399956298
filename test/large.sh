#!/bin/sh
# Charts a large county's storm, and then the longest route and heaviest snow that are accepted.
set -eu

# 40 routes of 20 miles, for 48 hours. Each has a plow that reports every minute.
awk 'BEGIN {
  print "route,heading,from_mile,to_mile,district,priority,allowed_mm" > "roads"
  print "hour,district,snow_mm" > "snow"
  print "time,plow,route,milepost,direction,blade" > "plows"
  for (hour = 0; hour < 48; hour++)
    printf "2027-01-%02d %02d:00,Hill,30\n", 8 + int(hour / 24), hour % 24 > "snow"
  for (route = 0; route < 40; route++) {
    printf "R%d,north,0,20,Hill,%d,35\n", route, 1 + route % 3 > "roads"
    for (trip = 0; trip < 64; trip++) {
      for (step = 0; step <= 40; step++) {
        minute = trip * 45 + step
        printf "2027-01-%02d %02d:%02d,P%d,R%d,%s,%s,down\n",
          8 + int(minute / 1440), int(minute / 60) % 24, minute % 60, route, route,
          (trip % 2 ? 20 - step / 2 : step / 2), (trip % 2 ? "south" : "north") > "plows"
      }
    }
  }
}'

"$PROGRAM" roads snow plows --out storm.svg
"$PROGRAM" roads snow plows --show patches > patches
"$PROGRAM" roads snow plows --show depths > depths
"$PROGRAM" roads snow plows --show clearings > clearings

# There are 16,000 stretches. Each is cleared 32 times, 90 minutes apart, in which 45 mm falls.
test "$(wc -l < depths)" -eq 16001
test "$(wc -l < clearings)" -eq 512001
test "$(sed 1d patches | cut -d, -f8 | sort -n | tail -n 1)" -eq 45
test "$(grep -c '<title>Patch ' storm.svg)" -eq "$(sed 1d patches | wc -l)"
test "$(tail -n 1 storm.svg)" = '</svg>'

# A van reports from 105,000 other streets, and each plow from one of them after each trip.
awk -F, '
{ print }
NR > 1 { print $1 ",Van,Street " NR ",,," }
NR > 1 && NR % 41 == 1 { print $1 ":30," $2 ",Street " NR ",,," }
' plows > fleet
"$PROGRAM" roads snow fleet --skip-other-routes --out fleet.svg 2> note
cmp storm.svg fleet.svg
sed 1d plows | awk '
{ printf "%sStreet %d", (NR == 1 ? "snowroads: note: skipped reports on other routes: " : ", "), NR + 1 }
END { print "" }
' | cmp - note

{ head -n 1 roads; echo 'A,north,0,10000,Hill,1,0'; } > long_road
sed 's/,30$/,1000/' snow > heavy_snow
head -n 1 plows > no_plows
"$PROGRAM" long_road heavy_snow no_plows > long.svg
grep -q '48000 / 0 mm' long.svg
