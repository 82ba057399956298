#!/bin/sh
# Charts 50 routes over 48 hours, whose plows turn a little short of each end, with the largest N.
set -eu

# Each route is 20 miles. Its plow reports every minute, and turns 0.001 to 0.25 mile from the end.
awk '
function below(n) { seed = seed * 16807 % 2147483647; return seed % n }
BEGIN {
  seed = 1
  print "route,heading,from_mile,to_mile,district,priority,allowed_mm" > "roads"
  print "hour,district,snow_mm" > "snow"
  print "time,plow,route,milepost,direction,blade" > "plows"
  for (hour = 0; hour < 48; hour++)
    printf "2027-01-%02d %02d:00,Hill,30\n", 8 + int(hour / 24), hour % 24 > "snow"
  for (route = 0; route < 50; route++) {
    printf "R%d,north,0,20,Hill,%d,35\n", route, 1 + route % 3 > "roads"
    for (trip = 0; trip < 64; trip++) {
      for (step = 0; step <= 40; step++) {
        minute = trip * 45 + step
        at = step * 500 + (step == 0 ? 1 + below(250) : step == 40 ? -1 - below(250) : 0)
        printf "2027-01-%02d %02d:%02d,P%d,R%d,%.3f,%s,down\n",
          8 + int(minute / 1440), int(minute / 60) % 24, minute % 60, route, route,
          (trip % 2 ? 20000 - at : at) / 1000, (trip % 2 ? "south" : "north") > "plows"
      }
    }
  }
}'

# The chart takes about 3 seconds of the processor's time, which other work hardly changes.
("$PROGRAM" roads snow plows --spot-miles 2 --out storm.svg && times > times)
seconds=$(awk -F '[ms ]+' 'NR == 2 { printf "%d\n", ($1 + $3) * 60 + $2 + $4 }' times)
test "$seconds" -lt 30 || { echo "the chart took $seconds s"; exit 1; }

"$PROGRAM" roads snow plows --show patches | sed 1d > joined
"$PROGRAM" roads snow plows --spot-miles 2 --show patches | sed 1d > patches
"$PROGRAM" roads snow plows --spot-miles 2 --show spots | sed 1d > spots
deepest() { cut -d, -f8 "$1" | sort -n | tail -n 1; }

# The slivers have all 1,440 mm. Apart from them, plows come 90 minutes apart, in which 45 mm falls.
test "$(deepest joined)" -eq 1440
test "$(deepest spots)" -eq 1440
test "$(grep -v ',2027-01-10 00:00:00,' patches | deepest -)" -eq 45

# The last trip ends 5 minutes before the storm does, too late to make a spot of what it missed.
test "$(deepest patches)" -eq 48

# Each of the 100 lanes has a spot at each end, and nowhere else.
test "$(awk -F, '$4 == 0 || $5 == 20' spots | wc -l)" -eq 200
test "$(awk -F, '$5 > 0.25 && $4 < 19.75' spots | wc -l)" -eq 0
test "$(grep -c '<title>Patch ' storm.svg)" -eq "$(wc -l < patches)"
test "$(grep -c "class='rank middle'.*>S[0-9]*<" storm.svg)" -eq "$(wc -l < spots)"
test "$(tail -n 1 storm.svg)" = '</svg>'
