#!/bin/sh
# Times the command on logs as messy as real ones, which make many short passes and stretches.
set -eu

# write_storm ROUTES MESS writes a storm of 8 hours over 400 miles, cut into that many routes.
# Every 10 miles has a plow of its own, which reports every 10 seconds. MESS has any of these words:
#   repeats  every row is there twice
#   stops    the plows often stand still
#   blades   the blades often rise
#   jumps    the plows often seem to jump ahead
write_storm() {
  awk -v routes="$1" -v mess="$2" '
  function below(n) { seed = seed * 16807 % 2147483647; return seed % n }
  BEGIN {
    seed = 1
    beats = 40 / routes
    print "route,heading,from_mile,to_mile,district,priority,allowed_mm" > "roads"
    for (route = 0; route < routes; route++)
      printf "R%d,n,0,%d,Hill,1,5\n", route, beats * 10 > "roads"
    print "hour,district,snow_mm" > "snow"
    for (hour = 0; hour < 8; hour++) printf "2027-01-08 %02d:00,Hill,30\n", hour > "snow"
    print "time,plow,route,milepost,direction,blade" > "plows"
    for (plow = 0; plow < 40; plow++) {
      at = 0; way = 1
      for (time = 0; time < 8 * 3600; time += 10) {
        row = sprintf("2027-01-08 %02d:%02d:%02d,P%d,R%d,%.3f,%s,%s",
          time / 3600, time / 60 % 60, time % 60, plow,
          plow / beats, plow % beats * 10 + at / 1000,
          (way > 0 ? "n" : "s"), (mess ~ /blades/ && below(3) == 0 ? "up" : "down"))
        print row > "plows"
        if (mess ~ /repeats/) print row > "plows"

        if (at == (way > 0 ? 10000 : 0)) way = -way
        else if (mess ~ /jumps/ && below(3) == 0) at += way * 230
        else if (!(mess ~ /stops/ && below(3) == 0)) at += way * (40 + below(40))
        at = at < 0 ? 0 : at > 10000 ? 10000 : at
      }
    }
  }'
}

# Prints the processor time of one run in milliseconds, which other work hardly changes.
milliseconds() {
  ("$PROGRAM" roads snow plows --show "$@" --out result && times > times) || exit 1
  awk -F '[ms ]+' 'NR == 2 { printf "%d\n", (($1 + $3) * 60 + $2 + $4) * 1000 }' times
}

# Each of these takes about a second.
for mess in repeats jumps; do
  write_storm 1 "$mess"
  taken=$(milliseconds patches)
  test "$taken" -lt 12000 || { echo "$mess: $taken ms"; exit 1; }
done

# A log that's all there twice gives the same chart.
write_storm 40 ""
{ cat plows; sed 1d plows; } > twice
"$PROGRAM" roads snow plows --out once.svg
"$PROGRAM" roads snow twice --out twice.svg
cmp once.svg twice.svg

# The same driving should take about as long on one route as on 40 short ones. Any work that grows
# with the square of a route's length is 40 times as much there.
for mess in repeats stops blades jumps; do
  for view in patches chart "chart --spot-miles 2"; do
    write_storm 40 "$mess"
    short=$(milliseconds $view)
    write_storm 1 "$mess"
    long=$(milliseconds $view)
    test "$long" -lt $((5 * short)) || echo "$mess, $view: $long ms on one route, $short ms on 40"
  done
done > too_slow

cat too_slow
test ! -s too_slow
