#!/bin/sh
# Tries the built program, $PROGRAM, in an empty folder.
set -eu

printf 'route,heading,from_mile,to_mile,district,priority,allowed_mm\nA,north,0,0.1,Hill,1,25\n' > roads
printf 'hour,district,snow_mm\n2027-01-08 00:00,Hill,40\n' > snow
cat > plows <<END
time,plow,route,milepost,direction,blade
2027-01-08 00:29,7,A,0,north,down
2027-01-08 00:30,7,A,0.1,north,down
END

"$PROGRAM" roads snow plows --show depths > depths
grep -qx 'A,northbound,0,0.1,20' depths
grep -qx 'A,southbound,0,0.1,40' depths

code=0
"$PROGRAM" roads snow missing 2> err || code=$?
test "$code" = 2
grep -q 'no such file or folder' err
