#!/bin/sh
# Runs the built program, $PROGRAM, through a long hunt with a long list of landmarks.
set -eu

# 2,000 landmarks stand round a fox at (430000, 5620000). Every fifth of 200 bearings is 40° out.
awk 'BEGIN {
  print "name,east,north" > "places.csv"
  for (i = 1; i <= 2000; i++) {
    degrees = (i * 137) % 360
    angle = degrees * atan2(0, -1) / 180
    east = 430000 - (1000 + i) * sin(angle)
    north = 5620000 - (1000 + i) * cos(angle)
    printf "Mast %d,%.3f,%.3f\n", i, east, north > "places.csv"
    if (i <= 200) printf "mast %d %d.0 2\n", i, degrees + (i % 5 == 1 ? 40 : 0) > "bearings"
  }
}'

"$PROGRAM" places.csv < bearings > out
sed -n '/^#200 /,$p' out > last
grep -qx 'Fix: 430000 E, 5620000 N, from 160 of 200 bearings' last
sed -n 's/^Set aside: #\([0-9]*\) .*/\1/p' last > set_aside
seq 1 5 200 | diff - set_aside

# Input that can't be read, as a folder can't, makes the exit code 2.
status=0
"$PROGRAM" places.csv < . 2> errors || status=$?
test "$status" -eq 2
grep -q '^foxlog: "standard input"' errors
