#!/bin/sh
# Runs the built program on the widest range of settings, and on far more cuts than a shop makes.
set -eu

# A clean band that runs from corner to corner, and is only three units wide.
cat > thin.csv <<CSV
speed,power,outcome
0,0,clean
0,3,clean
1000000,999997,clean
999997,1000000,clean
0,1000000,burned
1000000,0,unfinished
CSV
timeout 20 "$PROGRAM" thin.csv --speed-margin 1 --power-margin 1 -o thin.svg > report
grep -qx 'Recommended: speed 999997, power 999997' report

# A million steps of power, and only a few of speed.
cat > lopsided.csv <<CSV
speed,power,outcome
0,0,clean
3,0,clean
9,1000000,clean
12,1000000,clean
CSV
timeout 5 "$PROGRAM" lopsided.csv -o lopsided.svg > report
grep -qx 'Recommended: speed 10, power 944444' report

# 40,401 cuts on a grid, of which those from 200,000 to 600,000 on both axes are clean.
awk 'BEGIN {
  print "speed,power,outcome"
  for (s = 0; s <= 1000000; s += 5000) for (p = 0; p <= 1000000; p += 5000) {
    is_clean = s >= 200000 && s <= 600000 && p >= 200000 && p <= 600000
    printf "%d,%d,%s\n", s, p, (is_clean ? "clean" : (p > s ? "burned" : "unfinished"))
  }
}' > grid.csv
"$PROGRAM" grid.csv --speed-margin 7 --power-margin 7 -o grid.svg > report
grep -qx 'Recommended: speed 599993, power 400000' report
"$PROGRAM" grid.csv -o grid.svg > report
grep -qx 'Recommended: speed 400000, power 400000' report
[ "$(grep -c 'class="test"' grid.svg)" = 40401 ]
