#!/bin/sh
# Runs the built program on the widest range of settings, and on far more cuts than a shop makes.
set -eu

# A clean band that runs from corner to corner, and is only three units wide.
cat > thin.csv <<CSV
speed,power,outcome
0,0,clean
0,3,clean
1000000,999997,clean
999997,1000000,clean
0,1000000,burned
1000000,0,unfinished
CSV
timeout 20 "$PROGRAM" thin.csv --speed-margin 1 --power-margin 1 -o thin.svg > report
grep -qx 'Recommended: speed 999997, power 999997' report

# Its dependable part tapers to a point, so that margin only fits in the fastest third.
timeout 20 "$PROGRAM" thin.csv --speed-margin 1 --power-margin 1 --back-off 25 -o thin.svg > report
grep -qx 'Recommended: speed 749997, power 749998' report
timeout 20 "$PROGRAM" thin.csv --speed-margin 1 --power-margin 1 --back-off 50 -o thin.svg > report \
  || [ $? = 1 ]
grep -qx 'No setting at least 50% below speed 999997 keeps ±1 speed and ±1 power.' report

# A million steps of power, and only a few of speed.
cat > lopsided.csv <<CSV
speed,power,outcome
0,0,clean
3,0,clean
9,1000000,clean
12,1000000,clean
CSV
timeout 5 "$PROGRAM" lopsided.csv -o lopsided.svg > report
grep -qx 'Recommended: speed 10, power 944444' report

# 40,401 cuts on a grid, of which those from 200,000 to 600,000 on both axes are clean.
awk 'BEGIN {
  print "speed,power,outcome"
  for (s = 0; s <= 1000000; s += 5000) for (p = 0; p <= 1000000; p += 5000) {
    is_clean = s >= 200000 && s <= 600000 && p >= 200000 && p <= 600000
    printf "%d,%d,%s\n", s, p, (is_clean ? "clean" : (p > s ? "burned" : "unfinished"))
  }
}' > grid.csv
"$PROGRAM" grid.csv --speed-margin 7 --power-margin 7 -o grid.svg > report
grep -qx 'Recommended: speed 599993, power 400000' report
"$PROGRAM" grid.csv --speed-margin 7 --power-margin 7 --back-off 50 -o grid.svg > report
grep -qx 'Recommended: speed 299996, power 400000' report
"$PROGRAM" grid.csv -o grid.svg > report
grep -qx 'Recommended: speed 400000, power 400000' report
[ "$(grep -c 'class="test"' grid.svg)" = 40401 ]

# Plans a trial within some seconds, logs its cuts as clean, and expects the promised setting.
expect_promise_kept() {
  seconds=$1 log=$2 margins=$3
  shift 3
  timeout "$seconds" "$PROGRAM" "$log" $margins --faster "$@" -o trial.svg > report
  promised=$(sed -n 's/^  if all cut clean, the recommendation becomes //p' report)
  [ -n "$promised" ]
  sed -n 's/^  [1-4]\. speed \([0-9]*\), power \([0-9]*\)$/\1,\2,clean/p' report | cat "$log" - > later.csv
  "$PROGRAM" later.csv $margins -o later.svg > report
  grep -qx "Recommended: $promised" report
}

# 500 cuts with steps of 1, of which a rising band is clean.
awk 'BEGIN {
  print "speed,power,outcome"
  for (i = 0; i < 500; i++) {
    s = 1000 + i * 7919 % 39000
    p = 500 + i * 4567 % 11000
    printf "%d,%d,%s\n", s, p, (p > s / 4 + 3000 ? "burned" : (p < s / 4 ? "unfinished" : "clean"))
  }
}' > band.csv
expect_promise_kept 5 band.csv '--speed-margin 200 --power-margin 100' --max-speed 60000 --max-power 12000

# The same with a million powers to try at each speed, and then with 40,401 cuts as well.
expect_promise_kept 20 band.csv '--speed-margin 1 --power-margin 1' --max-speed 1000000 --max-power 1000000
expect_promise_kept 60 grid.csv '--speed-margin 7 --power-margin 7'
