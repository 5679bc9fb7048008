#!/bin/sh
# Tests the output and exit codes of the built program, $PROGRAM. It runs in an empty folder.
set -eu

expect_exit() {
  expected=$1
  shift
  code=0
  "$PROGRAM" "$@" > out 2> err || code=$?
  [ "$code" = "$expected" ] || { echo "$*: exited with $code, not $expected: $(cat err)"; exit 1; }
}

printf 'speed,power,outcome\n0,0,clean\n40,0,clean\n0,40,clean\n' > cuts.csv

expect_exit 0 cuts.csv --speed-margin 5 --power-margin 5 --out plot.svg
grep -qx 'Recommended: speed 25, power 5' out

expect_exit 0 - --speed-margin 5 --power-margin 5 < cuts.csv
cmp out plot.svg
grep -qx 'Recommended: speed 25, power 5' err

expect_exit 1 cuts.csv --speed-margin 11 --power-margin 11
expect_exit 2 missing.csv
expect_exit 2 cuts.csv -o cuts.csv
expect_exit 2 - -o cuts.csv < cuts.csv
grep -qx "process-window: --out names a file that isn't empty or a plot, so it was left as it is" err
cat cuts.csv | expect_exit 2 - -o cuts.csv
grep -qx '0,40,clean' cuts.csv
expect_exit 0 - -o plot.svg < cuts.csv
cat cuts.csv | expect_exit 0 - -o plot.svg
expect_exit 3 cuts.csv -o missing/plot.svg
ln -s loop.svg loop.svg
expect_exit 3 cuts.csv -o loop.svg

# Each of these names standard output, where nothing but the plot may go.
for name in /dev/stdout /dev/fd/1 /proc/self/fd/1; do
  expect_exit 0 cuts.csv -o "$name"
  cmp out plot.svg
  grep -q '^Recommended' err
done

# The log is as safe under another name.
cp cuts.csv before.csv
ln cuts.csv hard.svg
ln -s cuts.csv soft.svg
expect_exit 2 cuts.csv -o hard.svg
expect_exit 2 cuts.csv -o soft.svg
"$PROGRAM" cuts.csv -o /dev/stdout >> cuts.csv 2> err || grep -q 'left as it is' err
cmp cuts.csv before.csv

# So is any other file that's no plot.
echo 'order more brass' > notes.txt
ln -s notes.txt notes.svg
expect_exit 2 cuts.csv -o notes.svg
[ "$(cat notes.txt)" = 'order more brass' ]

# A device or a pipe is written to, and a standard stream adds to the file that it leads to.
expect_exit 0 cuts.csv -o /dev/null
mkfifo pipe
timeout 20 cat pipe > piped &
expect_exit 0 cuts.csv -o pipe
wait
cmp piped plot.svg
"$PROGRAM" cuts.csv -o /dev/stdout >> notes.txt 2> err
"$PROGRAM" cuts.csv -o /dev/stderr 2>> notes.txt > out
echo 'order more brass' | cat - plot.svg plot.svg | cmp - notes.txt
