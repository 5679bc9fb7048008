#!/bin/sh
# Tests the output and exit codes of the built program, $PROGRAM. It runs in an empty folder.
set -eu

printf 'speed,power,outcome\n0,0,clean\n40,0,clean\n0,40,clean\n' > cuts.csv
"$PROGRAM" cuts.csv -o plot.svg --speed-margin 5 --power-margin 5 | grep -q 'speed 25, power 5'
