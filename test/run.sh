#!/bin/sh
# Tests the output and exit codes of the built program, $PROGRAM. It runs in an empty folder.
set -eu

printf 'speed,power,outcome\n100,10,clean\n' > cuts.csv
"$PROGRAM" cuts.csv | grep -q '1 cut'
