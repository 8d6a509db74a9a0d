#!/bin/sh
# Runs the built program, $PROGRAM, on the example day, which README.md shows.
set -eu
examples=$(dirname "$0")/../examples

"$PROGRAM" simulate "$examples/plant.json" "$examples/trucks.csv" > out
grep -q '^Trucks: 80 tipped, 0 tipping, 0 waiting' out
grep -q '^Received 989,200 kg = ' out
test "$(grep -c 'empty for 0:00:00$' out)" = 2
sed -n '/^    After 24:00:00$/,/^- /p' "$examples/../README.md" | sed -n 's/^    //p' > shown
grep . out | diff shown -

code=0
"$PROGRAM" simulate missing missing 2> err || code=$?
test "$code" = 2
grep -q 'no such file or folder' err
