#!/bin/sh
# Runs the built program, $PROGRAM, on a survey of the whole of the largest pit.
set -eu
. "$(dirname "$0")/full_pit.sh"

# Every pile is surveyed down to 1 kg. The cranes have begun to clear the trench, so two piles are
# in use. One grab then takes the whole pit, and a full grab more.
code=0
awk 'BEGIN {
  for (i = 0; i < 10000; i++)
    printf "{\"type\":\"surveyed\",\"column\":%d,\"row\":%d,\"kg\":1}\n", i / 50 + 1, i % 50 + 1
  print "{\"type\":\"grabbed\",\"order\":1,\"kg\":81009998}"
}' | "$PROGRAM" run plant.json > out 2> err || code=$?
test "$code" = 1
test "$(grep -c 'that pile is in use' out)" = 2
tail -n 1 out | grep -q '"in_grabs_kg":81009998,"in_pit_kg":0,"corrected_kg":-399918990002}'
