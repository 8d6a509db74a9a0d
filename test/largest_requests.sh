#!/bin/sh
# Runs the built program, $PROGRAM, on requests to mix the whole of the largest pit.
set -eu
. "$(dirname "$0")/full_pit.sh"

# Every pile in storage is asked for twice before the hoppers are read, so all of the requests wait.
# West then takes the oldest, which is at the far end.
code=0
awk 'BEGIN {
  print "{\"type\":\"lock\",\"crane\":\"east\"}"
  for (round = 0; round < 2; round++)
    for (c = 200; c >= 1; c--)
      for (r = 2; r <= 50; r++) printf "{\"type\":\"mix\",\"column\":%d,\"row\":%d}\n", c, r
  print "{\"type\":\"grabbed\",\"order\":1,\"kg\":0}"
  for (c = 1; c <= 200; c++) printf "{\"type\":\"level\",\"hopper\":%d,\"kg\":100000000}\n", c
  print "{\"type\":\"grabbed\",\"order\":2,\"kg\":0}"
}' | "$PROGRAM" run plant.json > out 2> err || code=$?
test "$code" = 1
test "$(grep -c 'already asked for' out)" = 9800
grep -q '"order":3,"crane":"west","column":200,"row":2,"kg":1000000,"purpose":"mix"' out
