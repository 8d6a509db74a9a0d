#!/bin/sh
# Runs the built program, $PROGRAM, on a rush of trucks at the largest pit.
set -eu
. "$(dirname "$0")/full_pit.sh"

# In a simulation.
"$PROGRAM" simulate plant.json trucks.csv --hours 2 --burn 1000000 > out
grep -q '^Trucks: [1-9]' out
grep -q '^Grabs: [1-9][0-9]* to feed' out

# Live, with every hopper empty.
awk 'BEGIN {
  for (c = 1; c <= 200; c++) printf "{\"type\":\"level\",\"hopper\":%d,\"kg\":0}\n", c
  for (i = 0; i < 1000; i++)
    printf "{\"type\":\"arrived\",\"truck\":\"T%d\",\"kg\":10000000,\"heat\":150000}\n", i
}' | "$PROGRAM" run plant.json > out
tail -n 1 out | grep -q '"received_kg":400000000000,'
