#!/bin/sh
# Runs the built program, $PROGRAM, on locks and outages all over the largest pit.
set -eu
. "$(dirname "$0")/full_pit.sh"

# Every door, hopper and crane is locked, unlocked and locked again.
awk 'BEGIN {
  for (round = 0; round < 3; round++) {
    type = round == 1 ? "unlock" : "lock"
    printf "{\"type\":\"%s\",\"crane\":\"west\"}\n", type
    printf "{\"type\":\"%s\",\"crane\":\"east\"}\n", type
    for (c = 1; c <= 200; c++)
      printf "{\"type\":\"%s\",\"door\":%d}\n{\"type\":\"%s\",\"hopper\":%d}\n", type, c, type, c
  }
}' | "$PROGRAM" run plant.json > out
test "$(grep -cE '"safe","(door|hopper)"' out)" = 800
tail -n 1 out | grep -q '{"door":200},{"hopper":200}]}$'

# All but the last door and hopper are out for 50 s of every minute.
awk 'BEGIN {
  print "what,from,until"
  for (s = 0; s < 7200; s += 60)
    for (c = 1; c < 200; c++)
      printf "door %d,%ds,%ds\nhopper %d,%ds,%ds\n", c, s, s + 50, c, s, s + 50
}' > outages.csv
"$PROGRAM" simulate plant.json trucks.csv --outages outages.csv --hours 2 --burn 1000000 > out
grep -q '^Trucks: [1-9]' out
grep -q '^Grabs: [1-9][0-9]* to feed' out
