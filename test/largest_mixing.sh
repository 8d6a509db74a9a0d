#!/bin/sh
# Runs the built program, $PROGRAM, on a pit of the largest size where it has to search for a pile
# to mix, and fails if that's slow.
set -eu

# The west is wet and the east is dry, too far apart to mix, and no two piles weigh the same. Every
# reading has the idle cranes pass over them all. Column 100 has the pair that's nearest the target,
# which can be mixed once a survey has made room.
awk 'BEGIN {
  printf "{\"columns\":200,\"rows\":50,\"pile_kg\":100000000,\"grab_kg\":1000000,"
  printf "\"target_heat\":75000,\"heat_tolerance\":1000,\"doors\":[1],"
  printf "\"hoppers\":[{\"column\":1,\"min_kg\":0,\"max_kg\":1000000}],\"stock\":["
  pile = "{\"column\":%d,\"row\":%d,\"layers\":[{\"kg\":%d,\"heat\":%d}]}"
  for (c = 1; c <= 200; c++)
    for (r = 2; r <= 50; r++) {
      error = 1100 + c * r % 400
      if (c < 85) printf pile ",", c, r, 500000 + 50 * c + r, 75000 - error
      if (c > 115) printf pile ",", c, r, 500000 + 50 * c + r, 75000 + error
    }
  printf pile "," pile "]}\n", 100, 2, 100000000, 73999, 100, 3, 100000000, 76001
}' > plant.json

awk 'BEGIN {
  for (i = 0; i < 500; i++) print "{\"type\":\"level\",\"hopper\":1,\"kg\":1000000}"
  print "{\"type\":\"surveyed\",\"column\":100,\"row\":3,\"kg\":50000000}"
}' | timeout 30 "$PROGRAM" run plant.json > out
test "$(grep -c '"type":"grab"' out)" = 1
grep -q '"order":1,"crane":"west","column":100,"row":2,"kg":1000000,"purpose":"mix"' out
