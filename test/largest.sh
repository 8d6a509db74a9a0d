#!/bin/sh
# Runs the built program, $PROGRAM, on the largest pit, with a door and a hopper at every column and
# waste in every cell.
set -eu

awk 'BEGIN {
  printf "{\"columns\":200,\"rows\":50,\"pile_kg\":100000000,\"grab_kg\":1000000,"
  printf "\"target_heat\":75000,\"heat_tolerance\":1000,\"doors\":["
  for (c = 1; c <= 200; c++) printf "%s%d", (c > 1 ? "," : ""), c
  printf "],\"hoppers\":["
  for (c = 1; c <= 200; c++)
    printf "%s{\"column\":%d,\"min_kg\":49000000,\"max_kg\":100000000}", (c > 1 ? "," : ""), c
  printf "],\"stock\":["
  for (i = 0; i < 10000; i++)
    printf "%s{\"column\":%d,\"row\":%d,\"layers\":[{\"kg\":40000000,\"heat\":%d}]}",
      (i ? "," : ""), i / 50 + 1, i % 50 + 1, i * 7919 % 150001
  print "]}"
}' > plant.json

awk 'BEGIN {
  print "truck,arrives,kg,heat"
  for (i = 0; i < 1000; i++) printf "T%d,0:%02d:00,10000000,150000\n", i, i % 60
}' > trucks.csv

"$PROGRAM" simulate plant.json trucks.csv --hours 2 --burn 1000000 > out
grep -q '^Trucks: [1-9]' out
grep -q '^Grabs: [1-9][0-9]* to feed' out

awk 'BEGIN {
  for (c = 1; c <= 200; c++) printf "{\"type\":\"level\",\"hopper\":%d,\"kg\":0}\n", c
  for (i = 0; i < 1000; i++)
    printf "{\"type\":\"arrived\",\"truck\":\"T%d\",\"kg\":10000000,\"heat\":150000}\n", i
}' | "$PROGRAM" run plant.json > out
tail -n 1 out | grep -q '"received_kg":400000000000,'

# Every pile is surveyed down to 1 kg. The cranes have begun to clear the trench, so two piles are
# in use. One grab then takes the whole pit, and a full grab more.
code=0
awk 'BEGIN {
  for (i = 0; i < 10000; i++)
    printf "{\"type\":\"surveyed\",\"column\":%d,\"row\":%d,\"kg\":1}\n", i / 50 + 1, i % 50 + 1
  print "{\"type\":\"grabbed\",\"order\":1,\"kg\":81009998}"
}' | "$PROGRAM" run plant.json > out 2> err || code=$?
test "$code" = 1
test "$(grep -c 'that pile is in use' out)" = 2
tail -n 1 out | grep -q '"in_grabs_kg":81009998,"in_pit_kg":0,"corrected_kg":-399918990002}'

# Every door, hopper and crane is locked, unlocked and locked again.
awk 'BEGIN {
  for (round = 0; round < 3; round++) {
    type = round == 1 ? "unlock" : "lock"
    printf "{\"type\":\"%s\",\"crane\":\"west\"}\n", type
    printf "{\"type\":\"%s\",\"crane\":\"east\"}\n", type
    for (c = 1; c <= 200; c++)
      printf "{\"type\":\"%s\",\"door\":%d}\n{\"type\":\"%s\",\"hopper\":%d}\n", type, c, type, c
  }
}' | "$PROGRAM" run plant.json > out
test "$(grep -cE '"safe","(door|hopper)"' out)" = 800
tail -n 1 out | grep -q '{"door":200},{"hopper":200}]}$'

# All but the last door and hopper are out for 50 s of every minute.
awk 'BEGIN {
  print "what,from,until"
  for (s = 0; s < 7200; s += 60)
    for (c = 1; c < 200; c++)
      printf "door %d,%ds,%ds\nhopper %d,%ds,%ds\n", c, s, s + 50, c, s, s + 50
}' > outages.csv
"$PROGRAM" simulate plant.json trucks.csv --outages outages.csv --hours 2 --burn 1000000 > out
grep -q '^Trucks: [1-9]' out
grep -q '^Grabs: [1-9][0-9]* to feed' out

# Every pile in storage is asked for twice before the hoppers are read, so all of the requests wait.
# West then takes the oldest, which is at the far end.
code=0
awk 'BEGIN {
  print "{\"type\":\"lock\",\"crane\":\"east\"}"
  for (round = 0; round < 2; round++)
    for (c = 200; c >= 1; c--)
      for (r = 2; r <= 50; r++) printf "{\"type\":\"mix\",\"column\":%d,\"row\":%d}\n", c, r
  print "{\"type\":\"grabbed\",\"order\":1,\"kg\":0}"
  for (c = 1; c <= 200; c++) printf "{\"type\":\"level\",\"hopper\":%d,\"kg\":100000000}\n", c
  print "{\"type\":\"grabbed\",\"order\":2,\"kg\":0}"
}' | "$PROGRAM" run plant.json > out 2> err || code=$?
test "$code" = 1
test "$(grep -c 'already asked for' out)" = 9800
grep -q '"order":3,"crane":"west","column":200,"row":2,"kg":1000000,"purpose":"mix"' out

# The west is wet and the east is dry, too far apart to mix, and no two piles weigh the same. Every
# reading has the idle cranes pass over them all. Column 100 has the pair that's nearest the target,
# which can be mixed once a survey has made room.
awk 'BEGIN {
  printf "{\"columns\":200,\"rows\":50,\"pile_kg\":100000000,\"grab_kg\":1000000,"
  printf "\"target_heat\":75000,\"heat_tolerance\":1000,\"doors\":[1],"
  printf "\"hoppers\":[{\"column\":1,\"min_kg\":0,\"max_kg\":1000000}],\"stock\":["
  pile = "{\"column\":%d,\"row\":%d,\"layers\":[{\"kg\":%d,\"heat\":%d}]}"
  for (c = 1; c <= 200; c++)
    for (r = 2; r <= 50; r++) {
      error = 1100 + c * r % 400
      if (c < 85) printf pile ",", c, r, 500000 + 50 * c + r, 75000 - error
      if (c > 115) printf pile ",", c, r, 500000 + 50 * c + r, 75000 + error
    }
  printf pile "," pile "]}\n", 100, 2, 100000000, 73999, 100, 3, 100000000, 76001
}' > plant.json

awk 'BEGIN {
  for (i = 0; i < 500; i++) print "{\"type\":\"level\",\"hopper\":1,\"kg\":1000000}"
  print "{\"type\":\"surveyed\",\"column\":100,\"row\":3,\"kg\":50000000}"
}' | timeout 30 "$PROGRAM" run plant.json > out
test "$(grep -c '"type":"grab"' out)" = 1
grep -q '"order":1,"crane":"west","column":100,"row":2,"kg":1000000,"purpose":"mix"' out
