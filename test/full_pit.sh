# For the scripts that try the largest pit. It writes plant.json, with a door and a hopper at every
# column and waste in every cell, and trucks.csv, with 1,000 trucks in the first hour.

awk 'BEGIN {
  printf "{\"columns\":200,\"rows\":50,\"pile_kg\":100000000,\"grab_kg\":1000000,"
  printf "\"target_heat\":75000,\"heat_tolerance\":1000,\"doors\":["
  for (c = 1; c <= 200; c++) printf "%s%d", (c > 1 ? "," : ""), c
  printf "],\"hoppers\":["
  for (c = 1; c <= 200; c++)
    printf "%s{\"column\":%d,\"min_kg\":49000000,\"max_kg\":100000000}", (c > 1 ? "," : ""), c
  printf "],\"stock\":["
  for (i = 0; i < 10000; i++)
    printf "%s{\"column\":%d,\"row\":%d,\"layers\":[{\"kg\":40000000,\"heat\":%d}]}",
      (i ? "," : ""), i / 50 + 1, i % 50 + 1, i * 7919 % 150001
  print "]}"
}' > plant.json

awk 'BEGIN {
  print "truck,arrives,kg,heat"
  for (i = 0; i < 1000; i++) printf "T%d,0:%02d:00,10000000,150000\n", i, i % 60
}' > trucks.csv
