#!/bin/sh
# Talks to the built worker, $PROGRAM, through real pipes, and stops it with a real signal.
set -eu
examples=$(dirname "$0")/../examples

expect_line() {
  read -r line <&4
  echo "$line" | grep -q "$1" || { echo "expected $1, but got: $line"; exit 1; }
}

sed 's/"rows"/"order_timeout_s": 1, "rows"/' "$examples/plant.json" > plant.json
mkfifo events orders
timeout 60 "$PROGRAM" run plant.json < events > orders &
worker=$!
exec 3> events 4< orders

echo '{"type":"level","hopper":2,"kg":1000}' >&3
expect_line '"type":"grab","order":1,"crane":"west"'
expect_line '"type":"crane_overdue","order":1'
echo '{"type":"arrived","truck":"A","kg":8000,"heat":7000}' >&3
expect_line '"type":"tip","truck":"A"'

kill -TERM "$worker"
expect_line '"type":"report"'
wait "$worker"
