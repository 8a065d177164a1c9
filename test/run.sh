#!/bin/sh
# Runs the built program, $PROGRAM, as a clerk would, with a shell script for a reader.
set -eu

wait_for_pipe() {
  for _ in $(seq 1000); do
    if [ -p letters ]; then return; fi
    sleep 0.01
  done
  echo "the pipe never appeared"
  exit 1
}

printf 'Dear {{name}},\nPlease renew by {{due}}.\n' > renewal.txt
printf 'account,name,due\n101,Ann,1 May\n102,Bo,2 May\n103,"Cy, Jr.",3 May\n' > members.csv

"$PROGRAM" serve renewal.txt members.csv letters &
server=$!
trap 'kill $server 2> /dev/null || true' EXIT
wait_for_pipe

# This reader quits partway, so the next one gets the same letter.
test "$(dd if=letters bs=8 count=1 2> /dev/null)" = "Dear Ann"

while [ -p letters ] && cat letters > letter && [ -s letter ]; do
  cat letter >> printed
done

wait $server
printf 'Dear %s,\nPlease renew by %s May.\n' Ann 1 Bo 2 'Cy, Jr.' 3 | diff - printed
test ! -e letters
test ! -e letters.pipes
