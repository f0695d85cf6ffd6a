#!/bin/sh
# Runs real corrected workers, whose pairs take time, as they don't on the simulated machine.
set -eu
. "$(dirname "$0")/helpers.sh"

echo 'A corrected worker that is asked to stop finishes only the pair in hand, and saves.'
# These are all in one block. L110's three pairs come first and take no time, and each of the other
# three takes seconds.
random_lists long 20 110
random_lists long 10000 3 33 52
"$PROGRAM" work long --corrected > summary 2>&1 &
workers=$!
until [ "$(awk '{ print $14 }' "/proc/$workers/stat")" -ge 50 ]; do  # That's 0.5 s of computing.
  kill -0 "$workers"
  sleep 0.05
done
stop_worker
expect_same "$(cat summary)" 'Compared 4 pairs in 1 block, and loaded 4 lists.'
expect_same "$("$PROGRAM" outstanding long --corrected | grep -c new)" 2

echo 'Workers of both kinds correct each pair once, and give the tables that one alone gives.'
random_lists lists 200 $(seq 60)
cp -r lists alone
for number in 1 2; do
  "$PROGRAM" work lists --corrected > "corrected$number.out" &
  workers="$workers $!"
  "$PROGRAM" work lists > /dev/null &
  workers="$workers $!"
done
wait_for_workers
expect_same "$(pairs_compared corrected?.out)" 1770
for option in '' --corrected; do
  "$PROGRAM" work alone $option > /dev/null
  expect_same "$("$PROGRAM" table lists $option)" "$("$PROGRAM" table alone $option)"
done
