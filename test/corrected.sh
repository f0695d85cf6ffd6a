#!/bin/sh
# Runs real corrected workers, whose pairs take time, as they don't on the simulated machine.
set -eu

workers=
trap 'kill -KILL $workers 2> /dev/null || true' EXIT

expect_same() {
  [ "$1" = "$2" ] || { echo "expected '$2', but got '$1'"; exit 1; }
}

# Takes a seed and a number of meanings.
random_list() {
  awk -v seed="$1" -v meanings="$2" 'BEGIN {
    srand(seed)
    for (meaning = 0; meaning < meanings; meaning++) {
      word = ""
      for (size = 3 + int(rand() * 7); size > 0; size--) word = word sprintf("%c", 97 + int(rand() * 20))
      print meaning "\t" word
    }
  }'
}

echo 'A corrected worker that is asked to stop finishes only the pair in hand, and saves.'
# These are all in one block. L110's three pairs come first and take no time, and each of the other
# three takes seconds.
mkdir long
random_list 110 20 > long/L110.tsv
for language in 3 33 52; do random_list "$language" 10000 > "long/L$language.tsv"; done
"$PROGRAM" work long --corrected > summary 2>&1 &
workers=$!
until [ "$(awk '{ print $14 }' "/proc/$workers/stat")" -ge 50 ]; do  # That's 0.5 s of computing.
  kill -0 "$workers"
  sleep 0.05
done
kill -TERM "$workers"
code=0
wait "$workers" || code=$?
workers=
expect_same "$code $(cat summary)" '143 Compared 4 pairs in 1 block, and loaded 4 lists.'
expect_same "$("$PROGRAM" outstanding long --corrected | grep -c new)" 2

echo 'Workers of both kinds correct each pair once, and give the tables that one alone gives.'
mkdir lists
for language in $(seq 60); do random_list "$language" 200 > "lists/L$language.tsv"; done
cp -r lists alone
for number in 1 2; do
  "$PROGRAM" work lists --corrected > "corrected$number.out" &
  workers="$workers $!"
  "$PROGRAM" work lists > /dev/null &
  workers="$workers $!"
done
for worker in $workers; do wait "$worker"; done
workers=
expect_same "$(cat corrected?.out | tr -d , | awk '/^Compared/ { n += $2 } END { print n }')" 1770
for option in '' --corrected; do
  "$PROGRAM" work alone $option > /dev/null
  expect_same "$("$PROGRAM" table lists $option)" "$("$PROGRAM" table alone $option)"
done
