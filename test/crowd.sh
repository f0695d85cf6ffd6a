#!/bin/sh
# Runs real workers on 500 lists of 200 meanings, while they're edited, suspended and killed.
set -eu
. "$(dirname "$0")/helpers.sh"

is_caught_up() { [ "$(count outstanding)" = 0 ]; }

random_lists lists 200 $(seq 0 499)

echo 'Three workers share the pairs, and compute none twice.'
for number in 1 2 3; do
  "$PROGRAM" work lists > "shared$number.out" &
  workers="$workers $!"
done
wait_for_workers
expect_same "$(pairs_compared shared?.out)" 124750

echo 'An edit is noticed even if it keeps the size and the time.'
cp -p lists/L7.tsv before
sed '1s/.$/z/' before > lists/L7.tsv
touch -r before lists/L7.tsv
expect_same "$("$PROGRAM" outstanding lists | grep -w L7 | grep -c stale)" 499
expect_same "$(count outstanding)" 499
expect_same "$("$PROGRAM" work lists | pairs_compared)" 499

echo 'A suspended worker keeps its block, and a killed one gives it up.'
rm -r lists/.everypair
"$PROGRAM" work lists > /dev/null &
victim=$!
workers=$victim
eventually is_suspended_in_a_block
expect_same "$(awk '{ print $19 }' "/proc/$victim/stat")" 19  # That's its niceness.

"$PROGRAM" work lists --watch > watcher.out &
watcher=$!
workers="$victim $watcher"
for language in 1 2 3 4 5; do
  printf 'meaning 3\tnew\n' >> "lists/L$language.tsv"
  sleep 0.1
done
kill -KILL "$victim"
wait "$victim" || true
workers=$watcher
eventually is_caught_up

echo 'A watching worker follows edits, and ends with the table that a fresh start gives.'
sed -i 1,50d lists/L9.tsv
mv lists/L10.tsv lists/Renamed.tsv
eventually is_caught_up
stop_worker

mkdir fresh
cp lists/*.tsv fresh
"$PROGRAM" work fresh > /dev/null
"$PROGRAM" table fresh > expected
"$PROGRAM" table lists > actual
cmp expected actual
expect_same "$(wc -l < actual)" 501
expect_same "$("$PROGRAM" neighbors lists | cut -f 1 | uniq | wc -l)" 501

echo 'The matrix has the same rows as the table.'
"$PROGRAM" table lists --phylip > matrix
awk 'NR == 1 { print NF - 1; next } { $1 = sprintf("%-10s", $1); print }' expected | cmp - matrix
