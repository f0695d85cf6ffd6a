#!/bin/sh
# Runs real workers on 500 lists of 200 meanings, while they're edited, suspended and killed.
set -eu

workers=
trap 'kill -KILL $workers 2> /dev/null || true' EXIT

expect_same() {
  [ "$1" = "$2" ] || { echo "expected '$2', but got '$1'"; exit 1; }
}

# Runs a command until it succeeds, for up to about a minute.
eventually() {
  for _ in $(seq 600); do
    if "$@"; then return; fi
    sleep 0.1
  done
  echo "this never succeeded: $*"
  exit 1
}

count() { "$PROGRAM" status lists | awk -v label="$1" '$0 ~ label { print $NF }'; }
pairs_compared() { cat "$@" | tr -d , | awk '/^Compared/ { sum += $2 } END { print sum }'; }
is_caught_up() { [ "$(count outstanding)" = 0 ]; }

mkdir lists
awk 'BEGIN {
  for (language = 0; language < 500; language++) {
    file = "lists/L" language ".tsv"
    for (meaning = 0; meaning < 200; meaning++) {
      word = ""
      for (size = 3 + int(rand() * 7); size > 0; size--) word = word sprintf("%c", 97 + int(rand() * 20))
      print "meaning " meaning "\t" word > file
    }
    close(file)
  }
}'

echo 'Three workers share the pairs, and compute none twice.'
for number in 1 2 3; do
  "$PROGRAM" work lists > "shared$number.out" &
  workers="$workers $!"
done
for worker in $workers; do wait "$worker"; done
workers=
expect_same "$(pairs_compared shared?.out)" 124750

echo 'An edit is noticed even if it keeps the size and the time.'
cp -p lists/L7.tsv before
sed '1s/.$/z/' before > lists/L7.tsv
touch -r before lists/L7.tsv
expect_same "$("$PROGRAM" outstanding lists | grep -w L7 | grep -c stale)" 499
expect_same "$(count outstanding)" 499
expect_same "$("$PROGRAM" work lists | pairs_compared)" 499

echo 'A suspended worker keeps its block, and a killed one gives it up.'
rm -r lists/.everypair
"$PROGRAM" work lists > /dev/null &
victim=$!
workers=$victim
is_suspended_in_a_block() {
  kill -STOP "$victim"
  if [ "$(count 'blocks claimed')" = 1 ]; then return; fi
  kill -CONT "$victim"
  return 1
}
eventually is_suspended_in_a_block
expect_same "$(awk '{ print $19 }' "/proc/$victim/stat")" 19  # That's its niceness.

"$PROGRAM" work lists --watch > watcher.out &
watcher=$!
workers="$victim $watcher"
for language in 1 2 3 4 5; do
  printf 'meaning 3\tnew\n' >> "lists/L$language.tsv"
  sleep 0.1
done
kill -KILL "$victim"
wait "$victim" || true
workers=$watcher
eventually is_caught_up

echo 'A watching worker follows edits, and ends with the table that a fresh start gives.'
sed -i 1,50d lists/L9.tsv
mv lists/L10.tsv lists/Renamed.tsv
eventually is_caught_up
kill -TERM "$watcher"
code=0
wait "$watcher" || code=$?
workers=
expect_same "$code" 143

mkdir fresh
cp lists/*.tsv fresh
"$PROGRAM" work fresh > /dev/null
"$PROGRAM" table fresh > expected
"$PROGRAM" table lists > actual
cmp expected actual
expect_same "$(wc -l < actual)" 501
expect_same "$("$PROGRAM" neighbors lists | cut -f 1 | uniq | wc -l)" 501

echo 'The matrix has the same rows as the table.'
"$PROGRAM" table lists --phylip > matrix
awk 'NR == 1 { print NF - 1; next } { $1 = sprintf("%-10s", $1); print }' expected | cmp - matrix
