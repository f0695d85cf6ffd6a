#!/bin/sh
# Runs every command with an output that it can't write, which the simulated machine doesn't have.
set -eu
. "$(dirname "$0")/helpers.sh"

new_lists() {
  rm -rf lists
  mkdir lists
  for language in Danish Dutch German; do printf 'dog\thund\n' > "lists/$language.tsv"; done
}

expect_full_disk() {
  expect_same "$1" 2
  expect_same "$(grep -v Latin.tsv warnings)" 'everypair: "standard output": the disk is full'
}

expect_results_kept() {
  expect_same "$("$PROGRAM" work lists 2> /dev/null | cut -d ' ' -f 2)" 0
}

for latin in 'dog\tcanis' 'dog canis'; do
  for command in work 'work -v' 'work --watch' 'work --watch -v' 'work --corrected -v' \
      table neighbors outstanding status 'table --help'; do
    echo "$command says that its output is lost, with $latin in a list."
    new_lists
    printf "$latin" > lists/Latin.tsv
    code=0
    timeout 30 "$PROGRAM" $command lists > /dev/full 2> warnings || code=$?
    expect_full_disk "$code"
    case $command in work*) expect_results_kept ;; esac
  done
done

echo 'table --phylip says that its output is lost.'
new_lists
"$PROGRAM" work lists > /dev/null
code=0
"$PROGRAM" table lists --phylip --min-shared 1 > /dev/full 2> warnings || code=$?
expect_full_disk "$code"

echo 'A watching worker whose output fills up later says that it is lost.'
new_lists
# The first summary takes the file up to its limit of 512 bytes.
summary='Compared 3 pairs in 3 blocks, and loaded 3 lists.'
head -c $((512 - ${#summary} - 1)) /dev/zero > log
(
  trap '' XFSZ
  ulimit -f 1
  exec timeout 30 "$PROGRAM" work --watch lists >> log 2> warnings
) &
watcher=$!
until grep -aq "$summary" log; do
  kill -0 "$watcher"
  sleep 0.1
done
printf 'dog\thond\n' > lists/Dutch.tsv
code=0
wait "$watcher" || code=$?
expect_same "$code" 2
expect_same "$(cut -d : -f 1,2 warnings)" 'everypair: "standard output"'
expect_results_kept

echo 'A reader that has left, as head does, still ends a command quietly.'
mkfifo pipe
exec 3<> pipe 4> pipe 3<&-
for command in work 'work -v' 'work --watch' 'work --corrected -v' table; do
  new_lists
  code=0
  timeout 30 "$PROGRAM" $command lists >&4 2> warnings || code=$?
  expect_same "$code $(cat warnings)" '141 '
done
