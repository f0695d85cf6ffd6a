#!/bin/sh
# Replaces the folder while a real watcher is in the middle of a block.
set -eu

watcher=
trap 'kill -KILL $watcher 2> /dev/null || true' EXIT

expect_same() {
  [ "$1" = "$2" ] || { echo "expected '$2', but got '$1'"; exit 1; }
}

# Runs a command until it succeeds, for up to about a minute, unless the watcher ends.
eventually() {
  for _ in $(seq 6000); do
    if "$@"; then return; fi
    kill -0 "$watcher" || break
    sleep 0.01
  done
  echo "this never succeeded: $*"
  cat warnings
  exit 1
}

count() { "$PROGRAM" status lists --corrected | awk -v label="$1" '$0 ~ label { print $NF }'; }

is_suspended_in_a_block() {
  kill -STOP "$watcher"
  if [ "$(count 'blocks claimed')" = 1 ]; then return; fi
  kill -CONT "$watcher"
  return 1
}

# Takes the watcher's options, and the command that replaces the folder.
expect_watcher_to_follow() {
  rm -rf lists old
  cp -r original lists
  : > summary
  "$PROGRAM" work lists --watch -v $1 > summary 2> warnings &
  watcher=$!
  eventually grep -q Block summary
  eventually is_suspended_in_a_block
  eval "$2"
  kill -CONT "$watcher"
  eventually grep -q Compared summary
  kill -TERM "$watcher"
  code=0
  wait "$watcher" || code=$?
  watcher=
  # Stet's runtime says this if a block's temporary file is deleted in the middle of its save.
  expect_same "$code $(grep -v '^a file that was synced has been removed' warnings)" '143 '
  expect_same "$(count outstanding)" 0
}

mkdir original
awk 'BEGIN {
  for (language = 0; language < 900; language++) {
    file = "original/L" language ".tsv"
    for (meaning = 0; meaning < 10; meaning++) print meaning "\t" int(rand() * 1000000) > file
    close(file)
  }
}'

echo 'A plain watcher costs a restored backup none of its corrections.'
cp -r original backup
"$PROGRAM" work backup --corrected > /dev/null
expect_watcher_to_follow '' 'mv lists old; mv backup lists'

echo 'A corrected watcher carries on in a new folder that has only lists.'
expect_watcher_to_follow --corrected 'mv lists old; cp -r original lists'

echo 'So it does if the old folder is deleted.'
expect_watcher_to_follow --corrected 'rm -r lists; cp -r original lists'
