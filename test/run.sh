#!/bin/sh
# Tests the built program, $PROGRAM, on a few small lists. It runs in an empty folder.
set -eu

expect_same() {
  [ "$1" = "$2" ] || { echo "expected '$2', but got '$1'"; exit 1; }
}

mkdir lists
printf 'dog\thund\nsun\tsol\n' > lists/Danish.tsv
printf 'dog\thond\nsun\tzon\n' > lists/Dutch.tsv
expect_same "$("$PROGRAM" work lists)" 'Compared 1 pair in 1 block, and loaded 2 lists.'

touch lists/Dutch.tsv
expect_same "$("$PROGRAM" work lists)" 'Compared 0 pairs in 0 blocks, and loaded 0 lists.'
