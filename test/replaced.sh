#!/bin/sh
# Replaces the folder while a real watcher is in the middle of a block.
set -eu
. "$(dirname "$0")/helpers.sh"

# Leaves out what Stet's runtime says if a block's temporary file is deleted in the middle of its
# save. Only a development build adds the last two lines.
own_warnings() {
  grep -v -e '^a file that was synced has been removed' \
    -e '^Disk.sync_yielding failed: missing (said once an hour)$' \
    -e '^Disk.close failed: missing (said once an hour)$' warnings
}

# Takes the watcher's options, and the command that replaces the folder.
expect_watcher_to_follow() {
  rm -rf lists old
  cp -r original lists
  : > summary
  "$PROGRAM" work lists --watch -v $1 > summary 2> warnings &
  workers=$!
  eventually grep -q Block summary
  eventually is_suspended_in_a_block --corrected
  eval "$2"
  kill -CONT $workers
  eventually grep -q Compared summary
  stop_worker
  expect_same "$(own_warnings)" ''
  expect_same "$(count outstanding --corrected)" 0
}

random_lists original 10 $(seq 0 899)

echo 'A plain watcher costs a restored backup none of its corrections.'
cp -r original backup
"$PROGRAM" work backup --corrected > /dev/null
expect_watcher_to_follow '' 'mv lists old; mv backup lists'

echo 'A corrected watcher carries on in a new folder that has only lists.'
expect_watcher_to_follow --corrected 'mv lists old; cp -r original lists'

echo 'A corrected watcher carries on if the old folder is deleted.'
expect_watcher_to_follow --corrected 'rm -r lists; cp -r original lists'
