# What the scripts here share. Each runs in an empty folder, with the built program in $PROGRAM.
# This file has no #! line, so it isn't run as a test.

# The ids of the workers in the background, which mustn't outlive a script that fails.
workers=
trap 'kill -KILL $workers 2> /dev/null || true' EXIT

wait_for_workers() {
  for worker in $workers; do wait "$worker"; done
  workers=
}

# Asks the one running worker to stop, and expects it to end by that signal.
stop_worker() {
  kill -TERM $workers
  code=0
  wait $workers || code=$?
  workers=
  expect_same "$code" 143
}

expect_same() {
  [ "$1" = "$2" ] || { echo "expected '$2', but got '$1'"; exit 1; }
}

# Runs a command until it succeeds, for up to about a minute, unless a worker ends. The first tries
# are close together, so as to catch a worker before it has finished.
eventually() {
  for try in $(seq 700); do
    if "$@"; then return; fi
    kill -0 $workers || break
    if [ "$try" -le 100 ]; then sleep 0.01; else sleep 0.1; fi
  done
  echo "this never succeeded: $*"
  if [ -f warnings ]; then cat warnings; fi
  exit 1
}

# random_lists FOLDER MEANINGS NUMBER...
# Writes a list such as L7.tsv for each number, with a word of 3 to 9 letters, a to t, per meaning.
random_lists() {
  mkdir -p "$1"
  awk 'BEGIN {
    for (argument = 3; argument < ARGC; argument++) {
      file = ARGV[1] "/L" ARGV[argument] ".tsv"
      srand(ARGV[argument] + 1)
      for (meaning = 0; meaning < ARGV[2] + 0; meaning++) {
        word = ""
        for (size = 3 + int(rand() * 7); size > 0; size--) {
          word = word sprintf("%c", 97 + int(rand() * 20))
        }
        print "meaning " meaning "\t" word > file
      }
      close(file)
    }
  }' "$@"
}

# count LABEL [OPTION]
# Prints a number from the status of the folder `lists`.
count() { "$PROGRAM" status lists ${2-} | awk -v label="$1" '$0 ~ label { print $NF }'; }

# Adds up the summaries in these files, or in standard input.
pairs_compared() { cat "$@" | tr -d , | awk '/^Compared/ { sum += $2 } END { print sum }'; }

# is_suspended_in_a_block [OPTION]
# Suspends the one running worker, and resumes it unless it holds a block.
is_suspended_in_a_block() {
  kill -STOP $workers
  if [ "$(count 'blocks claimed' "$@")" = 1 ]; then return; fi
  kill -CONT $workers
  return 1
}
