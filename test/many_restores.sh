#!/bin/sh
# Deleting and restoring one row 2,000 times has to take under 3 s, and twice as many times at most
# four times as long.
set -eu

# Runs the file called script, for at most $1 seconds, and keeps what it prints in the file called
# out. The limit is on processor time, so that a busy machine doesn't fail the test.
run_within() {
  (ulimit -t "$1"; exec "$PROGRAM" script > out) || { echo "$2: exit code $? (137 is too slow)"; exit 1; }
}

expect_count() {
  count=$(grep -c -- "$2" out || true)
  [ "$count" = "$1" ] || { echo "expected $1 lines with '$2', but got $count"; exit 1; }
}

test_repeats() {
  awk -v n="$1" 'BEGIN {
    print "nodes a b\ntable c\ntable o\nreference o.c -> c child-wins"
    print "a: insert c ann\nsync"
    for (i = 0; i < n; i++) print "a: delete c ann\nb: insert o o" i " c=ann\nsync"
  }' > script
  run_within "$2" "$1 repeats"
  expect_count 1 '^== Line'
  expect_count 1 '^o[0-9]'
  expect_count "$1" '^  a deleted it '
}

test_repeats 2000 3
test_repeats 4000 12
