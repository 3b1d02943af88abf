#!/bin/sh
# Deleting and restoring one row 2,000 times has to take under 3 s, and twice as many times at most
# four times as long.
set -eu
. "$(dirname "$0")/helpers.sh"

test_repeats() {
  awk -v n="$1" 'BEGIN {
    print "nodes a b\ntable c\ntable o\nreference o.c -> c child-wins"
    print "a: insert c ann\nsync"
    for (i = 0; i < n; i++) print "a: delete c ann\nb: insert o o" i " c=ann\nsync"
  }' > script
  run_within_processor_time "$2" "$1 repeats"
  expect_count 1 '^== Line'
  expect_count 1 '^o[0-9]'
  expect_count "$1" '^  a deleted it '
}

test_repeats 2000 3
test_repeats 4000 12

# The same, in ways that are drawn at random. Either node deletes the row, and the other restores it
# by an insert or a move. Notes, for which a deletion wins, are added both while it's restored and
# while it's being deleted. A third node gets the changes in batches of about $3 repeats.
test_mixed_repeats() {
  awk -v n="$1" -v batch="$3" 'BEGIN {
    srand(1)
    print "nodes a b far\ntable c\ntable o\ntable notes"
    print "reference o.c -> c child-wins optional\nreference notes.c -> c deletion-wins"
    print "a: insert c ann\nsync\ncut far"
    for (i = 0; i < n; i++) {
      deleter = rand() < 0.5 ? "a: " : "b: "
      restorer = deleter == "a: " ? "b: " : "a: "
      print deleter "insert notes early" i " c=ann\n" deleter "delete c ann"
      if (rand() < 0.5) print restorer "insert o o" i " c=ann"
      else print restorer "insert o o" i "\n" restorer "update o o" i " c=ann"
      if (rand() < 0.3) { print restorer "insert notes late" i " c=ann"; hidden++ }
      print "sync"
      if (rand() * batch < 1) print "heal\nsync\ncut far"
    }
    print "heal\nsync"
    print hidden > "counts"
  }' > script
  run_within_processor_time "$2" "$1 mixed repeats, in batches of $3"
  read -r hidden < counts
  expect_count 1 '^== Line'
  expect_count 1 '^o[0-9]'
  expect_count "$1" '^  [ab] deleted it '
  expect_count "$hidden" '^Hidden notes late'
  expect_count 0 'early'
}

for batch in 1 100 100000; do test_mixed_repeats 3000 30 "$batch"; done
