#!/bin/sh
# A merge mustn't go along a chain of rows more than once. Each of these scripts takes about a
# second, and would take many minutes if it did.
set -eu
. "$(dirname "$0")/helpers.sh"

# Node a has a chain of e's, and as many p's that it hides. In one message from c, each p is freed
# and an e is moved under it. $2 is awk code that may reorder those updates.
test_moves() {
  awk 'BEGIN {
    srand(1)
    n = 40000
    print "nodes a b c\ntable g\ntable p\ntable e"
    print "reference p.g -> g deletion-wins"
    print "reference e.p -> p child-wins optional"
    print "reference e.prev -> e child-wins optional"
    print "a: insert g ok\na: insert g bad\na: insert e e0"
    for (i = 1; i < n; i++) print "a: insert e e" i " prev=e" (i - 1)
    print "sync\ncut a\na: delete g bad"
    for (i = 0; i < n; i++) print "b: insert p p" i " g=bad"
    print "sync\ncut a b\nsync"
    for (i = 0; i < n; i++) {
      updates[2 * i] = "c: update p p" i " g=ok"
      updates[2 * i + 1] = "c: update e e" i " p=p" i
    }
    for (i = 0; i < 2 * n; i++) order[i] = i
    '"$2"'
    for (i = 0; i < 2 * n; i++) print updates[order[i]]
    print "heal\nsync"
  }' > script
  run_within_processor_time 15 "moves $1"
  expect_count 1 '^== Line'
  expect_count 40000 '^p[0-9]* *ok$'
  expect_count 40000 '^e\([0-9][0-9]*\) *p\1\( \|$\)'
  expect_count 0 '^Hidden '
}

test_moves "under parents that have just been freed" ''
test_moves "in reverse" 'for (i = 0; i < 2 * n; i++) order[i] = 2 * n - 1 - i'
test_moves "after all are freed" 'for (i = 0; i < n; i++) { order[i] = 2 * i; order[n + i] = 2 * i + 1 }'
test_moves "in a random order" '
  for (i = 1; i < 2 * n; i++) { j = int(rand() * (i + 1)); order[i] = order[j]; order[j] = i }'

# A deleted chain is restored for one row at a time. Each message brings the next such row and takes
# the last one away, in ways that are drawn at random, so the chain itself never has to change.
awk 'BEGIN {
  srand(1)
  n = 40000
  print "nodes a b\ntable e\ntable keepers"
  print "reference e.prev -> e child-wins optional"
  print "reference keepers.e -> e child-wins optional"
  print "a: insert e e0"
  for (i = 1; i < n; i++) print "a: insert e e" i " prev=e" (i - 1)
  bottom = " e=e" (n - 1)
  print "sync\na: delete e e0\nb: insert keepers k0" bottom "\nsync"
  for (i = 1; i < n; i++) {
    node = rand() < 0.5 ? "a: " : "b: "
    if (rand() < 0.5) print node "insert keepers k" i bottom
    else print node "insert keepers k" i "\nsync\n" node "update keepers k" i bottom
    if (rand() < 0.5) print node "delete keepers k" (i - 1)
    else print node "update keepers k" (i - 1) " e="
    print "sync"
  }
}' > script
run_within_processor_time 15 "replacing the only row that a chain is restored for"
expect_count 1 '^== Line'
expect_count 40000 '(restored)$'
expect_count 1 '^k[0-9]* *e39999$'
