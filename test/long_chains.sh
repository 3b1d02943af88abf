#!/bin/sh
# A merge mustn't go along a chain of rows more than once. Each of these scripts takes about a
# second, and would take many minutes if it did.
set -eu

# Runs the file called script, and keeps what it prints in the file called out. The limit is on
# processor time, so that a busy machine doesn't fail the test.
run_quickly() {
  (ulimit -t 15; exec "$PROGRAM" script > out) || { echo "$1: exit code $? (137 is too slow)"; exit 1; }
}

expect_count() {
  count=$(grep -c -- "$2" out || true)
  [ "$count" = "$1" ] || { echo "expected $1 lines with '$2', but got $count"; exit 1; }
}

# Node a has a chain of e's, and as many p's that it hides. Then this awk code prints c's updates,
# which a gets in one message.
write_moves() {
  awk 'BEGIN {
    n = 40000
    print "nodes a b c\ntable g\ntable p\ntable e"
    print "reference p.g -> g deletion-wins"
    print "reference e.p -> p child-wins optional"
    print "reference e.prev -> e child-wins optional"
    print "a: insert g ok\na: insert g bad\na: insert e e0"
    for (i = 1; i < n; i++) print "a: insert e e" i " prev=e" (i - 1)
    print "sync\ncut a\na: delete g bad"
    for (i = 0; i < n; i++) print "b: insert p p" i " g=bad"
    print "sync\ncut a b\nsync"
    '"$1"'
    print "heal\nsync"
  }' > script
}

write_moves '
  for (i = 0; i < n; i++) print "c: update p p" i " g=ok\nc: update e e" i " p=p" i'
run_quickly "moving each row under a parent that has just been freed"
expect_count 1 '^== Line'
expect_count 40000 '^p[0-9]* *ok$'
expect_count 40000 '^e\([0-9]*\) *p\1\( \|$\)'
expect_count 0 '^Hidden '
