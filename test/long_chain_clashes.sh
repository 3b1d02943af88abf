#!/bin/sh
# Runs two chains of 100,000 rows through the built program. One office deletes the top of each,
# while another adds a row at the bottom. One new row restores its whole chain, and the other loses.
set -eu
. "$(dirname "$0")/helpers.sh"

awk 'BEGIN {
  n = 100000
  print "nodes paris tokyo lima"
  print "table kept"
  print "table dropped"
  print "reference kept.parent -> kept child-wins optional"
  print "reference dropped.parent -> dropped deletion-wins optional"
  print "paris: insert kept k0"
  print "paris: insert dropped d0"
  for (i = 1; i < n; i++) {
    print "paris: insert kept k" i " parent=k" (i - 1)
    print "paris: insert dropped d" i " parent=d" (i - 1)
  }
  print "sync"
  print "cut tokyo"
  print "paris: delete kept k0"
  print "paris: delete dropped d0"
  print "tokyo: insert kept new parent=k" (n - 1)
  print "tokyo: insert dropped new parent=d" (n - 1)
  print "heal"
  print "sync"
}' > script

"$PROGRAM" script > out

expect_count 1 '^== Line'
expect_count 1 ': paris, tokyo, lima ==$'
expect_count 100000 '(restored)$'
expect_count 100000 '^Restored kept k'
expect_count 1 '^Hidden '
expect_count 1 '^(no rows)$'
