#!/bin/sh
# A reinsert mustn't cost more because the tables are large. This script brings back 100,000 hidden
# orders one by one. It takes seconds, and would take many minutes if each went over all the rows.
set -eu
. "$(dirname "$0")/helpers.sh"

awk 'BEGIN {
  n = 100000
  print "nodes paris tokyo"
  print "table customers"
  print "table orders item"
  print "reference orders.customer -> customers deletion-wins"
  print "paris: insert customers ann\nsync\nparis: delete customers ann"
  for (i = 0; i < n; i++) {
    print "tokyo: insert orders o" i " customer=ann item=lamp"
    print "tokyo: update orders o" i " item=desk"
  }
  print "sync\nparis: reinsert customers ann"
  for (i = 0; i < n; i++) print "paris: reinsert orders o" i " customer=ann\nsync"
}' > script

run_within_clock_time 60 "reinserting hidden rows one by one"
expect_count 1 '^== Line'
expect_count 100000 '^o[0-9]*@paris\.[0-9]* *desk *ann@paris\.3$'
expect_count 100000 '^Hidden orders '
expect_count 100000 '^Lost updates to orders '
