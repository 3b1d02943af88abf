#!/bin/sh
# A small step mustn't cost more because the tables are large. Each of these scripts takes seconds,
# and would take many minutes if each step went over all of the rows.
set -eu
. "$(dirname "$0")/helpers.sh"

awk 'BEGIN {
  print "nodes paris"
  print "table customers"
  for (i = 0; i <= 100000; i++) print "paris: insert customers c" i
  for (i = 1; i <= 100000; i++) print "paris: delete customers c" i
}' > script
run_within_clock_time 60 "deleting rows one by one"
expect_count 1 '^c[0-9]'
expect_count 1 '^c0$'

awk 'BEGIN {
  print "nodes paris tokyo lima"
  print "table customers"
  for (i = 0; i < 100000; i++) print "paris: insert customers c" i "\nsync"
}' > script
run_within_clock_time 60 "a sync after each insert"
expect_count 1 '^== Line'
expect_count 100000 '^c[0-9]'

# Every kind of write and clash, drawn at random, among 300,000 rows. The closed region is restored,
# and has 100,000 deleted customers. awk keeps count of what has to be printed.
awk 'function any_node() { return "n" int(rand() * 3) }
BEGIN {
  srand(1)
  n = 100000
  print "nodes n0 n1 n2"
  print "table regions\ntable customers\ntable orders\ntable notes"
  print "reference customers.region -> regions child-wins"
  print "reference orders.customer -> customers child-wins"
  print "reference notes.customer -> customers deletion-wins"
  print "n0: insert regions open\nn0: insert regions closed"
  for (i = 0; i < n; i++) {
    print "n0: insert customers gone" i " region=closed"
    print "n0: insert customers c" i " region=open"
    print "n0: insert orders old" i " customer=c" i
  }
  print "sync\nn0: delete regions closed\nn1: insert customers keeper region=closed\nsync"

  for (i = 0; i < n; i++) {
    at = int(rand() * 3)
    here = "n" at
    there = "n" (at + 1) % 3
    kind = int(rand() * 5)
    print "cut " there
    print here ": delete customers c" i
    if (kind == 1 || kind == 2) print there ": insert orders o" i " customer=c" i
    if (kind == 3) print there ": insert notes m" i " customer=c" i
    if (kind == 4) print there ": insert customers visitor" i " region=closed"
    print "tick\nheal\nsync"
    if (kind == 2) print any_node() ": delete orders o" i
    if (kind == 4) print any_node() ": delete customers visitor" i
    drawn[kind]++
  }
  print "sync"
  print drawn[1], drawn[3] > "counts"
}' > script
run_within_clock_time 60 "a mix of steps"
read -r restored hidden < counts
expect_count 1 '^== Line'
expect_count "$restored" '^c[0-9]'
expect_count "$restored" '^o[0-9]'
expect_count "$restored" '^Restored customers '
expect_count "$hidden" '^Hidden notes '
expect_count 1 '^Restored regions closed'
expect_count 0 '^\(gone\|old\|visitor\|m\)[0-9]'

# Nor does a show cost more for the deleted rows that it doesn't print.
awk 'BEGIN {
  print "nodes paris"
  print "table customers"
  for (i = 0; i < 100000; i++) {
    print "paris: insert customers c" i "\nshow\nparis: delete customers c" i
  }
}' > script
run_within_clock_time 60 "a show after each insert"
expect_count 100000 '^== Line'
expect_count 100000 '^c[0-9]'
