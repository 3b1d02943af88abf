#!/bin/sh
# An update mustn't cost more because the tables are large, or because of earlier updates. Each of
# these scripts takes seconds, and would take many minutes if it did.
set -eu
. "$(dirname "$0")/helpers.sh"

# Writes the declarations, and then the steps that this awk code prints.
write_script() {
  cat > script <<'END'
nodes paris tokyo
table regions
table customers city
table orders
reference regions.parent -> regions child-wins optional
reference customers.region -> regions child-wins optional
reference orders.customer -> customers deletion-wins
paris: insert regions r0
paris: insert regions r1 parent=r0
paris: insert customers ann
paris: insert customers bob
sync
END
  awk "BEGIN { n = 100000; $1 }" >> script
}

write_script '
  for (i = 0; i < n; i++) print "paris: insert orders o" i " customer=ann"
  for (i = 0; i < n; i++) print "paris: update orders o" i " customer=bob\nsync"
  for (i = 0; i < n; i++) print "tokyo: update customers bob city=c" i " region=r" i % 2 "\nsync"
  print "tokyo: delete customers ann\nsync"'
run_within_clock_time 60 "moving each of many children, and then their parent"
expect_count 1 '^== Line'
expect_count 100000 '^o[0-9]* *bob$'
expect_count 1 '^bob *c99999 *r1$'

write_script '
  for (i = 0; i < n; i++) {
    print "paris: update customers ann city=p" i "\ntokyo: update customers ann city=t" i
    print "paris: insert customers c" i "\nparis: update customers c" i " city=x"
    print "paris: delete customers c" i "\nsync\nshow tokyo"
  }'
run_within_clock_time 60 "a show after each update that's replaced or deleted"
expect_count 100000 '^Lost updates'
expect_count 100000 ' set city to '

write_script '
  for (i = 2; i < n; i++) print "paris: insert regions r" i " parent=r" (i - 1)
  print "sync\nparis: delete regions r0\ntokyo: insert customers c0 region=r" (n - 1) "\nsync"
  for (i = 0; i < n; i++) {
    print "tokyo: update customers c" i " city=x\nsync"
    print "tokyo: insert customers c" (i + 1) " region=r" (n - 1)
    print "tokyo: update customers c" i " region=\nsync"
  }'
run_within_clock_time 60 "updating the only row that a long restored chain is kept for"
expect_count 1 '^== Line'
expect_count 100000 '(restored)$'
