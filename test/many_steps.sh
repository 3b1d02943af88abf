#!/bin/sh
# A small step mustn't cost more because the tables are large. Each of these scripts takes a second
# or two, and would take many minutes if each step went over all of the rows.
set -eu

# Runs the file called script, and keeps what it prints in the file called out.
run_quickly() {
  timeout 60 "$PROGRAM" script > out || { echo "$1: exit code $? (124 is too slow)"; exit 1; }
}

expect_count() {
  count=$(grep -c -- "$2" out || true)
  [ "$count" = "$1" ] || { echo "expected $1 lines with '$2', but got $count"; exit 1; }
}

awk 'BEGIN {
  print "nodes paris"
  print "table customers"
  for (i = 0; i <= 100000; i++) print "paris: insert customers c" i
  for (i = 1; i <= 100000; i++) print "paris: delete customers c" i
}' > script
run_quickly "deleting rows one by one"
expect_count 1 '^c[0-9]'
expect_count 1 '^c0$'

awk 'BEGIN {
  print "nodes paris tokyo lima"
  print "table customers"
  for (i = 0; i < 100000; i++) print "paris: insert customers c" i "\nsync"
}' > script
run_quickly "a sync after each insert"
expect_count 1 '^== Line'
expect_count 100000 '^c[0-9]'
