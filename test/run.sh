#!/bin/sh
# Tests the output and exit codes of the built program, $PROGRAM. It runs in an empty folder.
set -eu

# Runs a command, saves what it prints in the files out and err, and checks its exit code.
expect_exit() {
  expected_code=$1
  shift
  code=0
  "$@" > out 2> err || code=$?
  if [ "$code" != "$expected_code" ]; then
    echo "$*: expected exit code $expected_code, but got $code: $(cat err)"
    exit 1
  fi
}

expect_text() {
  grep -qF -- "$2" "$1" || { echo "expected '$2' in $1, but got: $(cat "$1")"; exit 1; }
}

cat > script <<'END'
nodes paris tokyo
table customers
table orders
reference orders.customer -> customers child-wins
paris: insert customers ann
sync
cut tokyo
paris: delete customers ann
tokyo: insert orders o1 customer=ann
heal
sync
show
END

expect_exit 0 "$PROGRAM" script
expect_text out '== Line 12: paris, tokyo =='
expect_text out 'Restored customers ann:'

mv out first
expect_exit 0 "$PROGRAM" --seed 7 --loss 80 < script
diff first out

echo 'paris: delete customers bob' >> script
expect_exit 1 "$PROGRAM" script
expect_text err "line 13: paris refused, since it doesn't show customers bob"

if [ -w /dev/full ]; then
  expect_exit 3 sh -c '"$PROGRAM" script > /dev/full'
  expect_text err 'the output is incomplete'
fi

expect_exit 2 "$PROGRAM" missing
expect_text err 'no such file or folder'

expect_exit 0 "$PROGRAM" --help
expect_text out usage
