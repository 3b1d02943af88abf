# What the scripts in this folder share. This has no #! line, so that it isn't run as a test.

# Both of these run the file called script, for at most $1 seconds, and keep what it prints in the
# file called out. $2 says what's being run, in case it fails.
run_within_clock_time() {
  timeout "$1" "$PROGRAM" script > out || { echo "$2: exit code $? (124 is too slow)"; exit 1; }
}

# This one suits a tight limit, since a busy machine doesn't use it up.
run_within_processor_time() {
  (ulimit -t "$1"; exec "$PROGRAM" script > out) || { echo "$2: exit code $? (137 is too slow)"; exit 1; }
}

# Checks that just $1 lines of the file called out match the pattern $2.
expect_count() {
  count=$(grep -c -- "$2" out || true)
  [ "$count" = "$1" ] || { echo "expected $1 lines with '$2', but got $count"; exit 1; }
}
