// How changes travel, and how nodes that differ are shown.
import server/scenarios { CommandResult }
import ../main { run_script }

test "a change takes two rounds to cross a perfect network" with scenarios {
  input = "nodes a b\ntable t\na: insert t row\ntick\nb: delete t row\ntick\nb: delete t row\nstats\nshow b"
  expect run_script(input, "--loss 0 --duplication 0 --delay 0") == CommandResult {
    exit_code: 1,
    stdout: "Network: 2 rounds, 6 messages, 0 cut off, 0 lost, 0 duplicated, 0 delays\n"
      + "\n== Line 9: b ==\n\nt\n-\n(no rows)\n",
    stderr: "intact: line 5: b refused, since it doesn't show t row\n",
  }
}

test "a change reaches another node in the second round, and not in the first" with scenarios {
  input = """
    nodes a b
    table t
    a: insert t r
    tick
    show b
    tick
    show b
    stats
    """

  stdout = """
    == Line 5: b ==

    t
    -
    (no rows)

    == Line 7: b ==

    t
    -
    r

    Network: 2 rounds, 6 messages, 0 cut off, 0 lost, 0 duplicated, 0 delays

    """

  expect run_script(input, "--loss 0 --duplication 0 --delay 0") == CommandResult { stdout }
}

test "nodes that differ are printed apart" with scenarios {
  input = "nodes a b c\ntable t\ncut b\na: insert t row\nsync\nshow\nshow b"
  stdout = "== Line 6: a, c ==\n\nt\n-\nrow\n\n== Line 6: b ==\n\nt\n-\n(no rows)\n\n"
    + "== Line 7: b ==\n\nt\n-\n(no rows)\n"
  expect run_script(input) == CommandResult { stdout }
}

test "a second cut takes its nodes out of the first, and show keeps the order that's given"
    with scenarios {
  input = """
    nodes a b c d
    table t
    a: insert t r1
    cut a b
    cut b c
    c: insert t r2
    sync
    show d c b a c
    """

  stdout = """
    == Line 8: d ==

    t
    -
    (no rows)

    == Line 8: c, b ==

    t
    -
    r2

    == Line 8: a ==

    t
    -
    r1

    """

  expect run_script(input) == CommandResult { stdout }
}
