// What an insert stores, when it's refused, and rows that share a name.
import server/scenarios { CommandResult }
import ../main { run_script, run_shop }

test "an insert can blank an optional reference" with scenarios {
  input = """
    nodes a
    table teams
    table staff role
    reference staff.team -> teams deletion-wins optional
    reference staff.boss -> staff child-wins optional
    a: insert teams red
    a: insert staff eve role=chief team=red boss=
    a: insert staff bob role= team="" boss=eve
    show
    a: update staff bob team=red
    a: delete staff eve
    show
    """

  stdout = """
    == Line 9: a ==

    teams
    -----
    red

    staff  role   team  boss
    -----  ----   ----  ----
    bob                 eve
    eve    chief  red

    == Line 12: a ==

    teams
    -----
    red

    staff  role  team  boss
    -----  ----  ----  ----
    (no rows)

    """

  expect run_script(input) == CommandResult { stdout }
}

test "a refused write changes nothing, and the run goes on" with scenarios {
  outcome = run_shop([
    "tokyo: insert customers ann",
    "tokyo: insert orders o1 customer=bob",
    "tokyo: delete customers ann@tokyo.1",
    "show",
  ])

  expect outcome.exit_code == 1
  expect outcome.stdout == run_shop(["", "", "", "show"]).stdout
  expect outcome.stderr == """
    intact: line 7: tokyo refused, since it already shows customers ann
    intact: line 8: tokyo refused, since it doesn't show customers bob
    intact: line 9: tokyo refused, since it doesn't show customers ann@tokyo.1

    """
}

test "an insert names the mistake in the column that was declared first" with scenarios {
  input = """
    nodes paris
    table customers
    table orders
    reference orders.payer -> customers child-wins
    reference orders.receiver -> customers child-wins
    paris: insert customers ann
    paris: insert orders o1 receiver=zed payer=yan
    """

  stdout = """
    == Line 7: paris ==

    customers
    ---------
    ann

    orders  payer  receiver
    ------  -----  --------
    (no rows)

    """

  stderr = "intact: line 7: paris refused, since it doesn't show customers yan\n"
  expect run_script(input) == CommandResult { exit_code: 1, stdout, stderr }
}

test "a name that two nodes used needs its id, until only one such row is visible" with scenarios {
  outcome = run_shop([
    "paris: insert customers bob",
    "tokyo: insert customers bob",
    "sync",
    "tokyo: delete customers bob",
    "tokyo: delete customers bob@paris.2",
    "tokyo: insert orders o1 customer=bob",
    "show tokyo",
  ])

  expect outcome.stderr
    == "intact: line 10: tokyo refused, since customers bob could be bob@paris.2 or bob@tokyo.1\n"
  expect outcome.stdout.contains("\no1      bob@tokyo.1\n")
    and not outcome.stdout.contains("bob@paris")
}

test "a name can be used again, and its old children stay deleted" with scenarios {
  outcome = run_shop([
    "paris: insert orders o1 customer=ann",
    "paris: delete customers ann",
    "paris: insert customers ann",
    "sync",
    "show",
  ])

  expect outcome.exit_code == 0 and outcome.stdout.contains("\nann@paris.4\n")
  expect not outcome.stdout.contains("o1")
}
