// Which value wins, and when an update is refused.
import server/scenarios { CommandResult }
import ../main { customers, run_script, run_shop }

test "each column is settled separately, and a lost value is listed until it's replaced"
    with scenarios {
  input = """
    nodes paris tokyo
    table customers city phone rep
    paris: insert customers ann city=Nice rep=Lea
    sync
    cut tokyo
    paris: update customers ann city=Lyon phone=111
    tokyo: update customers ann city="New York" phone=222 rep=
    tokyo: update customers ann phone=333
    heal
    sync
    show
    tokyo: update customers ann city=Lyon
    sync
    show
    """

  stdout = """
    == Line 11: paris, tokyo ==

    customers  city  phone  rep
    ---------  ----  -----  ---
    ann        Lyon  333

    Lost updates to customers ann:
      tokyo set city to "New York" (change tokyo.1), but change paris.2 won
      paris set phone to "111" (change paris.2), but change tokyo.2 won

    == Line 14: paris, tokyo ==

    customers  city  phone  rep
    ---------  ----  -----  ---
    ann        Lyon  333

    Lost updates to customers ann:
      paris set phone to "111" (change paris.2), but change tokyo.2 won

    """

  expect run_script(input) == CommandResult { stdout }
}

test "a refused update changes nothing, and takes no number" with scenarios {
  input = """
    {customers}
    tokyo: update orders o1 item=rug
    paris: update orders o1 item=desk customer=cy
    sync
    show paris
    paris: update customers ann city=Lyon
    tokyo: update customers ann city=Osaka
    sync
    show
    """

  stdout = """
    == Line 13: paris ==

    customers  city   phone
    ---------  ----   -----
    ann        Nice
    bob        Arles

    orders  item  customer
    ------  ----  --------
    o1      lamp  ann

    notes  text  customer
    -----  ----  --------
    (no rows)

    == Line 17: paris, tokyo ==

    customers  city   phone
    ---------  ----   -----
    ann        Lyon
    bob        Arles

    orders  item  customer
    ------  ----  --------
    o1      lamp  ann

    notes  text  customer
    -----  ----  --------
    (no rows)

    Lost updates to customers ann:
      tokyo set city to "Osaka" (change tokyo.1), but change paris.4 won

    """

  stderr = """
    intact: line 10: tokyo refused, since it doesn't show orders o1
    intact: line 11: paris refused, since it doesn't show customers cy

    """

  expect run_script(input) == CommandResult { exit_code: 1, stdout, stderr }
}

test "an update is refused if its row or a new parent is ambiguous" with scenarios {
  outcome = run_shop([
    "paris: insert orders o1 customer=ann",
    "tokyo: insert orders o1 customer=ann",
    "paris: insert customers bob",
    "tokyo: insert customers bob",
    "sync",
    "paris: update orders o1 customer=bob@paris.3",
    "paris: update orders o1@paris.2 customer=bob",
  ])

  expect outcome.exit_code == 1 and outcome.stdout.ends_with("o1@paris.2  ann\no1@tokyo.1  ann\n")
  expect outcome.stderr == """
    intact: line 12: paris refused, since orders o1 could be o1@paris.2 or o1@tokyo.1
    intact: line 13: paris refused, since customers bob could be bob@paris.3 or bob@tokyo.2

    """
}

test "an update names the mistake in the column that was typed first" with scenarios {
  input = """
    nodes paris
    table customers
    table orders
    reference orders.payer -> customers child-wins
    reference orders.receiver -> customers child-wins
    paris: insert customers ann
    paris: insert orders o1 payer=ann receiver=ann
    paris: update orders o1 receiver=zed payer=yan
    """

  stdout = """
    == Line 8: paris ==

    customers
    ---------
    ann

    orders  payer  receiver
    ------  -----  --------
    o1      ann    ann

    """

  stderr = "intact: line 8: paris refused, since it doesn't show customers zed\n"
  expect run_script(input) == CommandResult { exit_code: 1, stdout, stderr }
}

test "blanking a required reference is a bad script" with scenarios {
  input = """
    {customers}
    show
    paris: update orders o1 customer=
    """

  stderr = """
    intact: line 11: a row of orders needs customer=ROW

    """

  expect run_script(input) == CommandResult { exit_code: 2, stderr }
}

test "updating a reference that leads back to its table is a bad script" with scenarios {
  input = """
    nodes paris
    table teams
    table staff
    reference staff.team -> teams child-wins
    reference teams.lead -> staff child-wins optional
    paris: insert teams red
    paris: insert staff eve team=red
    show
    paris: update teams red lead=eve
    """

  stderr = """
    intact: line 9: teams.lead can't be updated, since it leads back to teams

    """

  expect run_script(input) == CommandResult { exit_code: 2, stderr }
}
