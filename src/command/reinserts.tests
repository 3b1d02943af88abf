// What a reinsert copies, and when it's refused.
import server/scenarios { CommandResult }
import ../main { run_script, run_shop }

test "a hidden row is reinserted with its winning values, and keeps its paragraphs" with scenarios {
  input = """
    nodes paris tokyo
    table customers city
    table orders item qty
    reference orders.customer -> customers deletion-wins
    paris: insert customers ann city=Nice
    paris: insert customers ann2 city=Nice
    sync
    cut tokyo
    paris: delete customers ann2
    tokyo: insert orders o1 customer=ann2 item="green tea" qty=4
    tokyo: update orders o1 qty=40
    heal
    sync
    paris: reinsert orders o1 customer=ann
    sync
    show
    """

  stdout = """
    == Line 16: paris, tokyo ==

    customers  city
    ---------  ----
    ann        Nice

    orders      item       qty  customer
    ------      ----       ---  --------
    o1@paris.4  green tea  40   ann

    Hidden orders o1@tokyo.1:
      tokyo added it while paris deleted customers ann2 (change paris.3), and orders.customer is deletion-wins

    Lost updates to orders o1@tokyo.1:
      tokyo set qty to "40" (change tokyo.2), but the row is hidden

    """

  expect run_script(input) == CommandResult { stdout }
}

test "a deleted row is reinserted without its children" with scenarios {
  input = """
    nodes paris
    table customers city phone
    table orders item
    reference orders.customer -> customers child-wins
    paris: insert customers ann city=Nice phone=111
    paris: insert orders o1 customer=ann item=lamp
    paris: update customers ann city=Lyon
    paris: delete customers ann
    paris: reinsert customers ann phone=
    show
    paris: reinsert orders o1 customer=ann
    show
    """

  stdout = """
    == Line 10: paris ==

    customers    city  phone
    ---------    ----  -----
    ann@paris.5  Lyon

    orders  item  customer
    ------  ----  --------
    (no rows)

    == Line 12: paris ==

    customers    city  phone
    ---------    ----  -----
    ann@paris.5  Lyon

    orders      item  customer
    ------      ----  --------
    o1@paris.6  lamp  ann@paris.5

    """

  expect run_script(input) == CommandResult { stdout }
}

test "a reinserted row has the parent that it was moved to, and clashes as an added row"
    with scenarios {
  input = """
    nodes paris tokyo
    table customers
    table orders item
    reference orders.customer -> customers child-wins
    paris: insert customers ann
    paris: insert customers bob
    paris: insert orders o1 customer=ann item=lamp
    paris: update orders o1 customer=bob
    paris: delete orders o1
    sync
    cut tokyo
    tokyo: reinsert orders o1
    paris: delete customers bob
    heal
    sync
    show
    """

  stdout = """
    == Line 16: paris, tokyo ==

    customers
    ---------
    ann
    bob        (restored)

    orders      item  customer
    ------      ----  --------
    o1@tokyo.1  lamp  bob

    Restored customers bob:
      paris deleted it (change paris.6)
      orders o1@tokyo.1 needs it, since tokyo added that row meanwhile, and orders.customer is child-wins

    """

  expect run_script(input) == CommandResult { stdout }
}

test "later changes to the old row don't reach the new one, and both can be shown" with scenarios {
  input = """
    nodes paris tokyo
    table customers city
    table orders
    reference orders.customer -> customers child-wins
    paris: insert customers ann city=Nice
    sync
    cut tokyo
    paris: delete customers ann
    paris: reinsert customers ann
    tokyo: update customers ann city=Osaka
    tokyo: insert orders o1 customer=ann
    heal
    sync
    show
    """

  stdout = """
    == Line 14: paris, tokyo ==

    customers    city
    ---------    ----
    ann@paris.1  Osaka  (restored)
    ann@paris.3  Nice

    orders  customer
    ------  --------
    o1      ann@paris.1

    Restored customers ann@paris.1:
      paris deleted it (change paris.2)
      orders o1 needs it, since tokyo added that row meanwhile, and orders.customer is child-wins

    """

  expect run_script(input) == CommandResult { stdout }
}

test "a reinsert can set or blank a reference that can't be updated" with scenarios {
  input = """
    nodes paris
    table staff role
    reference staff.boss -> staff child-wins optional
    paris: insert staff eve role=chief
    paris: insert staff max role=lead boss=eve
    paris: insert staff sam role=clerk boss=max
    paris: insert staff zoe role=driver boss=max
    paris: delete staff max
    paris: reinsert staff sam boss=eve
    paris: reinsert staff zoe boss=
    show
    """

  stdout = """
    == Line 11: paris ==

    staff        role    boss
    -----        ----    ----
    eve          chief
    sam@paris.6  clerk   eve
    zoe@paris.7  driver

    """

  expect run_script(input) == CommandResult { stdout }
}

test "a parent whose name is shared can be copied, but not given by that name" with scenarios {
  outcome = run_shop([
    "paris: insert customers bob",
    "tokyo: insert customers bob",
    "tokyo: insert orders o1 customer=bob",
    "tokyo: delete orders o1",
    "sync",
    "paris: reinsert orders o1 customer=bob",
    "paris: reinsert orders o1",
    "show paris",
  ])

  expect outcome.exit_code == 1 and outcome.stdout.ends_with("\no1@paris.3  bob@tokyo.1\n")
  expect outcome.stderr
    == "intact: line 12: paris refused, since customers bob could be bob@paris.2 or bob@tokyo.1\n"
}

test "a reinsert is refused if the row is unknown or ambiguous, or its name is shown"
    with scenarios {
  input = """
    nodes paris tokyo
    table customers city
    paris: insert customers ann city=Nice
    paris: reinsert customers ann
    paris: delete customers ann
    tokyo: reinsert customers ann
    paris: insert customers ann city=Lyon
    paris: reinsert customers ann@paris.1
    paris: delete customers ann
    paris: reinsert customers ann
    paris: reinsert customers ann@paris.1
    sync
    show
    """

  stdout = """
    == Line 13: paris, tokyo ==

    customers    city
    ---------    ----
    ann@paris.5  Nice

    """

  stderr = """
    intact: line 4: paris refused, since it already shows customers ann
    intact: line 6: tokyo refused, since it has no customers ann
    intact: line 8: paris refused, since it already shows customers ann
    intact: line 10: paris refused, since customers ann could be ann@paris.1 or ann@paris.3

    """

  expect run_script(input) == CommandResult { exit_code: 1, stdout, stderr }
}

test "a reinsert is refused if a given parent isn't shown, and takes no number" with scenarios {
  input = """
    nodes paris
    table customers
    table orders item
    reference orders.customer -> customers child-wins
    paris: insert customers ann
    paris: insert orders o1 customer=ann item=lamp
    paris: delete orders o1
    paris: reinsert orders o1 customer=bob
    paris: reinsert orders o1 item=desk
    show
    """

  stdout = """
    == Line 10: paris ==

    customers
    ---------
    ann

    orders      item  customer
    ------      ----  --------
    o1@paris.4  desk  ann

    """

  stderr = """
    intact: line 8: paris refused, since it doesn't show customers bob

    """

  expect run_script(input) == CommandResult { exit_code: 1, stdout, stderr }
}

test "a reinsert is refused if a parent that it would copy is deleted or hidden" with scenarios {
  setup = """
    nodes paris tokyo
    table staff
    reference staff.boss -> staff deletion-wins optional
    reference staff.mentor -> staff child-wins optional
    paris: insert staff eve
    sync
    paris: delete staff eve
    paris: reinsert staff eve
    tokyo: insert staff max boss=eve
    tokyo: insert staff sam mentor=max
    sync
    """

  stderr = """
    intact: line 12: paris refused, since it doesn't show staff eve@paris.1, which is the old row's boss
    intact: line 13: paris refused, since it doesn't show staff max, which is the old row's mentor

    """

  stdout = run_script("{setup}\n\n\nshow").stdout
  input = "{setup}\nparis: reinsert staff max\nparis: reinsert staff sam\nshow"
  expect run_script(input) == CommandResult { exit_code: 1, stdout, stderr }
}

test "a reinsert names the mistake in the column that was typed first" with scenarios {
  input = """
    nodes paris
    table customers
    table orders
    reference orders.payer -> customers child-wins
    reference orders.receiver -> customers child-wins
    paris: insert customers ann
    paris: insert orders o1 payer=ann receiver=ann
    paris: delete orders o1
    paris: reinsert orders o1 receiver=zed payer=yan
    """

  stderr = "intact: line 9: paris refused, since it doesn't show customers zed\n"
  expect run_script(input).stderr == stderr
}

test "blanking a required reference in a reinsert is a bad script" with scenarios {
  input = """
    nodes paris
    table customers
    table orders item
    reference orders.customer -> customers child-wins
    paris: insert customers ann
    paris: insert orders o1 customer=ann item=lamp
    paris: delete orders o1
    show
    paris: reinsert orders o1 customer=
    """

  stderr = """
    intact: line 9: a row of orders needs customer=ROW

    """

  expect run_script(input) == CommandResult { exit_code: 2, stderr }
}
