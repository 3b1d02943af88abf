// Clashes between deletions and inserts, and how they're explained.
import server/scenarios { CommandResult }
import ../main { offices, run_script }
import ../network { Faults }

test "the offices end up the same, whatever the network does" (faults: Faults, seed: Int)
    with scenarios {
  arguments =
    "--seed={seed} --loss {faults.loss} --duplication {faults.duplication} --delay {faults.delay}"
  stdout = """
    == Line 25: paris, tokyo ==

    regions
    -------
    south    (restored)

    customers  city  region
    ---------  ----  ------
    ann        Nice  south   (restored)

    orders  item       customer
    ------  ----       --------
    o2      green tea  ann

    notes  text  customer
    -----  ----  --------
    (no rows)

    Restored regions south:
      paris deleted it (change paris.5)
      customers ann needs it, since that row was restored too

    Restored customers ann:
      paris deleted it along with regions south (change paris.5)
      orders o2 needs it, since tokyo added that row meanwhile, and orders.customer is child-wins

    Hidden notes n1:
      tokyo added it while paris deleted customers bob along with regions south (change paris.5), and notes.customer is deletion-wins

    """

  expect run_script(offices, arguments) == CommandResult { stdout }
}

test "each of a row's references has its own policy and its own column" with scenarios {
  var references = [
    "reference lines.order -> orders child-wins",
    "reference lines.product -> products deletion-wins",
  ]

  is_swapped = each(false, true)
  if is_swapped { references.reverse() }
  input = """
    nodes paris tokyo
    table orders
    table products
    table lines
    {references.join("\n")}
    paris: insert orders o1
    paris: insert orders o2
    paris: insert products lamp
    paris: insert products tea
    sync
    paris: delete orders o1
    paris: delete products lamp
    tokyo: insert lines kept order=o1 product=tea
    tokyo: insert lines lost order=o2 product=lamp
    sync
    """

  lines = if is_swapped {
    "lines  product  order\n-----  -------  -----\nkept   tea      o1\n"
  } else {
    "lines  order  product\n-----  -----  -------\nkept   o1     tea\n"
  }

  stdout = """
    == Line 16: paris, tokyo ==

    orders
    ------
    o1      (restored)
    o2

    products
    --------
    tea

    {lines}
    Restored orders o1:
      paris deleted it (change paris.5)
      lines kept needs it, since tokyo added that row meanwhile, and lines.order is child-wins

    Hidden lines lost:
      tokyo added it while paris deleted products lamp (change paris.6), and lines.product is deletion-wins

    """

  expect run_script(input) == CommandResult { stdout }
}

test "a parent that lost its own clash hides the rows that were added below it" with scenarios {
  input = """
    nodes paris tokyo
    table regions
    table customers
    table orders
    table lines
    reference customers.region -> regions deletion-wins
    reference orders.customer -> customers child-wins
    reference lines.order -> orders child-wins
    paris: insert regions south
    paris: insert customers ann region=south
    paris: insert customers bob region=south
    sync
    paris: delete regions south
    tokyo: insert orders o1 customer=ann
    tokyo: insert customers cy region=south
    tokyo: insert orders o2 customer=cy
    tokyo: insert lines l1 order=o2
    sync
    """

  stdout = """
    == Line 18: paris, tokyo ==

    regions
    -------
    south    (restored)

    customers  region
    ---------  ------
    ann        south   (restored)

    orders  customer
    ------  --------
    o1      ann

    lines  order
    -----  -----
    (no rows)

    Restored regions south:
      paris deleted it (change paris.4)
      customers ann needs it, since that row was restored too

    Restored customers ann:
      paris deleted it along with regions south (change paris.4)
      orders o1 needs it, since tokyo added that row meanwhile, and orders.customer is child-wins

    Hidden customers cy:
      tokyo added it while paris deleted regions south (change paris.4), and customers.region is deletion-wins

    Hidden orders o2:
      its customer, customers cy, is hidden

    Hidden lines l1:
      its order, orders o2, is hidden

    """

  expect run_script(input) == CommandResult { stdout }
}

test "a child that was added after its parent was restored keeps it restored" with scenarios {
  input = """
    nodes paris tokyo
    table customers
    table orders
    table notes text
    reference orders.customer -> customers child-wins
    reference notes.customer -> customers deletion-wins
    paris: insert customers ann
    sync
    paris: delete customers ann
    tokyo: insert orders o1 customer=ann
    sync
    paris: insert notes n1 customer=ann text=
    paris: delete orders o1
    sync
    show
    tokyo: delete notes n1
    tokyo: reinsert notes n1
    show tokyo
    """

  stdout = """
    == Line 15: paris, tokyo ==

    customers
    ---------
    ann        (restored)

    orders  customer
    ------  --------
    (no rows)

    notes  text  customer
    -----  ----  --------
    n1           ann

    Restored customers ann:
      paris deleted it (change paris.2)
      notes n1 needs it, since paris added that row after it was restored

    == Line 18: tokyo ==

    customers
    ---------
    (no rows)

    orders  customer
    ------  --------
    (no rows)

    notes  text  customer
    -----  ----  --------
    (no rows)

    """

  stderr = "intact: line 17: tokyo refused, since it doesn't show customers ann, which is the old row's customer\n"
  expect run_script(input) == CommandResult { exit_code: 1, stdout, stderr }
}

test "a child that points to a restored parent twice doesn't give one reason twice" with scenarios {
  input = """
    nodes paris tokyo
    table customers
    table orders
    table lines
    reference orders.payer -> customers child-wins
    reference orders.receiver -> customers child-wins
    reference lines.order -> orders child-wins
    paris: insert customers ann
    paris: insert orders o1 payer=ann receiver=ann
    sync
    paris: delete customers ann
    tokyo: insert lines l1 order=o1
    tokyo: insert orders o2 payer=ann receiver=ann
    sync
    paris: insert orders o3 payer=ann receiver=ann
    show paris
    """

  // Only o2 won a clash, and it won one on each reference.
  explanation = """
    Restored customers ann:
      paris deleted it (change paris.3)
      orders o1 needs it, since that row was restored too
      orders o3 needs it, since paris added that row after it was restored
      orders o2 needs it, since tokyo added that row meanwhile, and orders.payer is child-wins
      orders o2 needs it, since tokyo added that row meanwhile, and orders.receiver is child-wins
    """

  expect run_script(input).stdout.contains("\n{explanation}\n\n")
}

test "a row is deleted and restored again and again" with scenarios {
  input = """
    nodes a b
    table c
    table o
    reference o.c -> c child-wins
    a: insert c ann
    sync
    a: delete c ann
    b: insert o o0 c=ann
    sync
    a: delete c ann
    b: insert o o1 c=ann
    sync
    a: delete c ann
    b: insert o o2 c=ann
    sync
    """

  stdout = """
    == Line 15: a, b ==

    c
    -
    ann  (restored)

    o   c
    -   -
    o2  ann

    Restored c ann:
      a deleted it (change a.2)
      a deleted it (change a.3)
      a deleted it (change a.4)
      o o2 needs it, since b added that row meanwhile, and o.c is child-wins

    """

  expect run_script(input) == CommandResult { stdout }
}
