// Updates of references, which can cause a clash or end one.
import server/scenarios { CommandResult }
import ../main { customers, run_script, run_shop }

test "an order is moved off a duplicate customer, and keeps its lines" with scenarios {
  input = """
    nodes paris tokyo
    table customers city
    table orders item
    table lines
    reference orders.customer -> customers child-wins
    reference lines.order -> orders deletion-wins
    paris: insert customers ann city=Nice
    tokyo: insert customers ann city=Nizza
    tokyo: insert orders o1 customer=ann item=lamp
    tokyo: insert lines l1 order=o1
    sync
    paris: update orders o1 customer=ann@paris.1
    paris: delete customers ann@tokyo.1
    sync
    show
    """

  stdout = """
    == Line 15: paris, tokyo ==

    customers    city
    ---------    ----
    ann@paris.1  Nice

    orders  item  customer
    ------  ----  --------
    o1      lamp  ann@paris.1

    lines  order
    -----  -----
    l1     o1

    """

  expect run_script(input) == CommandResult { stdout }
}

test "a moved row clashes as its new parent's new child" with scenarios {
  input = """
    {customers}
    paris: insert notes n1 customer=ann text=call
    sync
    cut tokyo
    paris: delete customers bob
    tokyo: update orders o1 customer=bob
    tokyo: update notes n1 customer=bob
    tokyo: update customers bob phone=555
    heal
    sync
    show
    paris: update orders o1 customer=ann
    sync
    show
    """

  stdout = """
    == Line 19: paris, tokyo ==

    customers  city   phone
    ---------  ----   -----
    ann        Nice
    bob        Arles  555    (restored)

    orders  item  customer
    ------  ----  --------
    o1      lamp  bob

    notes  text  customer
    -----  ----  --------
    (no rows)

    Restored customers bob:
      paris deleted it (change paris.5)
      orders o1 needs it, since tokyo moved that row meanwhile, and orders.customer is child-wins

    Hidden notes n1:
      tokyo moved it while paris deleted customers bob (change paris.5), and notes.customer is deletion-wins

    Lost updates to notes n1:
      tokyo set customer to "bob" (change tokyo.2), but the row is hidden

    == Line 22: paris, tokyo ==

    customers  city  phone
    ---------  ----  -----
    ann        Nice

    orders  item  customer
    ------  ----  --------
    o1      lamp  ann

    notes  text  customer
    -----  ----  --------
    (no rows)

    Hidden notes n1:
      tokyo moved it while paris deleted customers bob (change paris.5), and notes.customer is deletion-wins

    Lost updates to customers bob:
      tokyo set phone to "555" (change tokyo.3), but the row is deleted

    Lost updates to notes n1:
      tokyo set customer to "bob" (change tokyo.2), but the row is hidden

    """

  expect run_script(input, "--seed 7 --loss 60 --duplication 40 --delay 40")
    == CommandResult { stdout }
}

test "an explanation names the node that moved a row" with scenarios {
  outcome = run_shop([
    "paris: insert customers bob",
    "paris: insert orders o1 customer=ann",
    "tokyo: insert orders o2 customer=ann",
    "sync",
    "paris: delete customers bob",
    "tokyo: update orders o1 customer=bob",
    "sync",
    "paris: update orders o2 customer=bob",
    "sync",
  ])

  expect outcome.stdout.ends_with("""
    Restored customers bob:
      paris deleted it (change paris.4)
      orders o1 needs it, since tokyo moved that row meanwhile, and orders.customer is child-wins
      orders o2 needs it, since paris moved that row after it was restored

    """)
}

test "a move doesn't undo a deletion, and blanking a reference avoids its clash" with scenarios {
  input = """
    {customers}
    sync
    cut tokyo
    paris: delete customers ann
    tokyo: update orders o1 customer=bob item=desk
    tokyo: insert notes n1 customer=ann text=call
    tokyo: update notes n1 customer=
    heal
    sync
    show
    """

  stdout = """
    == Line 18: paris, tokyo ==

    customers  city   phone
    ---------  ----   -----
    bob        Arles

    orders  item  customer
    ------  ----  --------
    (no rows)

    notes  text  customer
    -----  ----  --------
    n1     call

    Lost updates to orders o1:
      tokyo set item to "desk" (change tokyo.1), but the row is deleted
      tokyo set customer to "bob" (change tokyo.1), but the row is deleted

    """

  expect run_script(input) == CommandResult { stdout }
}

test "a freed child restores a parent that was deleted while it was hidden" with scenarios {
  input = """
    nodes paris tokyo lima
    table customers
    table topics
    table notes
    reference notes.customer -> customers deletion-wins
    reference notes.topic -> topics deletion-wins
    paris: insert customers ann
    paris: insert customers bob
    paris: insert topics billing
    sync
    cut paris
    paris: delete customers ann
    tokyo: insert notes n1 customer=ann topic=billing
    sync
    heal
    cut lima
    sync
    show paris
    paris: delete topics billing
    lima: update notes n1 customer=bob
    heal
    sync
    show
    """

  stdout = """
    == Line 18: paris ==

    customers
    ---------
    bob

    topics
    ------
    billing

    notes  customer  topic
    -----  --------  -----
    (no rows)

    Hidden notes n1:
      tokyo added it while paris deleted customers ann (change paris.4), and notes.customer is deletion-wins

    == Line 23: paris, tokyo, lima ==

    customers
    ---------
    bob

    topics
    ------
    billing  (restored)

    notes  customer  topic
    -----  --------  -----
    n1     bob       billing

    Restored topics billing:
      paris deleted it (change paris.5)
      notes n1 needs it, since that row is no longer hidden

    """

  expect run_script(input) == CommandResult { stdout }
}

test "a chain is moved under parents that the same merge frees" with scenarios {
  input = """
    nodes a b c
    table g
    table p
    table e
    reference p.g -> g deletion-wins
    reference e.p -> p child-wins optional
    reference e.prev -> e child-wins optional
    a: insert g ok
    a: insert g bad
    a: insert e e0
    a: insert e e1 prev=e0
    a: insert e e2 prev=e1
    sync
    cut a
    a: delete g bad
    b: insert p p0 g=bad
    b: insert p p1 g=bad
    b: insert p p2 g=bad
    sync
    cut a b
    sync
    c: update p p0 g=ok
    c: update e e0 p=p0
    c: update p p1 g=ok
    c: update e e1 p=p1
    c: update p p2 g=ok
    c: update e e2 p=p2
    heal
    sync
    """

  stdout = """
    == Line 29: a, b, c ==

    g
    -
    ok

    p   g
    -   -
    p0  ok
    p1  ok
    p2  ok

    e   p   prev
    -   -   ----
    e0  p0
    e1  p1  e0
    e2  p2  e1

    """

  expect run_script(input) == CommandResult { stdout }
}
