// Runs the real main on a simulated machine. The tests in command/ share these helpers and setups,
// and have a file for each subject.
import server/scenarios { CommandResult, run_command }

pub const offices: [u8] = embed "../examples/offices.txt"

// Runs the command with this script as its standard input.
pub fn run_script(input: [u8], arguments: Str = "") -> CommandResult {
  var outcome: CommandResult? = none
  scenarios.run(main, autostart: false, () => { outcome = run_command(arguments, input: input) })
  outcome else panic("the scene runs")
}

// This has six lines, and leaves both nodes showing one customer.
const shop = """
  nodes paris tokyo
  table customers
  table orders
  reference orders.customer -> customers child-wins
  paris: insert customers ann
  sync
  """

pub fn run_shop(steps: [Str]) -> CommandResult { run_script("{shop}\n{steps.join("\n")}") }

// This has nine lines, and only paris has its rows.
pub const customers = """
  nodes paris tokyo
  table customers city phone
  table orders item
  table notes text
  reference orders.customer -> customers child-wins
  reference notes.customer -> customers deletion-wins optional
  paris: insert customers ann city=Nice
  paris: insert customers bob city=Arles
  paris: insert orders o1 customer=ann item=lamp
  """

test "the offices end up the same, whatever the network does" (faults: Faults, seed: Int)
    with scenarios {
  arguments =
    "--seed={seed} --loss {faults.loss} --duplication {faults.duplication} --delay {faults.delay}"
  stdout = """
    == Line 25: paris, tokyo ==

    regions
    -------
    south    (restored)

    customers  city  region
    ---------  ----  ------
    ann        Nice  south   (restored)

    orders  item       customer
    ------  ----       --------
    o2      green tea  ann

    notes  text  customer
    -----  ----  --------
    (no rows)

    Restored regions south:
      paris deleted it (change paris.5)
      customers ann needs it, since that row was restored too

    Restored customers ann:
      paris deleted it along with regions south (change paris.5)
      orders o2 needs it, since tokyo added that row meanwhile, and orders.customer is child-wins

    Hidden notes n1:
      tokyo added it while paris deleted customers bob along with regions south (change paris.5), and notes.customer is deletion-wins

    """

  expect run_script(offices, arguments) == CommandResult { stdout }
}

test "each of a row's references has its own policy and its own column" with scenarios {
  var references = [
    "reference lines.order -> orders child-wins",
    "reference lines.product -> products deletion-wins",
  ]

  is_swapped = each(false, true)
  if is_swapped { references.reverse() }
  input = """
    nodes paris tokyo
    table orders
    table products
    table lines
    {references.join("\n")}
    paris: insert orders o1
    paris: insert orders o2
    paris: insert products lamp
    paris: insert products tea
    sync
    paris: delete orders o1
    paris: delete products lamp
    tokyo: insert lines kept order=o1 product=tea
    tokyo: insert lines lost order=o2 product=lamp
    sync
    """

  lines = if is_swapped {
    "lines  product  order\n-----  -------  -----\nkept   tea      o1\n"
  } else {
    "lines  order  product\n-----  -----  -------\nkept   o1     tea\n"
  }

  stdout = """
    == Line 16: paris, tokyo ==

    orders
    ------
    o1      (restored)
    o2

    products
    --------
    tea

    {lines}
    Restored orders o1:
      paris deleted it (change paris.5)
      lines kept needs it, since tokyo added that row meanwhile, and lines.order is child-wins

    Hidden lines lost:
      tokyo added it while paris deleted products lamp (change paris.6), and lines.product is deletion-wins

    """

  expect run_script(input) == CommandResult { stdout }
}

test "a child that points to a restored parent twice doesn't give one reason twice" with scenarios {
  input = """
    nodes paris tokyo
    table customers
    table orders
    table lines
    reference orders.payer -> customers child-wins
    reference orders.receiver -> customers child-wins
    reference lines.order -> orders child-wins
    paris: insert customers ann
    paris: insert orders o1 payer=ann receiver=ann
    sync
    paris: delete customers ann
    tokyo: insert lines l1 order=o1
    tokyo: insert orders o2 payer=ann receiver=ann
    sync
    paris: insert orders o3 payer=ann receiver=ann
    show paris
    """

  // Only o2 won a clash, and it won one on each reference.
  explanation = """
    Restored customers ann:
      paris deleted it (change paris.3)
      orders o1 needs it, since that row was restored too
      orders o3 needs it, since paris added that row after it was restored
      orders o2 needs it, since tokyo added that row meanwhile, and orders.payer is child-wins
      orders o2 needs it, since tokyo added that row meanwhile, and orders.receiver is child-wins
    """

  expect run_script(input).stdout.contains("\n{explanation}\n\n")
}

test "nodes that differ are printed apart" with scenarios {
  input = "nodes a b c\ntable t\ncut b\na: insert t row\nsync\nshow\nshow b"
  stdout = "== Line 6: a, c ==\n\nt\n-\nrow\n\n== Line 6: b ==\n\nt\n-\n(no rows)\n\n"
    + "== Line 7: b ==\n\nt\n-\n(no rows)\n"
  expect run_script(input) == CommandResult { stdout }
}

test "a change takes two rounds to cross a perfect network" with scenarios {
  input = "nodes a b\ntable t\na: insert t row\ntick\nb: delete t row\ntick\nb: delete t row\nstats\nshow b"
  expect run_script(input, "--loss 0 --duplication 0 --delay 0") == CommandResult {
    exit_code: 1,
    stdout: "Network: 2 rounds, 6 messages, 0 cut off, 0 lost, 0 duplicated, 0 delays\n"
      + "\n== Line 9: b ==\n\nt\n-\n(no rows)\n",
    stderr: "intact: line 5: b refused, since it doesn't show t row\n",
  }
}

test "a refused write changes nothing, and the run goes on" with scenarios {
  outcome = run_shop([
    "tokyo: insert customers ann",
    "tokyo: insert orders o1 customer=bob",
    "tokyo: delete customers ann@tokyo.1",
    "show",
  ])

  expect outcome.exit_code == 1
  expect outcome.stdout == run_shop(["", "", "", "show"]).stdout
  expect outcome.stderr == """
    intact: line 7: tokyo refused, since it already shows customers ann
    intact: line 8: tokyo refused, since it doesn't show customers bob
    intact: line 9: tokyo refused, since it doesn't show customers ann@tokyo.1

    """
}

test "a name that two nodes used needs its id, until only one such row is visible" with scenarios {
  outcome = run_shop([
    "paris: insert customers bob",
    "tokyo: insert customers bob",
    "sync",
    "tokyo: delete customers bob",
    "tokyo: delete customers bob@paris.2",
    "tokyo: insert orders o1 customer=bob",
    "show tokyo",
  ])

  expect outcome.stderr
    == "intact: line 10: tokyo refused, since customers bob could be bob@paris.2 or bob@tokyo.1\n"
  expect outcome.stdout.contains("\no1      bob@tokyo.1\n")
    and not outcome.stdout.contains("bob@paris")
}

test "a name can be used again, and its old children stay deleted" with scenarios {
  outcome = run_shop([
    "paris: insert orders o1 customer=ann",
    "paris: delete customers ann",
    "paris: insert customers ann",
    "sync",
    "show",
  ])

  expect outcome.exit_code == 0 and outcome.stdout.contains("\nann@paris.4\n")
  expect not outcome.stdout.contains("o1")
}

test "bad input stops the command before any step runs" with scenarios {
  expect run_shop(["show", "cut lima"])
    == CommandResult { exit_code: 2, stderr: "intact: line 8: there's no node called lima\n" }
  expect run_script([0xff])
    == CommandResult { exit_code: 2, stderr: "intact: the script isn't UTF-8\n" }
  expect run_script("", "x")
    == CommandResult { exit_code: 2, stderr: "intact: \"x\": no such file or folder\n" }
  expect run_script(offices, "--loss 100").exit_code == 2
}

test "a damaged script is run or refused, and never crashes the command" (
  position: u16,
  new_byte: u8?,
) with scenarios {
  var input = copy offices
  index = Int(position) % input.size
  if new_byte is some(byte) { input[index] = byte } else { input.truncate(index) }
  outcome = run_script(input)
  expect outcome.exit_code <= 2 and (outcome.exit_code == 0) == outcome.stderr.is_empty()
}

test "a line that would lose typed text is a bad script" with scenarios {
  (line, problem) = each(
    (`a: insert t r x=O'Brien y=L'Isle`, "quotes enclose only part of a value"),
    (`a: update t r0 x=C:\temp\new`, "a backslash is outside quotes"),
    (`a: insert t r x=Apt #4 y=1`, "a # begins a word and has no blank after it"),
  )
  input = "nodes a\ntable t x y\nshow\na: insert t r0\n{line}\n"
  stderr = "intact: line 5: {problem}, so put the whole value in quotes\n"
  expect run_script(input) == CommandResult { exit_code: 2, stderr }
}

test "quoted values and comments may have any marks" with scenarios {
  input = """
    #it's all accepted
    nodes a
    table t x y  # a comment's quote, \\ and #4 are left alone
    a: insert t r1 x="O'Brien" y='C:\\temp\\new'
    a: insert t r2 "x=Apt #4" y=#4 #
    a: insert t r3 x='it'"'"'s' y="5\\" nail"
    a: insert t "o'neil" x=a=b y=""
    """

  stdout = """
    == Line 7: a ==

    t       x        y
    -       -        -
    o'neil  a=b
    r1      O'Brien  C:\\temp\\new
    r2      Apt #4   #4
    r3      it's     5" nail

    """

  expect run_script(input) == CommandResult { stdout }
}

test "a lone carriage return ends a line" with scenarios {
  input = "nodes a b\rtable t x\r\n# a note\ra: insert t r x=1\r\rsync\nshow\ra: delete t gone\r"
  expect run_script(input) == CommandResult {
    exit_code: 1,
    stdout: "== Line 7: a, b ==\n\nt  x\n-  -\nr  1\n",
    stderr: "intact: line 8: a refused, since it doesn't show t gone\n",
  }
}

test "an insert can blank an optional reference" with scenarios {
  input = """
    nodes a
    table teams
    table staff role
    reference staff.team -> teams deletion-wins optional
    reference staff.boss -> staff child-wins optional
    a: insert teams red
    a: insert staff eve role=chief team=red boss=
    a: insert staff bob role= team="" boss=eve
    show
    a: update staff bob team=red
    a: delete staff eve
    show
    """

  stdout = """
    == Line 9: a ==

    teams
    -----
    red

    staff  role   team  boss
    -----  ----   ----  ----
    bob                 eve
    eve    chief  red

    == Line 12: a ==

    teams
    -----
    red

    staff  role  team  boss
    -----  ----  ----  ----
    (no rows)

    """

  expect run_script(input) == CommandResult { stdout }
}

test "a row is deleted and restored again and again" with scenarios {
  input = """
    nodes a b
    table c
    table o
    reference o.c -> c child-wins
    a: insert c ann
    sync
    a: delete c ann
    b: insert o o0 c=ann
    sync
    a: delete c ann
    b: insert o o1 c=ann
    sync
    a: delete c ann
    b: insert o o2 c=ann
    sync
    """

  stdout = """
    == Line 15: a, b ==

    c
    -
    ann  (restored)

    o   c
    -   -
    o2  ann

    Restored c ann:
      a deleted it (change a.2)
      a deleted it (change a.3)
      a deleted it (change a.4)
      o o2 needs it, since b added that row meanwhile, and o.c is child-wins

    """

  expect run_script(input) == CommandResult { stdout }
}

test "an insert names the mistake in the column that was declared first" with scenarios {
  input = """
    nodes paris
    table customers
    table orders
    reference orders.payer -> customers child-wins
    reference orders.receiver -> customers child-wins
    paris: insert customers ann
    paris: insert orders o1 receiver=zed payer=yan
    """

  stdout = """
    == Line 7: paris ==

    customers
    ---------
    ann

    orders  payer  receiver
    ------  -----  --------
    (no rows)

    """

  stderr = "intact: line 7: paris refused, since it doesn't show customers yan\n"
  expect run_script(input) == CommandResult { exit_code: 1, stdout, stderr }
}

test "a parent that lost its own clash hides the rows that were added below it" with scenarios {
  input = """
    nodes paris tokyo
    table regions
    table customers
    table orders
    table lines
    reference customers.region -> regions deletion-wins
    reference orders.customer -> customers child-wins
    reference lines.order -> orders child-wins
    paris: insert regions south
    paris: insert customers ann region=south
    paris: insert customers bob region=south
    sync
    paris: delete regions south
    tokyo: insert orders o1 customer=ann
    tokyo: insert customers cy region=south
    tokyo: insert orders o2 customer=cy
    tokyo: insert lines l1 order=o2
    sync
    """

  stdout = """
    == Line 18: paris, tokyo ==

    regions
    -------
    south    (restored)

    customers  region
    ---------  ------
    ann        south   (restored)

    orders  customer
    ------  --------
    o1      ann

    lines  order
    -----  -----
    (no rows)

    Restored regions south:
      paris deleted it (change paris.4)
      customers ann needs it, since that row was restored too

    Restored customers ann:
      paris deleted it along with regions south (change paris.4)
      orders o1 needs it, since tokyo added that row meanwhile, and orders.customer is child-wins

    Hidden customers cy:
      tokyo added it while paris deleted regions south (change paris.4), and customers.region is deletion-wins

    Hidden orders o2:
      its customer, customers cy, is hidden

    Hidden lines l1:
      its order, orders o2, is hidden

    """

  expect run_script(input) == CommandResult { stdout }
}

test "a child that was added after its parent was restored keeps it restored" with scenarios {
  input = """
    nodes paris tokyo
    table customers
    table orders
    table notes text
    reference orders.customer -> customers child-wins
    reference notes.customer -> customers deletion-wins
    paris: insert customers ann
    sync
    paris: delete customers ann
    tokyo: insert orders o1 customer=ann
    sync
    paris: insert notes n1 customer=ann text=
    paris: delete orders o1
    sync
    show
    tokyo: delete notes n1
    tokyo: reinsert notes n1
    show tokyo
    """

  stdout = """
    == Line 15: paris, tokyo ==

    customers
    ---------
    ann        (restored)

    orders  customer
    ------  --------
    (no rows)

    notes  text  customer
    -----  ----  --------
    n1           ann

    Restored customers ann:
      paris deleted it (change paris.2)
      notes n1 needs it, since paris added that row after it was restored

    == Line 18: tokyo ==

    customers
    ---------
    (no rows)

    orders  customer
    ------  --------
    (no rows)

    notes  text  customer
    -----  ----  --------
    (no rows)

    """

  stderr = "intact: line 17: tokyo refused, since it doesn't show customers ann, which is the old row's customer\n"
  expect run_script(input) == CommandResult { exit_code: 1, stdout, stderr }
}

test "a second cut takes its nodes out of the first, and show keeps the order that's given"
    with scenarios {
  input = """
    nodes a b c d
    table t
    a: insert t r1
    cut a b
    cut b c
    c: insert t r2
    sync
    show d c b a c
    """

  stdout = """
    == Line 8: d ==

    t
    -
    (no rows)

    == Line 8: c, b ==

    t
    -
    r2

    == Line 8: a ==

    t
    -
    r1

    """

  expect run_script(input) == CommandResult { stdout }
}

test "a change reaches another node in the second round, and not in the first" with scenarios {
  input = """
    nodes a b
    table t
    a: insert t r
    tick
    show b
    tick
    show b
    stats
    """

  stdout = """
    == Line 5: b ==

    t
    -
    (no rows)

    == Line 7: b ==

    t
    -
    r

    Network: 2 rounds, 6 messages, 0 cut off, 0 lost, 0 duplicated, 0 delays

    """

  expect run_script(input, "--loss 0 --duplication 0 --delay 0") == CommandResult { stdout }
}

test "a backslash escapes only some marks, and a # between blanks starts a comment" with scenarios {
  input = """
    nodes a
    table t x y
    a: insert t r1 x="\\$5 \\`a\\`" y="C:\\temp\\\\new"
    a: insert t r2 x=Apt # 4 y=1
    a: insert t r3 x= y='end '
    """

  // The last value ends with a blank.
  stdout = """
    == Line 5: a ==

    t   x       y
    -   -       -
    r1  $5 `a`  C:\\temp\\new
    r2  Apt
    r3          end\u{20}

    """

  expect run_script(input) == CommandResult { stdout }
}
