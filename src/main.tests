// Runs the real main on a simulated machine. The tests in command/ share these helpers and setups,
// and have a file for each subject.
import server/scenarios { CommandResult, run_command }

pub const offices: [u8] = embed "../examples/offices.txt"

// Runs the command with this script as its standard input.
pub fn run_script(input: [u8], arguments: Str = "") -> CommandResult {
  var outcome: CommandResult? = none
  scenarios.run(main, autostart: false, () => { outcome = run_command(arguments, input: input) })
  outcome else panic("the scene runs")
}

// This has six lines, and leaves both nodes showing one customer.
const shop = """
  nodes paris tokyo
  table customers
  table orders
  reference orders.customer -> customers child-wins
  paris: insert customers ann
  sync
  """

pub fn run_shop(steps: [Str]) -> CommandResult { run_script("{shop}\n{steps.join("\n")}") }

// This has nine lines, and only paris has its rows.
pub const customers = """
  nodes paris tokyo
  table customers city phone
  table orders item
  table notes text
  reference orders.customer -> customers child-wins
  reference notes.customer -> customers deletion-wins optional
  paris: insert customers ann city=Nice
  paris: insert customers bob city=Arles
  paris: insert orders o1 customer=ann item=lamp
  """

test "a refused write changes nothing, and the run goes on" with scenarios {
  outcome = run_shop([
    "tokyo: insert customers ann",
    "tokyo: insert orders o1 customer=bob",
    "tokyo: delete customers ann@tokyo.1",
    "show",
  ])

  expect outcome.exit_code == 1
  expect outcome.stdout == run_shop(["", "", "", "show"]).stdout
  expect outcome.stderr == """
    intact: line 7: tokyo refused, since it already shows customers ann
    intact: line 8: tokyo refused, since it doesn't show customers bob
    intact: line 9: tokyo refused, since it doesn't show customers ann@tokyo.1

    """
}

test "a name that two nodes used needs its id, until only one such row is visible" with scenarios {
  outcome = run_shop([
    "paris: insert customers bob",
    "tokyo: insert customers bob",
    "sync",
    "tokyo: delete customers bob",
    "tokyo: delete customers bob@paris.2",
    "tokyo: insert orders o1 customer=bob",
    "show tokyo",
  ])

  expect outcome.stderr
    == "intact: line 10: tokyo refused, since customers bob could be bob@paris.2 or bob@tokyo.1\n"
  expect outcome.stdout.contains("\no1      bob@tokyo.1\n")
    and not outcome.stdout.contains("bob@paris")
}

test "a name can be used again, and its old children stay deleted" with scenarios {
  outcome = run_shop([
    "paris: insert orders o1 customer=ann",
    "paris: delete customers ann",
    "paris: insert customers ann",
    "sync",
    "show",
  ])

  expect outcome.exit_code == 0 and outcome.stdout.contains("\nann@paris.4\n")
  expect not outcome.stdout.contains("o1")
}

test "bad input stops the command before any step runs" with scenarios {
  expect run_shop(["show", "cut lima"])
    == CommandResult { exit_code: 2, stderr: "intact: line 8: there's no node called lima\n" }
  expect run_script([0xff])
    == CommandResult { exit_code: 2, stderr: "intact: the script isn't UTF-8\n" }
  expect run_script("", "x")
    == CommandResult { exit_code: 2, stderr: "intact: \"x\": no such file or folder\n" }
  expect run_script(offices, "--loss 100").exit_code == 2
}

test "a damaged script is run or refused, and never crashes the command" (
  position: u16,
  new_byte: u8?,
) with scenarios {
  var input = copy offices
  index = Int(position) % input.size
  if new_byte is some(byte) { input[index] = byte } else { input.truncate(index) }
  outcome = run_script(input)
  expect outcome.exit_code <= 2 and (outcome.exit_code == 0) == outcome.stderr.is_empty()
}

test "a line that would lose typed text is a bad script" with scenarios {
  (line, problem) = each(
    (`a: insert t r x=O'Brien y=L'Isle`, "quotes enclose only part of a value"),
    (`a: update t r0 x=C:\temp\new`, "a backslash is outside quotes"),
    (`a: insert t r x=Apt #4 y=1`, "a # begins a word and has no blank after it"),
  )
  input = "nodes a\ntable t x y\nshow\na: insert t r0\n{line}\n"
  stderr = "intact: line 5: {problem}, so put the whole value in quotes\n"
  expect run_script(input) == CommandResult { exit_code: 2, stderr }
}

test "quoted values and comments may have any marks" with scenarios {
  input = """
    #it's all accepted
    nodes a
    table t x y  # a comment's quote, \\ and #4 are left alone
    a: insert t r1 x="O'Brien" y='C:\\temp\\new'
    a: insert t r2 "x=Apt #4" y=#4 #
    a: insert t r3 x='it'"'"'s' y="5\\" nail"
    a: insert t "o'neil" x=a=b y=""
    """

  stdout = """
    == Line 7: a ==

    t       x        y
    -       -        -
    o'neil  a=b
    r1      O'Brien  C:\\temp\\new
    r2      Apt #4   #4
    r3      it's     5" nail

    """

  expect run_script(input) == CommandResult { stdout }
}

test "a lone carriage return ends a line" with scenarios {
  input = "nodes a b\rtable t x\r\n# a note\ra: insert t r x=1\r\rsync\nshow\ra: delete t gone\r"
  expect run_script(input) == CommandResult {
    exit_code: 1,
    stdout: "== Line 7: a, b ==\n\nt  x\n-  -\nr  1\n",
    stderr: "intact: line 8: a refused, since it doesn't show t gone\n",
  }
}

test "an insert can blank an optional reference" with scenarios {
  input = """
    nodes a
    table teams
    table staff role
    reference staff.team -> teams deletion-wins optional
    reference staff.boss -> staff child-wins optional
    a: insert teams red
    a: insert staff eve role=chief team=red boss=
    a: insert staff bob role= team="" boss=eve
    show
    a: update staff bob team=red
    a: delete staff eve
    show
    """

  stdout = """
    == Line 9: a ==

    teams
    -----
    red

    staff  role   team  boss
    -----  ----   ----  ----
    bob                 eve
    eve    chief  red

    == Line 12: a ==

    teams
    -----
    red

    staff  role  team  boss
    -----  ----  ----  ----
    (no rows)

    """

  expect run_script(input) == CommandResult { stdout }
}

test "an insert names the mistake in the column that was declared first" with scenarios {
  input = """
    nodes paris
    table customers
    table orders
    reference orders.payer -> customers child-wins
    reference orders.receiver -> customers child-wins
    paris: insert customers ann
    paris: insert orders o1 receiver=zed payer=yan
    """

  stdout = """
    == Line 7: paris ==

    customers
    ---------
    ann

    orders  payer  receiver
    ------  -----  --------
    (no rows)

    """

  stderr = "intact: line 7: paris refused, since it doesn't show customers yan\n"
  expect run_script(input) == CommandResult { exit_code: 1, stdout, stderr }
}

test "a backslash escapes only some marks, and a # between blanks starts a comment" with scenarios {
  input = """
    nodes a
    table t x y
    a: insert t r1 x="\\$5 \\`a\\`" y="C:\\temp\\\\new"
    a: insert t r2 x=Apt # 4 y=1
    a: insert t r3 x= y='end '
    """

  // The last value ends with a blank.
  stdout = """
    == Line 5: a ==

    t   x       y
    -   -       -
    r1  $5 `a`  C:\\temp\\new
    r2  Apt
    r3          end\u{20}

    """

  expect run_script(input) == CommandResult { stdout }
}
