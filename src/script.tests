const declarations = """
  nodes paris tokyo
  table customers city
  table orders item  # A comment's quote needn't be closed.

  reference orders.customer -> customers child-wins
  reference orders.replaces -> orders deletion-wins optional
  """

fn actions(lines: Str) -> List<Action> {
  steps = parse("{declarations}\n{lines}\nshow").steps
  steps[..steps.size - 1].map(step => step.action)
}

// Returns what's wrong with a line that follows the declarations.
fn mistake_in(line: Str) -> Text {
  _ = actions(line) catch bad {
    expect bad.line_number == 7
    return bad.message
  }

  "nothing"
}

test "an insert takes each reference's table and policy from its declaration" {
  customer = RowName { table: "customers", name: "ann", id: ChangeId { node: 1, number: 3 } }
  write = Write {
    row: RowName { table: "orders", name: "o1" },
    columns: [
      Column { name: "item", given: :text("tea = #1") },
      Column { name: "customer", given: :parent(Box.of(customer), :child_wins) },
    ],
  }

  expect actions(`paris: insert orders o1 customer=ann@tokyo.3 item="tea = #1"`)
    == [:insert(0, write)]
}

test "a deletion, and each step that isn't a write, is read with its arguments" {
  ann = RowName { table: "customers", name: "ann" }
  expect actions("tokyo: delete customers ann") == [:delete(1, ann)]
  expect actions("cut tokyo\r\ntick\ntick 5\nheal") == [:cut([1]), :tick(1), :tick(5), :heal]
  expect actions("sync\nshow\nshow tokyo tokyo\nstats")
    == [:sync, :show([0, 1]), :show([1]), :stats]
}

test "a mistake is named, with its line" {
  expect mistake_in("lima: delete customers ann") == "there's no node called lima"
  expect mistake_in("paris: delete people ann") == "there's no table called people"
  expect mistake_in("paris: insert orders o1") == "a row of orders needs customer=ROW"
  expect mistake_in("paris: insert customers ann age=3") == "customers has no column called age"
  expect mistake_in("paris: insert customers ann city=a city=b") == "city is given twice"
  expect mistake_in("paris: insert customers ann Lyon") == "expected COLUMN=VALUE, but got Lyon"
  expect mistake_in("paris: insert customers ann@paris.1").contains("can't be a name")
  expect mistake_in("paris: delete customers ann@paris").starts_with("expected ROW or")
  expect mistake_in("paris: insert customers o'neil").starts_with("a quote isn't closed")
  expect mistake_in(each("paris:", "paris: update customers ann")).starts_with("expected: NODE:")
  expect mistake_in(each("tick -1", "tick 99999999999999999999")) == "expected: tick [ROUNDS]"
  expect mistake_in(each("cut", "sync now", "''")).starts_with("expected NODE: insert")
}

test "declarations come first, and there have to be nodes" {
  expect actions("sync\ntable parts") fails BadLine { line_number: 8, .. }
  expect parse("table parts\nshow") fails BadLine { line_number: 2, .. }
  expect parse(each("", "table parts")) fails BadLine { line_number: 1, .. }
}

test "a script that shows nothing shows every node at its end" {
  expect parse("nodes a b\nsync").steps.map(step => step.action) == [:sync, :show([0, 1])]
  expect parse("nodes a b\nshow b\nsync").steps.map(step => step.action) == [:show([1]), :sync]
}

test "an update sets texts and parents, and blanks texts and optional references" {
  steps = parse("""
    {declarations}
    reference orders.agent -> customers deletion-wins optional
    tokyo: update orders o1@paris.2 item= customer=bob agent=
    """).steps
  bob = RowName { table: "customers", name: "bob" }
  expect steps[0].action == :update(1, Write {
    row: RowName { table: "orders", name: "o1", id: ChangeId { node: 0, number: 2 } },
    columns: [
      Column { name: "item", given: :blank },
      Column { name: "customer", given: :parent(Box.of(bob), :child_wins) },
      Column { name: "agent", given: :blank },
    ],
  })
}

test "a mistake in an update is named" {
  expect mistake_in("paris: update orders o1")
    == "expected: NODE: insert TABLE ROW [COLUMN=VALUE...], or NODE: delete TABLE ROW, "
      + "or NODE: update TABLE ROW COLUMN=VALUE..., or NODE: reinsert TABLE ROW [COLUMN=VALUE...]"
  expect mistake_in("paris: update people ann city=a") == "there's no table called people"
  expect mistake_in("paris: update customers ann age=3") == "customers has no column called age"
  expect mistake_in("paris: update customers ann city= city=") == "city is given twice"
  expect mistake_in("paris: update customers ann city") == "expected COLUMN=VALUE, but got city"
  expect mistake_in("paris: update orders o1 customer=") == "a row of orders needs customer=ROW"
  expect mistake_in("paris: update orders o1 item=a replaces={each("o2", "")}")
    == "orders.replaces can't be updated, since it leads back to orders"
}

test "a reinsert needs no columns, and can set or blank a reference that can't be updated" {
  row = RowName { table: "orders", name: "o1" }
  o2 = RowName { table: "orders", name: "o2" }
  parent = Column { name: "replaces", given: :parent(Box.of(o2), :deletion_wins) }
  blanks = [Column { name: "replaces", given: :blank }, Column { name: "item", given: :blank }]
  expect actions("tokyo: reinsert orders o1") == [:reinsert(1, Write { row })]
  expect actions("tokyo: reinsert orders o1 replaces=o2")
    == [:reinsert(1, Write { row, columns: [parent] })]
  expect actions("tokyo: reinsert orders o1 replaces= item=")
    == [:reinsert(1, Write { row, columns: blanks })]
}

test "a mistake in a reinsert is named" {
  expect mistake_in(each("paris: reinsert orders", "reinsert")).contains("NODE: reinsert")
  expect mistake_in("paris: reinsert people ann") == "there's no table called people"
  expect mistake_in("paris: reinsert customers ann age=3") == "customers has no column called age"
  expect mistake_in("paris: reinsert customers ann city= city=") == "city is given twice"
  expect mistake_in("paris: reinsert orders o1 customer=") == "a row of orders needs customer=ROW"
}

test "of two mistakes, an insert names the one declared first, and other writes the one typed first" {
  expect mistake_in("paris: insert orders o1 replaces=a.b customer=")
    == "a row of orders needs customer=ROW"
  expect mistake_in("paris: reinsert orders o1 replaces=a.b customer=").contains("can't be a name")
  expect mistake_in("paris: update orders o1 replaces=a.b customer=").contains("can't be updated")
  expect mistake_in("paris: update orders o1 customer= replaces=o2")
    == "a row of orders needs customer=ROW"
}

// Returns the columns that an insert, an update or a reinsert gives, or none for a bad script.
fn columns_in(verb: Str, assignments: Str) -> List<Column>? {
  script = parse("nodes a\ntable t x y\na: {verb} t r {assignments}") catch _ { return none }
  match script.steps[0].action {
    :insert(_, write) | :update(_, write) | :reinsert(_, write) => write.columns
    else => panic("the step is a write")
  }
}

// This leaves out the values that README.md says have to be quoted: those that begin with a quote,
// end with a blank or have a # between blanks.
test "a value is stored as it was typed or refused, and is never refused in quotes" {
  verb = each("insert", "update", "reinsert")
  pieces: List<Text> = ["", "é", "'", "\"", "\\", "#", " #4", " é", "=", "$"]
  endings = pieces.flat_map(first => pieces.map(second => first + second))
  for x in endings.map(ending => "O{ending}") {
    for y in endings.map(ending => "L{ending}") {
      typed: List<Column> = [
        Column { name: "x", given: :text(x) },
        Column { name: "y", given: :text(y) },
      ]
      if columns_in(verb, "x={x} y={y}") is some(stored) { expect stored == typed }
      escaped = y.replace(`\`, `\\`).replace(`"`, `\"`)
      expect columns_in(verb, "x='{x.replace("'", `'"'"'`)}' \"y={escaped}\"") == typed
    }
  }
}

fn parse_or_mistake(text: Str) -> (Script?, BadLine?) {
  script = parse(text) catch bad { return (none, bad) }
  (script, none)
}

table LineEnding | text: Str {
  lf             | "\n"
  crlf           | "\r\n"
  cr             | "\r"
}

table SampleLine | text: Str {
  empty          | ""
  comment        | "# a note"
  more_nodes     | "nodes b"
  write          | "a: insert t r x=1  # a note"
  sync           | "sync"
  open_quote     | "a: insert t r x='1"
  close_quote    | "2'"
}

test "a script is read alike, with the same line numbers, however each of its lines ends" (
  lines: List<(LineEnding, SampleLine)>,
) {
  start = each("", "\u{feff}") + "nodes a\ntable t x"
  var mixed = copy start, plain = copy start
  for (ending, line) in lines {
    // An LF straight after a CR would be part of the same ending.
    mixed.add(if mixed.ends_with("\r") and ending is :lf { "\r\n" } else { ending.text })
    mixed.add(line.text)
    plain.add("\n{line.text}")
    expect parse_or_mistake(mixed) == parse_or_mistake(plain)
    expect parse_or_mistake(plain.replace("\n", ending.text)) == parse_or_mistake(plain)
  }
}

test "in an insert, a blank reference is the same as one that's left out" {
  var declared = "nodes a\ntable t note\n", blanked = "", left_out = ""
  for column in ["x", "y", "z"] {
    declared.add("reference t.{column} -> t child-wins {each("optional", "")}\n")
    value = each("", "''", "\"\"", "parent")
    blanked.add(" {column}={value}")
    if value == "parent" { left_out.add(" {column}={value}") }
  }

  expect parse_or_mistake("{declared}a: insert t r note=1{blanked}")
    == parse_or_mistake("{declared}a: insert t r note=1{left_out}")
}
