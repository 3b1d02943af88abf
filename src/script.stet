// Reads a script, and checks all that can be checked without running it.
import shlex
import ./change { ChangeId, NodeId, Policy }
import ./schema { Mistake, Reference, Schema, check_name }
import ./words { split_words }

// A row as a script names it: `ann`, or `ann@paris.1` if it matters which insert made it.
pub data RowName { table: Text, name: Text, id: ChangeId? = none }

// What a write puts in a column, before a node has looked up any parent. A parent's name is boxed
// because it's large, and the whole script is kept in memory.
pub type Given = blank | text(Text) | parent(Box<RowName>, Policy)

pub data Column { name: Text, given: Given }

// An insert, an update or a reinsert. An insert's columns are in the order that they were declared,
// and the others' in the order that they were typed. That decides which of two mistakes is named.
pub data Write { row: RowName, columns: List<Column> = [] }

pub type Action =
  | insert(NodeId, Write)
  | delete(NodeId, RowName)
  | update(NodeId, Write)
  | reinsert(NodeId, Write)
  | cut(List<NodeId>)
  | heal
  | tick(Size)
  | sync
  | show(List<NodeId>)
  | stats

pub data Step { line_number: Int, action: Action }

pub data Script { schema: Schema, steps: List<Step> = [] }

pub data BadLine { line_number: Int, message: Text }

// A script that has no `show` gets one at its end.
pub fn parse(text: Str) -> Script {
  var script = Script { schema: Schema.new() }
  with_line_feeds = text.replace("\r\n", "\n").replace("\r", "\n")
  lines = with_line_feeds.lines()
  for index, line in lines {
    line_number = index + 1
    script.add_line(line, line_number) catch mistake {
      fail BadLine { line_number, message: mistake.message }
    }
  }

  last_line = max(lines.size, 1)
  if script.schema.nodes.is_empty() {
    fail BadLine { line_number: last_line, message: "the script declares no nodes" }
  }

  if not script.steps.any(step => step.action is :show(_)) {
    script.steps.push(Step { line_number: last_line, action: show_all(script.schema) })
  }

  script
}

fn show_all(schema: Schema) -> Action { :show(List.filled_by(schema.nodes.size, id => NodeId(id))) }

fn Script.add_line(edit self, line: Str, line_number: Int) {
  words = split_words(line)
  keyword = words.first() else return
  if keyword is "nodes" | "table" | "reference" and not @steps.is_empty() {
    fail Mistake { message: "declarations must come before the first step" }
  }

  match keyword {
    "nodes" => @schema.declare_nodes(words[1..])
    "table" => @schema.declare_table(words[1..])
    "reference" => @schema.declare_reference(words[1..])
    else => {
      if @steps.is_empty() { @schema.rank_tables() }
      @steps.push(Step { line_number, action: parse_action(@schema, words) })
    }
  }
}

fn parse_action(schema: Schema, words: [Text]) -> Action {
  if words[0].strip_suffix(":") is some(node) {
    return parse_write(schema, schema.node_id(node), words[1..])
  }

  if schema.nodes.is_empty() {
    fail Mistake { message: "expected nodes, table or reference, since there are no nodes yet" }
  }

  match words {
    ["cut", _, ..] => :cut(parse_nodes(schema, words[1..]))
    ["heal"] => :heal
    ["tick"] => :tick(1)
    ["tick", rounds] =>
      :tick(parse_count(rounds) else fail Mistake { message: "expected: tick [ROUNDS]" })
    ["sync"] => :sync
    ["show"] => show_all(schema)
    ["show", ..] => :show(parse_nodes(schema, words[1..]))
    ["stats"] => :stats
    else => fail Mistake {
      message: "expected NODE: insert, NODE: delete, NODE: update, NODE: reinsert, cut NODE..., heal, tick [ROUNDS], sync, show [NODE...] or stats",
    }
  }
}

fn parse_count(digits: Str) -> Size? { Size.of(try digits.parse_digits(10)) }

fn parse_nodes(schema: Schema, names: [Text]) -> List<NodeId> {
  Set.of(names.map(name => schema.node_id(name))).into_list()
}

fn parse_write(schema: Schema, node: NodeId, words: [Text]) -> Action {
  match words {
    ["insert", table, name, ..] => :insert(node, parse_insert(schema, table, name, words[3..]))
    ["delete", table, name] => :delete(node, parse_row_name(schema, table, name))
    ["update", table, name, _, ..] => :update(node, parse_update(schema, table, name, words[3..]))
    ["reinsert", table, name, ..] =>
      :reinsert(node, parse_reinsert(schema, table, name, words[3..]))
    else => fail Mistake {
      message: "expected: NODE: insert TABLE ROW [COLUMN=VALUE...], or NODE: delete TABLE ROW, "
        + "or NODE: update TABLE ROW COLUMN=VALUE..., "
        + "or NODE: reinsert TABLE ROW [COLUMN=VALUE...]",
    }
  }
}

// The write is to this table, and each parent has the table and the policy that are declared for
// its column.
spec fn is_as_declared(schema: Schema, table: Str, write: Write) -> Bool {
  write.row.table == table and every column in write.columns {
    if column.given is :parent(row, policy) {
      schema.tables.get(table) is some(declared)
        and declared.columns.get(column.name) is some(some(reference))
        and policy == reference.policy
        and row.table == reference.parent_table
    }
  }
}

// A column that's left out is read as a blank one, and a new row needn't list those.
fn parse_insert(schema: Schema, table: Str, name: Str, assignments: [Text]) -> Write {
  claim if succeeds { is_as_declared(schema, table, result) }

  declared = schema.table(table)
  check_name(name)
  typed = parse_assignments(schema, table, assignments)
  var write = Write { row: RowName { table, name } }
  for column, reference in declared.columns {
    given = parse_given(schema, table, column, reference, typed.get(column) else "")
    if given is not :blank { write.columns.push(Column { name: column, given }) }
  }

  write
}

fn parse_update(schema: Schema, table: Str, name: Str, assignments: [Text]) -> Write {
  claim if succeeds { is_as_declared(schema, table, result) }

  declared = schema.table(table)
  row = parse_row_name(schema, table, name)
  columns = parse_assignments(schema, table, assignments).map((column, text) => {
    reference = declared.columns[column]

    // Otherwise two nodes could each move a row below the other's.
    if reference is some(to) and schema.table(to.parent_table).rank >= declared.rank {
      fail Mistake { message: "{table}.{column} can't be updated, since it leads back to {table}" }
    }

    Column { name: column, given: parse_given(schema, table, column, reference, text) }
  })

  Write { row, columns }
}

// This may give any reference, since it makes a new row, which has none below it.
fn parse_reinsert(schema: Schema, table: Str, name: Str, assignments: [Text]) -> Write {
  claim if succeeds { is_as_declared(schema, table, result) }

  declared = schema.table(table)
  row = parse_row_name(schema, table, name)
  columns = parse_assignments(schema, table, assignments).map((column, text) => {
    Column {
      name: column,
      given: parse_given(schema, table, column, declared.columns[column], text),
    }
  })

  Write { row, columns }
}

// Reads the text that follows `COLUMN=`, which means the same in every kind of write.
fn parse_given(schema: Schema, table: Str, column: Str, reference: Reference?, text: Str) -> Given {
  if text.is_empty() {
    if reference is some(to) and not to.is_optional {
      fail Mistake { message: "a row of {table} needs {column}=ROW" }
    }

    return :blank
  }

  to = reference else return :text(text)
  :parent(Box.of(parse_row_name(schema, to.parent_table, text)), to.policy)
}

fn parse_assignments(schema: Schema, table: Str, assignments: [Text]) -> Map<Str, Str> {
  columns = schema.table(table).columns
  var typed = Map<Str, Str>()
  for assignment in assignments {
    (column, some(value)) = assignment.cut('=')
      else fail Mistake { message: "expected COLUMN=VALUE, but got {shlex.quote(assignment)}" }
    if not columns.has(column) {
      fail Mistake { message: "{table} has no column called {column}" }
    }

    if typed.put(column, value) is not none { fail Mistake { message: "{column} is given twice" } }
  }

  typed
}

fn parse_row_name(schema: Schema, table: Str, word: Str) -> RowName {
  _ = schema.table(table)
  (name, suffix) = word.cut('@')
  check_name(name)
  id = suffix else return RowName { table, name }
  misspelled = Mistake { message: "expected ROW or ROW@NODE.NUMBER, but got {shlex.quote(word)}" }
  (node, some(digits)) = id.cut('.') else fail misspelled
  number = parse_count(digits) else fail misspelled
  RowName { table, name, id: ChangeId { node: schema.node_id(node), number } }
}
