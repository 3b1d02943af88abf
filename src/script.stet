// Reads a script, and checks all that can be checked without running it.
import shlex
import ./change { ChangeId, NodeId, Policy }
import ./schema { Mistake, Schema, check_name }
import ./words { split_words }

// A row as a script names it: `ann`, or `ann@paris.1` if it matters which insert made it.
pub data RowName { table: Text, name: Text, id: ChangeId? = none }

pub data Parent { column: Text, row: RowName, policy: Policy }

pub data NewRow {
  table: Text,
  name: Text,
  parents: List<Parent> = [],
  values: List<(Text, Text)> = [],
}

// The columns that an update or a reinsert gives. One that's blanked is among `values`, with an
// empty text, even if it's a reference.
pub data RowUpdate { row: RowName, parents: List<Parent> = [], values: List<(Text, Text)> = [] }

pub type Action =
  | insert(NodeId, NewRow)
  | delete(NodeId, RowName)
  | update(NodeId, RowUpdate)
  | reinsert(NodeId, RowUpdate)
  | cut(List<NodeId>)
  | heal
  | tick(Size)
  | sync
  | show(List<NodeId>)
  | stats

pub data Step { line_number: Int, action: Action }

pub data Script { schema: Schema, steps: List<Step> = [] }

pub data BadLine { line_number: Int, message: Text }

// A script that has no `show` gets one at its end.
pub fn parse(text: Str) -> Script {
  var script = Script { schema: Schema.new() }
  with_line_feeds = text.replace("\r\n", "\n").replace("\r", "\n")
  lines = with_line_feeds.lines()
  for index, line in lines {
    line_number = index + 1
    script.add_line(line, line_number) catch mistake {
      fail BadLine { line_number, message: mistake.message }
    }
  }

  last_line = max(lines.size, 1)
  if script.schema.nodes.is_empty() {
    fail BadLine { line_number: last_line, message: "the script declares no nodes" }
  }

  if not script.steps.any(step => step.action is :show(_)) {
    script.steps.push(Step { line_number: last_line, action: show_all(script.schema) })
  }

  script
}

fn show_all(schema: Schema) -> Action { :show(List.filled_by(schema.nodes.size, id => NodeId(id))) }

fn Script.add_line(edit self, line: Str, line_number: Int) {
  words = split_words(line)
  keyword = words.first() else return
  if keyword is "nodes" | "table" | "reference" and not @steps.is_empty() {
    fail Mistake { message: "declarations must come before the first step" }
  }

  match keyword {
    "nodes" => @schema.declare_nodes(words[1..])
    "table" => @schema.declare_table(words[1..])
    "reference" => @schema.declare_reference(words[1..])
    else => {
      if @steps.is_empty() { @schema.rank_tables() }
      @steps.push(Step { line_number, action: parse_action(@schema, words) })
    }
  }
}

fn parse_action(schema: Schema, words: [Text]) -> Action {
  if words[0].strip_suffix(":") is some(node) {
    return parse_write(schema, schema.node_id(node), words[1..])
  }

  if schema.nodes.is_empty() {
    fail Mistake { message: "expected nodes, table or reference, since there are no nodes yet" }
  }

  match words {
    ["cut", _, ..] => :cut(parse_nodes(schema, words[1..]))
    ["heal"] => :heal
    ["tick"] => :tick(1)
    ["tick", rounds] =>
      :tick(parse_count(rounds) else fail Mistake { message: "expected: tick [ROUNDS]" })
    ["sync"] => :sync
    ["show"] => show_all(schema)
    ["show", ..] => :show(parse_nodes(schema, words[1..]))
    ["stats"] => :stats
    else => fail Mistake {
      message: "expected NODE: insert, NODE: delete, NODE: update, NODE: reinsert, cut NODE..., heal, tick [ROUNDS], sync, show [NODE...] or stats",
    }
  }
}

fn parse_count(digits: Str) -> Size? { Size.of(try digits.parse_digits(10)) }

fn parse_nodes(schema: Schema, names: [Text]) -> List<NodeId> {
  Set.of(names.map(name => schema.node_id(name))).into_list()
}

fn parse_write(schema: Schema, node: NodeId, words: [Text]) -> Action {
  match words {
    ["insert", table, name, ..] => :insert(node, parse_new_row(schema, table, name, words[3..]))
    ["delete", table, name] => :delete(node, parse_row_name(schema, table, name))
    ["update", table, name, _, ..] => :update(node, parse_update(schema, table, name, words[3..]))
    ["reinsert", table, name, ..] =>
      :reinsert(node, parse_update(schema, table, name, words[3..], makes_new_row: true))
    else => fail Mistake {
      message: "expected: NODE: insert TABLE ROW [COLUMN=VALUE...], or NODE: delete TABLE ROW, "
        + "or NODE: update TABLE ROW COLUMN=VALUE..., "
        + "or NODE: reinsert TABLE ROW [COLUMN=VALUE...]",
    }
  }
}

// The parent's table and policy are those that are declared for its column.
spec fn is_as_declared(schema: Schema, table: Str, parent: Parent) -> Bool {
  schema.tables.get(table) is some(declared)
    and declared.columns.get(parent.column) is some(some(reference))
    and parent.policy == reference.policy
    and parent.row.table == reference.parent_table
}

fn parse_new_row(schema: Schema, table: Str, name: Str, assignments: [Text]) -> NewRow {
  claim if succeeds {
    result.table == table
      and every parent in result.parents { is_as_declared(schema, table, parent) }
  }

  columns = schema.table(table).columns
  check_name(name)
  given = parse_assignments(schema, table, assignments)
  var row = NewRow { table, name }
  for column, reference in columns {
    match (reference, given.get(column)) {
      (none, none) => {}
      (none, some(value)) => row.values.push((column, value))
      (some(to), none | some("")) => if not to.is_optional {
        fail Mistake { message: "a row of {table} needs {column}=ROW" }
      }
      (some(to), some(value)) => {
        parent = parse_row_name(schema, to.parent_table, value)
        row.parents.push(Parent { column, row: parent, policy: to.policy })
      }
    }
  }

  row
}

fn parse_update(
  schema: Schema,
  table: Str,
  name: Str,
  assignments: [Text],
  makes_new_row: Bool = false,
) -> RowUpdate {
  claim if succeeds {
    result.row.table == table
      and (every parent in result.parents { is_as_declared(schema, table, parent) })
  }

  declared = schema.table(table)
  var update = RowUpdate { row: parse_row_name(schema, table, name) }
  for column, value in parse_assignments(schema, table, assignments) {
    to = declared.columns[column] else {
      update.values.push((column, value))
      continue
    }

    // Otherwise two nodes could each move a row below the other's. A new row has none below it.
    if not makes_new_row and schema.table(to.parent_table).rank >= declared.rank {
      fail Mistake { message: "{table}.{column} can't be updated, since it leads back to {table}" }
    }

    if not value.is_empty() {
      parent = parse_row_name(schema, to.parent_table, value)
      update.parents.push(Parent { column, row: parent, policy: to.policy })
    } else if to.is_optional {
      update.values.push((column, ""))
    } else {
      fail Mistake { message: "a row of {table} needs {column}=ROW" }
    }
  }

  update
}

fn parse_assignments(schema: Schema, table: Str, assignments: [Text]) -> Map<Text, Text> {
  columns = schema.table(table).columns
  var given = Map<Text, Text>()
  for assignment in assignments {
    (column, some(value)) = assignment.cut('=')
      else fail Mistake { message: "expected COLUMN=VALUE, but got {shlex.quote(assignment)}" }
    if not columns.has(column) {
      fail Mistake { message: "{table} has no column called {column}" }
    }

    if given.put(column, value) is not none { fail Mistake { message: "{column} is given twice" } }
  }

  given
}

fn parse_row_name(schema: Schema, table: Str, word: Str) -> RowName {
  _ = schema.table(table)
  (name, suffix) = word.cut('@')
  check_name(name)
  id = suffix else return RowName { table, name }
  misspelled = Mistake { message: "expected ROW or ROW@NODE.NUMBER, but got {shlex.quote(word)}" }
  (node, some(digits)) = id.cut('.') else fail misspelled
  number = parse_count(digits) else fail misspelled
  RowName { table, name, id: ChangeId { node: schema.node_id(node), number } }
}
