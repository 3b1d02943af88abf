// What a script declares: its nodes, its tables, and the references between them.
import graph
import shlex
import ./change { NodeId, Policy, Rank }

// Something wrong in a line of the script.
pub data Mistake { message: Text }

pub data Reference { parent_table: Text, policy: Policy, is_optional: Bool }

pub data Table {
  columns: Map<Text, Reference?> = Map(),  // A column that isn't a reference holds text.
  rank: Rank = 0,
}

pub type Schema {
  pub readonly nodes: Set<Text> = Set(),  // A node's id is its position.
  pub readonly tables: Map<Text, Table> = Map(),
}

pub fn Schema.new() -> Schema { Schema {} }

// The script uses these marks to join names.
pub fn check_name(name: Str) {
  is_bad = name.chars.any(c => c is '@' | '=' | '.' | ':' or c.is_space() or c.is_unsafe_to_print())
  if name.is_empty() or is_bad {
    fail Mistake {
      message: "{shlex.quote(name)} can't be a name, which is one word with none of @ = . :",
    }
  }
}

pub fn Schema.node_id(self, name: Str) -> NodeId {
  @nodes.position(name) else fail Mistake { message: "there's no node called {name}" }
}

pub fn Schema.table(self, name: Str) -> read Table {
  @tables.get(name) else fail Mistake { message: "there's no table called {name}" }
}

// nodes NAME...
pub fn Schema.declare_nodes(edit self, names: [Text]) {
  if names.is_empty() { fail Mistake { message: "expected: nodes NAME..." } }
  for name in names {
    check_name(name)
    if not @nodes.add(name) {
      fail Mistake { message: "there's already a node called {name}" }
    }
  }
}

// table NAME COLUMN...
pub fn Schema.declare_table(edit self, words: [Text]) {
  name = words.first() else fail Mistake { message: "expected: table NAME [COLUMN...]" }
  check_name(name)
  if @tables.has(name) {
    fail Mistake { message: "there's already a table called {name}" }
  }

  @tables[name] = Table {}
  for column in words[1..] { @add_column(name, column, none) }
}

// reference TABLE.COLUMN -> PARENT POLICY [optional]
pub fn Schema.declare_reference(edit self, words: [Text]) {
  misspelled = Mistake {
    message: "expected: reference TABLE.COLUMN -> TABLE child-wins|deletion-wins [optional]",
  }

  [source, "->", parent_table, policy_word, ..] = words else fail misspelled
  (table, some(column)) = source.cut('.') else fail misspelled
  policy = Policy.all.first_where(policy => policy.word == policy_word) else fail misspelled
  is_optional = words[4..] is ["optional"]
  if words.size > 4 and not is_optional { fail misspelled }
  _ = @table(parent_table)
  @add_column(table, column, Reference { parent_table, policy, is_optional })
}

fn Schema.add_column(edit self, table: Str, column: Str, take reference: Reference?) {
  check_name(column)
  if @table(table).columns.has(column) {
    fail Mistake { message: "{table} already has a column called {column}" }
  }

  @tables[table].columns[column] = reference
}

// Call this once all of the references have been declared.
pub fn Schema.rank_tables(edit self) {
  var references = List<(Text, Text)>()
  for name, table in @tables {
    for _, reference in table.columns {
      if reference is some(to) { references.push((name, to.parent_table)) }
    }
  }

  for rank, names in graph.strongly_connected_components(@tables.keys(), references) {
    for name in names { @tables[name].rank = rank }
  }
}
