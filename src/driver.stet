// Carries out a script's steps on a cluster.
import ./change { ChangeId, Content, Link, NodeId, Value, has_links_in_place }
import ./cluster { Cluster }
import ./network { Faults }
import ./node { Node, gains_only, shows_the_parents }
import ./report
import ./schema { Schema }
import ./script { Column, RowName, Step, Write }

// A write that doesn't fit what its node shows at that moment. It changes nothing.
pub data Refusal { node: NodeId, reason: Text }

pub type Driver { schema: Schema, cluster: Cluster }

pub fn Driver.new(take schema: Schema, faults: Faults, seed: Int) -> Driver {
  Driver { cluster: Cluster.new(schema.nodes.size, faults, seed), schema }
}

// Returns what the step prints, if anything.
pub fn Driver.perform(edit self, step: Step) -> Text? {
  match step.action {
    :insert(node, write) => {
      check_name_is_free(@cluster.nodes[node], write.row)
      content = content_of(@schema, @cluster.nodes[node], write)
      _ = @cluster.insert(node, content)
    }
    :delete(node, row) => {
      target = find(@schema, @cluster.nodes[node], row)
      @cluster.delete(node, target)
    }
    :update(node, write) => {
      row = find(@schema, @cluster.nodes[node], write.row)
      values = values_of(@schema, @cluster.nodes[node], write)
      @cluster.update(node, row, values)
    }
    :reinsert(node, write) => {
      row = find_in_history(@schema, @cluster.nodes[node], write.row)
      check_name_is_free(@cluster.nodes[node], write.row)
      given = values_of(@schema, @cluster.nodes[node], write)
      _ = @reinsert(node, row, given)
    }
    :cut(nodes) => @cluster.cut(nodes)
    :heal => @cluster.heal()
    :tick(rounds) => for _ in 0..rounds { @cluster.tick() }
    :sync => @cluster.sync()
    :show(nodes) => return @show(nodes, step.line_number)
    :stats => return @stats()
  }

  none
}

// The content has the row's table and name. Each column has the value that's given, or else the
// row's winning one.
spec fn is_copy(
  schema: Schema,
  node: Node,
  row: ChangeId,
  given: Map<Text, Value>,
  content: Content,
) -> Bool {
  node.history.rows.get(row) is some(original)
    and content.table == original.content.table
    and content.name == original.content.name
    and schema.tables.get(content.table) is some(declared)
    and every column, _ in declared.columns {
      content.value(column) == (given.get(column) else node.history.value(row, column))
    }
}

// A reference that isn't given points to a row that the node doesn't show.
spec fn lacks_a_parent(node: Node, row: ChangeId, given: Map<Text, Value>) -> Bool {
  any link in node.history.links(row) { not given.has(link.column) and not node.shows(link.parent) }
}

// Inserts a copy of the row, and returns the copy's id.
fn Driver.reinsert(edit self, node: NodeId, row: ChangeId, given: Map<Text, Value>) -> ChangeId {
  proved require node < @cluster.nodes.size
  proved require shows_the_parents(@cluster.nodes[node], given) and has_links_in_place(given)

  // The copy shows at once, and nothing else alters.
  claim if succeeds {
    gains_only(old @cluster.nodes[node], result, @cluster.nodes[node])
      and @cluster.nodes[node].history.rows.get(result) is some(made)
      and is_copy(@schema, old @cluster.nodes[node], row, given, made.content)
  }

  claim if fails {
    identical(self, old self) and lacks_a_parent(@cluster.nodes[node], row, given)
  }

  content = copy_of(@schema, @cluster.nodes[node], row, given)
  @cluster.insert(node, content)
}

fn copy_of(schema: Schema, node: Node, row: ChangeId, given: Map<Text, Value>) -> Content {
  proved require shows_the_parents(node, given) and has_links_in_place(given)
  claim if succeeds {
    is_copy(schema, node, row, given, result)
      and every link in result.links { node.shows(link.parent) }
  }

  claim if fails { lacks_a_parent(node, row, given) }

  original = node.history.rows[row].content
  columns = schema.tables[original.table].columns
  var values = Map<Text, Value>()
  for column, _ in columns {
    invariant shows_the_parents(node, values) and has_links_in_place(values)
    invariant every done, _ in columns {
      _rest.has(done) or values.get(done) == (given.get(done) else node.history.value(row, done))
    }

    value = given.get(column) else node.history.value(row, column)

    // The copy would either point to a missing row or bring it back.
    if value is :link(link) and not node.shows(link.parent) {
      table = node.history.rows[link.parent].content.table
      parent = report.label(schema, node.history, link.parent)
      fail Refusal {
        node: node.id,
        reason: "it doesn't show {table} {parent}, which is the old row's {column}",
      }
    }

    values[column] = value
  }

  original.with_values(values)
}

fn check_name_is_free(node: Node, row: RowName) {
  if not node.visible_named(row.table, row.name).is_empty() {
    fail Refusal { node: node.id, reason: "it already shows {row.table} {row.name}" }
  }
}

// There's a link for each column that names a parent, in the same order. Each has its own column
// and policy, and points to a row that the node shows.
spec fn are_links_for(node: Node, columns: [Column], links: [Link]) -> Bool {
  parents = columns.filter(column => column.given is :parent(_, _))
  links.size == parents.size and every at, link in links {
    link.column == parents[at].name
      and parents[at].given is :parent(_, policy)
      and link.policy == policy
      and node.shows(link.parent)
  }
}

// Makes an insert's row. It doesn't go through `values_of`, whose Map would slow every insert.
fn content_of(schema: Schema, node: Node, write: Write) -> Content {
  claim if succeeds { are_links_for(node, write.columns, result.links) }

  row = write.row
  var content = Content { table: row.table, rank: schema.tables[row.table].rank, name: row.name }
  for column in write.columns {
    content.add(column.name, value_of(schema, node, row.table, column))
  }

  content
}

fn values_of(schema: Schema, node: Node, write: Write) -> Map<Text, Value> {
  claim if succeeds {
    shows_the_parents(node, result) and has_links_in_place(result)
  }

  var values = Map<Text, Value>()
  for column in write.columns {
    values[column.name] = value_of(schema, node, write.row.table, column)
  }

  values
}

// Looks up the parent that a column names, if it names one.
fn value_of(schema: Schema, node: Node, table: Str, column: Column) -> Value {
  match column.given {
    :blank => :blank
    :text(text) => :text(text)
    :parent(row, policy) => {
      columns = schema.tables[table].columns
      position = columns.position(column.name) else panic("a column is declared")
      :link(Link { column: column.name, parent: find(schema, node, row.value), policy, position })
    }
  }
}

fn find(schema: Schema, node: Node, row: RowName) -> ChangeId {
  claim if succeeds { node.shows(result) }

  pick(schema, node, row, node.visible_named(row.table, row.name), if_missing: "it doesn't show")
}

// Finds a row that may be hidden or deleted.
fn find_in_history(schema: Schema, node: Node, row: RowName) -> ChangeId {
  pick(schema, node, row, node.history.rows_named(row.table, row.name), if_missing: "it has no")
}

// Returns the one that's meant, among rows that have the name.
fn pick(schema: Schema, node: Node, row: RowName, named: [ChangeId], if_missing: Str) -> ChangeId {
  matches = named.filter(id => row.id is none or row.id == id)
  if matches is [only] { return only }
  reason = if matches.is_empty() {
    suffix = row.id.map(id => "@{report.change_name(schema, id)}") else ""
    "{if_missing} {row.table} {row.name}{suffix}"
  } else {
    labels = matches.sorted().map(id => report.label(schema, node.history, id))
    "{row.table} {row.name} could be {labels.join(" or ")}"
  }

  fail Refusal { node: node.id, reason }
}

// Each node describes its own copy, and those that say the same are printed once.
fn Driver.show(self, nodes: [NodeId], line_number: Int) -> Text {
  var names_by_text = Map<Text, List<Text>>()
  for id in nodes {
    text = report.describe(@schema, @cluster.nodes[id])
    names_by_text.get_or_insert(text, []).push(@schema.nodes.key_at(id))
  }

  names_by_text
    .map((text, names) => "== Line {line_number}: {names.join(", ")} ==\n\n{text}")
    .join("\n")
}

fn Driver.stats(self) -> Text {
  counts = @cluster.network.counts
  "Network: {counts.rounds.with_noun("round", "rounds")}, {counts.sent.with_noun("message", "messages")}, "
    + "{counts.cut_off.with_commas()} cut off, {counts.lost.with_commas()} lost, "
    + "{counts.duplicated.with_commas()} duplicated, {counts.delays.with_noun("delay", "delays")}\n"
}
