// Writes a random script, and works out from the model just what the command has to print for it.
// It calls none of the program, and never looks at a node: after a `sync`, each node has all that
// the nodes on its side of the cuts had.
import random
import ./change { ChangeId }
import ./explain { Reason }
import ./model { Cell, Model, Outcome, Parent }

const table_count = 3

// Table 0 is called t0, and so on. Each has a text column called note, and then its references.
data Reference {
  column: Text,
  parent_table: Int,
  child_wins: Bool,
  is_optional: Bool,
  position: Size,
}

fn Reference.to(self, id: ChangeId) -> Parent {
  Parent { column: @column, id, child_wins: @child_wins, position: @position }
}

data Inserted { table: Int, name: Text, note: Text }

pub type ModelScript {
  pub readonly lines: List<Text> = [],
  pub readonly printed: List<Text> = [],  // What each `show` prints.
  pub readonly refusals: List<Text> = [],
  rng: random.Rng,
  has_updates: Bool,
  has_reinserts: Bool,
  references: List<List<Reference>> = [],  // By table.
  known: List<Set<ChangeId>>,              // By node.
  sides: List<Int>,                        // By node.
  model: Model = Model.new(),
  rows: Map<ChangeId, Inserted> = Map(),
  targets: Map<ChangeId, ChangeId> = Map(),  // The row that each deletion named.
}

pub fn ModelScript.new(
  seed: Int,
  node_count: Size,
  step_count: Size,
  has_updates: Bool = false,
  has_reinserts: Bool = false,
) -> ModelScript {
  var script = ModelScript {
    rng: random.new(seed),
    has_updates,
    has_reinserts,
    known: List.filled(node_count, Set<ChangeId>()),
    sides: List.filled(node_count, 0),
  }

  script.declare()
  for _ in 0..step_count { script.add_step() }
  script.heal()
  script.sync()
  script.show()
  script
}

fn node_names(nodes: [Int], separator: Str) -> Text { nodes.map(node => "n{node}").join(separator) }

fn change_name(id: ChangeId) -> Text { "n{id.node}.{id.number}" }

fn policy_word(child_wins: Bool) -> Str {
  if child_wins { "child-wins" } else { "deletion-wins" }
}

fn ModelScript.all_nodes(self) -> List<Int> { List.filled_by(@known.size, node => node) }

fn ModelScript.declare(edit self) {
  @lines.push("nodes {node_names(@all_nodes(), " ")}")
  for table in 0..table_count { @lines.push("table t{table} note") }
  for table in 0..table_count {
    @references.push([])
    for at, column in ["a", "b", "c"].first_items(table + @rng.below(2)) {
      // Most references would otherwise be in a circle, and couldn't be updated.
      is_upward = @has_updates and table > 0 and @rng.chance(0.8)
      parent_table = @rng.below(if is_upward { table } else { table_count })
      child_wins = @rng.chance(0.6)

      // A circle of required references would leave no way to insert the first row.
      is_optional = parent_table >= table or @rng.chance(0.3)
      @references[table].push(Reference {
        column,
        parent_table,
        child_wins,
        is_optional,
        position: at + 1,
      })

      policy = policy_word(child_wins) + if is_optional { " optional" } else { "" }
      @lines.push("reference t{table}.{column} -> t{parent_table} {policy}")
    }
  }
}

fn ModelScript.add_step(edit self) {
  node = @rng.below(@known.size)
  if @has_reinserts and @rng.chance(0.2) {
    @reinsert(node)
    return
  }

  if @has_updates and @rng.chance(0.5) {
    @update(node)
    return
  }

  match @rng.below(20) {
    0..=10 => @insert(node)
    11..=13 => @delete(node)
    14 => @cut()
    15 => @heal()
    16 => @show()
    else => @sync()
  }
}

fn ModelScript.visible_in(self, outcome: Outcome, table: Int) -> List<ChangeId> {
  @in_order(outcome.visible.filter(id => @rows[id].table == table))
}

// There are few names, so that nodes often use the same one.
fn ModelScript.insert(edit self, node: Int) {
  outcome = @model.outcome(@known[node])
  table = @rng.below(table_count)
  name = "r{@rng.below(12)}"
  if @visible_in(outcome, table).any(id => @rows[id].name == name) { return }

  note = if @rng.chance(0.5) { "x{@lines.size}" } else { "" }
  var assignments: List<Text> = if note.is_empty() { [] } else { ["note={note}"] }
  var parents = List<Parent>()
  for reference in copy @references[table] {
    if reference.is_optional and @rng.chance(0.3) {
      if @rng.chance(0.5) { assignments.push("{reference.column}=") }
      continue
    }

    candidates = @visible_in(outcome, reference.parent_table)
    if @rng.choice(candidates) is some(id) {
      parents.push(reference.to(id))
      assignments.push("{reference.column}={@script_name(outcome, id)}")
    } else if not reference.is_optional {
      return
    }
  }

  @rng.shuffle(edit assignments)
  @lines.push("n{node}: insert t{table} {name} {assignments.join(" ")}")
  id = @model.insert(node, @known[node], parents)
  @rows[id] = Inserted { table, name, note }
  @known[node].add(id)
}

fn ModelScript.delete(edit self, node: Int) {
  outcome = @model.outcome(@known[node])
  target = @rng.choice(outcome.visible.keys().sorted()) else return
  @lines.push("n{node}: delete t{@rows[target].table} {@script_name(outcome, target)}")
  id = @model.delete(node, @known[node], target)
  @targets[id] = target
  @known[node].add(id)
}

fn ModelScript.leads_to(self, from: Int, to: Int, steps_left: Int = table_count) -> Bool {
  from == to
    or (steps_left > 0
      and @references[from].any(reference => @leads_to(reference.parent_table, to, steps_left - 1)))
}

fn ModelScript.update(edit self, node: Int) {
  outcome = @model.outcome(@known[node])
  row = @rng.choice(outcome.visible.keys().sorted()) else return
  table = @rows[row].table
  var cells = Map<Text, Cell>()
  if @rng.chance(0.4) {
    cells["note"] = if @rng.chance(0.2) { :blank } else { :text("y{@rng.below(3)}") }
  }

  for reference in copy @references[table] {
    if @leads_to(reference.parent_table, table) or @rng.chance(0.5) { continue }
    if reference.is_optional and @rng.chance(0.3) {
      cells[reference.column] = :blank
    } else if @rng.choice(@visible_in(outcome, reference.parent_table)) is some(id) {
      cells[reference.column] = :parent(reference.to(id))
    }
  }

  if cells.is_empty() { return }
  var assignments = cells.map((column, cell) => "{column}={@cell_text(outcome.visible, cell)}")
  @rng.shuffle(edit assignments)
  @lines.push("n{node}: update t{table} {@script_name(outcome, row)} {assignments.join(" ")}")
  id = @model.update(node, @known[node], row, cells)
  @known[node].add(id)
}

// Unlike the other writes, this one may be refused.
fn ModelScript.reinsert(edit self, node: Int) {
  outcome = @model.outcome(@known[node])
  gone = outcome.parents.keys().filter(id => not outcome.visible.has(id))
  row = @rng.choice(gone.sorted()) else return
  table = @rows[row].table
  name = @rows[row].name
  var note = @note(outcome, row), assignments = List<Text>()
  if @rng.chance(0.3) {
    note = if @rng.chance(0.5) { "z{@lines.size}" } else { "" }
    assignments.push("note={note}")
  }

  var parents = List<Parent>()
  for reference in copy @references[table] {
    if reference.is_optional and @rng.chance(0.2) {
      assignments.push("{reference.column}=")
    } else if @rng.chance(0.3)
        and @rng.choice(@visible_in(outcome, reference.parent_table)) is some(id) {
      parents.push(reference.to(id))
      assignments.push("{reference.column}={@script_name(outcome, id)}")
    } else {
      parents.append(outcome.parents[row].filter(parent => parent.column == reference.column))
    }
  }

  @rng.shuffle(edit assignments)
  label = @full_name(outcome, row)
  @lines.push("n{node}: reinsert {label} {assignments.join(" ")}")
  if @visible_in(outcome, table).any(id => @rows[id].name == name) {
    @refuse(node, "it already shows t{table} {name}")
  } else if parents.first_where(parent => not outcome.visible.has(parent.id)) is some(missing) {
    parent = @full_name(outcome, missing.id)
    @refuse(node, "it doesn't show {parent}, which is the old row's {missing.column}")
  } else {
    id = @model.insert(node, @known[node], parents)
    @rows[id] = Inserted { table, name, note }
    @known[node].add(id)
  }
}

fn ModelScript.refuse(edit self, node: Int, reason: Str) {
  @refusals.push("intact: line {@lines.size}: n{node} refused, since {reason}\n")
}

fn ModelScript.cut(edit self) {
  count = 1 + @rng.below(@known.size)
  nodes = @rng.sample(@all_nodes(), count)
  @lines.push("cut {node_names(nodes, " ")}")
  for node in nodes { @sides[node] = @lines.size }
}

fn ModelScript.heal(edit self) {
  @lines.push("heal")
  @sides = List.filled(@known.size, 0)
}

fn ModelScript.sync(edit self) {
  @lines.push("sync")
  for node, side in @sides {
    for other, other_side in @sides {
      if side == other_side { @known[node] = @known[node].union(@known[other]) }
    }
  }
}

fn ModelScript.show(edit self) {
  @lines.push("show")
  groups = @all_nodes().group_by(node => @describe(@model.outcome(@known[node])))
  for text, nodes in groups {
    @printed.push("== Line {@lines.size}: {node_names(nodes, ", ")} ==\n\n{text}")
  }
}

// Returns the row's name, with its id if another of these rows has that name in that table.
fn ModelScript.name_among(self, ids: Set<ChangeId>, id: ChangeId) -> Text {
  row = @rows[id]
  is_shared = @rows.any((other_id, other) => {
    other_id != id and ids.has(other_id) and other.table == row.table and other.name == row.name
  })

  if is_shared { "{row.name}@{change_name(id)}" } else { row.name }
}

fn ModelScript.cell_text(self, among: Set<ChangeId>, cell: Cell) -> Text {
  match cell {
    :blank => ""
    :text(text) => text
    :parent(parent) => @name_among(among, parent.id)
  }
}

fn ModelScript.script_name(self, outcome: Outcome, id: ChangeId) -> Text {
  @name_among(outcome.visible, id)
}

fn ModelScript.full_name(self, outcome: Outcome, id: ChangeId) -> Text {
  "t{@rows[id].table} {@name_among(outcome.known, id)}"
}

fn ModelScript.in_order(self, ids: Set<ChangeId>) -> List<ChangeId> {
  ids.keys().sorted().sorted_by(id => (@rows[id].table, copy @rows[id].name))
}

fn ModelScript.describe(self, outcome: Outcome) -> Text {
  tables = List.filled_by(table_count, table => @table(outcome, table))
  restored = @in_order(outcome.restored)
    .map(id => @paragraph(outcome, "Restored", id, @model.why_restored(outcome, id)))
  hidden = @in_order(outcome.hidden)
    .map(id => @paragraph(outcome, "Hidden", id, @model.why_hidden(outcome, id)))
  losers = Set.of(outcome.parents.keys()).filter(id => not @model.losses(outcome, id).is_empty())
  lost = @in_order(losers).map(id => @lost_updates(outcome, id))
  (tables + restored + hidden + lost).join("\n")
}

fn ModelScript.lost_updates(self, outcome: Outcome, row: ChangeId) -> Text {
  var text = "Lost updates to {@full_name(outcome, row)}:\n"
  losses = @model.losses(outcome, row)
  for column in ["note", "a", "b", "c"] {
    for loss in losses.filter(loss => loss.column == column) {
      why = if outcome.visible.has(row) {
        "change {change_name(@model.setter(outcome.known, row, column))} won"
      } else if outcome.hidden.has(row) {
        "the row is hidden"
      } else {
        "the row is deleted"
      }

      text.add("  n{loss.write.node} set {column} to \"{@cell_text(outcome.known, loss.cell)}\" ")
      text.add("(change {change_name(loss.write)}), but {why}\n")
    }
  }

  text
}

fn ModelScript.note(self, outcome: Outcome, id: ChangeId) -> Text {
  updated = @model.updated_cell(outcome.known, id, "note")
  updated.map(cell => @cell_text(outcome.known, cell)) else @rows[id].note
}

fn ModelScript.table(self, outcome: Outcome, table: Int) -> Text {
  var heading: List<Text> = ["t{table}", "note"]
  for reference in @references[table] { heading.push(reference.column) }
  var grid: List<List<Text>> = [heading + [""], heading.map(title => "-".repeat(title.size)) + [""]]
  for id in @visible_in(outcome, table) {
    var cells: List<Text> = [@name_among(outcome.known, id), @note(outcome, id)]
    for reference in @references[table] {
      parent = outcome.parents[id].first_where(parent => parent.column == reference.column)
      cells.push(parent.map(found => @name_among(outcome.known, found.id)) else "")
    }

    cells.push(if outcome.restored.has(id) { "(restored)" } else { "" })
    grid.push(cells)
  }

  line_up(grid) + if grid.size == 2 { "(no rows)\n" } else { "" }
}

fn line_up(grid: [List<Text>]) -> Text {
  var text = ""
  for cells in grid {
    var line = ""
    for at, cell in cells {
      width = grid.map(row => row[at].size).max() else 0
      line.add(cell.pad_end(width + 2))
    }

    text.add("{line.trim_end()}\n")
  }

  text
}

fn ModelScript.paragraph(
  self,
  outcome: Outcome,
  fate: Str,
  id: ChangeId,
  reasons: [Reason],
) -> Text {
  // No sentence is said twice, however many references lead to it.
  var lines: List<Text> = ["{fate} {@full_name(outcome, id)}:\n"]
  for reason in reasons { lines.push_unique("  {@sentence(outcome, id, reason)}\n") }
  lines.join("")
}

fn ModelScript.sentence(self, outcome: Outcome, id: ChangeId, reason: Reason) -> Text {
  match reason {
    :deleted(write) => "n{write.node} deleted it{@details(outcome, write, id)}"
    :parent_hidden(link) => "its {link.column}, {@full_name(outcome, link.parent)}, is hidden"
    :lost_clash(link, write) =>
      "{@who_set(outcome, id, link.column)} it while n{write.node} deleted "
        + "{@full_name(outcome, link.parent)}{@details(outcome, write, link.parent)}, "
        + "and t{@rows[id].table}.{link.column} is deletion-wins"
    :needed(child, link, need) => "{@full_name(outcome, child)} needs it, since " + match need {
      :also_restored => "that row was restored too"
      :freed => "that row is no longer hidden"
      :added_later => "{@who_set(outcome, child, link.column)} that row after it was restored"
      :won_clash => "{@who_set(outcome, child, link.column)} that row meanwhile, "
        + "and t{@rows[child].table}.{link.column} is child-wins"
    }
  }
}

fn ModelScript.who_set(self, outcome: Outcome, row: ChangeId, column: Str) -> Text {
  write = @model.setter(outcome.known, row, column)
  if @rows.has(write) { "n{write.node} added" } else { "n{write.node} moved" }
}

// Says which deletion took the row, and which row it named if that was another.
fn ModelScript.details(self, outcome: Outcome, write: ChangeId, row: ChangeId) -> Text {
  target = @targets[write]
  along_with = if target == row { "" } else { " along with {@full_name(outcome, target)}" }
  "{along_with} (change {change_name(write)})"
}
