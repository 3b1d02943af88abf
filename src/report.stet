// Puts one node's tables and explanations into words. The text doesn't say which node it's from, so
// nodes that have the same changes give the same text.
import unicode
import ./change { Assignment, ChangeId, Content, Link, Value }
import ./explain { Explanations, Need, Reason }
import ./history { History }
import ./lost { find_lost }
import ./node { Node }
import ./schema { Schema }

type Report { schema: read Schema, history: read History }

pub fn describe(schema: Schema, node: Node) -> Text {
  report = Report { schema, history: node.history }
  explanations = explain.explain(node)
  by_table = report.in_order(node.view.visible.keys()).group_by(id => copy report.content(id).table)

  var paragraphs = List<Text>()
  for table, _ in schema.tables {
    paragraphs.push(report.table(table, by_table.get(table) else [], explanations))
  }

  paragraphs.append(report.explanations("Restored", explanations.restored))
  paragraphs.append(report.explanations("Hidden", explanations.hidden))
  paragraphs.append(report.lost_updates(node))
  paragraphs.join("\n")
}

// Returns a row's name as a script would write it, with its id if another row has had that name.
pub fn label(schema: Schema, history: History, id: ChangeId) -> Text {
  content = history.rows[id].content
  is_shared = history.rows_named(content.table, content.name).size > 1
  if is_shared { "{content.name}@{change_name(schema, id)}" } else { content.name }
}

pub fn change_name(schema: Schema, id: ChangeId) -> Text {
  "{schema.nodes.key_at(id.node)}.{id.number}"
}

fn Report.content(self, id: ChangeId) -> read Content { @history.rows[id].content }

fn Report.label(self, id: ChangeId) -> Text { label(@schema, @history, id) }

fn Report.row(self, id: ChangeId) -> Text { "{@content(id).table} {@label(id)}" }

fn Report.author(self, id: ChangeId) -> Str { @schema.nodes.key_at(id.node) }

// Sorts rows by the order in which their tables were declared, and then by name.
fn Report.in_order(self, ids: [ChangeId]) -> List<ChangeId> {
  keyed = ids.map(id => {
    content = @content(id)
    table_at = @schema.tables.position(content.table) else panic("a row's table is declared")
    (table_at, content.name[..], id)
  })

  keyed.sorted().map(key => key.2)
}

fn Report.table(self, table: Str, ids: [ChangeId], explanations: Explanations) -> Text {
  columns = @schema.tables[table].columns.keys()
  heading = [copy table] + columns
  var lines: List<List<Text>> = [
    heading,
    heading.map(title => "-".repeat(unicode.display_width(title))),
  ]
  for id in ids {
    var cells = [@label(id)] + columns.map(column => @cell(@history.value(id, column)))
    if explanations.restored.has(id) { cells.push("(restored)") }
    lines.push(cells)
  }

  unicode.format_table(lines, []) + if ids.is_empty() { "(no rows)\n" } else { "" }
}

fn Report.cell(self, take value: Value) -> Text {
  match take value {
    :blank => ""
    :text(text) => text
    :link(link) => @label(link.parent)
  }
}

fn Report.explanations(self, fate: Str, reasons: Map<ChangeId, List<Reason>>) -> List<Text> {
  @in_order(reasons.keys()).map(id => {
    // A child's references to one parent each give a reason, and those may read the same.
    lines = Set.of(reasons[id].map(reason => "  {@reason(id, reason)}\n"))
    "{fate} {@row(id)}:\n" + lines.into_list().join("")
  })
}

fn Report.reason(self, id: ChangeId, reason: Reason) -> Text {
  match reason {
    :deleted(deletion) => @deletion(deletion, id, "it")
    :needed(child, link, need) => "{@row(child)} needs it, {@need(child, link, need)}"
    :lost_clash(link, deletion) => {
      deleted = @deletion(deletion, link.parent, @row(link.parent))
      "{@linking(id, link)} it while {deleted}, and {@policy(id, link)}"
    }
    :parent_hidden(link) => "its {link.column}, {@row(link.parent)}, is hidden"
  }
}

fn Report.need(self, child: ChangeId, link: Link, need: Need) -> Text {
  match need {
    :won_clash => "since {@linking(child, link)} that row meanwhile, and {@policy(child, link)}"
    :added_later => "since {@linking(child, link)} that row after it was restored"
    :freed => "since that row is no longer hidden"
    :also_restored => "since that row was restored too"
  }
}

// Says who gave the row this link, as in "paris added" or "tokyo moved".
fn Report.linking(self, row: ChangeId, link: Link) -> Text {
  origin = @history.origin(row, link.column).id
  verb = if origin == row { "added" } else { "moved" }
  "{@author(origin)} {verb}"
}

// Says who deleted the row, which is referred to as `called`.
fn Report.deletion(self, id: ChangeId, row: ChangeId, called: Str) -> Text {
  target = @history.deletions[id].target
  along_with = if target == row { "" } else { " along with {@row(target)}" }
  "{@author(id)} deleted {called}{along_with} (change {change_name(@schema, id)})"
}

fn Report.policy(self, child: ChangeId, link: Link) -> Text {
  "{@content(child).table}.{link.column} is {link.policy.word}"
}

fn Report.lost_updates(self, node: Node) -> List<Text> {
  by_row = find_lost(node)
  @in_order(by_row.keys()).map(id => {
    columns = @schema.tables[@content(id).table].columns
    assignments = by_row[id].sorted_by(assignment => {
      (columns.position(assignment.column) else panic("a column is declared"), assignment.update)
    })

    lines = assignments.map(
      assignment => "  {@assignment(assignment)}, but {@why_lost(node, id, assignment.column)}\n"
    )
    "Lost updates to {@row(id)}:\n" + lines.join("")
  })
}

fn Report.assignment(self, assignment: Assignment) -> Text {
  // A table of one cell treats unsafe characters just as the other tables do.
  cell = unicode.format_table([[@cell(assignment.value)]], [])
  value = cell.trim_suffix("\n")
  id = assignment.update
  "{@author(id)} set {assignment.column} to \"{value}\" (change {change_name(@schema, id)})"
}

fn Report.why_lost(self, node: Node, row: ChangeId, column: Str) -> Text {
  if node.view.hidden.has(row) { return "the row is hidden" }
  if not node.shows(row) { return "the row is deleted" }
  "change {change_name(@schema, @history.origin(row, column).id)} won"
}
