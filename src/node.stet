// One writable copy of the tables. It takes writes without asking any other node.
import ./change { Change, ChangeId, Content, Deletion, NodeId, Row, Stamp }
import ./history { History }
import ./view { View, follows_the_rules, has_references_intact, have_same_changes }

pub type Node {
  pub readonly id: NodeId,
  pub readonly history: History = History.new(),
  pub readonly view: View = View {},
}
  claim follows_the_rules(@history, @view)
  claim has_references_intact(@history, @view)

pub proof fn same_changes_show_same_rows(a: Node, b: Node) {
  require have_same_changes(a.history, b.history)
  claim every id: ChangeId { a.shows(id) == b.shows(id) }
  claim every id: ChangeId { a.view.hidden.has(id) == b.view.hidden.has(id) }

  view.same_changes_give_same_view(a.history, a.view, b.history, b.view)
}

pub fn Node.new(id: NodeId) -> Node { Node { id } }

pub fn Node.shows(self, id: ChangeId) -> Bool { @view.visible.has(id) }

// There's more than one only if nodes used the name without seeing each other's row.
pub fn Node.visible_named(self, table: Str, name: Str) -> List<ChangeId> {
  @history.rows_named(table, name).filter(id => @shows(id))
}

fn Node.next_stamp(self) -> Stamp {
  Stamp { id: @history.version.next_id(@id), seen: @history.version }
}

pub fn Node.insert(edit self, take content: Content) -> ChangeId {
  require content.links.all(link => @shows(link.parent))

  // The row is new and is visible at once, and no other row comes or goes.
  claim not (old self).history.rows.has(result)
  claim @history.rows.get(result) is some(row) and row.content == old content
  claim every id: ChangeId { @shows(id) == (id == result or (old self).shows(id)) }

  stamp = @next_stamp()
  id = stamp.id
  if not @history.add(:insert(Row { stamp, content })) { panic("a node's own change is ready") }

  // The row knows of every deletion here, and its parents are visible, so there's nothing to
  // resolve.
  @view.visible.add(id)
  id
}

// Deletes the row and every visible row below it.
pub fn Node.delete(edit self, target: ChangeId) {
  require @shows(target)

  deletion = Deletion { stamp: @next_stamp(), target, rows: @visible_subtree(target) }
  if not @history.add(:delete(deletion)) { panic("a node's own change is ready") }
  @view = view.resolve(@history)
}

fn Node.visible_subtree(self, top: ChangeId) -> List<ChangeId> {
  var found = Set.of([top])
  for id, row in @history.rows {
    if row.content.links.any(link => found.has(link.parent)) and @shows(id) { found.add(id) }
  }

  found.into_list()
}

// Takes in other nodes' changes, and passes over any that it has or isn't ready for.
pub fn Node.merge(edit self, take changes: List<Change>) {
  var has_news = false
  for change in take changes {
    invariant has_news or identical(@history, old @history)

    if @history.add(change) { has_news = true }
  }

  if has_news { @view = view.resolve(@history) }
}
