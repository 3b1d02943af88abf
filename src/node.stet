// One writable copy of the tables. It takes writes without asking any other node.
import ./change {
  Assignment, Change, ChangeId, Content, Deletion, NodeId, Rank, Row, Stamp, Update, Value,
}
import ./children { points_to }
import ./clash { row_loses_to_any_deletion }
import ./history {
  History, adds_only, has_change, have_same_changes, have_same_values, height, holds, is_deleted,
  keeps_every_change, takes_only,
}
import ./replies { is_consistent_with, is_in_order_for }
import ./updates
import ./view {
  View, follows_the_rules, has_references_intact, has_parent_in, has_child_in, knows_the_children,
}

part proofs/node

pub type Node {
  pub readonly id: NodeId,
  pub readonly history: History = History.new(),
  pub readonly view: View = View.new(),
}
  claim follows_the_rules(@history, @view)
  claim has_references_intact(@history, @view)
  claim knows_the_children(@history, @view)
  claim every method {
    @id == old @id and keeps_every_change(old @history, @history)
  }

pub proof fn same_changes_show_same_rows(a: Node, b: Node) {
  require have_same_changes(a.history, b.history)
  claim every id: ChangeId { a.shows(id) == b.shows(id) }
  claim every id: ChangeId { a.view.hidden.has(id) == b.view.hidden.has(id) }
  claim have_same_values(a.history, b.history)

  history.same_changes_give_same_values(a.history, b.history)
  view.same_changes_give_same_view(a.history, a.view, b.history, b.view)
}

pub fn Node.new(id: NodeId) -> Node { Node { id } }

pub fn Node.shows(self, id: ChangeId) -> Bool { @view.visible.has(id) }

// There's more than one only if nodes used the name without seeing each other's row.
pub fn Node.visible_named(self, table: Str, name: Str) -> List<ChangeId> {
  @history.rows_named(table, name).filter(id => @shows(id))
}

// The stamp has a new id of this node's, and has seen just the changes that the node has.
pub spec fn is_next_stamp(node: Node, stamp: Stamp) -> Bool {
  stamp.id.node == node.id
    and stamp.id.number == node.history.version.count(node.id) + 1
    and stamp.seen == node.history.version
    and not has_change(node.history, stamp.id)
    and every id: ChangeId {
      if id.number > 0 { stamp.seen.has(id) == has_change(node.history, id) }
    }
}

pub fn Node.rank(self, row: ChangeId) -> Rank { @history.rows[row].content.rank }

fn Node.next_stamp(self) -> Stamp {
  Stamp { id: @history.version.next_id(@id), seen: @history.version }
}

// The row is new, and is shown with the values that it was inserted with. No other row has come,
// gone or been freed, and no other value has altered.
pub spec fn gains_only(before: Node, row: ChangeId, after: Node) -> Bool {
  not before.history.rows.has(row)
    and after.history.rows.get(row) is some(made)
    and (every column: Text {
      after.history.value(row, column) == made.content.value(column)
    })
    and (every id: ChangeId { after.shows(id) == (id == row or before.shows(id)) })
    and identical(after.view.hidden, before.view.hidden)
    and have_same_values(before.history, after.history)
}

pub fn Node.insert(edit self, take content: Content) -> ChangeId {
  proved require every link in content.links { @shows(link.parent) }
  require every link in content.links { @rank(link.parent) <= content.rank }

  claim gains_only(old self, result, self)
  claim @history.rows.get(result) is some(row) and row.content == old content

  // It's the only change that's made, and it records just what the node knew.
  claim @history.rows.get(result) is some(row)
    and adds_only(old @history, :insert(row), @history)
    and is_next_stamp(old self, row.stamp)

  stamp = @next_stamp()
  id = stamp.id
  @history.append(:insert(Row { stamp, content }))

  // The row knows of every deletion here, and its parents are visible, so no other row changes.
  @view.show(id, @history.links(id))
  proof insert_takes_effect(old self, @history.rows[id], @history, @view)
  id
}

// Deletes the row and every visible row below it.
pub fn Node.delete(edit self, target: ChangeId) {
  proved require @shows(target)

  // One change is made. It records just what the node knew, and just the rows that it showed from
  // the target down.
  claim @history.deletions.get((old @history).version.next_id(@id)) is some(made)
    and adds_only(old @history, :delete(made), @history)
    and is_next_stamp(old self, made.stamp)
    and made.target == target
    and is_subtree(old self, target, made.rows)

  // The row goes at once, even if it had been restored, and no row appears.
  claim not @shows(target)
  claim every id in @view.visible { (old self).shows(id) }

  // Any other row only goes if it has lost a parent, or had been restored.
  claim every id, _ in @history.rows {
    if (old self).shows(id) and not @shows(id) {
      id == target
        or is_deleted(old @history, id)
        or any link in @history.links(id) { not @shows(link.parent) }
    }
  }

  deletion = Deletion { stamp: @next_stamp(), target, rows: @visible_subtree(target) }
  news: List<ChangeId> = [deletion.stamp.id]
  spec made = deletion
  @history.append(:delete(deletion))
  proof view.stays_right_elsewhere(old @history, @view, @history, news, [], [])
  @view.catch_up(@history, news)
  proof deletion_takes_effect(old self, made, @history, @view)
}

// All of `ids` are visible, and a visible row is among them just if it's the top or has a parent
// among them.
spec fn is_subtree(node: Node, top: ChangeId, ids: [ChangeId]) -> Bool {
  (every id in ids { node.shows(id) }) and every id, _ in node.history.rows {
    if node.shows(id) {
      ids.has(id) == (id == top or any link in node.history.links(id) { ids.has(link.parent) })
    }
  }
}

fn Node.visible_subtree(self, top: ChangeId) -> List<ChangeId> {
  proved require @shows(top)
  claim is_subtree(self, top, result)

  var found = Set.of([top]), at = 0
  while at < found.size {
    invariant found.has(top) and every id in found {
      @shows(id) and (id == top or has_parent_in(@history, id, found))
    }

    invariant every id, _ in @history.rows {
      every link in @history.links(id) {
        if @shows(id) and found.position(link.parent) is some(i) and i < at { found.has(id) }
      }
    }

    found.extend(@view.children.of(found.key_at(at)))
    at += 1
  }

  found.into_list()
}

// Sets some of a row's columns, and returns the id of that change.
pub fn Node.update(edit self, row: ChangeId, values: Map<Text, Value>) -> ChangeId {
  proved require @shows(row) and shows_the_parents(self, values)
  require every _, value in values {
    if value is :link(link) { @rank(link.parent) < @rank(row) } else { true }
  }

  // One change is made, and it records just what the node knew.
  claim @history.updates.by_id.get(result) is some(made)
    and adds_only(old @history, :update(made), @history)
    and is_next_stamp(old self, made.stamp)
    and made.row == row
    and every id: ChangeId {
      if history.names_row(:update(made), id) { (old self).shows(id) }
    }

  // The values show at once, and no other value alters.
  claim @shows(row) and every column, value in values { @history.value(row, column) == value }
  claim every id, _ in @history.rows {
    every column: Text {
      (id == row and values.has(column))
        or @history.value(id, column) == (old @history).value(id, column)
    }
  }

  // Each has the next revision, even if it's the same as before.
  claim every column, _ in values {
    @history.updates.revision(row, column) == (old @history).updates.revision(row, column) + 1
  }

  // No row appears, and only restored rows that are no longer needed go.
  claim every id in @view.visible { (old self).shows(id) }
  claim every id in old @view.visible {
    @shows(id) or (is_deleted(old @history, id) and not has_child_in(@history, id, @view.visible))
  }

  update = @history.updates.draft(@next_stamp(), row, values)
  id = update.stamp.id
  spec made = update
  updated: List<ChangeId> = [row]
  former_parents = @view.set_aside(@history, updated)
  @history.append(:update(update))
  proof updates.draft_wins(old @history.updates, made, values, @history.updates)
  proof history.keeps_other_values(old @history, made, values, @history)
  proof view.stays_right_elsewhere(old @history, @view, @history, [], updated, former_parents)
  @view.catch_up(@history, [], updated, former_parents)
  proof update_takes_effect(old self, made, @history, @view)
  id
}

pub spec fn shows_the_parents(node: Node, values: Map<Text, Value>) -> Bool {
  every _, value in values {
    if value is :link(link) { node.shows(link.parent) }
  }
}

// Takes in other nodes' changes, and passes over any that it has or isn't ready for.
pub fn Node.merge(edit self, take changes: List<Change>) {
  // It takes in nothing else, and it takes in all of them if they come in order.
  claim takes_only(old @history, old changes, @history)
  spec are_in_order =
    is_in_order_for(old @history, old changes) and is_consistent_with(old @history, old changes)
  claim if are_in_order {
    every change in old changes { holds(@history, change) }
  }

  updated = changes.filter_map(change => change.updated_row()).filter(id => @history.rows.has(id))
  former_parents = @view.set_aside(@history, updated)
  before = copy @history.version
  for at, change in take changes {
    invariant keeps_every_change(old @history, @history)
    invariant takes_only(old @history, old changes, @history)
    invariant if are_in_order {
      every i in 0..at { holds(@history, (old changes)[i]) }
    }

    proof if are_in_order {
      replies.next_is_ready(old @history, old changes, at, @history)
    }

    _ = @history.add(change)
  }

  news = @history.ids_after(before)
  proof view.stays_right_elsewhere(old @history, @view, @history, news, updated, former_parents)
  @view.catch_up(@history, news, updated, former_parents)
}
