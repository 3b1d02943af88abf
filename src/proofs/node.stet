// Why a node's own writes do what its user asked.
part of node

// A row that knew of every deletion, and whose parents are visible, only has to be shown.
proof fn insert_takes_effect(node: Node, row: Row, after: History, now: View) {
  require adds_only(node.history, :insert(row), after), is_next_stamp(node, row.stamp)
  require every link in row.content.links { node.shows(link.parent) }
  require identical(now.hidden, node.view.hidden)
  require every id: ChangeId {
    now.visible.has(id) == (id == row.stamp.id or node.shows(id))
  }

  claim follows_the_rules(after, now) and has_references_intact(after, now)
  claim have_same_values(node.history, after)
  claim every column: Text {
    after.value(row.stamp.id, column) == row.content.value(column)
  }

  new = row.stamp.id
  prove every id, _ in node.history.rows { history.have_same_links(node.history, after, id) } by {
    history.same_updates_give_same_row(node.history, after, id)
  }

  history.new_row_is_as_inserted(node.history, row, after)
  prove not row_loses_to_any_deletion(after, new) and not is_deleted(after, new)
  prove not has_parent_in(after, new, now.hidden)
  prove every id, _ in node.history.rows {
    now.hidden.has(id)
      == (row_loses_to_any_deletion(after, id) or has_parent_in(after, id, now.hidden))
  } by {
    view.is_judged_alike(node.history, node.view.hidden, after, now.hidden, id)
  }

  prove view.hides_the_losers(after, now.hidden)
  prove every id: ChangeId {
    has_child_in(after, id, now.visible)
      == (has_child_in(node.history, id, node.view.visible) or points_to(row.content.links, id))
  }
}

// `after` is the node's history with one more deletion, which knew of all the rest.
spec fn adds_deletion(node: Node, deletion: Deletion, after: History) -> Bool {
  identical(after.rows, node.history.rows)
    and history.has_same_updates(node.history, after)
    and deletion.stamp.seen == node.history.version
    and after.deletions.get(deletion.stamp.id) == deletion
    and (every id, other in node.history.deletions { after.deletions.get(id) == other })
    and every id, other in after.deletions {
      other == deletion or node.history.deletions.get(id) == other
    }
}

proof fn deletion_takes_effect(node: Node, deletion: Deletion, after: History, now: View) {
  require adds_deletion(node, deletion, after), follows_the_rules(after, now)
  require is_subtree(node, deletion.target, deletion.rows)
  claim every id in now.visible { node.shows(id) and not deletion.rows.has(id) }
  claim every id, _ in after.rows {
    if node.shows(id) and not now.visible.has(id) {
      deletion.rows.has(id) or is_deleted(node.history, id)
    }
  }

  hides_no_more(node, deletion, after, now.hidden)
  view.hidden_agree_before(
    node.history,
    node.view.hidden,
    node.history,
    now.hidden,
    history.height_limit(),
  )
  shows_no_more_from(node, deletion, after, now, 0)
}

// A deletion that knew of every row clashes with none of them.
proof fn hides_no_more(node: Node, deletion: Deletion, after: History, hidden: Set<ChangeId>) {
  require adds_deletion(node, deletion, after), view.hides_the_losers(after, hidden)
  claim view.hides_the_losers(node.history, hidden)
}

// By induction from children to parents.
proof fn shows_no_more_from(node: Node, deletion: Deletion, after: History, now: View, start: Int) {
  require adds_deletion(node, deletion, after), view.shows_the_rest(after, now)
  require is_subtree(node, deletion.target, deletion.rows)
  require every id: ChangeId { now.hidden.has(id) == node.view.hidden.has(id) }
  require start <= history.height_limit()
  decreases history.height_limit() - start
  claim every id in now.visible {
    if height(after, id) >= start { node.shows(id) and not deletion.rows.has(id) }
  } by {
    shows_no_more_from(node, deletion, after, now, start + 1)
    history.parents_are_lower(after)
    prove is_deleted(after, id) == (is_deleted(node.history, id) or deletion.rows.has(id))
    prove if has_child_in(after, id, now.visible) { node.shows(id) and not deletion.rows.has(id) }
  }
}

// `after` is the node's history with one more update, which knew of all the rest, and names only
// rows that the node showed.
spec fn adds_update(node: Node, update: Update, after: History) -> Bool {
  adds_only(node.history, :update(update), after)
    and is_next_stamp(node, update.stamp)
    and node.shows(update.row)
    and every assignment in update.assignments {
      if assignment.value is :link(link) { node.shows(link.parent) }
    }
}

// Only this row's links differ, and they all point to rows that the node showed.
spec fn moves_only(node: Node, row: ChangeId, after: History) -> Bool {
  identical(after.rows, node.history.rows)
    and identical(after.deletions, node.history.deletions)
    and node.shows(row)
    and (every link in after.links(row) { node.shows(link.parent) })
    and every id, _ in after.rows {
      id == row or history.have_same_links(node.history, after, id)
    }
}

proof fn update_takes_effect(node: Node, update: Update, after: History, now: View) {
  require adds_update(node, update, after), follows_the_rules(after, now)
  claim now.visible.has(update.row)
  claim every id in now.visible { node.shows(id) }
  claim every id in node.view.visible {
    now.visible.has(id)
      or (is_deleted(node.history, id) and not has_child_in(after, id, now.visible))
  }

  update_has_no_clash(node, update, after)
  move_hides_no_more(node, update.row, after)
  view.hidden_agree_before(after, node.view.hidden, after, now.hidden, history.height_limit())
  move_shows_no_more_from(node, update.row, after, now, 0)
  move_keeps_rows_from(node, update.row, after, now, height(node.history, update.row))
}

proof fn update_has_no_clash(node: Node, update: Update, after: History) {
  require adds_update(node, update, after)
  claim moves_only(node, update.row, after) and not row_loses_to_any_deletion(after, update.row)

  prove every id, _ in after.rows {
    if id != update.row { history.have_same_links(node.history, after, id) }
  } by {
    history.same_updates_give_same_row(node.history, after, id)
  }

  history.links_are_old_or_new(node.history, update, after)
}

proof fn move_hides_no_more(node: Node, row: ChangeId, after: History) {
  require moves_only(node, row, after), not row_loses_to_any_deletion(after, row)
  claim view.hides_the_losers(after, node.view.hidden)

  hidden = node.view.hidden
  prove every id, _ in after.rows {
    if id != row {
      hidden.has(id) == (row_loses_to_any_deletion(after, id) or has_parent_in(after, id, hidden))
    }
  } by {
    view.is_judged_alike(node.history, hidden, after, hidden, id)
  }
}

// By induction from children to parents.
proof fn move_shows_no_more_from(node: Node, row: ChangeId, after: History, now: View, start: Int) {
  require moves_only(node, row, after), view.shows_the_rest(after, now)
  require every id: ChangeId { now.hidden.has(id) == node.view.hidden.has(id) }
  require start <= history.height_limit()
  decreases history.height_limit() - start
  claim every id in now.visible {
    if height(after, id) >= start { node.shows(id) }
  } by {
    move_shows_no_more_from(node, row, after, now, start + 1)
    history.parents_are_lower(after)
    prove if has_child_in(after, id, now.visible) { node.shows(id) }
  }
}

// A move only affects the row's ancestors, so a restored row is still needed after it's moved.
proof fn move_keeps_rows_from(node: Node, row: ChangeId, after: History, now: View, start: Int) {
  require moves_only(node, row, after), view.shows_the_rest(after, now)
  require every id: ChangeId { now.hidden.has(id) == node.view.hidden.has(id) }
  require height(node.history, row) <= start <= history.height_limit()
  decreases history.height_limit() - start
  claim every id in node.view.visible {
    if height(node.history, id) >= start { now.visible.has(id) }
  } by {
    move_keeps_rows_from(node, row, after, now, start + 1)
    history.parents_are_lower(node.history)
    prove if has_child_in(node.history, id, node.view.visible) {
      has_child_in(after, id, now.visible)
    }
  }
}
