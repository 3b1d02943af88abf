// Why a node's own writes do what its user asked.
part of node

// A row that knew of every deletion, and whose parents are visible, only has to be shown.
proof fn insert_takes_effect(node: Node, row: Row, after: History, now: View) {
  require adds_only(node.history, :insert(row), after), is_next_stamp(node, row.stamp)
  require every link in row.content.links { node.shows(link.parent) }
  require identical(now.hidden, node.view.hidden)
  require every id: ChangeId {
    now.visible.has(id) == (id == row.stamp.id or node.shows(id))
  }

  claim follows_the_rules(after, now) and has_references_intact(after, now)

  prove not loses_a_clash(after, row.stamp.id) and not is_deleted(after, row.stamp.id)
  prove view.hides_the_losers(after, now.hidden)
  prove every id: ChangeId {
    has_child_in(after, id, now.visible)
      == (has_child_in(node.history, id, node.view.visible) or points_to(row.content.links, id))
  }
}

// `after` is the node's history with one more deletion, which knew of all the rest.
spec fn adds_deletion(node: Node, deletion: Deletion, after: History) -> Bool {
  identical(after.rows, node.history.rows)
    and deletion.stamp.seen == node.history.version
    and after.deletions.get(deletion.stamp.id) == deletion
    and (every id, other in node.history.deletions { after.deletions.get(id) == other })
    and every id, other in after.deletions {
      other == deletion or node.history.deletions.get(id) == other
    }
}

proof fn deletion_takes_effect(node: Node, deletion: Deletion, after: History, now: View) {
  require adds_deletion(node, deletion, after), follows_the_rules(after, now)
  require is_subtree(node, deletion.target, deletion.rows)
  claim every id in now.visible { node.shows(id) and not deletion.rows.has(id) }
  claim every id, _ in after.rows {
    if node.shows(id) and not now.visible.has(id) {
      deletion.rows.has(id) or is_deleted(node.history, id)
    }
  }

  hides_no_more(node, deletion, after, now.hidden)
  view.hidden_agree_before(
    node.history, node.view.hidden, node.history, now.hidden, after.rows.size,
  )
  shows_no_more_from(node, deletion, after, now, 0)
}

// A deletion that knew of every row clashes with none of them.
proof fn hides_no_more(node: Node, deletion: Deletion, after: History, hidden: Set<ChangeId>) {
  require adds_deletion(node, deletion, after), view.hides_the_losers(after, hidden)
  claim view.hides_the_losers(node.history, hidden)
}

// By induction from children to parents.
proof fn shows_no_more_from(node: Node, deletion: Deletion, after: History, now: View, start: Int) {
  require adds_deletion(node, deletion, after), view.shows_the_rest(after, now)
  require is_subtree(node, deletion.target, deletion.rows)
  require every id: ChangeId { now.hidden.has(id) == node.view.hidden.has(id) }
  require 0 <= start <= after.rows.size
  decreases after.rows.size - start
  claim every id in now.visible {
    if after.rows.position(id) is some(at) and at >= start {
      node.shows(id) and not deletion.rows.has(id)
    }
  }

  if start < after.rows.size {
    shows_no_more_from(node, deletion, after, now, start + 1)
    id = after.rows.key_at(start)
    prove is_deleted(after, id) == (is_deleted(node.history, id) or deletion.rows.has(id))
    prove if has_child_in(after, id, now.visible) { node.shows(id) and not deletion.rows.has(id) }
  }
}
