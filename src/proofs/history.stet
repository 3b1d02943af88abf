// Why the order in which changes come doesn't matter, and why rows are never in a circle.
part of history

// A version that has no more of any node's changes has no more in all.
proof fn fewer_of_each(fewer: [Size], more: [Size]) {
  require every node, count in fewer { count <= (more.get(node) else 0) }
  claim fewer.sum() <= more.sum()

  if fewer.size > 0 {
    last = fewer.size - 1
    fewer_of_each(fewer[..last], more[..min(last, more.size)])
  }
}

pub proof fn parents_are_lower(history: History) {
  claim every id: ChangeId {
    every link in history.links(id) {
      history.rows.has(id)
        and history.rows.has(link.parent)
        and height(history, link.parent) < height(history, id)
    }
  } by {
    parent_is_lower(history, id, link)
  }
}

proof fn parent_is_lower(history: History, id: ChangeId, link: Link) {
  require history.links(id).has(link)
  claim history.rows.has(id) and history.rows.has(link.parent)
  claim height(history, link.parent) < height(history, id)

  row = history.rows[id]
  if history.updates.winner(id, link.column) is some(winner) {
    prove was_made(history.updates.by_id, id, winner) and winner.value == :link(link)
    prove history.rows.get(link.parent) is some(parent) and parent.content.rank < row.content.rank
  } else {
    prove row.content.links.has(link) and insert_fits(history.rows, row)
  }
}

// The row has the same links in both, and the same changes set them.
pub spec fn have_same_links(a: History, b: History, row: ChangeId) -> Bool {
  a.rows.has(row)
    and b.rows.has(row)
    and (every link: Link { a.links(row).has(link) == b.links(row).has(link) })
    and every column: Text { a.origin(row, column) == b.origin(row, column) }
}

pub proof fn same_updates_give_same_row(a: History, b: History, row: ChangeId) {
  require a.rows.has(row), a.rows.get(row) == b.rows.get(row)
  require every id, update in a.updates.by_id { b.updates.by_id.get(id) == update }
  require every assignment: Assignment {
    was_made(a.updates.by_id, row, assignment) == was_made(b.updates.by_id, row, assignment)
  }

  claim have_same_links(a, b, row)
  claim every column: Text { a.value(row, column) == b.value(row, column) }

  updates.same_updates_give_same_winners(a.updates, b.updates, row)
  prove every column: Text { a.origin(row, column) == b.origin(row, column) }
}

pub proof fn same_changes_give_same_values(a: History, b: History) {
  require have_same_changes(a, b)
  claim have_same_values(a, b)

  prove every id, _ in a.rows {
    b.rows.has(id) and every column: Text { a.value(id, column) == b.value(id, column) }
  } by {
    same_updates_give_same_row(a, b, id)
  }
}

pub proof fn links_are_old_or_new(before: History, update: Update, after: History) {
  require adds_only(before, :update(update), after)

  spec row = update.row
  claim every link in after.links(row) {
    origin = after.origin(row, link.column)
    (before.links(row).has(link) and origin == before.origin(row, link.column))
      or (origin == update.stamp
        and any assignment in update.assignments { assignment.value == :link(link) })
  }
}

pub proof fn new_row_is_as_inserted(before: History, row: Row, after: History) {
  require adds_only(before, :insert(row), after), not before.rows.has(row.stamp.id)
  claim every column: Text { after.origin(row.stamp.id, column) == row.stamp }
  claim after.links(row.stamp.id) == row.content.links
  claim every id: ChangeId { id == row.stamp.id or after.links(id) == before.links(id) }

  prove every column: Text { before.updates.winner(row.stamp.id, column) is none }
}

pub proof fn keeps_other_values(
  before: History,
  update: Update,
  values: Map<Text, Value>,
  after: History,
) {
  require adds_only(before, :update(update), after),
    updates.is_draft(before.updates, update, values)
  claim every id, _ in after.rows {
    every column: Text {
      (id == update.row and values.has(column))
        or after.value(id, column) == before.value(id, column)
    }
  }
}
