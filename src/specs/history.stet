// The terms that claims about a history use. Nothing here is ever run.
part of history

// --- What one history has ---

pub spec fn has_change(history: History, id: ChangeId) -> Bool {
  history.rows.has(id) or history.deletions.has(id) or history.updates.by_id.has(id)
}

pub spec fn change_at(history: History, id: ChangeId) -> Change? {
  if history.rows.get(id) is some(row) { return :insert(row) }
  if history.updates.by_id.get(id) is some(update) { return :update(update) }
  :delete(try history.deletions.get(id))
}

pub spec fn holds(history: History, change: Change) -> Bool {
  change_at(history, change.stamp().id) == change
}

pub spec fn is_deleted(history: History, id: ChangeId) -> Bool {
  any _, deletion in history.deletions { deletion.rows.has(id) }
}

// One of these changes is a deletion that lists the row.
pub spec fn is_deleted_by(history: History, row: ChangeId, ids: [ChangeId]) -> Bool {
  any id in ids {
    history.deletions.get(id) is some(deletion) and deletion.rows.has(row)
  }
}

// Orders rows by rank, and then by when they arrived.
pub spec fn height(history: History, id: ChangeId) -> Int {
  claim 0 <= result < height_limit()

  at = history.rows.position(id) else return 0
  history.rows[id].content.rank * height_per_rank + at
}

// A rank is a Size too, so it's also below `height_per_rank`.
pub spec fn height_limit() -> Int { height_per_rank * height_per_rank }

// --- Whether a history can take a change ---

// This is its author's next change, and all that it builds on is here.
pub spec fn can_take(history: History, change: Change) -> Bool {
  stamp = change.stamp()
  stamp.id.number == history.version.count(stamp.id.node) + 1
    and (every node, count in stamp.seen.counts { count <= history.version.count(node) })
    and fits(history.rows, change)
}

pub spec fn fits(rows: Map<ChangeId, Row>, change: Change) -> Bool {
  match change {
    :insert(row) => insert_fits(rows, row)
    :delete(deletion) => every id in deletion.rows { rows.has(id) }
    :update(update) => update_fits(rows, update)
  }
}

// An inserted row's parents are here, and none outranks it.
pub spec fn insert_fits(rows: Map<ChangeId, Row>, row: Row) -> Bool {
  every link in row.content.links {
    rows.get(link.parent) is some(parent) and parent.content.rank <= row.content.rank
  }
}

// An updated row and its new parents are here, and it outranks them.
pub spec fn update_fits(rows: Map<ChangeId, Row>, update: Update) -> Bool {
  rows.get(update.row) is some(row) and every assignment in update.assignments {
    if assignment.value is :link(link) {
      rows.get(link.parent) is some(parent) and parent.content.rank < row.content.rank
    }
  }
}

// The change points to this row, deletes it or updates it.
pub spec fn names_row(change: Change, id: ChangeId) -> Bool {
  match change {
    :insert(row) => any link in row.content.links { link.parent == id }
    :delete(deletion) => deletion.rows.has(id)
    :update(update) => update.row == id or any assignment in update.assignments {
      assignment.value is :link(link) and link.parent == id
    }
  }
}

// --- How a history has grown ---

// No change has been lost or altered.
pub spec fn keeps_every_change(before: History, after: History) -> Bool {
  (every id, row in before.rows { after.rows.get(id) == row })
    and (every id, deletion in before.deletions { after.deletions.get(id) == deletion })
    and every id, update in before.updates.by_id { after.updates.by_id.get(id) == update }
}

// The list has each insert and each deletion that's come since `before`.
pub spec fn lists_the_news(before: History, after: History, news: [ChangeId]) -> Bool {
  (every id, _ in after.rows { before.rows.has(id) or news.has(id) })
    and every id, _ in after.deletions { before.deletions.has(id) or news.has(id) }
}

// All that `after` has was in `before` or in the list.
pub spec fn takes_only(before: History, changes: [Change], after: History) -> Bool {
  every id: ChangeId {
    if change_at(after, id) is some(change) { has_change(before, id) or changes.has(change) }
  }
}

// `after` has this change and all that `before` had, and no others.
pub spec fn adds_only(before: History, change: Change, after: History) -> Bool {
  keeps_every_change(before, after) and match change {
    :insert(row) => after.rows.get(row.stamp.id) == row
      and (every id, _ in after.rows { id == row.stamp.id or before.rows.has(id) })
      and identical(after.deletions, before.deletions)
      and has_same_updates(before, after)
    :delete(deletion) => after.deletions.get(deletion.stamp.id) == deletion
      and (every id, _ in after.deletions { id == deletion.stamp.id or before.deletions.has(id) })
      and identical(after.rows, before.rows)
      and has_same_updates(before, after)
    :update(update) => after.updates.by_id.get(update.stamp.id) == update
      and (every id, _ in after.updates.by_id {
        id == update.stamp.id or before.updates.by_id.has(id)
      })
      and identical(after.rows, before.rows)
      and identical(after.deletions, before.deletions)
      and updates.keeps_other_winners(before.updates, update, after.updates)
  }
}

pub spec fn has_same_updates(before: History, after: History) -> Bool {
  identical(after.updates, before.updates) and identical(after.updated_links, before.updated_links)
}

// --- How two nodes' histories compare ---

// No id stands for one change here and another there.
pub spec fn agree(a: History, b: History) -> Bool {
  every id: ChangeId {
    if has_change(a, id) and has_change(b, id) { change_at(a, id) == change_at(b, id) }
  }
}

// The Maps' `==` ignores the order in which the changes arrived.
pub spec fn have_same_changes(a: History, b: History) -> Bool {
  a.rows == b.rows and a.deletions == b.deletions and a.updates.by_id == b.updates.by_id
}

pub spec fn have_same_values(a: History, b: History) -> Bool {
  every id, _ in a.rows {
    b.rows.has(id) and every column: Text { a.value(id, column) == b.value(id, column) }
  }
}

// --- What a History claims of its own fields ---

// This is about the parents that rows were inserted with. Together with the ranks, it means that
// rows never point to each other in a circle, even if their tables do.
pub spec fn parents_come_first(rows: Map<ChangeId, Row>) -> Bool {
  every id, row in rows {
    every link in row.content.links {
      rows.position(link.parent) is some(parent_at)
        and rows.position(id) is some(at)
        and parent_at < at
    }
  }
}

spec fn has_the_winning_links(
  rows: Map<ChangeId, Row>,
  updates: Updates,
  updated: LinksByRow,
) -> Bool {
  every id, row in rows {
    every link: Link {
      links_of(rows, updated, id).has(link) == is_winning_link(updates, row, link)
    }
  }
}

spec fn lists_the_children(
  rows: Map<ChangeId, Row>,
  updated: LinksByRow,
  children: Children,
) -> Bool {
  every parent: ChangeId {
    every id: ChangeId {
      has_child(children, parent, id) == points_to(links_of(rows, updated, id), parent)
    }
  }
}

spec fn lists_the_deletions(deletions: Map<ChangeId, Deletion>, tombstones: IdsByRow) -> Bool {
  every row: ChangeId {
    every id: ChangeId {
      is_listed(tombstones, row, id)
        == (deletions.get(id) is some(deletion) and deletion.rows.has(row))
    }
  }
}

spec fn is_listed(lists: IdsByRow, key: ChangeId, id: ChangeId) -> Bool {
  lists.get(key) is some(ids) and ids.has(id)
}
