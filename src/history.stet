// The changes that one node has. It takes a change only after all that the change's author had, so
// a child never arrives before its parent, nor a deletion before the rows that it deletes.
import ./change { Change, ChangeId, Deletion, Row, Version }
import ./children { Children, has_child, points_to }

part proofs/history

type IdsByRow = Map<ChangeId, List<ChangeId>>

pub type History {
  pub readonly version: Version = Version {},
  pub readonly rows: Map<ChangeId, Row> = Map(),  // These are in the order that they arrived.
  pub readonly deletions: Map<ChangeId, Deletion> = Map(),
  by_name: Map<(Text, Text), List<ChangeId>> = Map(),
  children: Children = Children.new(),
  tombstones: IdsByRow = Map(),  // For each row, the deletions that list it.
}
  claim every id, row in @rows { row.stamp.id == id and @version.has(id) }
  claim every id, deletion in @deletions { deletion.stamp.id == id and @version.has(id) }
  claim every _, deletion in @deletions {
    every id in deletion.rows { @rows.has(id) }
  }
  claim parents_come_first(@rows)
  claim lists_the_children(@rows, @children)
  claim lists_the_deletions(@deletions, @tombstones)

  // The version counts just the changes that are here, and no id is used twice.
  claim every id: ChangeId { has_change(self, id) == (id.number > 0 and @version.has(id)) }
  claim every id, _ in @rows { not @deletions.has(id) }

  // A change's author had fewer changes than any history that has it.
  claim every _, row in @rows { row.stamp.seen.counts.sum() < @version.counts.sum() }
  claim every _, deletion in @deletions { deletion.stamp.seen.counts.sum() < @version.counts.sum() }

pub spec fn has_change(history: History, id: ChangeId) -> Bool {
  history.rows.has(id) or history.deletions.has(id)
}

pub spec fn change_at(history: History, id: ChangeId) -> Change? {
  if history.rows.get(id) is some(row) { return :insert(row) }
  :delete(try history.deletions.get(id))
}

pub spec fn holds(history: History, change: Change) -> Bool {
  change_at(history, change.stamp().id) == change
}

// This also means that rows never point to each other in a circle, even if their tables do.
pub spec fn parents_come_first(rows: Map<ChangeId, Row>) -> Bool {
  every id, row in rows {
    every link in row.content.links {
      rows.position(link.parent) is some(parent_at)
        and rows.position(id) is some(at)
        and parent_at < at
    }
  }
}

spec fn lists_the_children(rows: Map<ChangeId, Row>, children: Children) -> Bool {
  every parent: ChangeId {
    every id: ChangeId {
      has_child(children, parent, id)
        == (rows.get(id) is some(row) and points_to(row.content.links, parent))
    }
  }
}

spec fn lists_the_deletions(deletions: Map<ChangeId, Deletion>, tombstones: IdsByRow) -> Bool {
  every row: ChangeId {
    every id: ChangeId {
      is_listed(tombstones, row, id)
        == (deletions.get(id) is some(deletion) and deletion.rows.has(row))
    }
  }
}

spec fn is_listed(lists: IdsByRow, key: ChangeId, id: ChangeId) -> Bool {
  lists.get(key) is some(ids) and ids.has(id)
}

// No change has been lost or altered.
pub spec fn keeps_every_change(before: History, after: History) -> Bool {
  (every id, row in before.rows { after.rows.get(id) == row })
    and every id, deletion in before.deletions { after.deletions.get(id) == deletion }
}

// The list has each row that's been inserted or deleted since `before`.
pub spec fn touches_only(before: History, after: History, touched: [ChangeId]) -> Bool {
  (every id, _ in after.rows { before.rows.has(id) or touched.has(id) })
    and every id, deletion in after.deletions {
      before.deletions.has(id) or every row in deletion.rows { touched.has(row) }
    }
}

// This is its author's next change, and all that it builds on is here.
pub spec fn can_take(history: History, change: Change) -> Bool {
  stamp = change.stamp()
  stamp.id.number == history.version.count(stamp.id.node) + 1
    and (every node, count in stamp.seen.counts { count <= history.version.count(node) })
    and match change {
      :insert(row) => every link in row.content.links { history.rows.has(link.parent) }
      :delete(deletion) => every id in deletion.rows { history.rows.has(id) }
    }
}

// The change points to this row, or deletes it.
pub spec fn names_row(change: Change, id: ChangeId) -> Bool {
  match change {
    :insert(row) => any link in row.content.links { link.parent == id }
    :delete(deletion) => deletion.rows.has(id)
  }
}

// The change can't be taken before the one that has this id.
pub spec fn builds_on(change: Change, id: ChangeId) -> Bool {
  stamp = change.stamp()
  is_earlier = id.node == stamp.id.node and id.number < stamp.id.number
  names_row(change, id) or (id.number > 0 and (is_earlier or stamp.seen.has(id)))
}

// All that each change builds on is in the history, or earlier in the list.
pub spec fn is_in_order_for(history: History, changes: [Change]) -> Bool {
  every at, change in changes {
    change.stamp().id.number > 0 and every id: ChangeId {
      if builds_on(change, id) { has_change(history, id) or has_id(changes[..at], id) }
    }
  }
}

// Among the history and the list, no id stands for two different changes, or for both a deletion
// and a row that's named.
pub spec fn is_consistent_with(history: History, changes: [Change]) -> Bool {
  every change in changes {
    id = change.stamp().id
    (not has_change(history, id) or holds(history, change))
      and (every other, _ in history.deletions { not names_row(change, other) })
      and every other in changes {
        (other.stamp().id != id or other == change)
          and (other is :insert(_) or not names_row(change, other.stamp().id))
      }
  }
}

// All that `after` has was in `before` or in the list.
pub spec fn takes_only(before: History, changes: [Change], after: History) -> Bool {
  every id: ChangeId {
    if change_at(after, id) is some(change) { has_change(before, id) or changes.has(change) }
  }
}

// `after` has this change and all that `before` had, and no others.
pub spec fn adds_only(before: History, change: Change, after: History) -> Bool {
  keeps_every_change(before, after) and match change {
    :insert(row) => after.rows.get(row.stamp.id) == row
      and (every id, _ in after.rows { id == row.stamp.id or before.rows.has(id) })
      and identical(after.deletions, before.deletions)
    :delete(deletion) => after.deletions.get(deletion.stamp.id) == deletion
      and (every id, _ in after.deletions { id == deletion.stamp.id or before.deletions.has(id) })
      and identical(after.rows, before.rows)
  }
}

pub fn History.new() -> History { History {} }

// Returns every row that has had this name in this table, whether or not it's visible.
pub fn History.rows_named(self, table: Str, name: Str) -> [ChangeId] {
  @by_name.get((table, name)) else []
}

// Returns every row that points to this one, whether or not it's visible.
pub fn History.children_of(self, parent: ChangeId) -> List<ChangeId> {
  claim every id: ChangeId {
    result.has(id) == (@rows.get(id) is some(row) and points_to(row.content.links, parent))
  }

  @children.of(parent)
}

// Returns the deletions that list this row, in the order that they arrived.
pub fn History.deletions_of(self, row: ChangeId) -> [ChangeId] {
  claim every id: ChangeId {
    result.has(id) == (@deletions.get(id) is some(deletion) and deletion.rows.has(row))
  }

  @tombstones.get(row) else []
}

pub fn History.has_deleted(self, row: ChangeId) -> Bool {
  claim result == any _, deletion in @deletions { deletion.rows.has(row) }

  not @deletions_of(row).is_empty()
}

// This is false for a change that's already here or has come too early.
fn History.is_ready_for(self, change: Change) -> Bool {
  claim result == can_take(self, change)

  stamp = change.stamp()
  has_its_rows = match change {
    :insert(row) => row.content.links.all(link => @rows.has(link.parent))
    :delete(deletion) => deletion.rows.all(id => @rows.has(id))
  }

  stamp.id == @version.next_id(stamp.id.node) and @version.has_all(stamp.seen) and has_its_rows
}

// Returns false, and does nothing, for a change that it isn't ready for.
pub fn History.add(edit self, take change: Change) -> Bool {
  claim result == can_take(old self, old change)
  claim if result { adds_only(old self, old change, self) } else { identical(self, old self) }

  if not @is_ready_for(change) { return false }
  @append(change)
  true
}

pub fn History.append(edit self, take change: Change) {
  proved require can_take(self, change)
  claim adds_only(old self, old change, self)

  proof fewer_of_each(change.stamp().seen.counts, @version.counts)
  id = change.stamp().id
  @version.advance_to(id)
  match take change {
    :insert(row) => {
      @by_name.get_or_insert((row.content.table, row.content.name), []).push(id)
      @children.add(id, row.content.links)
      @rows[id] = row
    }
    :delete(deletion) => {
      list_under(edit @tombstones, deletion.rows, id)
      @deletions[id] = deletion
    }
  }
}

fn list_under(edit lists: IdsByRow, rows: [ChangeId], id: ChangeId) {
  claim every row: ChangeId {
    every other: ChangeId {
      is_listed(lists, row, other)
        == (is_listed(old lists, row, other) or (other == id and rows.has(row)))
    }
  }

  for at, row in rows {
    invariant every key: ChangeId {
      every other: ChangeId {
        is_listed(lists, key, other)
          == (is_listed(old lists, key, other) or (other == id and rows[..at].has(key)))
      }
    }

    lists.get_or_insert(row, []).push(id)
  }
}

// How many changes its author had when it was made.
pub spec fn depth(change: Change) -> Int { change.stamp().seen.counts.sum() }

pub spec fn has_id(changes: [Change], id: ChangeId) -> Bool {
  any change in changes { change.stamp().id == id }
}

// The list has just those of the history's changes that the version lacks.
pub spec fn lists_the_rest(history: History, version: Version, changes: [Change]) -> Bool {
  (every change in changes {
    holds(history, change) and not version.has(change.stamp().id)
  })
    and every id: ChangeId {
      if has_change(history, id) { version.has(id) or has_id(changes, id) }
    }
}

pub spec fn is_sorted_by_depth(changes: [Change]) -> Bool {
  every i, change in changes {
    every j in 0..i { depth(changes[j]) <= depth(change) }
  }
}

// Returns the ids of the changes that someone at this version lacks.
fn History.ids_after(self, version: Version) -> List<ChangeId> {
  claim every id: ChangeId {
    result.has(id) == (has_change(self, id) and not version.has(id))
  }

  var ids = List<ChangeId>()
  for node, count in @version.counts {
    var number = version.count(node)
    while number < count {
      invariant every id: ChangeId {
        ids.has(id)
          == ((id.node < node or (id.node == node and id.number <= number))
            and @version.has(id)
            and not version.has(id))
      }

      number += 1
      ids.push(ChangeId { node, number })
    }
  }

  ids
}

// Returns the rows that are inserted or deleted by the changes that someone at this version lacks.
pub fn History.rows_touched_after(self, version: Version) -> List<ChangeId> {
  claim every id, _ in @rows { version.has(id) or result.has(id) }
  claim every id, deletion in @deletions {
    version.has(id) or every row in deletion.rows { result.has(row) }
  }

  var touched = List<ChangeId>()
  ids = @ids_after(version)
  for at, id in ids {
    invariant every done in ids[..at] {
      match @deletions.get(done) {
        some(deletion) => every row in deletion.rows { touched.has(row) }
        none => touched.has(done)
      }
    }

    if @deletions.get(id) is some(deletion) {
      touched.extend(deletion.rows)
    } else {
      touched.push(id)
    }
  }

  touched
}

fn History.change(self, id: ChangeId) -> Change {
  if @rows.get(id) is some(row) { :insert(row) } else { :delete(@deletions[id]) }
}

// Returns what someone at this version lacks, in an order in which they can add it all.
pub fn History.changes_after(self, version: Version) -> List<Change> {
  claim lists_the_rest(self, version, result) and is_sorted_by_depth(result)

  var changes = @ids_after(version).map(id => @change(id))
  prove lists_the_rest(self, version, changes)

  // A change's author had more changes than the author of any of those had.
  changes.sort_by(change => change.stamp().seen.total())
  changes
}
