// The changes that one node has. It takes a change only after all that the change's author had, so
// a child never arrives before its parent, nor a deletion or an update before its rows.
import ./change { Assignment, Change, ChangeId, Deletion, Link, Row, Stamp, Update, Value, Version }
import ./children { Children, has_child, points_to }
import ./outstanding { Outstanding, lists_the_outstanding }
import ./updates { Updates, is_winning_link, was_made }

// The first part defines the terms that the claims here and in other modules use.
part specs/history, proofs/history

type IdsByRow = Map<ChangeId, List<ChangeId>>
type LinksByRow = Map<ChangeId, List<Link>>

pub type History {
  pub readonly version: Version = Version {},
  pub readonly rows: Map<ChangeId, Row> = Map(),  // These are in the order that they arrived.
  pub readonly deletions: Map<ChangeId, Deletion> = Map(),
  pub readonly updates: Updates = Updates.new(),
  pub readonly outstanding: Outstanding = Outstanding.new(),
  updated_links: LinksByRow = Map(),  // The links that each updated row has now.
  by_name: Map<(Text, Text), List<ChangeId>> = Map(),
  children: Children = Children.new(),
  tombstones: IdsByRow = Map(),  // For each row, the deletions that list it.
}
  claim every id, row in @rows { row.stamp.id == id and @version.has(id) }
  claim every id, deletion in @deletions { deletion.stamp.id == id and @version.has(id) }
  claim every _, row in @rows { insert_fits(@rows, row) }
  claim every _, update in @updates.by_id { update_fits(@rows, update) }
  claim every _, deletion in @deletions {
    every id in deletion.rows { @rows.has(id) }
  }
  claim parents_come_first(@rows)
  claim every id, _ in @updated_links { @rows.has(id) }
  claim has_the_winning_links(@rows, @updates, @updated_links)
  claim lists_the_children(@rows, @updated_links, @children)
  claim lists_the_deletions(@deletions, @tombstones)
  claim lists_the_outstanding(@updates.by_id, @deletions, @outstanding)

  // The version counts just the changes that are here, and no id is used twice.
  claim every id: ChangeId { has_change(self, id) == (id.number > 0 and @version.has(id)) }
  claim every id, _ in @rows { not @deletions.has(id) }
  claim every id, _ in @updates.by_id { not @rows.has(id) and not @deletions.has(id) }

  // Nothing here knew of an update that's yet to come.
  claim every _, deletion in @deletions { @version.has_all(deletion.stamp.seen) }
  claim every _, update in @updates.by_id { @version.has_all(update.stamp.seen) }

  // A change's author had fewer changes than any history that has it.
  claim every _, row in @rows { row.stamp.seen.counts.sum() < @version.counts.sum() }
  claim every _, deletion in @deletions { deletion.stamp.seen.counts.sum() < @version.counts.sum() }
  claim every _, update in @updates.by_id { update.stamp.seen.counts.sum() < @version.counts.sum() }

pub fn History.new() -> History { History {} }

// Returns every row that has had this name in this table, whether or not it's visible.
pub fn History.rows_named(self, table: Str, name: Str) -> [ChangeId] {
  @by_name.get((table, name)) else []
}

// Returns the winning values of a row's references, in the order of their columns.
pub fn History.links(self, row: ChangeId) -> [Link] { links_of(@rows, @updated_links, row) }

fn links_of(rows: Map<ChangeId, Row>, updated: LinksByRow, row: ChangeId) -> [Link] {
  if updated.get(row) is some(links) { return links }
  if rows.get(row) is some(inserted) { inserted.content.links } else { [] }
}

// Returns the winning value of one column.
pub fn History.value(self, row: ChangeId, column: Str) -> Value {
  claim if @rows.has(row) and result is :link(link) { @links(row).has(link) }

  if @updates.winner(row, column) is some(winner) { return winner.value }
  @rows[row].content.value(column)
}

// Returns the stamp of the insert or the update that gave a column its winning value.
pub fn History.origin(self, row: ChangeId, column: Str) -> read Stamp {
  if @updates.winner(row, column) is some(winner) { return @updates.by_id[winner.update].stamp }
  @rows[row].stamp
}

// Returns every row that points to this one, whether or not it's visible.
pub fn History.children_of(self, parent: ChangeId) -> List<ChangeId> {
  claim every id: ChangeId { result.has(id) == points_to(@links(id), parent) }

  @children.of(parent)
}

// A row's position is a Size, which is at most 2^56. So with this much between one rank and the
// next, position only decides between rows of the same rank. Any height still fits in an i128.
const height_per_rank = 1 << 57

// Orders rows by rank, and then by when they arrived. A parent is always lower than its children.
pub fn History.height_of(self, row: ChangeId) -> i128 {
  claim result == height(self, row)

  at = @rows.position(row) else return 0
  i128(@rows.value_at(at).content.rank) * height_per_rank + at
}

// Returns the deletions that list this row, in the order that they arrived.
pub fn History.deletions_of(self, row: ChangeId) -> [ChangeId] {
  claim every id: ChangeId {
    result.has(id) == (@deletions.get(id) is some(deletion) and deletion.rows.has(row))
  }

  @tombstones.get(row) else []
}

pub fn History.has_deleted(self, row: ChangeId) -> Bool {
  claim result == any _, deletion in @deletions { deletion.rows.has(row) }

  not @deletions_of(row).is_empty()
}

// This is false for a change that's already here or has come too early.
fn History.is_ready_for(self, change: Change) -> Bool {
  claim result == can_take(self, change)

  stamp = change.stamp()
  has_its_rows = match change {
    :insert(row) => row.content.links.all(link => {
      @rows.get(link.parent) is some(parent) and parent.content.rank <= row.content.rank
    })
    :delete(deletion) => deletion.rows.all(id => @rows.has(id))
    :update(update) => @rows.get(update.row) is some(row) and update.assignments.all(assignment => {
      :link(link) = assignment.value else return true
      @rows.get(link.parent) is some(parent) and parent.content.rank < row.content.rank
    })
  }

  stamp.id == @version.next_id(stamp.id.node) and @version.has_all(stamp.seen) and has_its_rows
}

// Returns false, and does nothing, for a change that it isn't ready for.
pub fn History.add(edit self, take change: Change) -> Bool {
  claim result == can_take(old self, old change)
  claim if result { adds_only(old self, old change, self) } else { identical(self, old self) }

  if not @is_ready_for(change) { return false }
  @append(change)
  true
}

pub fn History.append(edit self, take change: Change) {
  proved require can_take(self, change)
  claim adds_only(old self, old change, self)

  proof fewer_of_each(change.stamp().seen.counts, @version.counts)
  id = change.stamp().id
  @version.advance_to(id)
  match take change {
    :insert(row) => {
      @by_name.get_or_insert((row.content.table, row.content.name), []).push(id)
      @children.add(id, row.content.links)
      @rows[id] = row
    }
    :delete(deletion) => {
      list_under(edit @tombstones, deletion.rows, id)
      @outstanding.add_deletion(deletion)
      @deletions[id] = deletion
    }
    :update(update) => {
      @outstanding.add_update(update)
      before = copy links_of(@rows, @updated_links, update.row)
      @updates.add(update)
      after = @updates.links_after(update, before)
      @children.remove(update.row, before)
      @children.add(update.row, after)
      @updated_links[update.row] = after
    }
  }
}

fn list_under(edit lists: IdsByRow, rows: [ChangeId], id: ChangeId) {
  claim every row: ChangeId {
    every other: ChangeId {
      is_listed(lists, row, other)
        == (is_listed(old lists, row, other) or (other == id and rows.has(row)))
    }
  }

  for at, row in rows {
    invariant every key: ChangeId {
      every other: ChangeId {
        is_listed(lists, key, other)
          == (is_listed(old lists, key, other) or (other == id and rows[..at].has(key)))
      }
    }

    lists.get_or_insert(row, []).push(id)
  }
}

// Returns the ids of the changes that someone at this version lacks.
pub fn History.ids_after(self, version: Version) -> List<ChangeId> {
  claim every id: ChangeId {
    result.has(id) == (has_change(self, id) and not version.has(id))
  }

  var ids = List<ChangeId>()
  for node, count in @version.counts {
    var number = version.count(node)
    while number < count {
      invariant every id: ChangeId {
        ids.has(id)
          == ((id.node < node or (id.node == node and id.number <= number))
            and @version.has(id)
            and not version.has(id))
      }

      number += 1
      ids.push(ChangeId { node, number })
    }
  }

  ids
}

pub fn History.rows_deleted_by(self, ids: [ChangeId]) -> List<ChangeId> {
  claim every row: ChangeId { result.has(row) == is_deleted_by(self, row, ids) }

  var rows = List<ChangeId>()
  for id in ids {
    if @deletions.get(id) is some(deletion) { rows.extend(deletion.rows) }
  }

  rows
}
