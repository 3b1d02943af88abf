// What a node sends to a peer that asks for news: the changes that the peer lacks, in an order in
// which it can take them all in.
import ./change { Change, ChangeId, Version }
import ./history {
  History, agree, can_take, fits, has_change, holds, keeps_every_change, names_row, takes_only,
}

part proofs/replies

// Returns what someone at this version lacks, in an order in which they can add it all.
pub fn changes_after(history: History, version: Version) -> List<Change> {
  claim lists_the_rest(history, version, result) and is_sorted_by_depth(result)

  var changes = history.ids_after(version).map(id => copy_of_change(history, id))
  prove lists_the_rest(history, version, changes)

  // A change's author had more changes than the author of any of those had.
  changes.sort_by(change => change.stamp().seen.total())
  changes
}

fn copy_of_change(history: History, id: ChangeId) -> Change {
  if history.rows.get(id) is some(row) { return :insert(row) }
  if history.updates.by_id.get(id) is some(update) { return :update(update) }
  :delete(history.deletions[id])
}

// The list has just those of the history's changes that the version lacks.
pub spec fn lists_the_rest(history: History, version: Version, changes: [Change]) -> Bool {
  (every change in changes {
    holds(history, change) and not version.has(change.stamp().id)
  })
    and every id: ChangeId {
      if has_change(history, id) { version.has(id) or has_id(changes, id) }
    }
}

pub spec fn has_id(changes: [Change], id: ChangeId) -> Bool {
  any change in changes { change.stamp().id == id }
}

// How many changes its author had when it was made.
pub spec fn depth(change: Change) -> Int { change.stamp().seen.counts.sum() }

pub spec fn is_sorted_by_depth(changes: [Change]) -> Bool {
  every i, change in changes {
    every j in 0..i { depth(changes[j]) <= depth(change) }
  }
}

// The change can't be taken before the one that has this id.
pub spec fn builds_on(change: Change, id: ChangeId) -> Bool {
  stamp = change.stamp()
  is_earlier = id.node == stamp.id.node and id.number < stamp.id.number
  names_row(change, id) or (id.number > 0 and (is_earlier or stamp.seen.has(id)))
}

// All that each change builds on is in the history, or earlier in the list.
pub spec fn is_in_order_for(history: History, changes: [Change]) -> Bool {
  every at, change in changes {
    change.stamp().id.number > 0 and every id: ChangeId {
      if builds_on(change, id) { has_change(history, id) or has_id(changes[..at], id) }
    }
  }
}

// The changes could all have come from one history that agrees with this one.
pub spec fn is_consistent_with(history: History, changes: [Change]) -> Bool {
  any source: History {
    agree(source, history) and every change in changes { holds(source, change) }
  }
}
