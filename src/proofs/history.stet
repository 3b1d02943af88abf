// Why changes that come in order are all taken.
part of history

// A history that has taken the changes before this one either has it or is ready for it.
pub proof fn next_is_ready(start: History, changes: [Change], at: Int, now: History) {
  require is_in_order_for(start, changes), is_consistent_with(start, changes)
  require 0 <= at < changes.size
  require keeps_every_change(start, now), takes_only(start, changes, now)
  require every i in 0..at { holds(now, changes[i]) }
  claim holds(now, changes[at]) or can_take(now, changes[at])

  if not has_change(now, changes[at].stamp().id) { has_all_it_builds_on(now, changes[at]) }
}

proof fn has_all_it_builds_on(history: History, change: Change) {
  require change.stamp().id.number > 0, not has_change(history, change.stamp().id)
  require every id: ChangeId {
    if builds_on(change, id) { has_change(history, id) }
  }

  require every id: ChangeId {
    if names_row(change, id) { history.rows.has(id) }
  }

  claim can_take(history, change)

  stamp = change.stamp()
  previous = ChangeId { node: stamp.id.node, number: stamp.id.number - 1 }
  prove previous.number == 0 or builds_on(change, previous)
  prove every node, count in stamp.seen.counts { count <= history.version.count(node) } by {
    prove count == 0 or builds_on(change, ChangeId { node, number: count })
  }
}

// A version that has no more of any node's changes has no more in all.
proof fn fewer_of_each(fewer: [Size], more: [Size]) {
  require every node, count in fewer { count <= (more.get(node) else 0) }
  claim fewer.sum() <= more.sum()

  if fewer.size > 0 {
    last = fewer.size - 1
    fewer_of_each(fewer[..last], more[..min(last, more.size)])
  }
}
