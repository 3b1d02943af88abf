// Why changes that come in order are all taken.
part of replies

// A history that has taken the changes before this one either has it or is ready for it.
pub proof fn next_is_ready(start: History, changes: [Change], at: Int, now: History) {
  require is_in_order_for(start, changes), is_consistent_with(start, changes)
  require 0 <= at < changes.size
  require keeps_every_change(start, now), takes_only(start, changes, now)
  require every i in 0..at { holds(now, changes[i]) }
  claim holds(now, changes[at]) or can_take(now, changes[at])

  next = changes[at]
  prove every id: ChangeId {
    if builds_on(next, id) { has_change(now, id) }
  }

  prove every source: History {
    if agree(source, start) and every change in changes { holds(source, change) } {
      fits(now.rows, next) and (holds(now, next) or not has_change(now, next.stamp().id))
    }
  } by {
    still_agrees(source, start, changes, now)
    fits_here_too(source, now, next)
  }

  if not has_change(now, next.stamp().id) { has_all_it_builds_on(now, next) }
}

proof fn still_agrees(source: History, start: History, changes: [Change], now: History) {
  require agree(source, start), every change in changes { holds(source, change) }
  require keeps_every_change(start, now), takes_only(start, changes, now)
  claim agree(source, now)
}

proof fn fits_here_too(source: History, history: History, change: Change) {
  require holds(source, change), agree(source, history)
  require every id: ChangeId {
    if names_row(change, id) { has_change(history, id) }
  }

  claim fits(history.rows, change)

  prove fits(source.rows, change)
}

proof fn has_all_it_builds_on(history: History, change: Change) {
  require change.stamp().id.number > 0, not has_change(history, change.stamp().id)
  require every id: ChangeId {
    if builds_on(change, id) { has_change(history, id) }
  }

  require fits(history.rows, change)
  claim can_take(history, change)

  stamp = change.stamp()
  previous = ChangeId { node: stamp.id.node, number: stamp.id.number - 1 }
  prove previous.number == 0 or builds_on(change, previous)
  prove every node, count in stamp.seen.counts { count <= history.version.count(node) } by {
    prove count == 0 or builds_on(change, ChangeId { node, number: count })
  }
}
