// Why the nodes stay consistent with each other, and with the messages that are on their way.
part of cluster

spec fn changes_only(before: [Node], at: Int, after: [Node]) -> Bool {
  0 <= at < before.size
    and after.size == before.size
    and after[at].id == before[at].id
    and keeps_every_change(before[at].history, after[at].history)
    and every i in 0..before.size { i == at or identical(after[i], before[i]) }
}

proof fn keeps_each(before: History, after: History) {
  require keeps_every_change(before, after)
  claim every id: ChangeId {
    if has_change(before, id) {
      has_change(after, id) and change_at(after, id) == change_at(before, id)
    }
  }
}

proof fn stay_genuine(before: [Node], after: [Node], envelopes: [Envelope<Message>]) {
  require have_grown(before, after), every envelope in envelopes { is_genuine(before, envelope) }
  claim every envelope in envelopes { is_genuine(after, envelope) } by {
    // A message stays sound as its sender and its receiver get more changes.
    keeps_each(before[envelope.from].history, after[envelope.from].history)
    keeps_each(before[envelope.to].history, after[envelope.to].history)
  }
}

// An id that's new to its author is new to every node.
proof fn write_is_consistent(before: [Node], at: Int, change: Change, after: [Node]) {
  require are_consistent(before), changes_only(before, at, after)
  require is_next_stamp(before[at], change.stamp()),
    adds_only(before[at].history, change, after[at].history)
  require every id: ChangeId {
    if names_row(change, id) { has_change(before[at].history, id) }
  }

  claim are_consistent(after)

  keeps_each(before[at].history, after[at].history)
  write_is_causal(before[at], change, after[at].history)
}

proof fn write_is_causal(node: Node, change: Change, after: History) {
  require is_causal(node.history),
    is_next_stamp(node, change.stamp()),
    adds_only(node.history, change, after)
  require every id: ChangeId {
    if names_row(change, id) { has_change(node.history, id) }
  }

  claim is_causal(after)

  keeps_each(node.history, after)
  prove every id: ChangeId {
    if builds_on(change, id) { has_change(node.history, id) }
  }

  prove depth(change) == node.history.version.counts.sum()
  prove every id: ChangeId {
    if change_at(node.history, id) is some(earlier) { depth(earlier) < depth(change) }
  }
}

proof fn merge_is_consistent(
  before: [Node],
  from: Int,
  to: Int,
  changes: List<Change>,
  after: [Node],
) {
  require are_consistent(before), changes_only(before, to, after), 0 <= from < before.size
  require is_sound(before[from].history, :changes(changes), before[to].history)
  require takes_only(before[to].history, changes, after[to].history)
  require every change in changes { holds(after[to].history, change) }
  claim are_consistent(after)

  keeps_each(before[to].history, after[to].history)
  merge_is_causal(before[from].history, changes, before[to].history, after[to].history)
}

proof fn merge_is_causal(peer: History, changes: List<Change>, before: History, after: History) {
  require is_causal(peer), is_causal(before), agree(peer, before)
  require is_sound(peer, :changes(changes), before)
  require keeps_every_change(before, after), takes_only(before, changes, after)
  require every change in changes { holds(after, change) }
  claim is_causal(after)
  claim every id: ChangeId {
    if has_change(after, id) {
      has_change(before, id) or change_at(after, id) == change_at(peer, id)
    }
  }

  keeps_each(before, after)
  prove every id: ChangeId {
    if has_change(after, id) {
      has_change(before, id) or change_at(after, id) == change_at(peer, id)
    }
  }

  prove every change in changes {
    every id: ChangeId {
      if builds_on(change, id) { has_change(after, id) }
    }
  }
}

proof fn same_version_means_alike(nodes: [Node], a: Int, b: Int) {
  require are_consistent(nodes), 0 <= a < nodes.size, 0 <= b < nodes.size

  spec first = nodes[a].history
  spec second = nodes[b].history
  spec have_same_version =
    first.version.has_all(second.version) and second.version.has_all(first.version)
  claim if have_same_version { are_alike(nodes[a], nodes[b]) }

  if have_same_version {
    prove every id: ChangeId { has_change(first, id) == has_change(second, id) }
    prove every id: ChangeId { change_at(first, id) == change_at(second, id) }
    prove every id: ChangeId { first.rows.get(id) == second.rows.get(id) }
    node.same_changes_show_same_rows(nodes[a], nodes[b])
  }
}
