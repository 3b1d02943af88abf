// Finds why each row was restored or hidden. The reasons and their order depend only on which
// changes a node has, and not on the order in which they came.
import ./change { ChangeId, Link }
import ./clash { link_loses_to_deletion }
import ./history { History, is_deleted }
import ./node { Node }

part proofs/explain

// How a visible child comes to point to a deleted parent.
pub type Need =
  | won_clash      // Its node didn't know of a deletion, and the child wins.
  | freed          // The node that deleted the parent had the child hidden.
  | added_later    // Its node knew of the deletions, but showed the parent as restored.
  | also_restored  // It was deleted too.

pub type Reason =
  | deleted(deletion: ChangeId)
  | needed(child: ChangeId, Link, Need)
  | lost_clash(Link, deletion: ChangeId)
  | parent_hidden(Link)

pub type ReasonsByRow = Map<ChangeId, List<Reason>>

pub data Explanations { restored: ReasonsByRow = Map(), hidden: ReasonsByRow = Map() }

spec fn names_its_deletions(history: History, row: ChangeId, reasons: [Reason]) -> Bool {
  every id, deletion in history.deletions {
    if deletion.rows.has(row) { reasons.has(:deleted(id)) }
  }
}

// Just the rows that are visible though deleted are listed, each with all of its deletions.
spec fn lists_the_restored(node: Node, restored: ReasonsByRow) -> Bool {
  (every id: ChangeId {
    restored.has(id) == (node.shows(id) and is_deleted(node.history, id))
  }) and every id, reasons in restored { names_its_deletions(node.history, id, reasons) }
}

spec fn names_need(reasons: [Reason], child: ChangeId, link: Link) -> Bool {
  any reason in reasons {
    reason is :needed(id, through, _) and id == child and through == link
  }
}

// Each restored parent of this child names it.
spec fn names_needs_of(restored: ReasonsByRow, child: ChangeId, links: [Link]) -> Bool {
  every link in links {
    if restored.get(link.parent) is some(reasons) { names_need(reasons, child, link) }
  }
}

// The reasons name each clash that the row lost, each hidden parent and each of its own deletions.
spec fn tells_all_of_hidden(node: Node, row: ChangeId, reasons: [Reason]) -> Bool {
  names_its_deletions(node.history, row, reasons)
    and every link in node.history.links(row) { tells_all_of_link(node, row, link, reasons) }
}

spec fn tells_all_of_link(node: Node, row: ChangeId, link: Link, reasons: [Reason]) -> Bool {
  (not node.view.hidden.has(link.parent) or reasons.has(:parent_hidden(link)))
    and every id, deletion in node.history.deletions {
      if deletion.rows.has(link.parent)
          and link_loses_to_deletion(node.history, row, link, deletion) {
        reasons.has(:lost_clash(link, id))
      }
    }
}

pub fn explain(node: Node) -> Explanations {
  // Just the restored and the hidden rows are explained, and no reason is left out.
  claim lists_the_restored(node, result.restored)
  claim every id in node.view.visible {
    names_needs_of(result.restored, id, node.history.links(id))
  }

  claim every id: ChangeId { result.hidden.has(id) == node.view.hidden.has(id) }
  claim every id, reasons in result.hidden { tells_all_of_hidden(node, id, reasons) }

  var restored = find_restored(node), hidden = ReasonsByRow()
  ids = (node.view.visible.keys() + node.view.hidden.keys()).sorted()
  prove every id: ChangeId { ids.has(id) == (node.shows(id) or node.view.hidden.has(id)) }
  for at, id in ids {
    invariant lists_the_restored(node, restored)
    invariant every other, reasons in hidden {
      node.view.hidden.has(other) and tells_all_of_hidden(node, other, reasons)
    }

    invariant every i in 0..at { not node.view.hidden.has(ids[i]) or hidden.has(ids[i]) }
    invariant every i in 0..at {
      not node.shows(ids[i]) or names_needs_of(restored, ids[i], node.history.links(ids[i]))
    }

    if node.view.hidden.has(id) {
      hidden[id] = why_hidden(node, id)
    } else {
      spec before = restored
      add_needs(edit restored, node.history, id)
      proof nothing_is_forgotten(node, before, restored)
    }
  }

  Explanations { restored, hidden }
}

fn find_restored(node: Node) -> ReasonsByRow {
  claim lists_the_restored(node, result)

  var restored = ReasonsByRow()
  for id in node.view.visible {
    invariant every row: ChangeId {
      restored.has(row)
        == (node.shows(row) and not _rest.has(row) and is_deleted(node.history, row))
    }

    invariant every row, reasons in restored { names_its_deletions(node.history, row, reasons) }

    if node.history.has_deleted(id) { restored[id] = why_deleted(node.history, id) }
  }

  restored
}

fn why_deleted(history: History, row: ChangeId) -> List<Reason> {
  claim names_its_deletions(history, row, result)

  history.deletions_of(row).sorted().map(id => Reason.deleted(id))
}

// Tells each of the child's restored parents that it's needed.
fn add_needs(edit restored: ReasonsByRow, history: History, child: ChangeId) {
  claim keeps_reasons(old restored, restored)
  claim names_needs_of(restored, child, history.links(child))

  for at, link in history.links(child) {
    invariant keeps_reasons(old restored, restored)
    invariant names_needs_of(restored, child, history.links(child)[..at])

    if edit restored.get(link.parent) is some(reasons) {
      reasons.push(:needed(child, link, need_of(history, child, link)))
    }
  }
}

fn why_hidden(node: Node, row: ChangeId) -> List<Reason> {
  claim tells_all_of_hidden(node, row, result)

  var reasons = List<Reason>()
  for at, link in node.history.links(row) {
    invariant every done in node.history.links(row)[..at] {
      tells_all_of_link(node, row, done, reasons)
    }

    reasons.append(why_hidden_through(node, row, link))
  }

  reasons + why_deleted(node.history, row)
}

fn why_hidden_through(node: Node, row: ChangeId, link: Link) -> List<Reason> {
  claim tells_all_of_link(node, row, link, result)

  var reasons = List<Reason>()
  ids = node.history.deletions_of(link.parent).sorted()
  for at, id in ids {
    invariant every done in ids[..at] {
      not link_loses_to_deletion(node.history, row, link, node.history.deletions[done])
        or reasons.has(:lost_clash(link, done))
    }

    if link_loses_to_deletion(node.history, row, link, node.history.deletions[id]) {
      reasons.push(:lost_clash(link, id))
    }
  }

  if node.view.hidden.has(link.parent) { reasons.push(:parent_hidden(link)) }
  reasons
}

fn need_of(history: History, child: ChangeId, link: Link) -> Need {
  if history.has_deleted(child) { return :also_restored }
  origin = history.origin(child, link.column)
  ids = history.deletions_of(link.parent)
  if ids.any(id => origin.is_concurrent_with(history.deletions[id].stamp)) { return :won_clash }

  // A deletion that knew of the link would have taken the child, if its node had shown it.
  if ids.any(id => history.deletions[id].stamp.seen.has(origin.id)) { :freed } else { :added_later }
}
