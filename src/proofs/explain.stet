// Why adding one child's reasons leaves the others' in place.
part of explain

// The same rows are explained, and none has lost a reason.
spec fn keeps_reasons(before: ReasonsByRow, after: ReasonsByRow) -> Bool {
  (every id: ChangeId { after.has(id) == before.has(id) }) and every id, reasons in before {
    every reason in reasons { after[id].has(reason) }
  }
}

proof fn nothing_is_forgotten(node: Node, before: ReasonsByRow, after: ReasonsByRow) {
  require keeps_reasons(before, after), lists_the_restored(node, before)
  claim lists_the_restored(node, after)
  claim every id, _ in node.history.rows {
    if names_needs_of(before, id, node.history.links(id)) {
      names_needs_of(after, id, node.history.links(id))
    }
  } by {
    keeps_needs(before, after, id, node.history.links(id))
  }

  prove every id, reasons in after { names_its_deletions(node.history, id, reasons) } by {
    prove names_its_deletions(node.history, id, before[id])
  }
}

proof fn keeps_needs(before: ReasonsByRow, after: ReasonsByRow, child: ChangeId, links: [Link]) {
  require keeps_reasons(before, after), names_needs_of(before, child, links)
  claim names_needs_of(after, child, links)
}
