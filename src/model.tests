// A slow model of the rules, for tests. It calls none of the code that it checks. It has no version
// vectors and relies on no order: each write remembers the whole set of writes that its node had.
import ./change { ChangeId }

pub data Parent { id: ChangeId, child_wins: Bool }

data Write { knew: Set<ChangeId>, parents: List<Parent> = [], deleted: Set<ChangeId>? = none }

pub type Model { writes: Map<ChangeId, Write> = Map() }

pub data Outcome { visible: Set<ChangeId>, hidden: Set<ChangeId>, restored: Set<ChangeId> }

pub fn Model.new() -> Model { Model {} }

pub fn Model.all_writes(self) -> Set<ChangeId> { Set.of(@writes.keys()) }

fn Model.record(edit self, node: Size, take write: Write) {
  @writes[ChangeId { node, number: @writes.count((id, _) => id.node == node) + 1 }] = write
}

pub fn Model.insert(edit self, node: Size, known: Set<ChangeId>, parents: List<Parent>) {
  @record(node, Write { knew: known, parents })
}

pub fn Model.delete(edit self, node: Size, known: Set<ChangeId>, target: ChangeId) {
  deleted =
    grow(Set.of([target]), @outcome(known).visible, (id, so_far) => @has_parent_in(id, so_far))
  @record(node, Write { knew: known, deleted })
}

pub fn Model.outcome(self, known: Set<ChangeId>) -> Outcome {
  rows = known.filter(id => @writes[id].deleted is none)
  losers = rows.filter(row => @writes[row].parents.any(parent => {
    not parent.child_wins and known.any(write => {
      @deletes(write, parent.id)
        and not @writes[write].knew.has(row)
        and not @writes[row].knew.has(write)
    })
  }))

  hidden = grow(losers, rows, (id, so_far) => @has_parent_in(id, so_far))
  alive = rows.filter(row => not hidden.has(row) and not known.any(write => @deletes(write, row)))
  visible = grow(
    alive,
    rows,
    (id, so_far) => so_far.any(child => @writes[child].parents.any(parent => parent.id == id)),
  )
  Outcome { visible, hidden, restored: visible.difference(alive) }
}

fn Model.deletes(self, write: ChangeId, row: ChangeId) -> Bool {
  @writes[write].deleted is some(rows) and rows.has(row)
}

fn Model.has_parent_in(self, row: ChangeId, ids: Set<ChangeId>) -> Bool {
  @writes[row].parents.any(parent => ids.has(parent.id))
}

// Adds candidates that belong, until there are no more.
fn grow(
  take ids: Set<ChangeId>,
  candidates: Set<ChangeId>,
  belongs: fn(ChangeId, Set<ChangeId>) -> Bool,
) -> Set<ChangeId> {
  loop {
    more = candidates.filter(id => not ids.has(id) and belongs(id, ids))
    if more.is_empty() { return ids }
    ids.add_all(more)
  }
}
