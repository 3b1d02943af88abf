// A slow model of the rules, for tests. It calls none of the code that it checks. It has no version
// vectors and relies on no order: each write remembers the whole set of writes that its node had.
import ./change { ChangeId, Link }
import ./explain { Need, Reason }

pub data Parent { column: Text, id: ChangeId, child_wins: Bool }

pub fn Parent.link(self) -> Link {
  Link {
    column: @column,
    parent: @id,
    policy: if @child_wins { :child_wins } else { :deletion_wins },
  }
}

data Write { knew: Set<ChangeId>, parents: List<Parent> = [], deleted: Set<ChangeId>? = none }

pub type Model { writes: Map<ChangeId, Write> = Map() }

pub data Outcome {
  known: Set<ChangeId>,
  visible: Set<ChangeId>,
  hidden: Set<ChangeId>,
  restored: Set<ChangeId>,
}

pub fn Model.new() -> Model { Model {} }

pub fn Model.all_writes(self) -> Set<ChangeId> { Set.of(@writes.keys()) }

fn Model.record(edit self, node: Size, take write: Write) -> ChangeId {
  id = ChangeId { node, number: @writes.count((other, _) => other.node == node) + 1 }
  @writes[id] = write
  id
}

pub fn Model.insert(
  edit self,
  node: Size,
  known: Set<ChangeId>,
  parents: List<Parent>,
) -> ChangeId {
  @record(node, Write { knew: known, parents })
}

pub fn Model.delete(edit self, node: Size, known: Set<ChangeId>, target: ChangeId) -> ChangeId {
  deleted =
    grow(Set.of([target]), @outcome(known).visible, (id, so_far) => @has_parent_in(id, so_far))
  @record(node, Write { knew: known, deleted })
}

pub fn Model.outcome(self, known: Set<ChangeId>) -> Outcome {
  rows = known.filter(id => @writes[id].deleted is none)
  losers = rows.filter(row => @writes[row].parents.any(parent => {
    not parent.child_wins and known.any(write => @clashes(row, parent.id, write))
  }))

  hidden = grow(losers, rows, (id, so_far) => @has_parent_in(id, so_far))
  alive = rows.filter(row => not hidden.has(row) and not known.any(write => @deletes(write, row)))
  visible = grow(
    alive,
    rows,
    (id, so_far) => so_far.any(child => @writes[child].parents.any(parent => parent.id == id)),
  )
  Outcome { known, visible, hidden, restored: visible.difference(alive) }
}

pub fn Model.confirms(self, outcome: Outcome, row: ChangeId, reason: Reason) -> Bool {
  match reason {
    :deleted(write) => outcome.known.has(write) and @deletes(write, row)
    :parent_hidden(link) =>
      outcome.hidden.has(link.parent) and @has_parent_in(row, Set.of([link.parent]))
    :lost_clash(link, write) => outcome.known.has(write)
      and @clashes(row, link.parent, write)
      and @writes[row].parents.has(Parent {
        column: link.column,
        id: link.parent,
        child_wins: false,
      })
    :needed(child, link, need) => {
      parent = Parent { column: link.column, id: row, child_wins: link.policy is :child_wins }
      deletions = outcome.known.filter(write => @deletes(write, row))
      is_restored = outcome.restored.has(child)
      outcome.visible.has(child) and @writes[child].parents.has(parent) and match need {
        :won_clash => not is_restored
          and parent.child_wins
          and deletions.any(write => @clashes(child, row, write))
        :freed => not is_restored and deletions.any(write => @writes[write].knew.has(child))
        :added_later => not is_restored and @writes[child].knew.has_all(deletions)
        :also_restored => is_restored
      }
    }
  }
}

// Every deletion of the row, and then every visible row that points to it.
pub fn Model.why_restored(self, outcome: Outcome, row: ChangeId) -> List<Reason> {
  deletions = @deletions_of(outcome, row)
  var reasons: List<Reason> = deletions.map(write => :deleted(write))
  for child in outcome.visible.keys().sorted() {
    for parent in @writes[child].parents.filter(parent => parent.id == row) {
      need: Need = if outcome.restored.has(child) {
        :also_restored
      } else if deletions.all(write => @writes[child].knew.has(write)) {
        :added_later
      } else {
        :won_clash
      }

      reasons.push(:needed(child, parent.link(), need))
    }
  }

  reasons
}

// Every clash that the row lost and every hidden parent, by column, and then its own deletions.
pub fn Model.why_hidden(self, outcome: Outcome, row: ChangeId) -> List<Reason> {
  var reasons = List<Reason>()
  for parent in @writes[row].parents {
    for write in outcome.known.keys().sorted() {
      if not parent.child_wins and @clashes(row, parent.id, write) {
        reasons.push(:lost_clash(parent.link(), write))
      }
    }

    if outcome.hidden.has(parent.id) { reasons.push(:parent_hidden(parent.link())) }
  }

  for write in @deletions_of(outcome, row) { reasons.push(:deleted(write)) }
  reasons
}

fn Model.deletions_of(self, outcome: Outcome, row: ChangeId) -> List<ChangeId> {
  outcome.known.keys().filter(write => @deletes(write, row)).sorted()
}

fn Model.clashes(self, child: ChangeId, parent: ChangeId, write: ChangeId) -> Bool {
  @deletes(write, parent)
    and not @writes[write].knew.has(child)
    and not @writes[child].knew.has(write)
}

fn Model.deletes(self, write: ChangeId, row: ChangeId) -> Bool {
  @writes[write].deleted is some(rows) and rows.has(row)
}

fn Model.has_parent_in(self, row: ChangeId, ids: Set<ChangeId>) -> Bool {
  @writes[row].parents.any(parent => ids.has(parent.id))
}

// Adds candidates that belong, until there are no more.
fn grow(
  take ids: Set<ChangeId>,
  candidates: Set<ChangeId>,
  belongs: fn(ChangeId, Set<ChangeId>) -> Bool,
) -> Set<ChangeId> {
  loop {
    more = candidates.filter(id => not ids.has(id) and belongs(id, ids))
    if more.is_empty() { return ids }
    ids.add_all(more)
  }
}
