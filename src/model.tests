// A slow model of the rules, for tests. It calls none of the code that it checks. It has no version
// vectors and relies on no order: each write remembers the whole set of writes that its node had.
import ./change { ChangeId, Link }
import ./explain { Need, Reason }

pub data Parent { column: Text, id: ChangeId, child_wins: Bool, position: Size }

pub fn Parent.link(self) -> Link {
  Link {
    column: @column,
    parent: @id,
    position: @position,
    policy: if @child_wins { :child_wins } else { :deletion_wins },
  }
}

pub type Cell = blank | text(Text) | parent(Parent)

data Revised { cell: Cell, revision: Int }

data Write {
  knew: Set<ChangeId>,
  parents: List<Parent> = [],
  deleted: Set<ChangeId>? = none,
  updated: ChangeId? = none,
  columns: Map<Text, Revised> = Map(),  // By column.
}

pub data Loss { write: ChangeId, column: Text, cell: Cell }

pub type Model { writes: Map<ChangeId, Write> = Map() }

pub data Outcome {
  known: Set<ChangeId>,
  visible: Set<ChangeId>,
  hidden: Set<ChangeId>,
  restored: Set<ChangeId>,
  parents: Map<ChangeId, List<Parent>>,  // Each row's winning ones.
}

pub fn Model.new() -> Model { Model {} }

pub fn Model.all_writes(self) -> Set<ChangeId> { Set.of(@writes.keys()) }

fn Model.record(edit self, node: Size, take write: Write) -> ChangeId {
  id = ChangeId { node, number: @writes.count((other, _) => other.node == node) + 1 }
  @writes[id] = write
  id
}

pub fn Model.insert(
  edit self,
  node: Size,
  known: Set<ChangeId>,
  parents: List<Parent>,
) -> ChangeId {
  @record(node, Write { knew: known, parents })
}

pub fn Model.delete(edit self, node: Size, known: Set<ChangeId>, target: ChangeId) -> ChangeId {
  outcome = @outcome(known)
  deleted =
    grow(Set.of([target]), outcome.visible, (id, so_far) => is_any_in(outcome.parents[id], so_far))
  @record(node, Write { knew: known, deleted })
}

pub fn Model.update(
  edit self,
  node: Size,
  known: Set<ChangeId>,
  row: ChangeId,
  cells: Map<Text, Cell>,
) -> ChangeId {
  var columns = Map<Text, Revised>()
  for column, cell in cells {
    shown = @setter(known, row, column)
    revision = if shown == row { 1 } else { @writes[shown].columns[column].revision + 1 }
    columns[column] = Revised { cell, revision }
  }

  @record(node, Write { knew: known, updated: row, columns })
}

fn Model.updates_of(self, known: Set<ChangeId>, row: ChangeId) -> List<ChangeId> {
  @writes.filter_map((id, write) => if write.updated == row and known.has(id) { id } else { none })
}

// Returns the write whose value wins, which is the row's insert if nobody has updated the column.
pub fn Model.setter(self, known: Set<ChangeId>, row: ChangeId, column: Str) -> ChangeId {
  rivals = @updates_of(known, row).filter(id => @writes[id].columns.has(column))
  rivals.max_by(id => (@writes[id].columns[column].revision, -id.node)) else row
}

// Returns none if the column has its inserted value.
pub fn Model.updated_cell(self, known: Set<ChangeId>, row: ChangeId, column: Str) -> Cell? {
  @writes[@setter(known, row, column)].columns.get(column)?.cell
}

fn Model.parents(self, known: Set<ChangeId>, row: ChangeId) -> List<Parent> {
  updated = Set.of(@updates_of(known, row).flat_map(id => @writes[id].columns.keys()))
  var parents = @writes[row].parents.filter(parent => not updated.has(parent.column))
  for column in updated {
    if @updated_cell(known, row, column) is some(:parent(parent)) { parents.push(parent) }
  }

  parents.sorted_by(parent => parent.position)
}

pub fn Model.outcome(self, known: Set<ChangeId>) -> Outcome {
  rows = known.filter(id => @writes[id].deleted is none and @writes[id].updated is none)
  parents = Map.of(rows.keys(), row => (row, @parents(known, row)))
  losers = rows.filter(row => parents[row].any(parent => {
    not parent.child_wins and known.any(write => @clashes(known, row, parent, write))
  }))

  hidden = grow(losers, rows, (id, so_far) => is_any_in(parents[id], so_far))
  alive = rows.filter(row => not hidden.has(row) and not known.any(write => @deletes(write, row)))
  visible = grow(
    alive,
    rows,
    (id, so_far) => so_far.any(child => parents[child].any(parent => parent.id == id)),
  )
  Outcome { known, visible, hidden, restored: visible.difference(alive), parents }
}

pub fn Model.losses(self, outcome: Outcome, row: ChangeId) -> List<Loss> {
  var losses = List<Loss>()
  for write in @updates_of(outcome.known, row).sorted() {
    for column, revised in @writes[write].columns {
      is_shown = outcome.visible.has(row) and @setter(outcome.known, row, column) == write
      was_known = outcome.known.any(id => {
        other = @writes[id]
        other.knew.has(write)
          and (@deletes(id, row) or (other.updated == row and other.columns.has(column)))
      })

      if not is_shown and not was_known { losses.push(Loss { write, column, cell: revised.cell }) }
    }
  }

  losses
}

fn parent_of(link: Link) -> Parent {
  Parent {
    column: link.column,
    id: link.parent,
    child_wins: link.policy is :child_wins,
    position: link.position,
  }
}

pub fn Model.confirms(self, outcome: Outcome, row: ChangeId, reason: Reason) -> Bool {
  match reason {
    :deleted(write) => outcome.known.has(write) and @deletes(write, row)
    :parent_hidden(link) =>
      outcome.hidden.has(link.parent) and outcome.parents[row].has(parent_of(link))
    :lost_clash(link, write) => outcome.known.has(write)
      and @clashes(outcome.known, row, parent_of(link), write)
      and outcome.parents[row].has(parent_of(link))
      and link.policy is :deletion_wins
    :needed(child, link, need) => {
      parent = parent_of(link)
      setter = @setter(outcome.known, child, link.column)
      deletions = outcome.known.filter(write => @deletes(write, row))
      is_restored = outcome.restored.has(child)
      had_clash = deletions.any(write => @clashes(outcome.known, child, parent, write))
      parent.id == row
        and outcome.visible.has(child)
        and outcome.parents[child].has(parent)
        and match need {
          :won_clash => not is_restored and parent.child_wins and had_clash
          :freed => not is_restored
            and not had_clash
            and deletions.any(write => @had_hidden(write, child, parent))
          :added_later => not is_restored and @writes[setter].knew.has_all(deletions)
          :also_restored => is_restored
        }
    }
  }
}

// When this write was made, its node had the row hidden, as a child of that parent.
fn Model.had_hidden(self, write: ChangeId, row: ChangeId, parent: Parent) -> Bool {
  then = @outcome(@writes[write].knew)
  then.hidden.has(row) and then.parents[row].has(parent)
}

// Every deletion of the row, and then every visible row that points to it.
pub fn Model.why_restored(self, outcome: Outcome, row: ChangeId) -> List<Reason> {
  deletions = @deletions_of(outcome, row)
  var reasons: List<Reason> = deletions.map(write => :deleted(write))
  for child in outcome.visible.keys().sorted() {
    for parent in outcome.parents[child].filter(parent => parent.id == row) {
      setter = @setter(outcome.known, child, parent.column)
      need: Need = if outcome.restored.has(child) {
        :also_restored
      } else if deletions.all(write => @writes[setter].knew.has(write)) {
        :added_later
      } else if deletions.any(write => @clashes(outcome.known, child, parent, write)) {
        :won_clash
      } else {
        :freed
      }

      reasons.push(:needed(child, parent.link(), need))
    }
  }

  reasons
}

// Every clash that the row lost and every hidden parent, by column, and then its own deletions.
pub fn Model.why_hidden(self, outcome: Outcome, row: ChangeId) -> List<Reason> {
  var reasons = List<Reason>()
  for parent in outcome.parents[row] {
    for write in outcome.known.keys().sorted() {
      if not parent.child_wins and @clashes(outcome.known, row, parent, write) {
        reasons.push(:lost_clash(parent.link(), write))
      }
    }

    if outcome.hidden.has(parent.id) { reasons.push(:parent_hidden(parent.link())) }
  }

  for write in @deletions_of(outcome, row) { reasons.push(:deleted(write)) }
  reasons
}

fn Model.deletions_of(self, outcome: Outcome, row: ChangeId) -> List<ChangeId> {
  outcome.known.keys().filter(write => @deletes(write, row)).sorted()
}

fn Model.clashes(
  self,
  known: Set<ChangeId>,
  child: ChangeId,
  parent: Parent,
  write: ChangeId,
) -> Bool {
  if not @deletes(write, parent.id) { return false }
  setter = @setter(known, child, parent.column)
  not @writes[write].knew.has(setter) and not @writes[setter].knew.has(write)
}

fn Model.deletes(self, write: ChangeId, row: ChangeId) -> Bool {
  @writes[write].deleted is some(rows) and rows.has(row)
}

fn is_any_in(parents: [Parent], ids: Set<ChangeId>) -> Bool {
  parents.any(parent => ids.has(parent.id))
}

// Adds candidates that belong, until there are no more.
fn grow(
  take ids: Set<ChangeId>,
  candidates: Set<ChangeId>,
  belongs: fn(ChangeId, Set<ChangeId>) -> Bool,
) -> Set<ChangeId> {
  loop {
    more = candidates.filter(id => not ids.has(id) and belongs(id, ids))
    if more.is_empty() { return ids }
    ids.add_all(more)
  }
}
