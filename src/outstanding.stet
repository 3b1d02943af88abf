// An assignment is *outstanding* until another update of its column, or a deletion of its row, is
// made knowing of it. Each one is either shown or lost, so `show` never has to look at the others.
import ./change { Assignment, ChangeId, Deletion, Update }

pub type Outstanding { by_row: Map<ChangeId, List<Assignment>> = Map() }

pub spec fn replaces(update: Update, row: ChangeId, assignment: Assignment) -> Bool {
  update.row == row
    and update.stamp.seen.has(assignment.update)
    and any other in update.assignments { other.column == assignment.column }
}

pub spec fn discards(deletion: Deletion, row: ChangeId, assignment: Assignment) -> Bool {
  deletion.rows.has(row) and deletion.stamp.seen.has(assignment.update)
}

pub fn Outstanding.new() -> Outstanding { Outstanding {} }

pub fn Outstanding.rows(self) -> List<ChangeId> { @by_row.keys() }

pub fn Outstanding.of(self, row: ChangeId) -> [Assignment] { @by_row.get(row) else [] }

pub fn Outstanding.add_update(edit self, update: Update) {
  edit assignments = @by_row.get_or_insert(update.row, [])
  assignments.retain(earlier => {
    not update.stamp.seen.has(earlier.update)
      or update.assignments.all(other => other.column != earlier.column)
  })

  assignments.extend(update.assignments)
}

pub fn Outstanding.add_deletion(edit self, deletion: Deletion) {
  for row in deletion.rows {
    edit assignments = @by_row.get(row) else continue
    assignments.retain(earlier => not deletion.stamp.seen.has(earlier.update))
    if assignments.is_empty() { _ = @by_row.swap_remove(row) }
  }
}
