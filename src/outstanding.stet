// An assignment is *outstanding* until another update of its column, or a deletion of its row, is
// made knowing of it. Each one is either shown or lost, so `show` never has to look at the others.
import ./change { Assignment, ChangeId, Deletion, Update }
import ./updates { was_made }

pub type Outstanding { by_row: Map<ChangeId, List<Assignment>> = Map() }

pub spec fn replaces(update: Update, row: ChangeId, assignment: Assignment) -> Bool {
  update.row == row
    and update.stamp.seen.has(assignment.update)
    and any other in update.assignments { other.column == assignment.column }
}

pub spec fn discards(deletion: Deletion, row: ChangeId, assignment: Assignment) -> Bool {
  deletion.rows.has(row) and deletion.stamp.seen.has(assignment.update)
}

pub spec fn is_outstanding(
  updates: Map<ChangeId, Update>,
  deletions: Map<ChangeId, Deletion>,
  row: ChangeId,
  assignment: Assignment,
) -> Bool {
  was_made(updates, row, assignment)
    and (every _, update in updates { not replaces(update, row, assignment) })
    and every _, deletion in deletions { not discards(deletion, row, assignment) }
}

pub spec fn lists_the_outstanding(
  updates: Map<ChangeId, Update>,
  deletions: Map<ChangeId, Deletion>,
  outstanding: Outstanding,
) -> Bool {
  every row: ChangeId {
    every assignment: Assignment {
      outstanding.of(row).has(assignment) == is_outstanding(updates, deletions, row, assignment)
    }
  }
}

pub fn Outstanding.new() -> Outstanding { Outstanding {} }

pub fn Outstanding.rows(self) -> List<ChangeId> {
  claim every row: ChangeId { result.has(row) or @of(row).is_empty() }

  @by_row.keys()
}

pub fn Outstanding.of(self, row: ChangeId) -> [Assignment] { @by_row.get(row) else [] }

pub fn Outstanding.add_update(edit self, update: Update) {
  claim every row: ChangeId {
    every assignment: Assignment {
      @of(row).has(assignment)
        == ((row == update.row and update.assignments.has(assignment))
          or ((old self).of(row).has(assignment) and not replaces(update, row, assignment)))
    }
  }

  edit assignments = @by_row.get_or_insert(update.row, [])
  assignments.retain(earlier => {
    not update.stamp.seen.has(earlier.update)
      or update.assignments.all(other => other.column != earlier.column)
  })

  assignments.extend(update.assignments)
}

pub fn Outstanding.add_deletion(edit self, deletion: Deletion) {
  claim every row: ChangeId {
    every assignment: Assignment {
      @of(row).has(assignment)
        == ((old self).of(row).has(assignment) and not discards(deletion, row, assignment))
    }
  }

  for at, row in deletion.rows {
    invariant every id: ChangeId {
      every assignment: Assignment {
        @of(id).has(assignment)
          == ((old self).of(id).has(assignment)
            and not (deletion.rows[..at].has(id) and deletion.stamp.seen.has(assignment.update)))
      }
    }

    edit assignments = @by_row.get(row) else continue
    assignments.retain(earlier => not deletion.stamp.seen.has(earlier.update))
    if assignments.is_empty() { _ = @by_row.swap_remove(row) }
  }
}
