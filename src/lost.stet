// Finds the updates whose values aren't shown, though nobody chose to replace or delete them.
import ./change { Assignment, ChangeId }
import ./node { Node }
import ./outstanding { discards, is_outstanding, replaces }

pub type LostByRow = Map<ChangeId, List<Assignment>>

// Another update won or the row isn't visible, and nobody replaced or deleted it knowingly.
spec fn is_lost(node: Node, row: ChangeId, assignment: Assignment) -> Bool {
  is_outstanding(node.history.updates.by_id, node.history.deletions, row, assignment)
    and not (node.shows(row) and node.history.updates.winner(row, assignment.column) == assignment)
}

spec fn is_listed(by_row: LostByRow, row: ChangeId, assignment: Assignment) -> Bool {
  by_row.get(row) is some(assignments) and assignments.has(assignment)
}

pub fn find_lost(node: Node) -> LostByRow {
  claim every row: ChangeId {
    every assignment: Assignment {
      is_listed(result, row, assignment) == is_lost(node, row, assignment)
    }
  }

  // No update vanishes silently.
  claim every _, update in node.history.updates.by_id {
    every assignment in update.assignments {
      (node.shows(update.row)
          and node.history.value(update.row, assignment.column) == assignment.value)
        or (any _, later in node.history.updates.by_id { replaces(later, update.row, assignment) })
        or (any _, deletion in node.history.deletions {
          discards(deletion, update.row, assignment)
        })
        or is_listed(result, update.row, assignment)
    }
  }

  var by_row = LostByRow()
  rows = node.history.outstanding.rows()
  for at, row in rows {
    invariant every id: ChangeId {
      every assignment: Assignment {
        is_listed(by_row, id, assignment) == (rows[..at].has(id) and is_lost(node, id, assignment))
      }
    }

    lost = node.history.outstanding.of(row).filter(assignment => {
      not node.shows(row) or node.history.updates.winner(row, assignment.column) != assignment
    })

    if not lost.is_empty() { by_row[row] = lost }
  }

  by_row
}
