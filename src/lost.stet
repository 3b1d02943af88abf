// Finds the updates whose values aren't shown, though nobody chose to replace or delete them.
import ./change { Assignment, ChangeId }
import ./node { Node }

pub type LostByRow = Map<ChangeId, List<Assignment>>

pub fn find_lost(node: Node) -> LostByRow {
  var by_row = LostByRow()
  for row in node.history.outstanding.rows() {
    lost = node.history.outstanding.of(row).filter(assignment => {
      not node.shows(row) or node.history.updates.winner(row, assignment.column) != assignment
    })

    if not lost.is_empty() { by_row[row] = lost }
  }

  by_row
}
