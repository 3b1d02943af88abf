// The updates that one node has, and which of them wins each column of each row.
import ./change { Assignment, ChangeId, Link, Row, Update }

pub type Updates { pub readonly by_id: Map<ChangeId, Update> = Map(), winners: Winners = Map() }
  claim every id, update in @by_id { update.stamp.id == id }
  claim every (row, column), winner in @winners {
    was_made(@by_id, row, winner) and winner.column == column
  }

  claim every _, update in @by_id {
    every assignment in update.assignments { has_weighed(@winners, update.row, assignment) }
  }

type Winners = Map<(ChangeId, Text), Assignment>

// One of the updates made this assignment to this row.
pub spec fn was_made(by_id: Map<ChangeId, Update>, row: ChangeId, assignment: Assignment) -> Bool {
  by_id.get(assignment.update) is some(update)
    and update.row == row
    and update.assignments.has(assignment)
}

spec fn has_weighed(winners: Winners, row: ChangeId, assignment: Assignment) -> Bool {
  winners.get((row, assignment.column)) is some(winner) and not assignment.beats(winner)
}

pub spec fn is_winning_link(updates: Updates, row: Row, link: Link) -> Bool {
  match updates.winner(row.stamp.id, link.column) {
    some(winner) => winner.value == :link(link)
    none => row.content.links.has(link)
  }
}

pub fn Updates.new() -> Updates { Updates {} }

// Returns none if no update has set the column, which then has its inserted value.
pub fn Updates.winner(self, row: ChangeId, column: Str) -> read Assignment? {
  @winners.get((row, column))
}

pub fn Updates.add(edit self, take update: Update) {
  proved require not @by_id.has(update.stamp.id)
  claim every id: ChangeId {
    @by_id.get(id) == if id == old update.stamp.id { old update } else { (old @by_id).get(id) }
  }

  weigh(edit @winners, update.row, update.assignments)
  @by_id[update.stamp.id] = update
}

fn weigh(edit winners: Winners, row: ChangeId, assignments: [Assignment]) {
  for assignment in assignments {
    if winners.get((row, assignment.column)) is some(winner) and not assignment.beats(winner) {
      continue
    }

    winners[(row, assignment.column)] = assignment
  }
}

// Given the links that a row had before this update was added, returns those that it has now.
pub fn Updates.links_after(self, update: Update, before: [Link]) -> List<Link> {
  won = update.assignments.filter(
    assignment => @winner(update.row, assignment.column) == assignment
  )
  var links = before.filter(link => not won.any(assignment => assignment.column == link.column))
  for assignment in won {
    if assignment.value is :link(link) { links.push(link) }
  }

  links.sort_by(link => link.position)
  links
}

// A column that's been updated has a winner. No other value has a higher revision, or has the same
// one and is from a node that was declared earlier.
pub proof fn highest_revision_wins(updates: Updates, row: ChangeId, other: Assignment) {
  require was_made(updates.by_id, row, other)
  claim updates.winner(row, other.column) is some(winner)
    and was_made(updates.by_id, row, winner)
    and winner.column == other.column
    and winner.revision >= other.revision
    and (winner.revision > other.revision or winner.update.node <= other.update.node)
}
