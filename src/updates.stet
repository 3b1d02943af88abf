// The updates that one node has, and which of them wins each column of each row.
import ./change { Assignment, ChangeId, Link, Row, Stamp, Update, Value }

pub type Updates { pub readonly by_id: Map<ChangeId, Update> = Map(), winners: Winners = Map() }
  claim every id, update in @by_id { update.stamp.id == id }
  claim every (row, column), winner in @winners {
    was_made(@by_id, row, winner) and winner.column == column
  }

  claim every _, update in @by_id {
    every assignment in update.assignments { has_weighed(@winners, update.row, assignment) }
  }

type Winners = Map<(ChangeId, Text), Assignment>

// One of the updates made this assignment to this row.
pub spec fn was_made(by_id: Map<ChangeId, Update>, row: ChangeId, assignment: Assignment) -> Bool {
  by_id.get(assignment.update) is some(update)
    and update.row == row
    and update.assignments.has(assignment)
}

spec fn has_weighed(winners: Winners, row: ChangeId, assignment: Assignment) -> Bool {
  winners.get((row, assignment.column)) is some(winner) and not assignment.beats(winner)
}

pub spec fn is_winning_link(updates: Updates, row: Row, link: Link) -> Bool {
  match updates.winner(row.stamp.id, link.column) {
    some(winner) => winner.value == :link(link)
    none => row.content.links.has(link)
  }
}

// Each column has the winner that it had before, or one from this update.
pub spec fn keeps_other_winners(before: Updates, update: Update, after: Updates) -> Bool {
  every row: ChangeId {
    every column: Text {
      after.winner(row, column) == before.winner(row, column)
        or (row == update.row
          and after.winner(row, column) is some(winner)
          and update.assignments.has(winner))
    }
  }
}

pub fn Updates.new() -> Updates { Updates {} }

// Returns none if no update has set the column, which then has its inserted value.
pub fn Updates.winner(self, row: ChangeId, column: Str) -> read Assignment? {
  @winners.get((row, column))
}

pub fn Updates.revision(self, row: ChangeId, column: Str) -> Size {
  @winner(row, column)?.revision else 0
}

// The update sets just these values, each with the revision after that of the one that's winning.
pub spec fn is_draft(updates: Updates, update: Update, values: Map<Text, Value>) -> Bool {
  (every assignment in update.assignments {
    values.get(assignment.column) == assignment.value
      and assignment.revision == updates.revision(update.row, assignment.column) + 1
  })
    and every column, _ in values {
      any assignment in update.assignments { assignment.column == column }
    }
}

pub fn Updates.draft(self, take stamp: Stamp, row: ChangeId, values: Map<Text, Value>) -> Update {
  claim result.stamp == old stamp and result.row == row and is_draft(self, result, values)

  assignments = values.map((column, value) => {
    Assignment { update: stamp.id, column, revision: @revision(row, column) + 1, value }
  })

  Update { stamp, row, assignments }
}

pub fn Updates.add(edit self, take update: Update) {
  proved require not @by_id.has(update.stamp.id)
  claim every id: ChangeId {
    @by_id.get(id) == if id == old update.stamp.id { old update } else { (old @by_id).get(id) }
  }

  claim keeps_other_winners(old self, old update, self)

  weigh(edit @winners, update.row, update.assignments)
  @by_id[update.stamp.id] = update
}

// A winner only gives way to one of these assignments that beats it.
spec fn only_improves(
  before: Winners,
  after: Winners,
  row: ChangeId,
  assignments: [Assignment],
) -> Bool {
  (every key, earlier in before { after.get(key) is some(winner) and not earlier.beats(winner) })
    and every key, winner in after {
      before.get(key) == winner
        or (key.0 == row and key.1 == winner.column and assignments.has(winner))
    }
}

fn weigh(edit winners: Winners, row: ChangeId, assignments: [Assignment]) {
  claim every assignment in assignments { has_weighed(winners, row, assignment) }
  claim only_improves(old winners, winners, row, assignments)

  for at, assignment in assignments {
    invariant every done in assignments[..at] { has_weighed(winners, row, done) }

    if winners.get((row, assignment.column)) is some(winner) and not assignment.beats(winner) {
      continue
    }

    winners[(row, assignment.column)] = assignment
  }
}

// Given the links that a row had before this update was added, returns those that it has now.
pub fn Updates.links_after(self, update: Update, before: [Link]) -> List<Link> {
  claim every link: Link {
    result.has(link)
      == if @winner(update.row, link.column) is some(winner) and update.assignments.has(winner) {
        winner.value == :link(link)
      } else {
        before.has(link)
      }
  }

  won = update.assignments.filter(
    assignment => @winner(update.row, assignment.column) == assignment
  )
  var links = before.filter(link => not won.any(assignment => assignment.column == link.column))
  spec kept = links
  for at, assignment in won {
    invariant every link: Link {
      links.has(link) == (kept.has(link) or any done in won[..at] { done.value == :link(link) })
    }

    if assignment.value is :link(link) { links.push(link) }
  }

  spec unsorted = links
  links.sort_by(link => link.position)
  prove every link: Link { links.has(link) == unsorted.has(link) }
  links
}

// A column that's been updated has a winner. No other value has a higher revision, or has the same
// one and is from a node that was declared earlier.
pub proof fn highest_revision_wins(updates: Updates, row: ChangeId, other: Assignment) {
  require was_made(updates.by_id, row, other)
  claim updates.winner(row, other.column) is some(winner)
    and was_made(updates.by_id, row, winner)
    and winner.column == other.column
    and winner.revision >= other.revision
    and (winner.revision > other.revision or winner.update.node <= other.update.node)
}

// A row's winners depend only on its own updates, and not on their order.
pub proof fn same_updates_give_same_winners(a: Updates, b: Updates, row: ChangeId) {
  require every assignment: Assignment {
    was_made(a.by_id, row, assignment) == was_made(b.by_id, row, assignment)
  }

  claim every column: Text { a.winner(row, column) == b.winner(row, column) }
}

pub proof fn draft_wins(before: Updates, update: Update, values: Map<Text, Value>, after: Updates) {
  require is_draft(before, update, values), keeps_other_winners(before, update, after)
  require after.by_id.get(update.stamp.id) == update
  claim every column, value in values {
    after.winner(update.row, column) is some(winner)
      and winner.value == value
      and winner.revision == before.revision(update.row, column) + 1
  }
}
