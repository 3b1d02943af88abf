import random
import ./change { NodeId, Stamp, Version }

const ann = ChangeId { node: 0, number: 1 }

fn update_by(node: NodeId, revisions: [(Str, Size)]) -> Update {
  id = ChangeId { node, number: 9 - node }
  assignments = revisions.map(((column, revision)) => {
    Assignment { update: id, column, revision, value: :text("from {node}") }
  })

  Update { stamp: Stamp { id, seen: Version {} }, row: ann, assignments }
}

test "in any order, each column goes to its highest revision, and a tie to the first node" (
  seed: Int,
) {
  var made = [
    update_by(0, [("city", 1), ("phone", 1)]),
    update_by(1, [("city", 2), ("phone", 1)]),
    update_by(2, [("city", 2), ("rep", 1)]),
  ]

  var rng = random.new(seed), updates = Updates.new()
  rng.shuffle(edit made)
  for update in made { updates.add(update) }
  expect updates.winner(ann, "city")?.value == :text("from 1")
  expect updates.winner(ann, "phone")?.value == :text("from 0")
  expect updates.winner(ann, "rep")?.value == :text("from 2")
  expect updates.winner(ann, "fax") is none
  expect updates.winner(ChangeId { node: 0, number: 2 }, "city") is none
}
