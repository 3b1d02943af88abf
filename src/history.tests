import ./change { Content, NodeId, Rank }

fn stamp(node: NodeId, number: Size, seen: List<Size>) -> Stamp {
  Stamp { id: ChangeId { node, number }, seen: Version { counts: seen } }
}

const ann = ChangeId { node: 0, number: 1 }

// Node 0 inserts a customer, node 1 deletes her, and node 0, knowing that, inserts an order.
pub fn three_changes() -> List<Change> {
  link = Link { column: "customer", parent: ann, policy: :child_wins }
  [
    :insert(Row { stamp: stamp(0, 1, []), content: Content { table: "customers", name: "ann" } }),
    :delete(Deletion { stamp: stamp(1, 1, [1]), target: ann, rows: [ann] }),
    :insert(Row {
      stamp: stamp(0, 2, [1, 1]),
      content: Content { table: "orders", name: "o1", links: [link] },
    }),
  ]
}

test "a change is taken once, and only after all that its author had" {
  [customer, deletion, order] = three_changes() else panic("there are three")
  var history = History.new()
  expect not history.add(deletion) and not history.add(order)
  expect history.add(customer) and not history.add(customer)
  expect not history.add(order)
  expect history.add(deletion) and history.add(order)
  expect history.version.counts == [2, 1]
}

test "a row whose parent is unknown is never taken" {
  link = Link { column: "customer", parent: ann, policy: :child_wins }
  content = Content { table: "orders", name: "o1", links: [link] }
  var history = History.new()
  expect not history.add(:insert(Row { stamp: stamp(1, 1, []), content }))
}

test "a row's deletions can be looked up" {
  var history = History.new()
  for change in three_changes() { expect history.add(change) }
  expect history.deletions_of(ann) == [ChangeId { node: 1, number: 1 }] and history.has_deleted(ann)
  expect not history.has_deleted(ChangeId { node: 0, number: 2 })
}

test "changes are concurrent only if neither author had the other" {
  expect stamp(0, 2, [1]).is_concurrent_with(stamp(1, 1, [1]))
  expect not stamp(0, 2, [1, 1]).is_concurrent_with(stamp(1, 1, [1]))
  expect not stamp(0, 2, [1]).is_concurrent_with(stamp(1, 1, [2]))
}

fn History.next_stamp(self) -> Stamp { Stamp { id: @version.next_id(0), seen: @version } }

fn History.add_row(edit self, rank: Rank, links: List<Link> = []) -> ChangeId {
  next = @next_stamp()
  expect @add(:insert(Row { stamp: next, content: Content { table: "t", rank, name: "r", links } }))
  next.id
}

fn History.set(edit self, row: ChangeId, column: Str, value: Value, revision: Size) -> Bool {
  next = @next_stamp()
  assignment = Assignment { update: next.id, column, revision, value }
  @add(:update(Update { stamp: next, row, assignments: [assignment] }))
}

test "a row's links are its winning values, in the order of their columns" {
  var history = History.new()
  payer = Link { column: "payer", parent: history.add_row(0), policy: :child_wins, position: 0 }
  agent = Link { column: "agent", parent: history.add_row(0), policy: :child_wins, position: 1 }
  order = history.add_row(1, [agent])
  expect history.set(order, "payer", :link(payer), 2) and history.set(order, "payer", :blank, 1)
  expect history.links(order) == [payer, agent] and history.children_of(payer.parent) == [order]
  expect history.origin(order, "payer").id.number == 4
    and history.origin(order, "agent").id == order

  expect history.set(order, "agent", :blank, 1)
  expect history.links(order) == [payer] and history.children_of(agent.parent).is_empty()
  expect history.value(order, "agent") == :blank and history.value(order, "payer") == :link(payer)
}

test "a move is never taken unless its row outranks the new parent, so it can't close a circle" {
  var history = History.new()
  top = history.add_row(0)
  below = history.add_row(each(0, 1), [Link { column: "up", parent: top, policy: :child_wins }])
  parent = each(top, below, ChangeId { node: 5, number: 1 })
  expect not history.set(top, "up", :link(Link { column: "up", parent, policy: :child_wins }), 1)
}
