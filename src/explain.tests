import ./node { add_row, link_to, pull }

fn Node.remove(edit self, row: ChangeId) -> ChangeId {
  @delete(row)
  ChangeId { node: @id, number: @history.version.count(@id) }
}

// Has each of several nodes delete these rows, unknown to the others, and then tells `node`.
fn delete_elsewhere(edit node: Node, start: Node, rows: [ChangeId]) -> List<List<ChangeId>> {
  var deletions = List<List<ChangeId>>()
  for id in reverse 2..7 {
    var other = Node.new(id)
    pull(edit other, from: start)
    deletions.insert(0, rows.map(row => other.remove(row)))
    pull(edit node, from: other)
  }

  deletions
}

test "a restored row names all of its deletions, and all the children that need it" {
  var paris = Node.new(0), tokyo = Node.new(1)
  ann = add_row(edit paris, "ann")
  pull(edit tokyo, from: paris)
  to_ann = link_to(ann, :child_wins, column: "customer")
  orders = List.filled_by(40, _ => add_row(edit tokyo, "order", [to_ann]))
  deletions = delete_elsewhere(edit tokyo, paris, [ann])

  deleted: List<Reason> = deletions.map(ids => :deleted(ids[0]))
  needed: List<Reason> = orders.map(order => :needed(order, to_ann, :won_clash))
  expect explain(tokyo) == Explanations { restored: Map.of_pairs([(ann, deleted + needed)]) }
}

test "a hidden row names every clash that it lost, on each of its references" {
  var paris = Node.new(0), tokyo = Node.new(1)
  parents = [
    add_row(edit paris, "order"),
    add_row(edit paris, "seller"),
    add_row(edit paris, "product"),
  ]
  pull(edit tokyo, from: paris)
  links = [
    link_to(parents[0], :deletion_wins, column: "order"),
    link_to(parents[1], :child_wins, column: "seller"),
    link_to(parents[2], :deletion_wins, column: "product"),
  ]

  line = add_row(edit tokyo, "line", links)
  deletions = delete_elsewhere(edit tokyo, paris, parents)

  first: List<Reason> = deletions.map(ids => :lost_clash(links[0], ids[0]))
  last: List<Reason> = deletions.map(ids => :lost_clash(links[2], ids[2]))
  expect explain(tokyo) == Explanations { hidden: Map.of_pairs([(line, first + last)]) }
}
