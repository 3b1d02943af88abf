import ./change { Content, Policy }
import ./replies

fn link(column: Str, parent: ChangeId, policy: Policy) -> Link { Link { column, parent, policy } }

fn Node.add(edit self, links: List<Link> = []) -> ChangeId {
  @insert(Content { table: "t", name: "r", links })
}

fn Node.remove(edit self, row: ChangeId) -> ChangeId {
  @delete(row)
  ChangeId { node: @id, number: @history.version.count(@id) }
}

fn Node.pull(edit self, other: Node) {
  @merge(replies.changes_after(other.history, @history.version))
}

// Has each of several nodes delete these rows, unknown to the others, and then tells `node`.
fn delete_elsewhere(edit node: Node, start: Node, rows: [ChangeId]) -> List<List<ChangeId>> {
  var deletions = List<List<ChangeId>>()
  for id in reverse 2..7 {
    var other = Node.new(id)
    other.pull(start)
    deletions.insert(0, rows.map(row => other.remove(row)))
    node.pull(other)
  }

  deletions
}

test "a restored row names all of its deletions, and all the children that need it" {
  var paris = Node.new(0), tokyo = Node.new(1)
  ann = paris.add()
  tokyo.pull(paris)
  to_ann = link("customer", ann, :child_wins)
  orders = List.filled_by(40, _ => tokyo.add([to_ann]))
  deletions = delete_elsewhere(edit tokyo, paris, [ann])

  deleted: List<Reason> = deletions.map(ids => :deleted(ids[0]))
  needed: List<Reason> = orders.map(order => :needed(order, to_ann, :won_clash))
  expect explain(tokyo) == Explanations { restored: Map.of_pairs([(ann, deleted + needed)]) }
}

test "a hidden row names every clash that it lost, on each of its references" {
  var paris = Node.new(0), tokyo = Node.new(1)
  parents = [paris.add(), paris.add(), paris.add()]
  tokyo.pull(paris)
  links = [
    link("order", parents[0], :deletion_wins),
    link("seller", parents[1], :child_wins),
    link("product", parents[2], :deletion_wins),
  ]

  line = tokyo.add(links)
  deletions = delete_elsewhere(edit tokyo, paris, parents)

  first: List<Reason> = deletions.map(ids => :lost_clash(links[0], ids[0]))
  last: List<Reason> = deletions.map(ids => :lost_clash(links[2], ids[2]))
  expect explain(tokyo) == Explanations { hidden: Map.of_pairs([(line, first + last)]) }
}
