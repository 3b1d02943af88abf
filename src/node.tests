import ./change { Link, Policy }

fn Node.add(
  edit self,
  name: Str,
  parent: ChangeId? = none,
  policy: Policy = :child_wins,
) -> ChangeId {
  var links = List<Link>()
  if parent is some(id) { links.push(Link { column: "parent", parent: id, policy }) }
  @insert(Content { table: "t", name, links })
}

fn Node.names(self) -> List<Text> {
  @view.visible.map(id => copy @history.rows[id].content.name).sorted()
}

fn exchange(edit a: Node, edit b: Node) {
  a.merge(replies.changes_after(b.history, a.history.version))
  b.merge(replies.changes_after(a.history, b.history.version))
  expect a.view == b.view
}

test "a deletion takes all that's below the row, and nothing else" {
  var node = Node.new(0)
  region = node.add("region")
  ann = node.add("ann", region)
  _ = node.add("bob", region)
  _ = node.add("line", node.add("order", ann), :deletion_wins)
  node.delete(ann)
  expect node.names() == ["bob", "region"] and node.view.hidden.is_empty()
}

test "one office deletes a customer while another adds an order" {
  policy = each(Policy.all)
  var paris = Node.new(0), tokyo = Node.new(1)
  ann = paris.add("ann")
  _ = paris.add("old order", ann, policy)
  exchange(edit paris, edit tokyo)
  paris.delete(ann)
  _ = tokyo.add("new order", ann, policy)
  exchange(edit paris, edit tokyo)
  expect paris.names().join(", ") == if policy is :child_wins { "ann, new order" } else { "" }
}

test "a restored row can be deleted again, with the child that restored it" {
  var paris = Node.new(0), tokyo = Node.new(1)
  ann = paris.add("ann")
  exchange(edit paris, edit tokyo)
  paris.delete(ann)
  _ = tokyo.add("order", ann)
  exchange(edit paris, edit tokyo)
  paris.delete(ann)
  exchange(edit paris, edit tokyo)
  expect tokyo.names().is_empty()
}

test "two rows that were given one name are both kept" {
  var paris = Node.new(0), tokyo = Node.new(1)
  first = paris.add("ann")
  second = tokyo.add("ann")
  exchange(edit paris, edit tokyo)
  expect paris.visible_named("t", "ann") == [first, second]
  paris.delete(first)
  expect paris.visible_named("t", "ann") == [second]
}

fn Node.add_ranked(edit self, name: Str, rank: Rank, parent: ChangeId, policy: Policy) -> ChangeId {
  @insert(Content { table: "t", rank, name, links: [Link { column: "parent", parent, policy }] })
}

fn Node.move(edit self, row: ChangeId, parent: ChangeId, policy: Policy) {
  _ = @update(row, Map.of_pairs([
    ("parent", Value.link(Link { column: "parent", parent, policy })),
  ]))
}

fn Node.pull(edit self, other: Node) {
  @merge(replies.changes_after(other.history, @history.version))
}

test "a deletion takes the rows that were moved in, and not those that were moved out" {
  var node = Node.new(0)
  ann = node.add("ann")
  bob = node.add("bob")
  order = node.add_ranked("order", 1, ann, :child_wins)
  _ = node.add_ranked("line", 2, order, :child_wins)
  node.move(order, bob, :child_wins)
  node.delete(ann)
  expect node.names() == ["bob", "line", "order"]
  node.delete(bob)
  expect node.names().is_empty()
}

test "a moved row clashes as a new child, and a later move undoes what the clash did" {
  policy = each(Policy.all)
  var paris = Node.new(0), tokyo = Node.new(1)
  ann = paris.add("ann")
  bob = paris.add("bob")
  order = paris.add_ranked("order", 1, ann, policy)
  _ = paris.add_ranked("line", 2, order, policy)
  tokyo.pull(paris)
  paris.delete(bob)
  tokyo.move(order, bob, policy)
  paris.pull(tokyo)
  expect paris.names().join(" ") == if policy is :child_wins { "ann bob line order" } else { "ann" }

  tokyo.move(order, ann, policy)
  paris.pull(tokyo)
  expect paris.names() == ["ann", "line", "order"] and paris.view.hidden.is_empty()
}

test "a move doesn't save a row that was deleted with the parent that it was leaving" {
  var paris = Node.new(0), tokyo = Node.new(1)
  ann = paris.add("ann")
  bob = paris.add("bob")
  order = paris.add_ranked("order", 1, ann, :child_wins)
  tokyo.pull(paris)
  paris.delete(ann)
  tokyo.move(order, bob, :child_wins)
  paris.pull(tokyo)
  tokyo.pull(paris)
  expect paris.names() == ["bob"] and tokyo.names() == ["bob"]
}
