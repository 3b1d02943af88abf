import ./change { Link, Policy }

fn Node.add(
  edit self,
  name: Str,
  parent: ChangeId? = none,
  policy: Policy = :child_wins,
) -> ChangeId {
  var links = List<Link>()
  if parent is some(id) { links.push(Link { column: "parent", parent: id, policy }) }
  @insert(Content { table: "t", name, links })
}

fn Node.names(self) -> List<Text> {
  @view.visible.map(id => copy @history.rows[id].content.name).sorted()
}

fn exchange(edit a: Node, edit b: Node) {
  a.merge(b.history.changes_after(a.history.version))
  b.merge(a.history.changes_after(b.history.version))
  expect a.view == b.view
}

test "a deletion takes all that's below the row, and nothing else" {
  var node = Node.new(0)
  region = node.add("region")
  ann = node.add("ann", region)
  _ = node.add("bob", region)
  _ = node.add("line", node.add("order", ann), :deletion_wins)
  node.delete(ann)
  expect node.names() == ["bob", "region"] and node.view.hidden.is_empty()
}

test "one office deletes a customer while another adds an order" {
  policy = each(Policy.all)
  var paris = Node.new(0), tokyo = Node.new(1)
  ann = paris.add("ann")
  _ = paris.add("old order", ann, policy)
  exchange(edit paris, edit tokyo)
  paris.delete(ann)
  _ = tokyo.add("new order", ann, policy)
  exchange(edit paris, edit tokyo)
  expect paris.names().join(", ") == if policy is :child_wins { "ann, new order" } else { "" }
}

test "a restored row can be deleted again, with the child that restored it" {
  var paris = Node.new(0), tokyo = Node.new(1)
  ann = paris.add("ann")
  exchange(edit paris, edit tokyo)
  paris.delete(ann)
  _ = tokyo.add("order", ann)
  exchange(edit paris, edit tokyo)
  paris.delete(ann)
  exchange(edit paris, edit tokyo)
  expect tokyo.names().is_empty()
}

test "two rows that were given one name are both kept" {
  var paris = Node.new(0), tokyo = Node.new(1)
  first = paris.add("ann")
  second = tokyo.add("ann")
  exchange(edit paris, edit tokyo)
  expect paris.visible_named("t", "ann") == [first, second]
  paris.delete(first)
  expect paris.visible_named("t", "ann") == [second]
}
