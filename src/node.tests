// The tests of explain and report use the helpers that are pub, too.
import ./change { Link, Policy }

pub fn link_to(parent: ChangeId, policy: Policy = :child_wins, column: Str = "parent") -> Link {
  Link { column, parent, policy }
}

// A row can only be moved under a parent that it outranks.
pub fn add_row(edit node: Node, name: Str, links: List<Link> = [], rank: Rank = 0) -> ChangeId {
  node.insert(Content { table: "people", rank, name, links })
}

pub fn pull(edit node: Node, from: Node) {
  node.merge(replies.changes_after(from.history, node.history.version))
}

fn exchange(edit a: Node, edit b: Node) {
  pull(edit a, from: b)
  pull(edit b, from: a)
  expect a.view == b.view
}

fn Node.move(edit self, row: ChangeId, parent: ChangeId, policy: Policy) {
  _ = @update(row, Map.of_pairs([("parent", Value.link(link_to(parent, policy)))]))
}

fn Node.names(self) -> List<Text> {
  @view.visible.map(id => copy @history.rows[id].content.name).sorted()
}

test "a deletion takes all that's below the row, and nothing else" {
  var node = Node.new(0)
  region = add_row(edit node, "region")
  ann = add_row(edit node, "ann", [link_to(region)])
  _ = add_row(edit node, "bob", [link_to(region)])
  order = add_row(edit node, "order", [link_to(ann)])
  _ = add_row(edit node, "line", [link_to(order, :deletion_wins)])
  node.delete(ann)
  expect node.names() == ["bob", "region"] and node.view.hidden.is_empty()
}

test "one office deletes a customer while another adds an order" {
  policy = each(Policy.all)
  var paris = Node.new(0), tokyo = Node.new(1)
  ann = add_row(edit paris, "ann")
  _ = add_row(edit paris, "old order", [link_to(ann, policy)])
  exchange(edit paris, edit tokyo)
  paris.delete(ann)
  _ = add_row(edit tokyo, "new order", [link_to(ann, policy)])
  exchange(edit paris, edit tokyo)
  expect paris.names().join(", ") == if policy is :child_wins { "ann, new order" } else { "" }
}

test "a restored row can be deleted again, with the child that restored it" {
  var paris = Node.new(0), tokyo = Node.new(1)
  ann = add_row(edit paris, "ann")
  exchange(edit paris, edit tokyo)
  paris.delete(ann)
  _ = add_row(edit tokyo, "order", [link_to(ann)])
  exchange(edit paris, edit tokyo)
  paris.delete(ann)
  exchange(edit paris, edit tokyo)
  expect tokyo.names().is_empty()
}

test "two rows that were given one name are both kept" {
  var paris = Node.new(0), tokyo = Node.new(1)
  first = add_row(edit paris, "ann")
  second = add_row(edit tokyo, "ann")
  exchange(edit paris, edit tokyo)
  expect paris.visible_named("people", "ann") == [first, second]
  paris.delete(first)
  expect paris.visible_named("people", "ann") == [second]
}

test "a deletion takes the rows that were moved in, and not those that were moved out" {
  var node = Node.new(0)
  ann = add_row(edit node, "ann")
  bob = add_row(edit node, "bob")
  order = add_row(edit node, "order", [link_to(ann, :child_wins)], rank: 1)
  _ = add_row(edit node, "line", [link_to(order, :child_wins)], rank: 2)
  node.move(order, bob, :child_wins)
  node.delete(ann)
  expect node.names() == ["bob", "line", "order"]
  node.delete(bob)
  expect node.names().is_empty()
}

test "a moved row clashes as a new child, and a later move undoes what the clash did" {
  policy = each(Policy.all)
  var paris = Node.new(0), tokyo = Node.new(1)
  ann = add_row(edit paris, "ann")
  bob = add_row(edit paris, "bob")
  order = add_row(edit paris, "order", [link_to(ann, policy)], rank: 1)
  _ = add_row(edit paris, "line", [link_to(order, policy)], rank: 2)
  pull(edit tokyo, from: paris)
  paris.delete(bob)
  tokyo.move(order, bob, policy)
  pull(edit paris, from: tokyo)
  expect paris.names().join(" ") == if policy is :child_wins { "ann bob line order" } else { "ann" }

  tokyo.move(order, ann, policy)
  pull(edit paris, from: tokyo)
  expect paris.names() == ["ann", "line", "order"] and paris.view.hidden.is_empty()
}

test "a move doesn't save a row that was deleted with the parent that it was leaving" {
  var paris = Node.new(0), tokyo = Node.new(1)
  ann = add_row(edit paris, "ann")
  bob = add_row(edit paris, "bob")
  order = add_row(edit paris, "order", [link_to(ann, :child_wins)], rank: 1)
  pull(edit tokyo, from: paris)
  paris.delete(ann)
  tokyo.move(order, bob, :child_wins)
  pull(edit paris, from: tokyo)
  pull(edit tokyo, from: paris)
  expect paris.names() == ["bob"] and tokyo.names() == ["bob"]
}
