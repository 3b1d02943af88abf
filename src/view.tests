import ./change { Change, Content, Deletion, Policy, Row, Stamp, Version }

// Builds a history in which each change is made by a node of its own, knowing of just the changes
// that it names and those that they knew of.
type Story { history: History = History.new(), view: View = View.new() }

fn Story.add(edit self, change: Change) {
  before = copy @history.version
  expect @history.add(change)
  @view.catch_up(@history, @history.ids_after(before))
}

fn Story.stamp(self, knowing: [ChangeId]) -> Stamp {
  var seen = Version {}
  for id in knowing {
    earlier = @history.rows.get(id)?.stamp else @history.deletions[id].stamp
    seen.advance_to(id)
    for node, count in earlier.seen.counts {
      if count > 0 { seen.advance_to(ChangeId { node, number: count }) }
    }
  }

  Stamp { id: ChangeId { node: @history.version.counts.size, number: 1 }, seen }
}

fn Story.insert(edit self, parents: [(ChangeId, Policy)], knowing: [ChangeId] = []) -> ChangeId {
  stamp = @stamp(parents.map(parent => parent.0) + knowing)
  links = parents.map(((parent, policy)) => Link { column: "parent", parent, policy })
  @add(:insert(Row { stamp, content: Content { table: "t", name: "r", links } }))
  stamp.id
}

fn Story.delete(edit self, rows: [ChangeId]) -> ChangeId {
  stamp = @stamp(rows)
  @add(:delete(Deletion { stamp, target: rows[0], rows }))
  stamp.id
}

// The view has to be the same whether the changes came one by one, or all at once.
fn Story.shows(self, visible: [ChangeId], hidden: [ChangeId] = []) -> Bool {
  var at_once = View.new()
  at_once.catch_up(@history, @history.rows.keys())
  [@view, at_once].all(view => view.visible == Set.of(visible) and view.hidden == Set.of(hidden))
}

test "a child that wins restores its parent, whose other children stay deleted" {
  var story = Story {}
  customer = story.insert([])
  old_order = story.insert([(customer, :child_wins)])
  _ = story.delete([customer, old_order])
  expect story.shows([])
  new_order = story.insert([(customer, :child_wins)])
  expect story.shows([customer, new_order])

  // The customer goes again with the only row that needed her.
  _ = story.delete([new_order])
  expect story.shows([])
}

test "a child that loses is hidden, and so is all below it" {
  var story = Story {}
  customer = story.insert([])
  _ = story.delete([customer])
  order = story.insert([(customer, :deletion_wins)])
  line = story.insert([(order, each(Policy.all))])
  expect story.shows([], hidden: [order, line])
}

test "a restored parent brings back its ancestors, whatever their policies" {
  var story = Story {}
  region = story.insert([])
  customer = story.insert([(region, each(Policy.all))])
  neighbor = story.insert([(region, :child_wins)])
  _ = story.delete([region, customer, neighbor])
  order = story.insert([(customer, :child_wins)])
  expect story.shows([region, customer, order])
}

test "a child that loses one of two clashes restores nothing" {
  var story = Story {}
  order = story.insert([])
  product = story.insert([])
  _ = story.delete([order])
  _ = story.delete([product])
  line = story.insert([(order, :child_wins), (product, :deletion_wins)])
  expect story.shows([], hidden: [line])
}

test "a parent that lost its own clash isn't restored" {
  var story = Story {}
  region = story.insert([])
  _ = story.delete([region])
  customer = story.insert([(region, :deletion_wins)])
  _ = story.delete([customer])
  order = story.insert([(customer, :child_wins)])
  expect story.shows([], hidden: [customer, order])
}

test "a restored parent doesn't save a loser, but takes children who knew of its deletion" {
  var story = Story {}
  customer = story.insert([])
  deletion = story.delete([customer])
  order = story.insert([(customer, :child_wins)])
  early_note = story.insert([(customer, :deletion_wins)])
  late_note = story.insert([(customer, :deletion_wins)], knowing: [deletion, order])
  expect story.shows([customer, order, late_note], hidden: [early_note])
}
