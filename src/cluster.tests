import random
import ./explain { Explanations }
import ./lost { find_lost }
import ./model { Cell, Model, Outcome, Parent }

fn Cluster.add(edit self, node: Size) -> ChangeId {
  @insert(node, Content { table: "t", name: "r" })
}

const max_nodes = 9

type NodeCount = Int where 3 <= it <= max_nodes

test "every change reaches every node, however bad the network" (
  node_count: NodeCount,
  faults: Faults,
  seed: Int,
) {
  var cluster = Cluster.new(node_count, faults, seed)
  rows = List.filled_by(node_count, node => cluster.add(node)) + [cluster.add(2)]
  cluster.sync()
  expect cluster.nodes.all(node => node.view.visible == Set.of(rows))
}

test "changes get through the worst network that can be asked for" {
  var cluster = Cluster.new(3, Faults { loss: 99, duplication: each(0, 99), delay: each(0, 99) }, 1)
  rows = [cluster.add(0), cluster.add(1), cluster.add(2)]
  cluster.sync()
  expect cluster.nodes.all(node => node.view.visible == Set.of(rows))
}

test "a node passes on the changes of one that's now cut off" {
  var cluster = Cluster.new(3, Faults { loss: 30, duplication: 30, delay: 30 }, each(0..10))
  row = cluster.add(0)
  cluster.cut([2])
  cluster.sync()
  expect cluster.nodes[1].shows(row) and not cluster.nodes[2].shows(row)
  cluster.heal()
  cluster.cut([0])
  cluster.sync()
  expect cluster.nodes[2].shows(row)
}

// This never calls `sync`, so it doesn't rely on the cluster to say when it's done.
test "on a perfect network, any two nodes that are left alone catch up in a round for each node" {
  for node_count in 2..=max_nodes {
    for a in 0..node_count {
      for b in 0..a {
        var cluster = Cluster.new(node_count, Faults {}, 1)
        for _ in 0..a + b { cluster.tick() }
        cluster.cut([a, b])
        rows = List.filled_by(node_count, node => cluster.add(node))
        for _ in 0..node_count { cluster.tick() }
        pair = Set.of([rows[a], rows[b]])
        for node in cluster.nodes {
          is_in_pair = node.id == a or node.id == b
          expect node.view.visible == if is_in_pair { pair } else { Set.of(rows).difference(pair) }
        }
      }
    }
  }
}

test "changes are handed down a line of forty nodes, of which only neighbors ever meet" {
  var cluster = Cluster.new(40, Faults { loss: 30, duplication: 30, delay: 30 }, 1)
  for node in 0..40 { cluster.cut([node]) }
  rows = List.filled_by(40, node => cluster.add(node))
  for node in 1..40 {
    cluster.cut([node - 1, node])
    cluster.sync()
    expect cluster.nodes[node].view.visible == Set.of(rows[..node + 1])
  }

  cluster.heal()
  cluster.sync()
  expect cluster.nodes.all(node => node.view.visible == Set.of(rows))
}

test "a lone node has nobody to ask" {
  var cluster = Cluster.new(1, Faults {}, 1)
  _ = cluster.add(0)
  cluster.tick()
  cluster.sync()
  expect cluster.network.counts.sent == 0
}

// In a smaller cluster, this counts round the nodes that there are.
type Office = Int where 0 <= it < max_nodes

// A row is chosen by counting round those that its office can see.
data Choice { row: u8, child_wins: Bool }

type Position = Int where 0 <= it <= 1

type Edit = note(u8) | move(Position, Choice?)

type Step =
  | insert(Office, Choice?, Choice?)
  | delete(Office, u8)
  | update(Office, u8, List<Edit>)
  | cut(List<Office>)
  | heal
  | tick
  | sync

// A cluster and the model, which are given the same writes.
type Trial {
  cluster: Cluster,
  model: Model = Model.new(),
  sides: List<Int>,  // Nodes should reach each other just if they have the same number here.
}

fn Trial.new(node_count: NodeCount, seed: Int) -> Trial {
  Trial {
    cluster: Cluster.new(node_count, Faults { loss: 20, duplication: 20, delay: 40 }, seed),
    sides: List.filled(node_count, 0),
  }
}

fn Trial.node_of(self, office: Office) -> Size { office % @sides.size }

fn changes_of(node: Node) -> Set<ChangeId> {
  Set.of(
    node.history.rows.keys() + node.history.deletions.keys() + node.history.updates.by_id.keys()
  )
}

fn choose(node: Node, choice: u8, below_rank: Int = Int.max_value()) -> ChangeId? {
  rows = node.view.visible.keys().filter(id => node.rank(id) < below_rank).sorted()
  if rows.is_empty() { none } else { rows[Int(choice) % rows.size] }
}

fn Trial.insert(edit self, office: Size, choices: [Choice?]) {
  node = @cluster.nodes[office]
  var parents = List<Parent>()
  for at, maybe_choice in choices {
    if maybe_choice is some(choice) and choose(node, choice.row) is some(id) {
      parents.push(Parent { column: "parent{at}", id, child_wins: choice.child_wins, position: at })
    }
  }

  links = parents.map(parent => parent.link())
  id = @model.insert(office, changes_of(node), parents)

  // Some rows outrank all of their parents, and some don't.
  rank = (parents.map(parent => node.rank(parent.id)).max() else 0) + id.number % 2
  expect @cluster.insert(office, Content { table: "t", rank, name: "r", links }) == id
}

fn value_of(cell: Cell) -> Value {
  match cell {
    :blank => :blank
    :text(text) => :text(text)
    :parent(parent) => :link(parent.link())
  }
}

fn Trial.update(edit self, office: Size, row_choice: u8, edits: [Edit]) {
  node = @cluster.nodes[office]
  row = choose(node, row_choice) else return
  var cells = Map<Text, Cell>()
  for one in edits {
    match one {
      :note(number) => cells["note"] = :text("{number}")
      :move(position, maybe_choice) => {
        column = "parent{position}"
        cells[column] = :blank
        if maybe_choice is some(choice) and choose(node, choice.row, node.rank(row)) is some(id) {
          cells[column] = :parent(Parent { column, id, child_wins: choice.child_wins, position })
        }
      }
    }
  }

  _ = @model.update(office, changes_of(node), row, cells)
  @cluster.update(
    office,
    row,
    Map.of_pairs(cells.map((column, cell) => (copy column, value_of(cell)))),
  )
}

fn Trial.delete(edit self, office: Size, choice: u8) {
  node = @cluster.nodes[office]
  target = choose(node, choice) else return
  _ = @model.delete(office, changes_of(node), target)
  @cluster.delete(office, target)
}

fn Trial.cut(edit self, nodes: [Size]) {
  @cluster.cut(nodes)
  side = (@sides.max() else 0) + 1
  for node in nodes { @sides[node] = side }
}

fn Trial.heal(edit self) {
  @cluster.heal()
  for edit side in @sides { side = 0 }
}

// Returns, for each node, all the changes on its side of the cuts.
fn Trial.within_reach(self) -> List<Set<ChangeId>> {
  @sides.map(side => {
    Set.of(@cluster.nodes.flat_map(node => if @sides[node.id] == side {
      changes_of(node).keys()
    } else {
      []
    }))
  })
}

fn Trial.tick(edit self) {
  within_reach = @within_reach()
  @cluster.tick()
  expect @cluster.nodes.all(node => within_reach[node.id].has_all(changes_of(node)))
}

fn Trial.sync(edit self) {
  within_reach = @within_reach()
  @cluster.sync()
  expect @cluster.nodes.map(node => changes_of(node)) == within_reach
}

fn Trial.run(edit self, steps: [Step]) {
  for step in steps {
    match step {
      :insert(office, first, second) => @insert(@node_of(office), [first, second])
      :delete(office, choice) => @delete(@node_of(office), choice)
      :update(office, choice, edits) => @update(@node_of(office), choice, edits)
      :cut(offices) => @cut(offices.map(office => @node_of(office)))
      :heal => @heal()
      :tick => @tick()
      :sync => @sync()
    }

    @check()
  }

  @heal()
  @sync()
  @check()
  expect @cluster.nodes.all(node => changes_of(node) == @model.all_writes())
  expect @cluster.nodes.all(node => explain.explain(node) == explain.explain(@cluster.nodes[0]))
}

fn Trial.check(self) {
  for node in @cluster.nodes {
    outcome = @model.outcome(changes_of(node))
    expect node.view.visible == outcome.visible and node.view.hidden == outcome.hidden
    @check_explanations(explain.explain(node), outcome)
    @check_updates(node, outcome)
  }
}

fn Trial.check_updates(self, node: Node, outcome: Outcome) {
  by_row = find_lost(node)
  for row, parents in outcome.parents {
    expect node.history.links(row) == parents.map(parent => parent.link())
    note = @model.updated_cell(outcome.known, row, "note") else :blank
    expect node.history.value(row, "note") == value_of(note)

    listed = (by_row.get(row) else []).map(lost => (lost.update, copy lost.column, copy lost.value))
    losses = @model.losses(outcome, row)
    expect listed.size == losses.size
    expect losses.all(loss => listed.has((loss.write, loss.column, value_of(loss.cell))))
  }
}

// Just the restored and hidden rows are explained, each has a cause, every reason is true, and none
// is left out.
fn Trial.check_explanations(self, explanations: Explanations, outcome: Outcome) {
  expect Set.of(explanations.restored.keys()) == outcome.restored
  expect Set.of(explanations.hidden.keys()) == outcome.hidden
  for row, reasons in explanations.restored {
    expect reasons.any(reason => reason is :deleted(_))
      and reasons.any(reason => reason is :needed(_, _, _))
    expect reasons.all(reason => @model.confirms(outcome, row, reason))
    expect reasons == @model.why_restored(outcome, row)
  }

  for row, reasons in explanations.hidden {
    expect reasons.any(reason => reason is :lost_clash(_, _) | :parent_hidden(_))
    expect reasons.all(reason => @model.confirms(outcome, row, reason))
    expect reasons == @model.why_hidden(outcome, row)
  }
}

test "every node matches the model after every step" (
  node_count: NodeCount,
  steps: List<Step>,
  seed: Int,
) {
  var trial = Trial.new(node_count, seed)
  trial.run(steps)
}

fn random_choice(edit rng: random.Rng) -> Choice? {
  if rng.chance(0.4) {
    none
  } else {
    Choice { row: u8(rng.below(256)), child_wins: rng.chance(0.6) }
  }
}

fn random_step(edit rng: random.Rng) -> Step {
  office = Office(rng.below(max_nodes))
  match rng.below(20) {
    0..=8 => :insert(office, random_choice(edit rng), random_choice(edit rng))
    9..=11 => :delete(office, u8(rng.below(256)))
    12 => :cut([office] + List.filled_by(rng.below(4), _ => Office(rng.below(max_nodes))))
    13 | 14 => :heal
    15 => :sync
    else => :tick
  }
}

// Generated lists of steps seldom have a clash, so these are longer, and are mixed to have many.
test "every node matches the model through long runs with many clashes" {
  (node_count, runs) = each((3, 200), (4, 30), (6, 30), (9, 30))
  var restored = 0, hidden = 0
  for seed in 0..runs {
    var rng = random.new(seed), trial = Trial.new(NodeCount(node_count), seed)
    trial.run(List.filled_by(80, _ => random_step(edit rng)))
    outcome = trial.model.outcome(trial.model.all_writes())
    restored += outcome.restored.size
    hidden += outcome.hidden.size
  }

  expect restored > runs and hidden > runs
}

fn random_update(edit rng: random.Rng) -> Step {
  edits: List<Edit> = List.filled_by(1 + rng.below(2), _ => {
    if rng.chance(0.3) { return :note(u8(rng.below(3))) }
    :move(Position(rng.below(2)), random_choice(edit rng))
  })

  :update(Office(rng.below(max_nodes)), u8(rng.below(256)), edits)
}

test "every node matches the model through long runs with many updates" {
  (node_count, runs) = each((3, 60), (4, 20), (9, 10))
  var rows_with_losses = 0
  for seed in 0..runs {
    var rng = random.new(seed), trial = Trial.new(NodeCount(node_count), seed)
    trial.run(List.filled_by(120, _ => if rng.chance(0.4) {
      random_update(edit rng)
    } else {
      random_step(edit rng)
    }))

    rows_with_losses += find_lost(trial.cluster.nodes[0]).size
  }

  expect rows_with_losses > runs
}
