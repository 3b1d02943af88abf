import random
import ./change { ChangeId, Content }
import ./explain { Explanations }
import ./model { Model, Outcome, Parent }

fn Cluster.add(edit self, node: Size) -> ChangeId {
  @nodes[node].insert(Content { table: "t", name: "r" })
}

test "every change reaches every node, however bad the network" (faults: Faults, seed: Int) {
  var cluster = Cluster.new(3, faults, seed)
  rows = [cluster.add(0), cluster.add(1), cluster.add(2), cluster.add(2)]
  cluster.sync()
  expect cluster.nodes.all(node => node.view.visible == Set.of(rows))
}

test "changes get through the worst network that can be asked for" {
  var cluster = Cluster.new(3, Faults { loss: 99, duplication: each(0, 99), delay: each(0, 99) }, 1)
  rows = [cluster.add(0), cluster.add(1), cluster.add(2)]
  cluster.sync()
  expect cluster.nodes.all(node => node.view.visible == Set.of(rows))
}

test "a node passes on the changes of one that's now cut off" {
  var cluster = Cluster.new(3, Faults { loss: 30, duplication: 30, delay: 30 }, each(0..10))
  row = cluster.add(0)
  cluster.network.cut([2])
  cluster.sync()
  expect cluster.nodes[1].shows(row) and not cluster.nodes[2].shows(row)
  cluster.network.heal()
  cluster.network.cut([0])
  cluster.sync()
  expect cluster.nodes[2].shows(row)
}

test "a lone node has nobody to ask" {
  var cluster = Cluster.new(1, Faults {}, 1)
  _ = cluster.add(0)
  cluster.tick()
  cluster.sync()
  expect cluster.network.counts.sent == 0
}

type Office = Int where 0 <= it < 3

// A row is chosen by counting round those that its office can see.
data Choice { row: u8, child_wins: Bool }
type Step = insert(Office, Choice?, Choice?) | delete(Office, u8) | cut(Office) | heal | tick | sync

// A cluster and the model, which are given the same writes.
type Trial { cluster: Cluster, model: Model = Model.new() }

fn Trial.new(seed: Int) -> Trial {
  Trial { cluster: Cluster.new(3, Faults { loss: 20, duplication: 20, delay: 40 }, seed) }
}

fn changes_of(node: Node) -> Set<ChangeId> {
  Set.of(node.history.rows.keys() + node.history.deletions.keys())
}

fn choose(node: Node, choice: u8) -> ChangeId? {
  rows = node.view.visible.keys().sorted()
  if rows.is_empty() { none } else { rows[Int(choice) % rows.size] }
}

fn Trial.insert(edit self, office: Office, choices: [Choice?]) {
  edit node = @cluster.nodes[office]
  var parents = List<Parent>()
  for at, maybe_choice in choices {
    if maybe_choice is some(choice) and choose(node, choice.row) is some(id) {
      parents.push(Parent { column: "parent{at}", id, child_wins: choice.child_wins })
    }
  }

  links = parents.map(parent => parent.link())
  id = @model.insert(office, changes_of(node), parents)
  expect node.insert(Content { table: "t", name: "r", links }) == id
}

fn Trial.run(edit self, steps: [Step]) {
  for step in steps {
    match step {
      :insert(office, first, second) => @insert(office, [first, second])
      :delete(office, choice) => if choose(@cluster.nodes[office], choice) is some(target) {
        _ = @model.delete(office, changes_of(@cluster.nodes[office]), target)
        @cluster.nodes[office].delete(target)
      }
      :cut(office) => @cluster.network.cut([office])
      :heal => @cluster.network.heal()
      :tick => @cluster.tick()
      :sync => @cluster.sync()
    }

    @check()
  }

  @cluster.network.heal()
  @cluster.sync()
  @check()
  expect @cluster.nodes.all(node => changes_of(node) == @model.all_writes())
  expect @cluster.nodes.all(node => explain.explain(node) == explain.explain(@cluster.nodes[0]))
}

fn Trial.check(self) {
  for node in @cluster.nodes {
    outcome = @model.outcome(changes_of(node))
    expect node.view.visible == outcome.visible and node.view.hidden == outcome.hidden
    @check_explanations(explain.explain(node), outcome)
  }
}

// Just the restored and hidden rows are explained, each has a cause, every reason is true, and none
// is left out.
fn Trial.check_explanations(self, explanations: Explanations, outcome: Outcome) {
  expect Set.of(explanations.restored.keys()) == outcome.restored
  expect Set.of(explanations.hidden.keys()) == outcome.hidden
  for row, reasons in explanations.restored {
    expect reasons.any(reason => reason is :deleted(_))
      and reasons.any(reason => reason is :needed(_, _, _))
    expect reasons.all(reason => @model.confirms(outcome, row, reason))
    expect reasons == @model.why_restored(outcome, row)
  }

  for row, reasons in explanations.hidden {
    expect reasons.any(reason => reason is :lost_clash(_, _) | :parent_hidden(_))
    expect reasons.all(reason => @model.confirms(outcome, row, reason))
    expect reasons == @model.why_hidden(outcome, row)
  }
}

test "every node matches the model after every step" (steps: List<Step>, seed: Int) {
  var trial = Trial.new(seed)
  trial.run(steps)
}

fn random_choice(edit rng: random.Rng) -> Choice? {
  if rng.chance(0.4) {
    none
  } else {
    Choice { row: u8(rng.below(256)), child_wins: rng.chance(0.6) }
  }
}

fn random_step(edit rng: random.Rng) -> Step {
  office = Office(rng.below(3))
  match rng.below(20) {
    0..=8 => :insert(office, random_choice(edit rng), random_choice(edit rng))
    9..=11 => :delete(office, u8(rng.below(256)))
    12 => :cut(office)
    13 | 14 => :heal
    15 => :sync
    else => :tick
  }
}

// Generated lists of steps seldom have a clash, so these are longer, and are mixed to have many.
test "every node matches the model through long runs with many clashes" {
  var restored = 0, hidden = 0
  for seed in 0..200 {
    var rng = random.new(seed), trial = Trial.new(seed)
    trial.run(List.filled_by(80, _ => random_step(edit rng)))
    outcome = trial.model.outcome(trial.model.all_writes())
    restored += outcome.restored.size
    hidden += outcome.hidden.size
  }

  expect restored > 200 and hidden > 200
}
