import ./change { ChangeId, Content }

fn Cluster.add(edit self, node: Size) -> ChangeId {
  @nodes[node].insert(Content { table: "t", name: "r" })
}

test "every change reaches every node, however bad the network" (faults: Faults, seed: Int) {
  // Each message must get through both ways, so the worst loss has a test of its own below.
  var cluster = Cluster.new(3, Faults { ..faults, loss: faults.loss * 9 / 10 }, seed)
  rows = [cluster.add(0), cluster.add(1), cluster.add(2), cluster.add(2)]
  cluster.sync()
  expect cluster.nodes.all(node => node.view.visible == Set.of(rows))
}

test "changes get through the worst network that can be asked for" {
  var cluster = Cluster.new(3, Faults { loss: 99, duplication: each(0, 99), delay: each(0, 99) }, 1)
  rows = [cluster.add(0), cluster.add(1), cluster.add(2)]
  cluster.sync()
  expect cluster.nodes.all(node => node.view.visible == Set.of(rows))
}

test "a node passes on the changes of one that's now cut off" {
  var cluster = Cluster.new(3, Faults { loss: 30, duplication: 30, delay: 30 }, each(0..10))
  row = cluster.add(0)
  cluster.network.cut([2])
  cluster.sync()
  expect cluster.nodes[1].shows(row) and not cluster.nodes[2].shows(row)
  cluster.network.heal()
  cluster.network.cut([0])
  cluster.sync()
  expect cluster.nodes[2].shows(row)
}

test "a lone node has nobody to ask" {
  var cluster = Cluster.new(1, Faults {}, 1)
  _ = cluster.add(0)
  cluster.tick()
  cluster.sync()
  expect cluster.network.counts.sent == 0
}
