// Runs several nodes on the simulated network.
import ./change { ChangeId, Content, NodeId }
import ./gossip { Message }
import ./network { Faults, Network }
import ./node { Node }

pub type Cluster { pub readonly nodes: List<Node>, pub readonly network: Network<Message> }

pub fn Cluster.new(node_count: Size, faults: Faults, seed: Int) -> Cluster {
  Cluster {
    nodes: List.filled_by(node_count, id => Node.new(id)),
    network: Network.new<Message>(node_count, faults, seed),
  }
}

pub fn Cluster.insert(edit self, node: NodeId, take content: Content) -> ChangeId {
  proved require node < @nodes.size
    and every link in content.links { @nodes[node].shows(link.parent) }

  @nodes[node].insert(content)
}

pub fn Cluster.delete(edit self, node: NodeId, target: ChangeId) {
  proved require node < @nodes.size and @nodes[node].shows(target)

  @nodes[node].delete(target)
}

pub fn Cluster.cut(edit self, nodes: [NodeId]) { @network.cut(nodes) }

pub fn Cluster.heal(edit self) { @network.heal() }

// Runs one round. A reply is sent in the round that its question arrives, so it takes at least two
// rounds for a change to reach another node.
pub fn Cluster.tick(edit self) {
  for node in @nodes {
    if gossip.ask(node, @nodes.size, @network.counts.rounds) is some(question) {
      @network.send(question)
    }
  }

  for envelope in take @network.deliver() {
    to = envelope.to
    if gossip.receive(edit @nodes[to], envelope) is some(reply) { @network.send(reply) }
  }
}

// Runs rounds until all the nodes that can reach each other have the same changes. Only the
// simulation can tell that: the nodes themselves never stop asking.
pub fn Cluster.sync(edit self) {
  while not @is_in_sync() { @tick() }
}

fn Cluster.is_in_sync(self) -> Bool {
  @nodes.all(a => @nodes.all(b => {
    not @network.connects(a.id, b.id) or a.history.version.has_all(b.history.version)
  }))
}
