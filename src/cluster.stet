// Runs several nodes on the simulated network.
import ./change { Change, ChangeId, Content, NodeId, Value }
import ./gossip { Message, is_causal, is_sound }
import ./history {
  History, adds_only, agree, change_at, has_change, have_same_changes, have_same_values, holds,
  keeps_every_change, names_row, takes_only,
}
import ./network { Envelope, Faults, Network }
import ./node { Node, gains_only, is_next_stamp, shows_the_parents }
import ./replies { builds_on, depth }

part proofs/cluster

pub type Cluster { pub readonly nodes: List<Node>, pub readonly network: Network<Message> }
  claim are_consistent(@nodes)
  claim every envelope in @network.in_flight { is_genuine(@nodes, envelope) }
  claim every method { have_grown(old @nodes, @nodes) }

// Each change that a node has is just as its author made it, and comes with all that it builds on.
pub spec fn are_consistent(nodes: [Node]) -> Bool {
  every at, node in nodes {
    node.id == at and is_causal(node.history) and every id: ChangeId {
      if has_change(node.history, id) {
        id.node < nodes.size
          and change_at(nodes[id.node].history, id) == change_at(node.history, id)
      }
    }
  }
}

pub spec fn is_genuine(nodes: [Node], envelope: Envelope<Message>) -> Bool {
  envelope.from < nodes.size
    and envelope.to < nodes.size
    and is_sound(nodes[envelope.from].history, envelope.message, nodes[envelope.to].history)
}

pub spec fn have_grown(before: [Node], after: [Node]) -> Bool {
  after.size == before.size
    and every at, node in before { keeps_every_change(node.history, after[at].history) }
}

pub fn Cluster.new(node_count: Size, faults: Faults, seed: Int) -> Cluster {
  Cluster {
    nodes: List.filled_by(node_count, id => Node.new(id)),
    network: Network.new<Message>(node_count, faults, seed),
  }
}

pub fn Cluster.insert(edit self, node: NodeId, take content: Content) -> ChangeId {
  proved require node < @nodes.size
    and every link in content.links { @nodes[node].shows(link.parent) }
  claim gains_only(old @nodes[node], result, @nodes[node])
  claim @nodes[node].history.rows.get(result) is some(row) and row.content == old content

  id = @nodes[node].insert(content)
  proof write_is_consistent(old @nodes, node, :insert(@nodes[node].history.rows[id]), @nodes)
  proof stay_genuine(old @nodes, @nodes, @network.in_flight)
  id
}

pub fn Cluster.delete(edit self, node: NodeId, target: ChangeId) {
  proved require node < @nodes.size and @nodes[node].shows(target)
  claim not @nodes[node].shows(target)

  spec id = @nodes[node].history.version.next_id(node)
  @nodes[node].delete(target)
  proof write_is_consistent(old @nodes, node, :delete(@nodes[node].history.deletions[id]), @nodes)
  proof stay_genuine(old @nodes, @nodes, @network.in_flight)
}

pub fn Cluster.update(edit self, node: NodeId, row: ChangeId, values: Map<Text, Value>) {
  proved require node < @nodes.size
    and @nodes[node].shows(row)
    and shows_the_parents(@nodes[node], values)
  claim @nodes[node].shows(row)
  claim every column, value in values { @nodes[node].history.value(row, column) == value }

  id = @nodes[node].update(row, values)
  proof write_is_consistent(
    old @nodes,
    node,
    :update(@nodes[node].history.updates.by_id[id]),
    @nodes,
  )
  proof stay_genuine(old @nodes, @nodes, @network.in_flight)
}

pub fn Cluster.cut(edit self, nodes: [NodeId]) { @network.cut(nodes) }

pub fn Cluster.heal(edit self) { @network.heal() }

// Runs one round. A reply is sent in the round that its question arrives, so it takes at least two
// rounds for a change to reach another node.
pub fn Cluster.tick(edit self) {
  // Each round is the next one, and its number decides whose turn it is to be asked.
  claim @network.counts.rounds == old @network.counts.rounds + 1
  claim before gossip.ask(_, node_count, round) {
    node_count == old @nodes.size and round == old @network.counts.rounds
  }

  for node in @nodes {
    if gossip.ask(node, @nodes.size, @network.counts.rounds) is some(question) {
      @network.send(question)
    }
  }

  arrived = @network.deliver()
  spec all_arrived = arrived
  for envelope in take arrived {
    invariant have_grown(old @nodes, @nodes)
    invariant @network.counts.rounds == old @network.counts.rounds + 1

    proof stay_genuine(old @nodes, @nodes, all_arrived)
    @hand_over(envelope)
  }
}

fn Cluster.hand_over(edit self, take envelope: Envelope<Message>) {
  proved require is_genuine(@nodes, envelope)
  claim @network.counts.rounds == old @network.counts.rounds

  // A node takes in the whole of a reply, however late or often it comes.
  claim if old envelope.message is :changes(changes) {
    every change in changes { holds(@nodes[old envelope.to].history, change) }
  }

  to = envelope.to
  spec message = envelope.message
  spec from = envelope.from
  reply = gossip.receive(edit @nodes[to], envelope)
  proof {
    match message {
      :changes(changes) => {
        gossip.reply_is_consistent((old @nodes)[from].history, changes, (old @nodes)[to].history)
        merge_is_consistent(old @nodes, from, to, changes, @nodes)
      }
      :have(version) => if reply?.message is some(:changes(changes)) {
        gossip.reply_is_sound(@nodes[to].history, version, changes, @nodes[from].history)
      }
    }
  }

  proof stay_genuine(old @nodes, @nodes, @network.in_flight)
  if take reply is some(answer) { @network.send(answer) }
}

// They have the same changes and values, and show and hide the same rows.
pub spec fn are_alike(a: Node, b: Node) -> Bool {
  have_same_changes(a.history, b.history)
    and have_same_values(a.history, b.history)
    and every id: ChangeId {
      a.shows(id) == b.shows(id) and a.view.hidden.has(id) == b.view.hidden.has(id)
    }
}

// Runs rounds until all the nodes that can reach each other have the same changes. Only the
// simulation can tell that: the nodes themselves never stop asking.
pub fn Cluster.sync(edit self) {
  claim every a in @nodes {
    every b in @nodes { not @network.connects(a.id, b.id) or are_alike(a, b) }
  } by {
    same_version_means_alike(@nodes, a.id, b.id)
  }

  while not @is_in_sync() {
    invariant have_grown(old @nodes, @nodes)

    @tick()
  }
}

fn Cluster.is_in_sync(self) -> Bool {
  @nodes.all(a => @nodes.all(b => {
    not @network.connects(a.id, b.id) or a.history.version.has_all(b.history.version)
  }))
}
