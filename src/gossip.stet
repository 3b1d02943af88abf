// How nodes exchange changes. In each round, a node tells one peer what it has, and the peer sends
// the rest, whoever made it. Nothing is acknowledged: a lost message is made up for in a later
// round, and a late or repeated one is harmless, since the node that asked still has all that it
// had then.
import ./change { Change, NodeId, Version }
import ./network { Envelope }
import ./node { Node }

pub type Message = have(Version) | changes(List<Change>)

// A node asks each of its peers in turn. Returns none if it has none.
pub fn ask(node: Node, node_count: Size, round: Int) -> Envelope<Message>? {
  if node_count < 2 { return none }
  peer: NodeId = (node.id + 1 + round % (node_count - 1)) % node_count
  Envelope { from: node.id, to: peer, message: :have(node.history.version) }
}

// Returns the node's reply, if it has one.
pub fn receive(edit node: Node, take envelope: Envelope<Message>) -> Envelope<Message>? {
  match take envelope.message {
    :have(version) => {
      changes = node.history.changes_after(version)
      if changes.is_empty() { return none }
      Envelope { from: node.id, to: envelope.from, message: :changes(changes) }
    }
    :changes(changes) => {
      node.merge(changes)
      none
    }
  }
}
