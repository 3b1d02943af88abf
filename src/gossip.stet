// How nodes exchange changes. In each round, a node tells one peer what it has, and the peer sends
// the rest, whoever made it. Nothing is acknowledged: a lost message is made up for in a later
// round, and a late or repeated one is harmless, since the node that asked still has all that it
// had then.
import ./change { Change, ChangeId, NodeId, Version }
import ./history { History, agree, change_at, has_change, holds, keeps_every_change, takes_only }
import ./network { Envelope }
import ./node { Node }
import ./replies {
  builds_on, depth, has_id, is_consistent_with, is_in_order_for, is_sorted_by_depth, lists_the_rest,
}

part proofs/gossip

pub type Message = have(Version) | changes(List<Change>)

// The history has all that its changes build on, and each is deeper than those.
pub spec fn is_causal(history: History) -> Bool {
  every id: ChangeId {
    if change_at(history, id) is some(change) {
      every cause: ChangeId {
        if builds_on(change, cause) {
          change_at(history, cause) is some(earlier) and depth(earlier) < depth(change)
        }
      }
    }
  }
}

// A question counts only changes that its sender has. A reply has only its sender's changes, in an
// order that suits its receiver. Both stay true as those nodes get more changes.
pub spec fn is_sound(sender: History, message: Message, receiver: History) -> Bool {
  match message {
    :have(version) => every id: ChangeId {
      if id.number > 0 and version.has(id) { has_change(sender, id) }
    }
    :changes(changes) =>
      (every change in changes { holds(sender, change) }) and is_in_order_for(receiver, changes)
  }
}

pub spec fn peer_in_turn(node: Int, node_count: Int, round: Int) -> Int {
  if node_count < 2 { node } else { (node + 1 + round % (node_count - 1)) % node_count }
}

// From any round on, a node asks each of its peers before it asks any of them twice.
pub proof fn asks_every_peer(node: NodeId, peer: NodeId, node_count: Size, start: Size) {
  require node < node_count, peer < node_count, peer != node
  claim any round in start..start + node_count - 1 { peer_in_turn(node, node_count, round) == peer }

  spec peers = node_count - 1
  spec turn = if peer > node { peer - node - 1 } else { peer - node + peers }
  spec lap = start / peers + if turn < start % peers { 1 } else { 0 }
  spec asked_at = lap * peers + turn
  prove peer_in_turn(node, node_count, asked_at) == peer
}

// A node asks each of its peers in turn. Returns none if it has none.
pub fn ask(node: Node, node_count: Size, round: Int) -> Envelope<Message>? {
  claim (result is none) == (node_count < 2)
  claim if result is some(question) {
    question.from == node.id
      and question.to < node_count
      and question.to == peer_in_turn(node.id, node_count, round)
      and question.message == :have(node.history.version)
  }

  if node_count < 2 { return none }
  peer: NodeId = (node.id + 1 + round % (node_count - 1)) % node_count
  Envelope { from: node.id, to: peer, message: :have(node.history.version) }
}

// Returns the node's reply, if it has one.
pub fn receive(edit node: Node, take envelope: Envelope<Message>) -> Envelope<Message>? {
  claim node.id == old node.id and keeps_every_change(old node.history, node.history)

  // A question changes nothing. The reply has all that the asker lacked, and there's only no reply
  // if it lacked nothing.
  claim if old envelope.message is :have(version) {
    identical(node, old node) and match result {
      none => lists_the_rest(node.history, version, [])
      some(reply) => reply.from == node.id
        and reply.to == old envelope.from
        and reply.message is :changes(changes)
        and lists_the_rest(node.history, version, changes)
        and is_sorted_by_depth(changes)
    }
  }

  claim if old envelope.message is :changes(changes) {
    result is none
      and takes_only(old node.history, changes, node.history)
      and if is_in_order_for(old node.history, changes)
          and is_consistent_with(old node.history, changes) {
            every change in changes { holds(node.history, change) }
          }
  }

  match take envelope.message {
    :have(version) => {
      changes = replies.changes_after(node.history, version)
      if changes.is_empty() { return none }
      Envelope { from: node.id, to: envelope.from, message: :changes(changes) }
    }
    :changes(changes) => {
      node.merge(changes)
      none
    }
  }
}
