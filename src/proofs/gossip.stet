// Why a node can take in the whole of a reply, however late that comes.
part of gossip

// A reply suits the node that asked, even if that has had more changes since.
pub proof fn reply_is_sound(
  peer: History,
  version: Version,
  changes: List<Change>,
  asker: History,
) {
  require is_causal(peer), is_sound(asker, :have(version), peer)
  require lists_the_rest(peer, version, changes), is_sorted_by_depth(changes)
  claim is_sound(peer, :changes(changes), asker)

  // The peer has each cause. If the asker lacked it, it's in the list, and is less deep.
  prove every at, change in changes {
    every id: ChangeId {
      if builds_on(change, id) { has_change(asker, id) or has_id(changes[..at], id) }
    }
  }
}

// So the node that asked can take in all of a reply.
pub proof fn reply_is_consistent(peer: History, changes: List<Change>, asker: History) {
  require agree(peer, asker), every change in changes { holds(peer, change) }
  claim is_consistent_with(asker, changes)
}
