// Finds why each row was restored or hidden. The reasons and their order depend only on which
// changes a node has, and not on the order in which they came.
import ./change { ChangeId, Link, Row }
import ./history { History }
import ./node { Node }
import ./view { Tombstones }

// How a visible child comes to point to a deleted parent.
pub type Need =
  | won_clash      // Its node didn't know of a deletion, and the child wins.
  | added_later    // Its node knew of the deletions, but showed the parent as restored.
  | also_restored  // It was deleted too.

pub type Reason =
  | deleted(deletion: ChangeId)
  | needed(child: ChangeId, Link, Need)
  | lost_clash(Link, deletion: ChangeId)
  | parent_hidden(Link)

pub data Explanations {
  restored: Map<ChangeId, List<Reason>> = Map(),
  hidden: Map<ChangeId, List<Reason>> = Map(),
}

pub fn explain(node: Node) -> Explanations {
  var tombstones = view.find_tombstones(node.history)
  for _, edit deletions in tombstones { deletions.sort() }

  var explanations = Explanations {}
  for id, deletions in tombstones {
    if node.shows(id) {
      explanations.restored[id] = deletions.map(deletion => :deleted(deletion))
    }
  }

  for id in node.history.rows.keys().sorted() {
    row = node.history.rows[id]
    if node.view.hidden.has(id) {
      explanations.hidden[id] = why_hidden(node, tombstones, row)
    } else if node.shows(id) {
      for link in row.content.links {
        if edit explanations.restored.get(link.parent) is some(reasons) {
          reasons.push(:needed(id, link, need_of(node.history, tombstones, row, link)))
        }
      }
    }
  }

  explanations
}

fn why_hidden(node: Node, tombstones: Tombstones, row: Row) -> List<Reason> {
  var reasons = List<Reason>()
  for link in row.content.links {
    for id in deletions_of(tombstones, link.parent) {
      if view.loses_to(row, link, node.history.deletions[id]) {
        reasons.push(:lost_clash(link, id))
      }
    }

    if node.view.hidden.has(link.parent) { reasons.push(:parent_hidden(link)) }
  }

  for id in deletions_of(tombstones, row.stamp.id) { reasons.push(:deleted(id)) }
  reasons
}

fn need_of(history: History, tombstones: Tombstones, child: Row, link: Link) -> Need {
  if tombstones.has(child.stamp.id) { return :also_restored }
  had_clash =
    tombstones[link.parent].any(id => child.stamp.is_concurrent_with(history.deletions[id].stamp))
  if had_clash { :won_clash } else { :added_later }
}

fn deletions_of(tombstones: Tombstones, row: ChangeId) -> [ChangeId] { tombstones.get(row) else [] }
