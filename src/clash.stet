// Finds the rows that lose a clash. A link loses to a deletion of its parent if neither change knew
// of the other, and its policy is that the deletion wins. A row loses if one of its links does.
// The *news* is the changes that have come since a view was last right.
import ./change { ChangeId, Deletion, Link }
import ./history { History }

// The whole rule. It calls nothing else in this file, so that a slip there can't change it too.
pub spec fn row_loses_to_any_deletion(history: History, row: ChangeId) -> Bool {
  history.rows.has(row) and any link in history.links(row) {
    origin = history.origin(row, link.column)
    link.policy == :deletion_wins and any _, deletion in history.deletions {
      deletion.rows.has(link.parent)
        and not deletion.stamp.seen.has(origin.id)
        and not origin.seen.has(deletion.stamp.id)
    }
  }
}

pub spec fn row_loses_to_deletion(history: History, row: ChangeId, deletion: Deletion) -> Bool {
  any link in history.links(row) {
    deletion.rows.has(link.parent) and link_loses_to_deletion(history, row, link, deletion)
  }
}

pub spec fn row_loses_to_news(history: History, row: ChangeId, news: [ChangeId]) -> Bool {
  any id in news {
    history.deletions.get(id) is some(deletion) and row_loses_to_deletion(history, row, deletion)
  }
}

// The deletion has to be one that lists the link's parent.
pub fn link_loses_to_deletion(
  history: History,
  row: ChangeId,
  link: Link,
  deletion: Deletion,
) -> Bool {
  link.policy == :deletion_wins
    and history.origin(row, link.column).is_concurrent_with(deletion.stamp)
}

pub fn link_loses_to_any_deletion(history: History, row: ChangeId, link: Link) -> Bool {
  claim result == any _, deletion in history.deletions {
    deletion.rows.has(link.parent) and link_loses_to_deletion(history, row, link, deletion)
  }

  link.policy == :deletion_wins
    and history.deletions_of(link.parent)
      .any(id => link_loses_to_deletion(history, row, link, history.deletions[id]))
}

// Earlier deletions aren't looked at, since a row that's restored again and again may have
// thousands.
pub fn rows_losing_to_news(history: History, news: [ChangeId]) -> List<ChangeId> {
  claim every row: ChangeId { result.has(row) == row_loses_to_news(history, row, news) }

  var losers = Set<ChangeId>()
  for at, id in news {
    invariant every row: ChangeId {
      losers.has(row) == row_loses_to_news(history, row, news[..at])
    }

    if history.deletions.get(id) is some(deletion) {
      losers.extend(rows_losing_to_deletion(history, deletion))
    }
  }

  losers.into_list()
}

fn rows_losing_to_deletion(history: History, deletion: Deletion) -> List<ChangeId> {
  claim every row: ChangeId {
    result.has(row) == row_loses_to_deletion(history, row, deletion)
  }

  var losers = List<ChangeId>()
  for at, parent in deletion.rows {
    invariant every row: ChangeId {
      losers.has(row) == any link in history.links(row) {
        deletion.rows[..at].has(link.parent)
          and link_loses_to_deletion(history, row, link, deletion)
      }
    }

    losers.append(history.children_of(parent).filter(child => {
      history.links(child).any(
        link => link.parent == parent and link_loses_to_deletion(history, child, link, deletion)
      )
    }))
  }

  losers
}
