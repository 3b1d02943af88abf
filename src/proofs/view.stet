// Why catching up only has to start from the rows that the news concerns, and the inductions behind
// view's lemmas.
part of view

spec fn is_judged(history: History, hidden: Set<ChangeId>, id: ChangeId) -> Bool {
  hidden.has(id) == (row_loses_to_any_deletion(history, id) or has_parent_in(history, id, hidden))
}

spec fn hides_all_but(history: History, hidden: Set<ChangeId>, pending: [ChangeId]) -> Bool {
  (every id in hidden { history.rows.has(id) })
    and every id, _ in history.rows { pending.has(id) or is_judged(history, hidden, id) }
}

spec fn hides_all_but_waiting(history: History, hidden: Set<ChangeId>, pending: Queue) -> Bool {
  (every id in hidden { history.rows.has(id) }) and every id, _ in history.rows {
    is_waiting(pending, history, id) or is_judged(history, hidden, id)
  }
}

// The row is right, and stays so, since none of its ancestors is waiting.
spec fn is_final(history: History, hidden: Set<ChangeId>, pending: Queue, row: ChangeId) -> Bool {
  is_judged(history, hidden, row) and every id: ChangeId {
    if is_waiting(pending, history, id) { height(history, row) <= height(history, id) }
  }
}

spec fn is_settled(history: History, view: View, id: ChangeId) -> Bool {
  view.visible.has(id)
    == (not view.hidden.has(id)
      and (not is_deleted(history, id) or has_child_in(history, id, view.visible)))
}

spec fn settles_all_but(history: History, view: View, pending: [ChangeId]) -> Bool {
  (every id in view.visible { history.rows.has(id) })
    and every id, _ in history.rows { pending.has(id) or is_settled(history, view, id) }
}

// A new or updated row may be wrong in any way. Otherwise only a former parent or a row that the
// news deletes may be wrongly visible or not, and only one that loses to it may be wrongly hidden
// or not.
pub spec fn is_right_apart_from(
  history: History,
  view: View,
  news: [ChangeId],
  updated: [ChangeId],
  former_parents: [ChangeId],
) -> Bool {
  knows_the_children(history, view)
    and (every id in view.visible { history.rows.has(id) })
    and (every id in view.hidden { history.rows.has(id) })
    and every id, _ in history.rows {
      if not news.has(id) and not updated.has(id) {
        (is_settled(history, view, id)
            or former_parents.has(id)
            or is_deleted_by(history, id, news))
          and (is_judged(history, view.hidden, id) or row_loses_to_news(history, id, news))
      }
    }
}

// The view was right until these rows, which have these parents, were taken out of it.
pub spec fn has_set_aside(
  history: History,
  view: View,
  rows: [ChangeId],
  parents: [ChangeId],
) -> Bool {
  knows_the_children(history, view)
    and (every id in view.visible { history.rows.has(id) and not rows.has(id) })
    and every id, _ in history.rows {
      rows.has(id) or parents.has(id) or is_settled(history, view, id)
    }
}

pub proof fn stays_right_elsewhere(
  before: History,
  view: View,
  after: History,
  news: [ChangeId],
  updated: [ChangeId],
  former_parents: [ChangeId],
) {
  require hides_the_losers(before, view.hidden),
    has_set_aside(before, view, updated, former_parents)
  require keeps_every_change(before, after), lists_the_news(before, after, news)
  require every id, update in after.updates.by_id {
    before.updates.by_id.has(id) or not before.rows.has(update.row) or updated.has(update.row)
  }

  claim is_right_apart_from(after, view, news, updated, former_parents)

  prove every id, _ in before.rows {
    if not updated.has(id) { history.have_same_links(before, after, id) }
  } by {
    history.same_updates_give_same_row(before, after, id)
  }

  prove every id in view.visible {
    every parent: ChangeId {
      points_to(after.links(id), parent) == points_to(before.links(id), parent)
    }
  }

  prove knows_the_children(after, view)
  prove every id, _ in after.rows {
    is_deleted_by(after, id, news) or is_settled(after, view, id) == is_settled(before, view, id)
  } by {
    prove has_child_in(after, id, view.visible) == has_child_in(before, id, view.visible)
    prove is_deleted_by(after, id, news) or is_deleted(after, id) == is_deleted(before, id)
  }

  prove every id, _ in before.rows {
    if not updated.has(id) and not row_loses_to_news(after, id, news) {
      is_judged(after, view.hidden, id)
    }
  } by {
    is_judged_alike(before, view.hidden, after, view.hidden, id)
  }
}

// Whether a row should be hidden depends only on its links, and on what became of its parents.
pub proof fn is_judged_alike(
  a: History,
  a_hidden: Set<ChangeId>,
  b: History,
  b_hidden: Set<ChangeId>,
  row: ChangeId,
) {
  require history.have_same_links(a, b, row)
  require every link in a.links(row) { a_hidden.has(link.parent) == b_hidden.has(link.parent) }
  require every id, deletion in a.deletions { b.deletions.get(id) == deletion }
  require every id, deletion in b.deletions {
    a.deletions.has(id) or not row_loses_to_deletion(b, row, deletion)
  }

  claim row_loses_to_any_deletion(a, row) == row_loses_to_any_deletion(b, row)
  claim has_parent_in(a, row, a_hidden) == has_parent_in(b, row, b_hidden)
}

// By induction from parents to children.
pub proof fn hidden_agree_before(
  a: History,
  a_hidden: Set<ChangeId>,
  b: History,
  b_hidden: Set<ChangeId>,
  end: Int,
) {
  require have_same_changes(a, b), hides_the_losers(a, a_hidden), hides_the_losers(b, b_hidden)
  require 0 <= end
  decreases end
  claim every id, _ in a.rows {
    if height(a, id) < end { a_hidden.has(id) == b_hidden.has(id) }
  } by {
    hidden_agree_before(a, a_hidden, b, b_hidden, end - 1)
    history.parents_are_lower(a)
    history.same_updates_give_same_row(a, b, id)
    is_judged_alike(a, a_hidden, b, b_hidden, id)
  }
}

// By induction from children to parents.
proof fn visible_agree_from(a: History, a_view: View, b: History, b_view: View, start: Int) {
  require have_same_changes(a, b), shows_the_rest(a, a_view), shows_the_rest(b, b_view)
  require every id: ChangeId { a_view.hidden.has(id) == b_view.hidden.has(id) }
  require start <= history.height_limit()
  decreases history.height_limit() - start
  claim every id, _ in a.rows {
    if height(a, id) >= start { a_view.visible.has(id) == b_view.visible.has(id) }
  } by {
    visible_agree_from(a, a_view, b, b_view, start + 1)
    history.parents_are_lower(a)
    prove b.rows.has(id)
    prove is_deleted(a, id) == is_deleted(b, id)

    // Its children are higher, so the views agree on them.
    has_child_in_both(a, a_view.visible, b, b_view.visible, id)
  }
}

proof fn has_child_in_both(
  a: History,
  a_ids: Set<ChangeId>,
  b: History,
  b_ids: Set<ChangeId>,
  parent: ChangeId,
) {
  require have_same_changes(a, b)
  require every id, _ in a.rows {
    not points_to(a.links(id), parent) or a_ids.has(id) == b_ids.has(id)
  }

  claim has_child_in(a, parent, a_ids) == has_child_in(b, parent, b_ids)

  prove every id, _ in a.rows {
    points_to(a.links(id), parent) == points_to(b.links(id), parent)
  } by {
    history.same_updates_give_same_row(a, b, id)
  }
}
