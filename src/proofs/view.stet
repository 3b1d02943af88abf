// Why an update only has to start from the touched rows, and the inductions behind view's lemmas.
part of view

spec fn should_hide(history: History, hidden: Set<ChangeId>, row: Row) -> Bool {
  loses_a_clash(history, row) or has_parent_in(row, hidden)
}

spec fn hides_only_losers(history: History, hidden: Set<ChangeId>) -> Bool {
  every id in hidden {
    history.rows.get(id) is some(row) and should_hide(history, hidden, row)
  }
}

spec fn hides_all_but(history: History, hidden: Set<ChangeId>, pending: [ChangeId]) -> Bool {
  hides_only_losers(history, hidden) and every id, row in history.rows {
    if should_hide(history, hidden, row) { hidden.has(id) or pending.has(id) }
  }
}

spec fn is_settled(history: History, view: View, id: ChangeId) -> Bool {
  view.visible.has(id)
    == (not view.hidden.has(id)
      and (not is_deleted(history, id) or has_child_in(history, id, view.visible)))
}

spec fn settles_all_but(history: History, view: View, pending: [ChangeId]) -> Bool {
  (every id in view.visible { history.rows.has(id) })
    and every id, _ in history.rows { pending.has(id) or is_settled(history, view, id) }
}

// Only a touched row may be wrongly visible or not, and only it or its child may be yet to be
// hidden.
pub spec fn is_right_apart_from(history: History, view: View, touched: [ChangeId]) -> Bool {
  knows_the_children(history, view)
    and settles_all_but(history, view, touched)
    and hides_only_losers(history, view.hidden)
    and every id, row in history.rows {
      if should_hide(history, view.hidden, row) {
        view.hidden.has(id)
          or touched.has(id)
          or any link in row.content.links { touched.has(link.parent) }
      }
    }
}

pub proof fn stays_right_elsewhere(
  before: History,
  view: View,
  after: History,
  touched: [ChangeId],
) {
  require follows_the_rules(before, view), knows_the_children(before, view)
  require keeps_every_change(before, after), touches_only(before, after, touched)
  claim is_right_apart_from(after, view, touched)

  prove every id in view.visible {
    after.rows.get(id) == before.rows.get(id) and before.rows.has(id)
  }

  prove knows_the_children(after, view)
  prove every id, _ in after.rows { touched.has(id) or is_settled(after, view, id) } by {
    prove has_child_in(after, id, view.visible) == has_child_in(before, id, view.visible)
    prove touched.has(id) or is_deleted(after, id) == is_deleted(before, id)
  }

  prove every _, row in before.rows { not loses_a_clash(before, row) or loses_a_clash(after, row) }
  prove hides_only_losers(after, view.hidden)
  prove every _, row in before.rows {
    if loses_a_clash(after, row) {
      loses_a_clash(before, row) or any link in row.content.links { touched.has(link.parent) }
    }
  }
}

// By induction from parents to children.
pub proof fn hidden_agree_before(
  a: History,
  a_hidden: Set<ChangeId>,
  b: History,
  b_hidden: Set<ChangeId>,
  end: Int,
) {
  require have_same_changes(a, b), hides_the_losers(a, a_hidden), hides_the_losers(b, b_hidden)
  require 0 <= end <= a.rows.size
  decreases end
  claim every id, _ in a.rows {
    if a.rows.position(id) is some(at) and at < end { a_hidden.has(id) == b_hidden.has(id) }
  }

  if end > 0 {
    hidden_agree_before(a, a_hidden, b, b_hidden, end - 1)
    row = a.rows.value_at(end - 1)
    prove b.rows.get(row.stamp.id) == row
    prove loses_a_clash(a, row) == loses_a_clash(b, row)
    prove has_parent_in(row, a_hidden) == has_parent_in(row, b_hidden)
  }
}

// By induction from children to parents.
proof fn visible_agree_from(a: History, a_view: View, b: History, b_view: View, start: Int) {
  require have_same_changes(a, b), shows_the_rest(a, a_view), shows_the_rest(b, b_view)
  require every id: ChangeId { a_view.hidden.has(id) == b_view.hidden.has(id) }
  require 0 <= start <= a.rows.size
  decreases a.rows.size - start
  claim every id, _ in a.rows {
    if a.rows.position(id) is some(at) and at >= start {
      a_view.visible.has(id) == b_view.visible.has(id)
    }
  }

  if start < a.rows.size {
    visible_agree_from(a, a_view, b, b_view, start + 1)
    id = a.rows.key_at(start)
    prove b.rows.has(id)
    prove is_deleted(a, id) == is_deleted(b, id)

    // Its children come later, so the views agree on them.
    has_child_in_both(a, a_view.visible, b, b_view.visible, id)
  }
}

proof fn has_child_in_both(
  a: History,
  a_ids: Set<ChangeId>,
  b: History,
  b_ids: Set<ChangeId>,
  parent: ChangeId,
) {
  require a.rows == b.rows
  require every id, row in a.rows {
    not points_to(row.content.links, parent) or a_ids.has(id) == b_ids.has(id)
  }

  claim has_child_in(a, parent, a_ids) == has_child_in(b, parent, b_ids)
}
