// The inductions behind view's lemmas.
part of view

// By induction from parents to children.
pub proof fn hidden_agree_before(
  a: History,
  a_hidden: Set<ChangeId>,
  b: History,
  b_hidden: Set<ChangeId>,
  end: Int,
) {
  require have_same_changes(a, b), hides_the_losers(a, a_hidden), hides_the_losers(b, b_hidden)
  require 0 <= end <= a.rows.size
  decreases end
  claim every id, _ in a.rows {
    if a.rows.position(id) is some(at) and at < end { a_hidden.has(id) == b_hidden.has(id) }
  }

  if end > 0 {
    hidden_agree_before(a, a_hidden, b, b_hidden, end - 1)
    row = a.rows.value_at(end - 1)
    prove b.rows.get(row.stamp.id) == row
    prove loses_a_clash(a, row) == loses_a_clash(b, row)
    prove has_parent_in(row, a_hidden) == has_parent_in(row, b_hidden)
  }
}

// By induction from children to parents.
proof fn visible_agree_from(a: History, a_view: View, b: History, b_view: View, start: Int) {
  require have_same_changes(a, b), shows_the_rest(a, a_view), shows_the_rest(b, b_view)
  require every id: ChangeId { a_view.hidden.has(id) == b_view.hidden.has(id) }
  require 0 <= start <= a.rows.size
  decreases a.rows.size - start
  claim every id, _ in a.rows {
    if a.rows.position(id) is some(at) and at >= start {
      a_view.visible.has(id) == b_view.visible.has(id)
    }
  }

  if start < a.rows.size {
    visible_agree_from(a, a_view, b, b_view, start + 1)
    id = a.rows.key_at(start)
    prove b.rows.has(id)
    prove is_deleted(a, id) == is_deleted(b, id)
    prove has_child_in(a, id, a_view.visible) == has_child_in(b, id, b_view.visible)
  }
}
