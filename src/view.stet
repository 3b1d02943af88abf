// Works out which rows are visible, from a node's changes alone. A row that isn't visible is either
// deleted or *hidden*, which means that it lost a clash, or that one of its ancestors did.
import ./change { ChangeId, Link }
import ./children { Children, has_child, points_to }
import ./clash {
  link_loses_to_any_deletion, row_loses_to_any_deletion, row_loses_to_deletion, row_loses_to_news,
  rows_losing_to_news,
}
import ./history {
  History, have_same_changes, height, is_deleted, is_deleted_by, keeps_every_change,
  parents_are_lower, lists_the_news,
}
import ./queue { Queue, is_queue_of, is_waiting }

part proofs/view

pub type View {
  pub readonly visible: Set<ChangeId> = Set(),
  pub readonly hidden: Set<ChangeId> = Set(),
  pub readonly children: Children = Children.new(),  // This has just the visible rows.
}

pub spec fn has_parent_in(history: History, row: ChangeId, ids: Set<ChangeId>) -> Bool {
  any link in history.links(row) { ids.has(link.parent) }
}

pub spec fn has_child_in(history: History, parent: ChangeId, ids: Set<ChangeId>) -> Bool {
  any id, _ in history.rows { ids.has(id) and points_to(history.links(id), parent) }
}

// A row is hidden just if it loses a clash or has a hidden parent.
pub spec fn hides_the_losers(history: History, hidden: Set<ChangeId>) -> Bool {
  (every id in hidden { history.rows.has(id) }) and every id, _ in history.rows {
    hidden.has(id) == (row_loses_to_any_deletion(history, id) or has_parent_in(history, id, hidden))
  }
}

// Any other row is visible just if nobody deleted it, or a visible child needs it.
pub spec fn shows_the_rest(history: History, view: View) -> Bool {
  (every id in view.visible { history.rows.has(id) and not view.hidden.has(id) })
    and every id, _ in history.rows {
      view.hidden.has(id)
        or view.visible.has(id)
          == (not is_deleted(history, id) or has_child_in(history, id, view.visible))
    }
}

pub spec fn follows_the_rules(history: History, view: View) -> Bool {
  hides_the_losers(history, view.hidden) and shows_the_rest(history, view)
}

// No visible row points to a missing one.
pub spec fn has_references_intact(history: History, view: View) -> Bool {
  every id in view.visible {
    every link in history.links(id) {
      history.rows.has(link.parent) and view.visible.has(link.parent)
    }
  }
}

// The view's lists of children are right.
pub spec fn knows_the_children(history: History, view: View) -> Bool {
  every parent: ChangeId {
    every child: ChangeId {
      has_child(view.children, parent, child)
        == (view.visible.has(child) and points_to(history.links(child), parent))
    }
  }
}

pub fn View.new() -> View { View {} }

pub fn View.show(edit self, row: ChangeId, links: [Link]) {
  claim identical(@hidden, old @hidden)
  claim every id: ChangeId { @visible.has(id) == (id == row or (old @visible).has(id)) }
  claim every parent: ChangeId {
    every child: ChangeId {
      has_child(@children, parent, child)
        == (has_child(old @children, parent, child) or (child == row and points_to(links, parent)))
    }
  }

  @visible.add(row)
  @children.add(row, links)
}

fn View.stop_showing(edit self, row: ChangeId, links: [Link]) {
  claim identical(@hidden, old @hidden)
  claim every id: ChangeId { @visible.has(id) == (id != row and (old @visible).has(id)) }
  claim every parent: ChangeId {
    every child: ChangeId {
      has_child(@children, parent, child)
        == (has_child(old @children, parent, child)
          and not (child == row and points_to(links, parent)))
    }
  }

  @visible.swap_remove(row)
  @children.remove(row, links)
}

fn should_hide(history: History, hidden: Set<ChangeId>, row: ChangeId) -> Bool {
  claim result == (row_loses_to_any_deletion(history, row) or has_parent_in(history, row, hidden))

  history.links(row)
    .any(link => hidden.has(link.parent) or link_loses_to_any_deletion(history, row, link))
}

// Takes out rows that are about to be updated, and returns the parents that they may be leaving.
pub fn View.set_aside(edit self, history: History, rows: [ChangeId]) -> List<ChangeId> {
  proved require shows_the_rest(history, self) and knows_the_children(history, self)
  claim has_set_aside(history, self, rows, result) and identical(@hidden, old @hidden)

  var parents = List<ChangeId>()
  for at, id in rows {
    invariant has_set_aside(history, self, rows[..at], parents) and identical(@hidden, old @hidden)

    links = history.links(id)
    @stop_showing(id, links)
    parents.append(links.map(link => link.parent))
  }

  parents
}

// Catches up with the history. `news` has the ids of the changes that have come since the view was
// right, and `updated` the rows that were set aside to be updated. It starts from the rows that
// those concern, and only follows references for as long as rows change.
pub fn View.catch_up(
  edit self,
  history: History,
  news: [ChangeId],
  updated: [ChangeId] = [],
  former_parents: [ChangeId] = [],
) {
  proved require is_right_apart_from(history, self, news, updated, former_parents)
  claim follows_the_rules(history, self) and knows_the_children(history, self)
  claim has_references_intact(history, self)

  inserted = news.filter(id => history.rows.has(id))
  deleted = history.rows_deleted_by(news)
  suspects = inserted + updated + rows_losing_to_news(history, news)
  HiddenAndFreed { newly_hidden, freed } = @hide_and_free(history, suspects)
  may_go = former_parents + deleted + newly_hidden
  prove every id, _ in history.rows {
    may_go.has(id)
      or freed.has(id)
      or inserted.has(id)
      or updated.has(id)
      or is_settled(history, self, id)
  }

  may_come = freed + inserted + updated
  prove every id, _ in history.rows {
    may_go.has(id) or may_come.has(id) or is_settled(history, self, id)
  }

  // The last are settled first, so a restored parent that's still needed doesn't go and come back.
  @settle(history, may_go + may_come)
  proof parents_are_lower(history)
}

data HiddenAndFreed { newly_hidden: List<ChangeId>, freed: List<ChangeId> }

// Follows chains down from the suspects, and returns the rows that it hid and those that it freed.
fn View.hide_and_free(edit self, history: History, suspects: [ChangeId]) -> HiddenAndFreed {
  proved require hides_all_but(history, @hidden, suspects)
  claim hides_the_losers(history, @hidden)
  claim identical(@visible, old @visible) and identical(@children, old @children)
  claim every id: ChangeId {
    @hidden.has(id) == (old @hidden).has(id) or result.newly_hidden.has(id) or result.freed.has(id)
  }

  // No row is hidden and then freed, or freed and then hidden, so no chain is followed twice.
  claim every id in result.newly_hidden { @hidden.has(id) and not (old @hidden).has(id) }
  claim every id in result.freed { not @hidden.has(id) and (old @hidden).has(id) }

  proof parents_are_lower(history)
  var newly_hidden = List<ChangeId>(), freed = List<ChangeId>(), pending = Queue.new()
  pending.add(history, suspects.filter(id => should_hide(history, @hidden, id) != @hidden.has(id)))
  while pending.pop() is some(id) {
    invariant is_queue_of(pending, history) and hides_all_but_waiting(history, @hidden, pending)
    invariant every row: ChangeId {
      @hidden.has(row) == (old @hidden).has(row) or newly_hidden.has(row) or freed.has(row)
    }

    invariant every row in newly_hidden {
      @hidden.has(row) and not (old @hidden).has(row) and is_final(history, @hidden, pending, row)
    }

    invariant every row in freed {
      not @hidden.has(row) and (old @hidden).has(row) and is_final(history, @hidden, pending, row)
    }

    if should_hide(history, @hidden, id) {
      if not @hidden.add(id) { continue }
      newly_hidden.push(id)
    } else {
      if not @hidden.swap_remove(id) { continue }
      freed.push(id)
    }

    pending.add(history, history.children_of(id))
  }

  HiddenAndFreed { newly_hidden, freed }
}

// Follows chains up from the pending rows, since one that comes or goes may do the same to a
// parent.
fn View.settle(edit self, history: History, take pending: List<ChangeId>) {
  proved require knows_the_children(history, self) and settles_all_but(history, self, pending)
  claim knows_the_children(history, self) and settles_all_but(history, self, [])
  claim identical(@hidden, old @hidden)

  while pending.pop() is some(id) {
    invariant knows_the_children(history, self) and settles_all_but(history, self, pending)
    invariant identical(@hidden, old @hidden)

    should_show = history.rows.has(id)
      and not @hidden.has(id)
      and (not history.has_deleted(id) or @children.has_any_of(id))
    if should_show == @visible.has(id) { continue }
    links = history.links(id)
    if should_show { @show(id, links) } else { @stop_showing(id, links) }
    pending.append(links.map(link => link.parent))
  }
}

// The rules allow only one view of a set of changes.
pub proof fn same_changes_give_same_view(a: History, a_view: View, b: History, b_view: View) {
  require have_same_changes(a, b), follows_the_rules(a, a_view), follows_the_rules(b, b_view)
  claim every id: ChangeId { a_view.hidden.has(id) == b_view.hidden.has(id) }
  claim every id: ChangeId { a_view.visible.has(id) == b_view.visible.has(id) }

  hidden_agree_before(a, a_view.hidden, b, b_view.hidden, history.height_limit())
  prove every id: ChangeId { a_view.hidden.has(id) == b_view.hidden.has(id) }
  visible_agree_from(a, a_view, b, b_view, 0)
}
