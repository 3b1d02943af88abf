// An index from each parent to rows that point to it. A row can leave its parents in a time that
// doesn't depend on how many other children they have.
import ./change { ChangeId, Link }

pub type Children { by_parent: Map<ChangeId, Set<ChangeId>> = Map() }

pub spec fn points_to(links: [Link], parent: ChangeId) -> Bool {
  any link in links { link.parent == parent }
}

pub spec fn has_child(children: Children, parent: ChangeId, child: ChangeId) -> Bool {
  children.by_parent.get(parent) is some(ids) and ids.has(child)
}

pub fn Children.new() -> Children { Children {} }

pub fn Children.of(self, parent: ChangeId) -> List<ChangeId> {
  claim every child: ChangeId { result.has(child) == has_child(self, parent, child) }

  @by_parent.get(parent)?.keys() else []
}

pub fn Children.has_any_of(self, parent: ChangeId) -> Bool {
  claim result == any child: ChangeId { has_child(self, parent, child) }

  @by_parent.get(parent) is some(ids) and not ids.is_empty()
}

pub fn Children.add(edit self, row: ChangeId, links: [Link]) {
  claim every parent: ChangeId {
    every child: ChangeId {
      has_child(self, parent, child)
        == (has_child(old self, parent, child) or (child == row and points_to(links, parent)))
    }
  }

  for at, link in links {
    invariant every parent: ChangeId {
      every child: ChangeId {
        has_child(self, parent, child)
          == (has_child(old self, parent, child)
            or (child == row and points_to(links[..at], parent)))
      }
    }

    @by_parent.get_or_insert(link.parent, Set()).add(row)
  }
}

pub fn Children.remove(edit self, row: ChangeId, links: [Link]) {
  claim every parent: ChangeId {
    every child: ChangeId {
      has_child(self, parent, child)
        == (has_child(old self, parent, child) and not (child == row and points_to(links, parent)))
    }
  }

  for at, link in links {
    invariant every parent: ChangeId {
      every child: ChangeId {
        has_child(self, parent, child)
          == (has_child(old self, parent, child)
            and not (child == row and points_to(links[..at], parent)))
      }
    }

    if edit @by_parent.get(link.parent) is some(ids) { ids.swap_remove(row) }
  }
}
