import ./change { Policy }
import ./replies
import ./script

fn family_schema() -> Schema {
  script.parse("""
    nodes paris tokyo
    table people city
    table pets
    reference people.parent -> people child-wins optional
    """).schema
}

fn Node.add(
  edit self,
  name: Str,
  parent: ChangeId? = none,
  policy: Policy = :child_wins,
) -> ChangeId {
  var content = Content { table: "people", name }
  if parent is some(id) {
    content.links.push(Link { column: "parent", parent: id, policy })
  }

  @insert(content)
}

fn Node.pull(edit self, other: Node) {
  @merge(replies.changes_after(other.history, @history.version))
}

test "rows are sorted by name, and a shared name has its id" {
  var paris = Node.new(0), tokyo = Node.new(1)
  _ = paris.insert(Content { table: "people", name: "zoe", values: [("city", "Lyon\tNord")] })
  _ = paris.add("ann")
  _ = tokyo.add("bob", tokyo.add("ann"))
  paris.pull(tokyo)
  tokyo.pull(paris)
  expect describe(family_schema(), paris) == describe(family_schema(), tokyo)
  expect describe(family_schema(), paris) == """
    people       city       parent
    ------       ----       ------
    ann@paris.2
    ann@tokyo.1
    bob                     ann@tokyo.1
    zoe          Lyon�Nord

    pets
    ----
    (no rows)

    """
}

test "every kind of reason has its words" {
  var paris = Node.new(0), tokyo = Node.new(1)
  ann = paris.add("ann")
  bob = paris.add("bob", ann)
  tokyo.pull(paris)
  paris.delete(ann)
  _ = tokyo.add("cal", bob)
  tokyo.delete(tokyo.add("eve", tokyo.add("dan", bob, :deletion_wins)))
  paris.pull(tokyo)
  _ = paris.add("fay", bob, :deletion_wins)
  expect describe(family_schema(), paris) == """
    people  city  parent
    ------  ----  ------
    ann                   (restored)
    bob           ann     (restored)
    cal           bob
    fay           bob

    pets
    ----
    (no rows)

    Restored people ann:
      paris deleted it (change paris.3)
      people bob needs it, since that row was restored too

    Restored people bob:
      paris deleted it along with people ann (change paris.3)
      people fay needs it, since paris added that row after it was restored
      people cal needs it, since tokyo added that row meanwhile, and people.parent is child-wins

    Hidden people dan:
      tokyo added it while paris deleted people bob along with people ann (change paris.3), and people.parent is deletion-wins

    Hidden people eve:
      its parent, people dan, is hidden
      tokyo deleted it (change tokyo.4)

    """
}

test "a lost value is printed as in a table, with nothing escaped" {
  (given, printed) =
    each((`say "hi" \ `, `say "hi" \ `), ("a\tb\u{200e}c\u{202e}", "a�bc�"), ("  ", "  "), ("", ""))

  var paris = Node.new(0), tokyo = Node.new(1)
  ann = paris.add("ann")
  tokyo.pull(paris)
  paris.delete(ann)
  _ = tokyo.update(ann, Map.of_pairs([("city", Value.text(given))]))
  paris.pull(tokyo)
  expect describe(family_schema(), paris)
    .ends_with("\n  tokyo set city to \"{printed}\" (change tokyo.1), but the row is deleted\n")
}
