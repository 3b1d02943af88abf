import ./node { add_row, link_to, pull }
import ./script

fn family_schema() -> Schema {
  script.parse("""
    nodes paris tokyo
    table people city
    table pets
    reference people.parent -> people child-wins optional
    """).schema
}

test "rows are sorted by name, and a shared name has its id" {
  var paris = Node.new(0), tokyo = Node.new(1)
  _ = paris.insert(Content { table: "people", name: "zoe", values: [("city", "Lyon\tNord")] })
  _ = add_row(edit paris, "ann")
  ann = add_row(edit tokyo, "ann")
  _ = add_row(edit tokyo, "bob", [link_to(ann)])
  pull(edit paris, from: tokyo)
  pull(edit tokyo, from: paris)
  expect describe(family_schema(), paris) == describe(family_schema(), tokyo)
  expect describe(family_schema(), paris) == """
    people       city       parent
    ------       ----       ------
    ann@paris.2
    ann@tokyo.1
    bob                     ann@tokyo.1
    zoe          Lyon�Nord

    pets
    ----
    (no rows)

    """
}

test "every kind of reason has its words" {
  var paris = Node.new(0), tokyo = Node.new(1)
  ann = add_row(edit paris, "ann")
  bob = add_row(edit paris, "bob", [link_to(ann)])
  pull(edit tokyo, from: paris)
  paris.delete(ann)
  _ = add_row(edit tokyo, "cal", [link_to(bob)])
  dan = add_row(edit tokyo, "dan", [link_to(bob, :deletion_wins)])
  eve = add_row(edit tokyo, "eve", [link_to(dan)])
  tokyo.delete(eve)
  pull(edit paris, from: tokyo)
  _ = add_row(edit paris, "fay", [link_to(bob, :deletion_wins)])
  expect describe(family_schema(), paris) == """
    people  city  parent
    ------  ----  ------
    ann                   (restored)
    bob           ann     (restored)
    cal           bob
    fay           bob

    pets
    ----
    (no rows)

    Restored people ann:
      paris deleted it (change paris.3)
      people bob needs it, since that row was restored too

    Restored people bob:
      paris deleted it along with people ann (change paris.3)
      people fay needs it, since paris added that row after it was restored
      people cal needs it, since tokyo added that row meanwhile, and people.parent is child-wins

    Hidden people dan:
      tokyo added it while paris deleted people bob along with people ann (change paris.3), and people.parent is deletion-wins

    Hidden people eve:
      its parent, people dan, is hidden
      tokyo deleted it (change tokyo.4)

    """
}

test "a lost value is printed as in a table, with nothing escaped" {
  (given, printed) =
    each((`say "hi" \ `, `say "hi" \ `), ("a\tb\u{200e}c\u{202e}", "a�bc�"), ("  ", "  "), ("", ""))

  var paris = Node.new(0), tokyo = Node.new(1)
  ann = add_row(edit paris, "ann")
  pull(edit tokyo, from: paris)
  paris.delete(ann)
  _ = tokyo.update(ann, Map.of_pairs([("city", Value.text(given))]))
  pull(edit paris, from: tokyo)
  expect describe(family_schema(), paris)
    .ends_with("\n  tokyo set city to \"{printed}\" (change tokyo.1), but the row is deleted\n")
}
