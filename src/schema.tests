fn words(line: Str) -> List<Text> { line.words().map(word => copy word) }

fn shop() -> Schema {
  var schema = Schema.new()
  schema.declare_nodes(words("paris tokyo"))
  schema.declare_table(words("customers city"))
  schema.declare_table(words("orders item"))
  schema
}

test "a reference is a column with a parent table and a policy" {
  var schema = shop()
  schema.declare_reference(words("orders.customer -> customers child-wins"))
  schema.declare_reference(words("orders.replaces -> orders deletion-wins optional"))
  expect schema.node_id("tokyo") == 1
  expect schema.table("orders").columns == Map.of_pairs<Text, Reference?>([
    ("item", none),
    ("customer", Reference { parent_table: "customers", policy: :child_wins, is_optional: false }),
    ("replaces", Reference { parent_table: "orders", policy: :deletion_wins, is_optional: true }),
  ])
}

test "a reference needs a policy, known tables and a new column" {
  var schema = shop()
  line = each(
    "orders.customer -> customers",
    "orders.customer -> customers whoever",
    "orders.customer -> customers child-wins maybe",
    "orders.customer -> customers child-wins optional optional",
    "orders -> customers child-wins",
    "orders.customer -> people child-wins",
    "sales.customer -> customers child-wins",
    "orders.item -> customers child-wins",
  )

  expect schema.declare_reference(words(line)) fails Mistake { .. }
}

test "nothing is declared twice" {
  var schema = shop()
  expect schema.declare_nodes(words("lima paris")) fails Mistake { .. }
  expect schema.declare_table(words("orders")) fails Mistake { .. }
  expect schema.declare_table(words("parts size size")) fails Mistake { .. }
}

test "a name is one word in any language" {
  check_name(each("ann", "o-1", "42", "東京"))
  expect check_name(each("", "a b", "a@b", "a=b", "a.b", "a:", "a\tb")) fails Mistake { .. }
}

test "a table outranks its parent table, unless that leads back to it" {
  var schema = shop()
  schema.declare_table(words("regions"))
  schema.declare_table(words("lines"))
  schema.declare_reference(words("customers.region -> regions child-wins"))
  schema.declare_reference(words("orders.customer -> customers child-wins"))
  schema.declare_reference(words("orders.replaces -> orders child-wins optional"))
  schema.declare_reference(words("lines.order -> orders child-wins"))
  names = words("regions customers orders lines")
  schema.rank_tables()
  expect names.map(name => schema.table(name).rank) == [0, 1, 2, 3]

  schema.declare_reference(words("customers.favorite -> lines child-wins optional"))
  schema.rank_tables()
  expect names.map(name => schema.table(name).rank) == [0, 1, 1, 1]
}
