// The changes that nodes exchange. A change never alters once it's made.

pub type NodeId = Size

// Each node numbers its own changes from 1. A row is known by the id of the change that inserted
// it.
pub data ChangeId { node: NodeId, number: Size }

pub ChangeId is Ordered

// How many of each node's changes someone has. Those are always that node's earliest ones.
pub data Version { counts: List<Size> = [] }

pub fn Version.count(self, node: NodeId) -> Size { @counts.get(node) else 0 }

pub fn Version.has(self, id: ChangeId) -> Bool { id.number <= @count(id.node) }

pub fn Version.has_all(self, other: Version) -> Bool {
  every node, count in other.counts { count <= @count(node) }
}

// No version can overflow an i128, so a proof can rely on a sort by this.
pub fn Version.total(self) -> i128 {
  claim never panics
  claim result == @counts.sum()

  var total: i128 = 0
  for count in @counts { total += count }
  total
}

pub fn Version.next_id(self, node: NodeId) -> ChangeId {
  ChangeId { node, number: @count(node) + 1 }
}

pub fn Version.advance_to(edit self, id: ChangeId) {
  @counts.grow_to(id.node + 1, 0)
  @counts[id.node] = id.number
}

// Says which change this is, and which changes its node had when it was made.
pub data Stamp { id: ChangeId, seen: Version }

// Two changes are concurrent if each was made without knowing of the other.
pub fn Stamp.is_concurrent_with(self, other: Stamp) -> Bool {
  not @seen.has(other.id) and not other.seen.has(@id)
}

// Who wins when one node deletes a parent while another gives it a new child.
pub table Policy | word: Str {
  deletion_wins  | "deletion-wins"
  child_wins     | "child-wins"
}

// A row's pointer to a parent, with the policy and the position that are declared for that column.
pub data Link { column: Text, parent: ChangeId, policy: Policy, position: Size = 0 }

// Tables that lead to each other through references share a rank. Otherwise a table outranks its
// parent tables.
pub type Rank = Size

pub data Content {
  table: Text,
  rank: Rank = 0,
  name: Text,
  links: List<Link> = [],
  values: List<(Text, Text)> = [],  // Each is a column and its text.
}

pub data Row { stamp: Stamp, content: Content }

// `rows` has the target, and every row below it that was visible to the node that deleted it.
pub data Deletion { stamp: Stamp, target: ChangeId, rows: List<ChangeId> }

// What a row has in one column.
pub type Value = blank | text(Text) | link(Link)

pub fn Content.value(self, column: Str) -> Value {
  if @links.first_where(link => link.column == column) is some(link) { return :link(link) }
  if @values.first_where(value => value.0 == column) is some((_, text)) { return :text(text) }
  :blank
}

pub spec fn has_links_in_place(values: Map<Text, Value>) -> Bool {
  every column, value in values {
    if value is :link(link) { link.column == column }
  }
}

// Returns a row of the same table and name, which has just these values.
pub fn Content.with_values(self, values: Map<Text, Value>) -> Content {
  proved require has_links_in_place(values)
  claim result.table == @table and result.name == @name
  claim every column, value in values { result.value(column) == value }
  claim every link in result.links { values.get(link.column) == Value.link(link) }

  var content = Content { table: @table, rank: @rank, name: @name }
  for column, value in values { content.add(column, value) }
  content
}

// Gives a value to a column that has none yet.
pub fn Content.add(edit self, column: Str, take value: Value) {
  match take value {
    :blank => {}
    :text(text) => @values.push((column, text))
    :link(link) => @links.push(link)
  }
}

// What one update put in one column. An inserted value counts as revision 0.
pub data Assignment { update: ChangeId, column: Text, revision: Size, value: Value }
  where if value is :link(link) { link.column == column } else { true }

// The highest revision wins, and a tie goes to the node that was declared first.
pub fn Assignment.beats(self, other: Assignment) -> Bool {
  @revision > other.revision or (@revision == other.revision and @update < other.update)
}

pub data Update { stamp: Stamp, row: ChangeId, assignments: List<Assignment> }
  where every at, assignment in assignments {
    assignment.update == stamp.id
      and every i in 0..at { assignments[i].column != assignment.column }
  }

pub type Change = insert(Row) | delete(Deletion) | update(Update)

pub fn Change.stamp(self) -> read Stamp {
  match self {
    :insert(row) => row.stamp
    :delete(deletion) => deletion.stamp
    :update(update) => update.stamp
  }
}

pub fn Change.updated_row(self) -> ChangeId? {
  if self is :update(update) { update.row } else { none }
}
