import ./history { three_changes }

test "a peer gets just what it lacks, causes first" {
  changes = three_changes()
  var history = History.new()
  for change in changes { expect history.add(change) }
  expect changes_after(history, Version {}) == changes
  expect changes_after(history, Version { counts: [1] }) == changes[1..]
  expect changes_after(history, Version { counts: [2, 1, 7] }).is_empty()
}
