test "a KeySet agrees with a plain list" (added: List<Key>, removed: List<Key>) {
  var set = no_keys
  for key in added { set = set.plus(key) }
  for key in removed { set = set.minus(key) }

  var expected = added.filter(key => not removed.has(key)).sorted()
  expected.dedup()
  expect set.list() == expected
  expect set.count() == expected.size and set.is_empty() == expected.is_empty()
}
