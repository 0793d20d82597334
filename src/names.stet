// Joins lists of names, such as the customers or the machines on two sides.

// Returns each name once, in order.
pub fn in_either(some_names: [Text], others: [Text]) -> List<Text> {
  claim result.all_distinct(name => name)
  claim every name in some_names { result.has(name) }
  claim every name in others { result.has(name) }

  var all = (some_names + others).sorted()
  all.dedup()
  all
}
