import defaultmap { DefaultMap, KeySet, Layer, Stack }

test "the changes between maps with one default cover only the keys that differ" {
  before = DefaultMap<Text, Int>.of(5, [("ann", 1), ("bob", 9)])
  after = DefaultMap<Text, Int>.of(5, [("ann", 1), ("cy", 2)])
  changes = Layer.changes(before, after)
  expect changes.get("bob") == 5 and changes.get("cy") == 2
  expect changes.covered() == KeySet.of(["bob", "cy"])
  for map in [before, after] { expect Layer.changes(map, map).covered().is_empty() }
}

test "the changes to a new default cover everything except the keys that keep their values" {
  before = DefaultMap<Text, Int>.of(5, [("ann", 1), ("bob", 6)])
  after = DefaultMap<Text, Int>.of(6, [("ann", 1), ("cy", 5)])
  var expected = Layer<Text, Int>.new()
  expected.set_all(KeySet.everything_except(["ann", "bob", "cy"]), 6)
  expect Layer.changes(before, after) == expected
  for map in [before, after] { expect Layer.changes(map, map).covered().is_empty() }
}

test "the changes between maps of lists leave out the keys that already had the new value" {
  before = DefaultMap<Text, List<Text>>.of([], [("ann", ["a"]), ("bob", ["a", "b"])])
  after = DefaultMap<Text, List<Text>>.of(["a", "b"], [("cy", []), ("di", ["b"])])
  changes = Layer.changes(before, after)
  expect "{changes.covered()}" == `everything except ["bob", "cy"]`
  for name in ["ann", "zoe"] { expect changes.get(name) == after.default }
  expect changes.get("di") is some(["b"])
}

test "the changes cover a key that has NaN in both maps" {
  rates = DefaultMap<Text, F64>.of(1.0, [("ann", 0.0 / 0.0)])
  expect Layer.changes(rates, rates).covered() == KeySet.of(["ann"])
}

test "the changes cover a key that goes to a new default of NaN, and don't make it an exception" {
  before = DefaultMap<Text, F64>.of(1.0, [("ann", 2.0)])
  var stack = Stack.new(before)
  stack.put("changes", Layer.changes(before, DefaultMap.new(0.0 / 0.0)))
  expect stack.layer("changes").covered().is_everything() and stack.get("ann").is_nan()
  expect stack.flatten().exceptions.is_empty()
}

// Returns a map with any default, and any values for the keys 0 and 1. A value may be missing.
fn any_map() -> DefaultMap<Int, Bool?> {
  values: List<Bool?> = [none, false, true]
  DefaultMap.of(each(values), [(0, each(values)), (1, each(values))])
}

test "the changes turn the first map into the second, and cover no key on which they agree" {
  before = any_map()
  after = any_map()
  var stack = Stack.new(before)
  stack.put("changes", Layer.changes(before, after))
  expect stack.flatten() == after
  for key in 0..=2 {
    expect stack.layer("changes").covered().has(key) == (before.get(key) != after.get(key))
  }
}
