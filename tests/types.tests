// The proofs are for Ints, so these try the kinds of key and value that are least like them.
import defaultmap { DefaultMap, KeySet, Layer, Stack }

data Seat { row: Text, number: Int }

test "a stored none isn't mistaken for a missing entry" {
  sold = Seat { row: "A", number: 1 }
  prices = DefaultMap<Seat, Int?>.of(30, [(sold, none)])
  expect prices.get(sold) is none and prices.get(Seat { ..sold, number: 2 }) == 30

  by_row = prices.regroup(seat => seat.row, (a, b) => a else b)
  expect by_row.get("A") is none and by_row.get("B") == 30
}

test "a map of maps drops an inner one that equals the default, whatever its order" {
  var tariffs = DefaultMap<Text, DefaultMap<Int, Int>>.new(DefaultMap.of(5, [(1, 1), (2, 2)]))
  tariffs.set("north", DefaultMap.of(5, [(2, 2), (3, 5), (1, 1)]))
  expect tariffs.exceptions.is_empty()
}

test "maps that mention every key of a small type can agree without being ==" {
  a = DefaultMap.of(0, [(true, 1)])
  b = DefaultMap.of(1, [(false, 0)])
  differences = a.combine(b, (x, y) => x != y).keys_where(differs => differs)
  expect a != b and differences.within([false, true]).is_empty()
}

test "a key can be a word that's borrowed from a longer text" {
  fees = DefaultMap<Text, Int>.of(5, [("bob", 9)])
  expect "bob zoe".words().map(name => fees.get(name)) == [9, 5]
}

test "a map's and a set's calls about one key take a Str for a Text" (owned: Text) {
  key: Str = owned
  var map = DefaultMap<Text, Int>.new(0), set = KeySet<Text>.empty()
  map.set(key, 1)
  map.update(key, value => value + 1)
  set.add(key)
  expect map.get(key) == 2 and map.exceptions.keys() == [owned]
  expect set.has(key) and set == KeySet.of([owned])

  map.reset(key)
  set.remove(key)
  expect map.exceptions.is_empty() and set.is_empty()
}

test "a map's and a set's calls about one key take a slice for a List" (owned: List<Int>) {
  key: [Int] = owned
  var map = DefaultMap<List<Int>, Int>.new(0), set = KeySet<List<Int>>.empty()
  map.set(key, 1)
  map.update(key, value => value + 1)
  set.add(key)
  expect map.get(key) == 2 and map.exceptions.keys() == [owned]
  expect set.has(key) and set == KeySet.of([owned])

  map.reset(key)
  set.remove(key)
  expect map.exceptions.is_empty() and set.is_empty()
}

test "a layer's and a stack's calls about one key take a Str for a Text" (owned: Text) {
  key: Str = owned
  var stack = Stack.new(DefaultMap<Text, Text>.new("base"))
  stack.put(key, Layer.new())
  stack.layer(key).set(key, "layer")
  expect stack.get(key) == "layer" and stack.layer(key).get(key) == "layer"
  expect stack.decider(key) == :layer(owned) and stack.decided_by(key) == KeySet.of([owned])

  stack.layer(key).clear(key)
  expect stack.get(key) == "base"
}
