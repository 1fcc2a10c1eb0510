import defaultmap { DefaultMap, KeySet }
import ./helpers { Refused, fees }

test "a key that was never mentioned has the default" {
  expect fees().get("bob") == 9 and fees().get("zoe") == 5
  expect DefaultMap<(Int, Int), Text>.new("sea").get((3, -4)) == "sea"
}

test "from_map doesn't store entries that equal the default" {
  map = DefaultMap.from_map(5, Map.of_pairs([(1, 5), (2, 6)]))
  expect map.exceptions == Map.of_pairs([(2, 6)])
}

test "a map that's built with a repeated key has its last value, even if that's the default" {
  map = DefaultMap.of(5, [(1, 9), (1, 5), (2, 5), (2, 7)])
  expect map.exceptions == Map.of_pairs([(2, 7)])
}

test "a key that goes back to the default stops being an exception" {
  var map = fees()
  map.set("cy", 1)
  map.set("ann", 5)
  map.update("bob", fee => fee - 4)
  map.reset("cy")
  expect map.exceptions.is_empty()
}

test "updating a key that was never mentioned starts from the default" {
  var map = fees()
  map.update("zoe", fee => fee + 1)
  expect map == DefaultMap.of(5, [("zoe", 6), ("bob", 9), ("ann", 0)])
}

test "an update that fails changes nothing" {
  var map = fees()
  expect map.update(each("bob", "zoe"), _ => fail Refused {}) fails Refused {}
  expect map == fees()
}

test "setting a finite set of keys keeps the default" {
  var map = fees()
  map.set_all(KeySet<Text>.of(["bob", "cy"]), 1)
  expect map == DefaultMap.of(5, [("ann", 0), ("bob", 1), ("cy", 1)])
}

test "setting all but a few keys spares them, even one that had the default" {
  var map = fees()
  map.set_all(KeySet<Text>.everything_except(["bob", "cy"]), 9)
  expect map == DefaultMap.of(9, [("cy", 5)])
}

test "a new default leaves the exceptions' values alone" {
  var map = fees()
  map.set_default(6)
  expect map == DefaultMap.of(6, [("ann", 0), ("bob", 9)])
}

test "an exception that a new default absorbs follows the default from then on" {
  var map = fees()
  map.set_default(9)
  expect map.exceptions == Map.of_pairs([("ann", 0)])
  map.set_default(5)
  expect map.get("bob") == 5
}

test "floats are compared with ==, so NaN is always stored, and -0 is the same as 0" {
  nan = 0.0 / 0.0
  var map = DefaultMap<Int, F64>.of(0.0, [(1, -0.0), (2, nan)])
  expect map.exceptions.keys() == [2]
  map.set_default(nan)
  expect map.exceptions.keys() == [2] and map.get(1).is_nan()
  map.reset(2)
  expect map.exceptions.is_empty()
}
