// The proofs are for Ints, so these try the kinds of key and value that are least like them.
import defaultmap { DefaultMap }

data Seat { row: Text, number: Int }

test "a stored none isn't mistaken for a missing entry" {
  sold = Seat { row: "A", number: 1 }
  prices = DefaultMap<Seat, Int?>.of(30, [(sold, none)])
  expect prices.get(sold) is none and prices.get(Seat { ..sold, number: 2 }) == 30

  by_row = prices.regroup(seat => seat.row, (a, b) => a else b)
  expect by_row.get("A") is none and by_row.get("B") == 30
}

test "a map of maps drops an inner one that equals the default, whatever its order" {
  var tariffs = DefaultMap<Text, DefaultMap<Int, Int>>.new(DefaultMap.of(5, [(1, 1), (2, 2)]))
  tariffs.set("north", DefaultMap.of(5, [(2, 2), (3, 5), (1, 1)]))
  expect tariffs.exceptions.is_empty()
}

test "maps that mention every key of a small type can agree without being ==" {
  a = DefaultMap.of(0, [(true, 1)])
  b = DefaultMap.of(1, [(false, 0)])
  differences = a.combine(b, (x, y) => x != y).keys_where(differs => differs)
  expect a != b and differences.within([false, true]).is_empty()
}

test "a key can be a word that's borrowed from a longer text" {
  fees = DefaultMap<Text, Int>.of(5, [("bob", 9)])
  expect "bob zoe".words().map(name => fees.get(name)) == [9, 5]
}
