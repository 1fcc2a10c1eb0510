import defaultmap { DefaultMap, KeySet }

fn floor_of(room: Int) -> Int { room / 100 }
fn plus(a: Int, b: Int) -> Int { a + b }

test "each group merges its own exceptions, and the other groups have the default" {
  guests = DefaultMap.of(0, [(101, 2), (201, 4), (102, 1)])
  expect guests.regroup(floor_of, plus) == DefaultMap.of(0, [(1, 3), (2, 4)])
}

test "a group that merges to the default isn't stored" {
  changes = DefaultMap.of(0, [(101, 2), (102, -2)])
  expect changes.regroup(floor_of, plus).exceptions.is_empty()
}

test "a group's running total that passes through the default isn't lost" {
  rates = DefaultMap.of(5, [(101, 2), (102, 3), (103, 4)])
  expect rates.regroup(floor_of, plus).get(1) == 9
}

test "regrouping each key into a group of its own keeps its value" {
  rates = DefaultMap.of(5, [(1, 2), (2, 9)])
  expect rates.regroup(room => "#{room}", max) == DefaultMap.of(5, [("#1", 2), ("#2", 9)])
}

test "a key that has the default counts in its group only if it's included" {
  rates = DefaultMap.of(5, [(101, 9)])
  expect rates.regroup(floor_of, min).get(1) == 9
  expect rates.regroup(floor_of, min, including: [102]).get(1) == 5
}

test "a key counts once in its group, even if it's included twice or is also an exception" {
  rates = DefaultMap.of(5, [(101, 9), (103, 1)])
  totals = rates.regroup(floor_of, plus, including: [101, 102, 102, 201, 202])
  expect totals == DefaultMap.of(5, [(1, 15), (2, 10)])
}

test "regroup can merge values that are sets" {
  visitors = DefaultMap.of(KeySet<Int>.empty(), [
    (101, KeySet.of([7])),
    (102, KeySet.everything_except([7, 8])),
  ])

  expect visitors.regroup(floor_of, (a, b) => a.union(b)).get(1) == KeySet.everything_except([8])
}

test "a key that's set to a default of NaN keeps it under a new default, and counts in its group" {
  nan = 0.0 / 0.0
  var rates = DefaultMap<Text, F64>.new(nan)
  rates.set("ann", nan)
  rates.set_default(1.0)
  expect rates.get("ann").is_nan() and rates.get("zoe") == 1.0

  totals = rates.regroup(_ => 0, (a, b) => a + b)
  expect totals.get(0).is_nan() and totals.get(1) == 1.0
}

data NoGroup {}
data Collision {}

test "regroup passes on a failure to group or to merge" {
  rates = DefaultMap.of(5, [(101, 9), (102, 1)])
  expect rates.regroup(room => if room == 102 { fail NoGroup {} } else { 1 }, plus) fails NoGroup {}
  expect rates.regroup(floor_of, (_, _) => fail Collision {}) fails Collision {}
}

// Each room holds its own number, so a value that's lost, doubled or misplaced shows in the lists.
test "regrouping loses no value and makes none up" (rooms: List<u16>, included: List<u16>) {
  guests = DefaultMap<Int, List<Int>>.of([], rooms.map(room => (Int(room), [Int(room)].list())))
  floors = guests.regroup(floor_of, (take a, b) => a + b, including: included.map(Int))
  for floor, found in floors.exceptions { expect found.all(room => floor_of(room) == floor) }

  all_found = floors.exceptions.values().flat_map(found => found)
  expect all_found.sorted() == Set.of(rooms.map(Int)).keys().sorted()
}
