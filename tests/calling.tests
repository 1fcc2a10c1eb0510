// Records what a caller's function is asked, since an extra call changes no answer. laws/calls.stet
// proves how many calls there are, or a limit on that, and these also check each one's arguments.
import defaultmap { DefaultMap, KeySet }

// With so few keys and values, they often collide with each other and with the default.
type Small = Int where 0 <= it < 4
data Sample { default: Small, pairs: List<(Small, Small)> }

const keys = [0, 1, 2, 3]

fn Sample.map(self) -> DefaultMap<Int, Int> {
  DefaultMap.of(Int(@default), @pairs.map(pair => (Int(pair.0), Int(pair.1))))
}

// The default, and then each exception's value.
fn stored_values(map: DefaultMap<Int, Int>) -> List<Int> {
  [map.default].list() + map.exceptions.values()
}

test "update asks once, about its key's value" (sample: Sample, key: Small, answer: Small) {
  var map = sample.map(), asked = List<Int>()
  before = map.get(key)
  map.update(key, value => {
    asked.push(value)
    Int(answer)
  })

  expect asked == [before]
}

test "update_all asks once about each stored value that a key in the set has" (
  sample: Sample,
  listed: List<Small>,
  rule: [Small; 4],
) {
  before = sample.map()
  set = each(KeySet.of(listed.map(Int)), KeySet.everything_except(listed.map(Int)))
  var map = sample.map(), asked = List<Int>()
  map.update_all(set, value => {
    asked.push(value)
    Int(rule[value])
  })

  // Nothing mentions key 4.
  values = [0, 1, 2, 3, 4].filter(key => set.has(key)).map(key => before.get(key))
  expect asked.filter(value => value != before.default).sorted()
    == values.filter(value => value != before.default).sorted()
  expect asked.count(value => value == before.default) == Int(values.has(before.default))
}

test "map_values asks once about each stored value" (sample: Sample, rule: [Small; 4]) {
  map = sample.map()
  var asked = List<Int>()
  _ = map.map_values(value => {
    asked.push(value)
    Int(rule[value])
  })

  expect asked.sorted() == stored_values(map).sorted()
}

test "keys_where asks once about each stored value" (sample: Sample, passing: [Bool; 4]) {
  map = sample.map()
  var asked = List<Int>()
  _ = map.keys_where(value => {
    asked.push(value)
    passing[value]
  })

  expect asked.sorted() == stored_values(map).sorted()
}

test "combine asks once about the defaults, and once for each mentioned key" (
  a: Sample,
  b: Sample,
) {
  left = a.map()
  right = b.map()
  var asked = List<(Int, Int)>()
  _ = left.combine(right, (x, y) => {
    asked.push((x, y))
    x - y
  })

  defaults = (left.default, right.default)
  mentioned = keys.map(key => (left.get(key), right.get(key))).filter(pair => pair != defaults)
  expect asked.sorted() == (mentioned + [defaults]).sorted()
}

test "regroup asks once about each counted key, and merges no more than it must" (
  sample: Sample,
  groups: [Small; 4],
  included: List<Small>,
) {
  map = sample.map()
  including = included.map(Int)
  var grouped = List<Int>(), merges = 0
  _ = map.regroup(
    key => {
      grouped.push(key)
      Int(groups[key])
    },
    (a, b) => {
      merges += 1
      a + b
    },
    including,
  )

  counted = keys.filter(key => map.get(key) != map.default or including.has(key))
  expect grouped.sorted() == counted
  expect merges == counted.size - Set.of(counted.map(key => groups[key])).size
}
