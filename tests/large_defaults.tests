// A call that copied a large default for each key here would run out of time or memory. These
// aren't in test/large.stet, since the claims are proved for its types, and don't hold for a NaN.
import defaultmap { DefaultMap, KeySet, Layer, Stack }
import tasks

const size = 1_000_000
const key_count = 20_000

// The large values hold a million numbers, and differ only in the last. One never equals itself.
type Weight = small | large | other_large | large_with_nan

fn value_of(weight: Weight) -> List<F64> {
  match weight {
    :small => []
    :large => List.filled(size, 0.0) + [1.0]
    :other_large => List.filled(size, 0.0) + [2.0]
    :large_with_nan => List.filled(size, 0.0) + [0.0 / 0.0]
  }
}

// Returns a map with this default, in which each of the keys has a small value of its own.
fn with_own_values(default: Weight, keys: [Int]) -> DefaultMap<Int, List<F64>> {
  DefaultMap.of(value_of(default), keys.map(key => (key, [F64(key)].list())))
}

fn keys_from(first: Int, count: Size = key_count) -> List<Int> {
  List.filled_by(count, n => first + n)
}

test "the changes only copy a large default for the keys that have to be listed with it" {
  set_time_limit(30s)
  was = each(Weight.all)
  now = each(Weight.all)

  // Keys that go back to a default that hasn't changed do have to be listed with it.
  is_same = value_of(was) == value_of(now)
  reset = keys_from(0, if is_same and now != :small { 10 } else { key_count })

  // Some keys are exceptions only before, some in both maps, and some only after.
  before = with_own_values(was, reset + keys_from(size))
  after = with_own_values(now, keys_from(size) + keys_from(2 * size))
  changes =
    tasks.isolated(limits: tasks.Limits { memory: 1 << 30 }, () => Layer.changes(before, after))

  expect changes.get(0)?.size == after.default.size
  expect changes.get(size) is none
  expect changes.get(2 * size) == after.get(2 * size)
  expect (changes.get(-1) is none) == is_same
}

test "set_all doesn't copy a large default for the keys that it leaves with that default" {
  set_time_limit(30s)
  keys = each(KeySet.of(keys_from(0)), KeySet.everything_except(keys_from(0)))
  var map = with_own_values(:large, [0, -1])
  map.set_all(keys, value_of(:large))
  expect map.exceptions.keys() == [if keys.has(0) { -1 } else { 0 }]
}

test "flatten doesn't copy a large default for the keys that a layer leaves with that default" {
  set_time_limit(30s)
  var stack = Stack.new(with_own_values(:large, [0, -1]))
  stack.put("most", Layer.new())
  stack.layer("most").set_all(KeySet.everything_except(keys_from(0)), value_of(:large))
  expect stack.flatten().exceptions.keys() == [0]
}
