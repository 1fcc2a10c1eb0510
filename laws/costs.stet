// How much work each call does.
//
// A step is about one turn of a loop, and Stet counts a fixed number of them for a lookup in a hash
// table, which holds on average. These limits aren't on the methods themselves, since a key that
// can be long, such as a Text, costs more.
part of proved

// What matters is that this doesn't grow with the map, so it has room for another lookup or two.
const steps_per_key = 32

pub fn cost_of_get(map: Amounts, key: Int) -> Int {
  claim cost.steps() <= steps_per_key

  map.get(key)
}

pub fn cost_of_set(edit map: Amounts, key: Int, value: Int) {
  claim cost.steps() <= steps_per_key

  map.set(key, value)
}

pub fn cost_of_reset(edit map: Amounts, key: Int) {
  claim cost.steps() <= steps_per_key

  map.reset(key)
}

pub fn cost_of_update(edit map: Amounts, key: Int, rule: Amounts) {
  claim cost.steps() <= steps_per_key

  map.update(key, value => rule.get(value))
}

pub fn cost_of_has(set: KeySet<Int>, key: Int) -> Bool {
  claim cost.steps() <= steps_per_key

  set.has(key)
}

pub fn cost_of_add(edit set: KeySet<Int>, key: Int) {
  claim cost.steps() <= steps_per_key

  set.add(key)
}

pub fn cost_of_remove(edit set: KeySet<Int>, key: Int) {
  claim cost.steps() <= steps_per_key

  set.remove(key)
}

// The calls from here on visit each key a fixed number of times. The other bulk calls go through
// code in std that Stet has no tight limit for, so test/large.stet checks those.

// How many keys a set's list names, as members or as ones that are left out.
spec fn listed(set: KeySet<Int>) -> Int {
  match set {
    :only(keys) | :all_except(keys) => keys.size
  }
}

pub fn cost_of_of(default: Int, pairs: [(Int, Int)]) -> Amounts {
  claim cost.steps() <= steps_per_key * (1 + pairs.size)

  DefaultMap.of(default, pairs)
}

pub fn cost_of_set_default(edit map: Amounts, value: Int) {
  claim cost.steps() <= steps_per_key * (1 + old map.exceptions.size)

  map.set_default(value)
}

pub fn cost_of_set_all(edit map: Amounts, keys: KeySet<Int>, value: Int) {
  claim cost.steps() <= steps_per_key * (1 + listed(keys))

  map.set_all(keys, value)
}

pub fn cost_of_map_values(map: Amounts, rule: Amounts) -> Amounts {
  claim cost.steps() <= steps_per_key * (1 + map.exceptions.size)

  map.map_values(value => rule.get(value))
}

pub fn cost_of_keys_where(map: Amounts, passing: KeySet<Int>) -> KeySet<Int> {
  claim cost.steps() <= steps_per_key * (1 + map.exceptions.size)

  map.keys_where(value => passing.has(value))
}

pub fn cost_of_combine(left: Amounts, right: Amounts, rule: PairTable) -> Amounts {
  claim cost.steps() <= steps_per_key * (1 + left.exceptions.size + right.exceptions.size)

  left.combine(right, (a, b) => rule.get((a, b)))
}

pub fn cost_of_comparing_maps(a: Amounts, b: Amounts) -> Bool {
  claim cost.steps() <= steps_per_key * (1 + a.exceptions.size + b.exceptions.size)

  a == b
}

pub fn cost_of_comparing_sets(a: KeySet<Int>, b: KeySet<Int>) -> Bool {
  claim cost.steps() <= steps_per_key * (1 + listed(a) + listed(b))

  a == b
}

pub fn cost_of_is_subset_of(a: KeySet<Int>, b: KeySet<Int>) -> Bool {
  claim cost.steps() <= steps_per_key * (1 + listed(a) + listed(b))

  a.is_subset_of(b)
}

pub fn cost_of_is_disjoint_from(a: KeySet<Int>, b: KeySet<Int>) -> Bool {
  claim cost.steps() <= steps_per_key * (1 + listed(a) + listed(b))

  a.is_disjoint_from(b)
}
