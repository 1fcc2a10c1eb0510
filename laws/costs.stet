// How much work each call does.
//
// A step is about one turn of a loop, and Stet counts a fixed number of them for a lookup in a hash
// table, which holds on average. These limits aren't on the methods themselves, since a key that
// can be long, such as a Text, costs more.
part of proved

// What matters is that this doesn't grow with the map, so it has room for another lookup or two.
const steps_per_key = 32

pub fn cost_of_get(map: Amounts, key: Int) -> Int {
  claim cost.steps() <= steps_per_key

  map.get(key)
}

pub fn cost_of_set(edit map: Amounts, key: Int, value: Int) {
  claim cost.steps() <= steps_per_key

  map.set(key, value)
}

pub fn cost_of_reset(edit map: Amounts, key: Int) {
  claim cost.steps() <= steps_per_key

  map.reset(key)
}

pub fn cost_of_update(edit map: Amounts, key: Int, rule: Amounts) {
  claim cost.steps() <= steps_per_key

  map.update(key, value => rule.get(value))
}

pub fn cost_of_has(set: KeySet<Int>, key: Int) -> Bool {
  claim cost.steps() <= steps_per_key

  set.has(key)
}

pub fn cost_of_add(edit set: KeySet<Int>, key: Int) {
  claim cost.steps() <= steps_per_key

  set.add(key)
}

pub fn cost_of_remove(edit set: KeySet<Int>, key: Int) {
  claim cost.steps() <= steps_per_key

  set.remove(key)
}
