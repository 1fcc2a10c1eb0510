// What `==` says about maps, sets and layers. A true is always right, and so is a false if there's
// a spare key, which neither side lists.
part of proved

pub proof fn equal_maps_always_agree(a: Amounts, b: Amounts, key: Int) {
  claim if a == b { a.get(key) == b.get(key) }
}

// However two maps were built, == tells them apart only if a lookup can.
pub proof fn equal_maps_are_those_that_agree(a: Amounts, b: Amounts, spare: Int) {
  require not a.exceptions.has(spare) and not b.exceptions.has(spare)

  claim (a == b) == every key: Int { a.get(key) == b.get(key) }
}

pub proof fn equal_sets_always_agree(a: KeySet<Int>, b: KeySet<Int>, key: Int) {
  claim if a == b { a.has(key) == b.has(key) }
}

pub proof fn equal_sets_are_those_that_agree(a: KeySet<Int>, b: KeySet<Int>, spare: Int) {
  require not lists(a, spare) and not lists(b, spare)

  claim (a == b) == every key: Int { a.has(key) == b.has(key) }
}

pub proof fn equal_layers_always_agree(a: Overrides, b: Overrides, key: Int) {
  claim if a == b { a.get(key) == b.get(key) }
}

pub proof fn equal_layers_are_those_that_agree(a: Overrides, b: Overrides, spare: Int) {
  require not a.mentions(spare) and not b.mentions(spare)

  claim (a == b) == every key: Int { a.get(key) == b.get(key) }
}

// With no spare key, this is how the README advises comparing two maps.
pub fn agree_within_a_list(a: Amounts, b: Amounts, keys: [Int]) -> Bool {
  claim result == every key in keys { a.get(key) == b.get(key) }

  a.combine(b, (x, y) => x != y).keys_where(differs => differs).within(keys).is_empty()
}
