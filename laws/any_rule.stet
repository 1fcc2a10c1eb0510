// What a map's calls give, whatever function a caller passes.
//
// A method's own claims are only proved for the types and functions that it's given. So even a law
// that repeats its method's claim, or has none, gets that method proved. Each function here looks
// its answer up in an arbitrary table, so it stands for any rule that a caller could write.
part of proved

pub fn update_by_any_rule(edit map: Amounts, key: Int, rule: Amounts) {
  claim map.get(key) == rule.get((old map).get(key))

  map.update(key, value => rule.get(value))
}

pub fn map_by_any_rule(map: Amounts, rule: Amounts) -> Amounts {
  claim every key: Int { result.get(key) == rule.get(map.get(key)) }

  map.map_values(value => rule.get(value))
}

pub fn combine_by_any_rule(left: Amounts, right: Amounts, rule: PairTable) -> Amounts {
  claim every key: Int { result.get(key) == rule.get((left.get(key), right.get(key))) }

  left.combine(right, (a, b) => rule.get((a, b)))
}

pub fn select_by_any_test(map: Amounts, passing: KeySet<Int>) -> KeySet<Int> {
  claim every key: Int { result.has(key) == passing.has(map.get(key)) }

  map.keys_where(value => passing.has(value))
}

pub fn update_any_keys_by_any_rule(edit map: Amounts, keys: KeySet<Int>, rule: Amounts) {
  claim every key: Int {
    map.get(key) == if keys.has(key) { rule.get((old map).get(key)) } else { (old map).get(key) }
  }

  map.update_all(keys, value => rule.get(value))
}

// The law above is about one key at a time. This one compares the whole map, default included, by
// `==`: changing nobody's fee leaves it exactly as it was.
pub fn updating_no_keys_changes_nothing(edit map: Amounts, rule: Amounts) {
  claim map == old map

  map.update_all(KeySet.empty(), value => rule.get(value))
}

// This gets regroup's own claims proved for any grouping and any merge. It can't say more, since an
// arbitrary merge's answer depends on the keys' order. totals.stet does for a maximum and a sum.
pub fn regroup_by_any_rule(map: Amounts, groups: Amounts, rule: PairTable, keys: [Int]) -> Amounts {
  map.regroup(key => groups.get(key), (a, b) => rule.get((a, b)), including: keys)
}

// set_all takes no function, but no other law gets it proved for Int keys and Int values. A layer
// gives it optional values, and cap_fees gives it Text keys.
pub fn set_any_keys(edit map: Amounts, keys: KeySet<Int>, value: Int) {
  claim every key: Int {
    map.get(key) == if keys.has(key) { value } else { (old map).get(key) }
  }

  map.set_all(keys, value)
}
