// Laws about the package, which its users can't import.
//
// A method that takes a function is proved for the functions that it's given here. Each of these
// looks its answer up in an arbitrary table, so it stands for any rule that a caller could write.
import ./defaultmap { DefaultMap, KeySet, Layer, NoSuchLayer, Stack, group_total }

part laws/calls, laws/failures, laws/stacks, laws/totals

pub type Amounts = DefaultMap<Int, Int>
pub type PairTable = DefaultMap<(Int, Int), Int>

pub fn update_by_any_rule(edit map: Amounts, key: Int, rule: Amounts) {
  claim map.get(key) == rule.get((old map).get(key))

  map.update(key, value => rule.get(value))
}

pub fn map_by_any_rule(map: Amounts, rule: Amounts) -> Amounts {
  claim every key: Int { result.get(key) == rule.get(map.get(key)) }

  map.map_values(value => rule.get(value))
}

pub fn combine_by_any_rule(left: Amounts, right: Amounts, rule: PairTable) -> Amounts {
  claim every key: Int { result.get(key) == rule.get((left.get(key), right.get(key))) }

  left.combine(right, (a, b) => rule.get((a, b)))
}

pub fn select_by_any_test(map: Amounts, passing: KeySet<Int>) -> KeySet<Int> {
  claim every key: Int { result.has(key) == passing.has(map.get(key)) }

  map.keys_where(value => passing.has(value))
}

pub fn set_any_keys(edit map: Amounts, keys: KeySet<Int>, value: Int) {
  claim every key: Int {
    map.get(key) == if keys.has(key) { value } else { (old map).get(key) }
  }

  map.set_all(keys, value)
}

pub fn update_any_keys_by_any_rule(edit map: Amounts, keys: KeySet<Int>, rule: Amounts) {
  claim every key: Int {
    map.get(key) == if keys.has(key) { rule.get((old map).get(key)) } else { (old map).get(key) }
  }

  map.update_all(keys, value => rule.get(value))
}

pub fn regroup_by_any_rule(map: Amounts, groups: Amounts, rule: PairTable, keys: [Int]) -> Amounts {
  map.regroup(key => groups.get(key), (a, b) => rule.get((a, b)), including: keys)
}

pub proof fn complementing_twice_returns_the_original(set: KeySet<Int>) {
  claim set.complement().complement() == set
}

// Whether a set's list names a key, as a member or as one that's left out.
spec fn lists(set: KeySet<Int>, key: Int) -> Bool {
  match set {
    :only(keys) | :all_except(keys) => keys.has(key)
  }
}

// One key that neither set lists is enough to make a "no" as reliable as a "yes".
pub proof fn answers_are_exact_given_a_spare_key(a: KeySet<Int>, b: KeySet<Int>, spare: Int) {
  require not lists(a, spare) and not lists(b, spare)

  claim a.is_empty() == every key: Int { not a.has(key) }
  claim a.is_everything() == every key: Int { a.has(key) }
  claim a.is_subset_of(b) == every key: Int { not a.has(key) or b.has(key) }
  claim a.is_disjoint_from(b) == every key: Int { not (a.has(key) and b.has(key)) }
}

// However two maps were built, == tells them apart only if a lookup can.
pub proof fn equal_maps_are_those_that_agree(a: Amounts, b: Amounts, spare: Int) {
  require not a.exceptions.has(spare) and not b.exceptions.has(spare)

  claim (a == b) == every key: Int { a.get(key) == b.get(key) }
}

pub proof fn equal_sets_are_those_that_agree(a: KeySet<Int>, b: KeySet<Int>, spare: Int) {
  require not lists(a, spare) and not lists(b, spare)

  claim (a == b) == every key: Int { a.has(key) == b.has(key) }
}

// A true from == needs no spare key.
pub proof fn equal_maps_always_agree(a: Amounts, b: Amounts, key: Int) {
  claim if a == b { a.get(key) == b.get(key) }
}

pub proof fn equal_sets_always_agree(a: KeySet<Int>, b: KeySet<Int>, key: Int) {
  claim if a == b { a.has(key) == b.has(key) }
}

// Nor does a false, once the sets are narrowed. This is the README's advice for small types.
pub proof fn answers_are_exact_within_a_list(a: KeySet<Int>, b: KeySet<Int>, keys: [Int]) {
  claim a.within(keys).is_empty() == every key in keys { not a.has(key) }
  claim a.complement().within(keys).is_empty() == every key in keys { a.has(key) }
  claim a.within(keys).is_subset_of(b.within(keys))
    == every key in keys { not a.has(key) or b.has(key) }
  claim a.within(keys).is_disjoint_from(b.within(keys))
    == every key in keys { not (a.has(key) and b.has(key)) }
  claim (a.within(keys) == b.within(keys)) == every key in keys { a.has(key) == b.has(key) }
}

pub fn agree_within_a_list(a: Amounts, b: Amounts, keys: [Int]) -> Bool {
  claim result == every key in keys { a.get(key) == b.get(key) }

  a.combine(b, (x, y) => x != y).keys_where(differs => differs).within(keys).is_empty()
}

// Nobody ends up paying more than the cap, or more than they did before.
pub fn cap_fees(edit fees: DefaultMap<Text, Int>, cap: Int) {
  claim every name: Text { fees.get(name) == min((old fees).get(name), cap) }

  fees.set_all(fees.keys_where(fee => fee > cap), cap)
}

// A review that spares the charities never changes one's fee, even if that's the standard fee.
pub fn review_all_but_charities(
  edit fees: DefaultMap<Text, Int>,
  charities: [Text],
  rule: Amounts,
) {
  claim every name in charities { fees.get(name) == (old fees).get(name) }

  fees.update_all(KeySet.everything_except(charities), fee => rule.get(fee))
}

// Changing nobody's fee leaves the map exactly as it was.
pub fn updating_no_keys_changes_nothing(edit map: Amounts, rule: Amounts) {
  claim map == old map

  map.update_all(KeySet.empty(), value => rule.get(value))
}

// Nobody who's banned gets in, even if everyone was invited.
pub proof fn a_ban_always_holds(invited: KeySet<Text>, staff: KeySet<Text>, banned: KeySet<Text>) {
  claim invited.union(staff).difference(banned).is_disjoint_from(banned)
}
