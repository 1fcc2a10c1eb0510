// Laws about the package, which its users can't import.
//
// A method that takes a function is proved for the functions that it's given here. Each of these
// looks its answer up in an arbitrary table, so it stands for any rule that a caller could write.
import ./defaultmap { DefaultMap, KeySet }

pub type Amounts = DefaultMap<Int, Int>
pub type PairTable = DefaultMap<(Int, Int), Int>

pub fn update_by_any_rule(edit map: Amounts, key: Int, rule: Amounts) {
  claim map.get(key) == rule.get((old map).get(key))

  map.update(key, value => rule.get(value))
}

pub fn map_by_any_rule(map: Amounts, rule: Amounts) -> Amounts {
  claim every key: Int { result.get(key) == rule.get(map.get(key)) }

  map.map_values(value => rule.get(value))
}

pub fn combine_by_any_rule(left: Amounts, right: Amounts, rule: PairTable) -> Amounts {
  claim every key: Int { result.get(key) == rule.get((left.get(key), right.get(key))) }

  left.combine(right, (a, b) => rule.get((a, b)))
}

pub proof fn complementing_twice_returns_the_original(set: KeySet<Int>) {
  claim set.complement().complement() == set
}
