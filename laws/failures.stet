// What happens when a caller's function fails.
//
// Each function that's passed here refuses an arbitrary set of arguments, and says which it was.
part of proved

pub data Refused { argument: Int }
pub data RefusedPair { left: Int, right: Int }

fn unless_refused(refused: KeySet<Int>, argument: Int) -> Int fails Refused {
  if refused.has(argument) { fail Refused { argument } }
  argument
}

fn unless_pair_refused(refused: KeySet<(Int, Int)>, left: Int, right: Int) -> (Int, Int)
    fails RefusedPair {
  if refused.has((left, right)) { fail RefusedPair { left, right } }
  (left, right)
}

pub fn a_failed_update_changes_nothing(
  edit map: Amounts,
  key: Int,
  rule: Amounts,
  refused: KeySet<Int>,
) {
  claim fails == refused.has((old map).get(key))
  claim if fails Refused { argument } { argument == (old map).get(key) }
  claim if fails { identical(map, old map) }

  map.update(key, value => rule.get(unless_refused(refused, value)))
}

pub fn a_failed_update_of_a_set_changes_nothing(
  edit map: Amounts,
  keys: KeySet<Int>,
  rule: Amounts,
  refused: KeySet<Int>,
) {
  claim fails
    == ((keys is :all_except(_) and refused.has(old map.default))
      or any key: Int { keys.has(key) and refused.has((old map).get(key)) })
  claim if fails Refused { argument } { refused.has(argument) }
  claim if fails { identical(map, old map) }

  map.update_all(keys, value => rule.get(unless_refused(refused, value)))
}

pub fn mapping_passes_on_a_failure(map: Amounts, rule: Amounts, refused: KeySet<Int>) -> Amounts {
  claim fails == (refused.has(map.default) or any _, value in map.exceptions { refused.has(value) })
  claim if fails Refused { argument } { refused.has(argument) }

  map.map_values(value => rule.get(unless_refused(refused, value)))
}

pub fn selecting_passes_on_a_failure(
  map: Amounts,
  passing: KeySet<Int>,
  refused: KeySet<Int>,
) -> KeySet<Int> {
  claim fails == (refused.has(map.default) or any _, value in map.exceptions { refused.has(value) })
  claim if fails Refused { argument } { refused.has(argument) }

  map.keys_where(value => passing.has(unless_refused(refused, value)))
}

pub fn combining_passes_on_a_failure(
  a: Amounts,
  b: Amounts,
  rule: PairTable,
  refused: KeySet<(Int, Int)>,
) -> Amounts {
  claim fails
    == (refused.has((a.default, b.default))
      or any key: Int { refused.has((a.get(key), b.get(key))) })
  claim if fails RefusedPair { left, right } { refused.has((left, right)) }

  a.combine(b, (x, y) => rule.get(unless_pair_refused(refused, x, y)))
}

// Which totals get merged depends on the keys' order, so here it's only the grouping that fails.
pub fn regrouping_passes_on_a_failure(
  map: Amounts,
  groups: Amounts,
  rule: PairTable,
  keys: [Int],
  refused: KeySet<Int>,
) -> Amounts {
  claim fails == any key: Int {
    (map.exceptions.has(key) or keys.has(key)) and refused.has(key)
  }

  claim if fails Refused { argument } { refused.has(argument) }

  map.regroup(key => groups.get(unless_refused(refused, key)), (a, b) => rule.get((a, b)), keys)
}
