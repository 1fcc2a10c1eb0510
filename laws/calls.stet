// How often a caller's function is called.
//
// A claim can't count the calls of a parameter. So each function that's passed here does nothing
// but call one of these helpers, and the claims count those.
part of proved

fn ask(rule: Amounts, value: Int) -> Int { rule.get(value) }
fn ask_whether(passing: KeySet<Int>, value: Int) -> Bool { passing.has(value) }
fn ask_about_pair(rule: PairTable, a: Int, b: Int) -> Int { rule.get((a, b)) }

pub fn update_asks_once(edit map: Amounts, key: Int, rule: Amounts) {
  claim ask.calls.size == 1

  map.update(key, value => ask(rule, value))
}

pub fn updating_a_set_asks_about_the_default_once(
  edit map: Amounts,
  keys: KeySet<Int>,
  rule: Amounts,
) {
  spec has_default = keys is :all_except(_)
    or any key: Int { keys.has(key) and not (old map).exceptions.has(key) }

  claim ask(value: old map.default).calls.size == if has_default { 1 } else { 0 }

  map.update_all(keys, value => ask(rule, value))
}

pub fn mapping_asks_about_the_default_once(map: Amounts, rule: Amounts) -> Amounts {
  claim ask(value: map.default).calls.size == 1
  claim ask.calls.size == 1 + map.exceptions.size

  map.map_values(value => ask(rule, value))
}

pub fn selecting_asks_about_the_default_once(map: Amounts, passing: KeySet<Int>) -> KeySet<Int> {
  claim ask_whether(value: map.default).calls.size == 1
  claim ask_whether.calls.size == 1 + map.exceptions.size

  map.keys_where(value => ask_whether(passing, value))
}

pub fn combining_asks_about_the_defaults_once(
  left: Amounts,
  right: Amounts,
  rule: PairTable,
) -> Amounts {
  claim ask_about_pair(a: left.default, b: right.default).calls.size == 1
  claim ask_about_pair.calls.size
    == 1 + left.exceptions.size + right.exceptions.count((key, _) => not left.exceptions.has(key))

  left.combine(right, (a, b) => ask_about_pair(rule, a, b))
}

pub fn regrouping_asks_only_about_counted_keys(
  map: Amounts,
  groups: Amounts,
  rule: PairTable,
  keys: [Int],
) -> Amounts {
  claim before ask(_, key) { map.exceptions.has(key) or keys.has(key) }
  claim ask.calls.size <= map.exceptions.size + keys.size
  claim ask_about_pair.calls.size <= map.exceptions.size + keys.size

  map.regroup(key => ask(groups, key), (a, b) => ask_about_pair(rule, a, b), including: keys)
}
