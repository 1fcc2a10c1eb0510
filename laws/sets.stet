// Laws about a set's complement, and about the questions that can be asked of whole sets.
part of proved

pub proof fn complementing_twice_returns_the_original(set: KeySet<Int>) {
  claim set.complement().complement() == set
}

// Whether a set's list names a key, as a member or as one that's left out.
spec fn lists(set: KeySet<Int>, key: Int) -> Bool {
  match set {
    :only(keys) | :all_except(keys) => keys.has(key)
  }
}

// One key that neither set lists is enough to make a "no" as reliable as a "yes".
pub proof fn answers_are_exact_given_a_spare_key(a: KeySet<Int>, b: KeySet<Int>, spare: Int) {
  require not lists(a, spare) and not lists(b, spare)

  claim a.is_empty() == every key: Int { not a.has(key) }
  claim a.is_everything() == every key: Int { a.has(key) }
  claim a.is_subset_of(b) == every key: Int { not a.has(key) or b.has(key) }
  claim a.is_disjoint_from(b) == every key: Int { not (a.has(key) and b.has(key)) }
}

// Once the sets are narrowed, a "no" needs no spare key. The README advises this for small types.
pub proof fn answers_are_exact_within_a_list(a: KeySet<Int>, b: KeySet<Int>, keys: [Int]) {
  claim a.within(keys).is_empty() == every key in keys { not a.has(key) }
  claim a.complement().within(keys).is_empty() == every key in keys { a.has(key) }
  claim a.within(keys).is_subset_of(b.within(keys))
    == every key in keys { not a.has(key) or b.has(key) }
  claim a.within(keys).is_disjoint_from(b.within(keys))
    == every key in keys { not (a.has(key) and b.has(key)) }
  claim (a.within(keys) == b.within(keys)) == every key in keys { a.has(key) == b.has(key) }
}
