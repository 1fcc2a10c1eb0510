// Sets that are either finite, or everything except a few keys.

// Each case holds a finite list, so match on a KeySet to loop over or count what's in it, or what's
// left out.
pub type KeySet<K: Key + Owned + Copy> = only(Set<K>) | all_except(Set<K>)

pub fn KeySet.empty() -> KeySet<K> {
  claim every key: K { not result.has(key) }

  :only(Set())
}

pub fn KeySet.everything() -> KeySet<K> {
  claim every key: K { result.has(key) }

  :all_except(Set())
}

// Returns the set of just these keys.
pub fn KeySet.of(keys: [K]) -> KeySet<K> {
  claim every key: K { result.has(key) == keys.has(key) }

  :only(Set.of(keys))
}

// Returns the set of every key but these.
pub fn KeySet.everything_except(keys: [K]) -> KeySet<K> {
  claim every key: K { result.has(key) == not keys.has(key) }

  :all_except(Set.of(keys))
}

pub fn KeySet.has(self, key: K) -> Bool {
  // The other claims all rest on this, so it's tied to what a caller sees by matching on the set.
  claim if self is :only(members) { result == members.keys().has(key) }
  claim if self is :all_except(missing) { result != missing.keys().has(key) }

  match self {
    :only(members) => members.has(key)
    :all_except(missing) => not missing.has(key)
  }
}

pub fn KeySet.add(edit self, key: K) {
  claim every other: K { @has(other) == (other == key or (old self).has(other)) }

  match edit self {
    :only(members) => members.add(key)
    :all_except(missing) => missing.swap_remove(key)
  }
}

pub fn KeySet.remove(edit self, key: K) {
  claim every other: K { @has(other) == (other != key and (old self).has(other)) }

  match edit self {
    :only(members) => members.swap_remove(key)
    :all_except(missing) => missing.add(key)
  }
}

// The calls that take self reuse its list if the caller is done with it, as in
// `all = all.union(more)`. A caller who uses the set again still has it, unchanged.

// Returns the keys that aren't in this set.
pub fn KeySet.complement(take self) -> KeySet<K> {
  claim every key: K { result.has(key) == not (old self).has(key) }

  match take self {
    :only(members) => :all_except(members)
    :all_except(missing) => :only(missing)
  }
}

// Returns the keys that are in either set.
pub fn KeySet.union(take self, other: KeySet<K>) -> KeySet<K> {
  claim every key: K { result.has(key) == ((old self).has(key) or other.has(key)) }

  match (take self, other) {
    (:only(a), :only(b)) => :only(a.union(b))
    (:only(a), :all_except(b)) => :all_except(b.difference(a))
    (:all_except(a), :only(b)) => :all_except(without(a, b))
    (:all_except(a), :all_except(b)) => :all_except(in_both(a, b))
  }
}

// Returns the keys that are in both sets. It only reads self, so that checking a few keys against a
// large set doesn't copy it.
pub fn KeySet.intersection(self, other: KeySet<K>) -> KeySet<K> {
  claim every key: K { result.has(key) == (@has(key) and other.has(key)) }

  match (self, other) {
    (:only(a), :only(b)) => :only(in_both(a, b))
    (:only(a), :all_except(b)) => :only(a.difference(b))
    (:all_except(a), :only(b)) => :only(b.difference(a))
    (:all_except(a), :all_except(b)) => :all_except(a.union(b))
  }
}

// Returns the keys that are in this set, and not in the other.
pub fn KeySet.difference(take self, other: KeySet<K>) -> KeySet<K> {
  claim every key: K {
    result.has(key) == ((old self).has(key) and not other.has(key))
  }

  match (take self, other) {
    (:only(a), :only(b)) => :only(without(a, b))
    (:only(a), :all_except(b)) => :only(in_both(a, b))
    (:all_except(a), :only(b)) => :all_except(a.union(b))
    (:all_except(a), :all_except(b)) => :only(b.difference(a))
  }
}

// Returns the keys that are in exactly one of the sets.
pub fn KeySet.symmetric_difference(take self, other: KeySet<K>) -> KeySet<K> {
  claim every key: K { result.has(key) == ((old self).has(key) != other.has(key)) }

  match (take self, other) {
    (:only(a), :only(b)) => :only(in_just_one(a, b))
    (:only(a), :all_except(b)) => :all_except(in_just_one(a, b))
    (:all_except(a), :only(b)) => :all_except(in_just_one(a, b))
    (:all_except(a), :all_except(b)) => :only(in_just_one(a, b))
  }
}

// Like Set.difference, but it doesn't visit every key to remove a few.
fn without<K: Key + Owned + Copy>(take keys: Set<K>, removed: Set<K>) -> Set<K> {
  claim every key: K {
    result.has(key) == ((old keys).has(key) and not removed.has(key))
  }

  // When most of the keys may go, building a new set costs no more, and frees the large table.
  if removed.size >= keys.size / 2 { return keys.difference(removed) }

  var kept = keys
  for key in removed { kept.swap_remove(key) }
  kept
}

// Like Set.intersection, which a program that must not panic can't call. The keys are in a's order,
// and the time depends on the smaller set.
fn in_both<K: Key + Owned + Copy>(a: Set<K>, b: Set<K>) -> Set<K> {
  claim every key: K { result.has(key) == (a.has(key) and b.has(key)) }

  // Unless a is much the larger, visiting all of it costs less than sorting by its positions.
  var found = List<(Int, K)>()
  if a.size / 4 <= b.size {
    for at, key in a {
      invariant every done: K {
        found.any(pair => pair.1 == done) == (a.has(done) and b.has(done) and not _rest.has(done))
      }

      if b.has(key) { found.push((at, key)) }
    }
  } else {
    for key in b {
      invariant every done: K {
        found.any(pair => pair.1 == done) == (a.has(done) and b.has(done) and not _rest.has(done))
      }

      if a.position(key) is some(at) { found.push((at, key)) }
    }

    found.sort_by_int(((at, _)) => at)
  }

  var both = Set<K>()
  both.reserve(found.size)
  for (_, key) in take found { both.put(key) }
  both
}

fn in_just_one<K: Key + Owned + Copy>(take a: Set<K>, b: Set<K>) -> Set<K> {
  claim every key: K { result.has(key) == ((old a).has(key) != b.has(key)) }

  only_in_b = b.difference(a)
  without(a, b).union(only_in_b)
}

// Returns those of the listed keys that are in this set. The result is always finite.
pub fn KeySet.within(self, keys: [K]) -> KeySet<K> {
  claim result is :only(_)
  claim every key: K { result.has(key) == (@has(key) and keys.has(key)) }

  KeySet.of(keys).intersection(self)
}

// The next four questions, and ==, assume that there's always a key that no set lists. A true is
// always right. If K has so few values that they could all be listed, a false may not be, so first
// narrow the sets with `within`.

pub fn KeySet.is_empty(self) -> Bool {
  claim if result {
    every key: K { not @has(key) }
  }

  self is :only(members) and members.is_empty()
}

pub fn KeySet.is_everything(self) -> Bool {
  claim if result {
    every key: K { @has(key) }
  }

  self is :all_except(missing) and missing.is_empty()
}

// Whether the other set has every key that this one has.
pub fn KeySet.is_subset_of(self, other: KeySet<K>) -> Bool {
  claim if result {
    every key: K { not @has(key) or other.has(key) }
  }

  match (self, other) {
    (:only(a), :only(b)) => b.has_all(a)
    (:only(a), :all_except(b)) => not a.has_any(b)
    (:all_except(_), :only(_)) => false
    (:all_except(a), :all_except(b)) => a.has_all(b)
  }
}

// Whether the sets have no key in common.
pub fn KeySet.is_disjoint_from(self, other: KeySet<K>) -> Bool {
  claim if result {
    every key: K { not (@has(key) and other.has(key)) }
  }

  match (self, other) {
    (:only(a), :only(b)) => not a.has_any(b)
    (:only(a), :all_except(b)) => b.has_all(a)
    (:all_except(a), :only(b)) => a.has_all(b)
    (:all_except(_), :all_except(_)) => false
  }
}

// Prints as "only [1, 2]" or "everything except [1, 2]".
pub KeySet<K: Key + Owned + Copy + Shown> is Shown {
  fn text(self) -> Text {
    match self {
      :only(members) => "only {members.keys()}"
      :all_except(missing) => "everything except {missing.keys()}"
    }
  }
}
