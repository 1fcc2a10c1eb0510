// Sets that are either finite, or everything except a few keys.

// Each case holds a finite list, so match on a KeySet to loop over or count what's in it, or what's
// left out.
pub type KeySet<K: Key + Owned + Copy> = only(Set<K>) | all_except(Set<K>)

pub fn KeySet.empty() -> KeySet<K> {
  claim every key: K { not result.has(key) }

  :only(Set())
}

pub fn KeySet.everything() -> KeySet<K> {
  claim every key: K { result.has(key) }

  :all_except(Set())
}

// Returns the set of just these keys.
pub fn KeySet.of(keys: [K]) -> KeySet<K> {
  claim every key: K { result.has(key) == keys.has(key) }

  :only(Set.of(keys))
}

// Returns the set of every key but these.
pub fn KeySet.everything_except(keys: [K]) -> KeySet<K> {
  claim every key: K { result.has(key) == not keys.has(key) }

  :all_except(Set.of(keys))
}

pub fn KeySet.has(self, key: K) -> Bool {
  // The other claims all rest on this, so it's tied to what a caller sees by matching on the set.
  claim if self is :only(members) { result == members.keys().has(key) }
  claim if self is :all_except(missing) { result != missing.keys().has(key) }

  match self {
    :only(members) => members.has(key)
    :all_except(missing) => not missing.has(key)
  }
}

pub fn KeySet.add(edit self, key: K) {
  claim every other: K { @has(other) == (other == key or (old self).has(other)) }

  match edit self {
    :only(members) => members.add(key)
    :all_except(missing) => missing.swap_remove(key)
  }
}

pub fn KeySet.remove(edit self, key: K) {
  claim every other: K { @has(other) == (other != key and (old self).has(other)) }

  match edit self {
    :only(members) => members.swap_remove(key)
    :all_except(missing) => missing.add(key)
  }
}

// Returns the keys that aren't in this set.
pub fn KeySet.complement(self) -> KeySet<K> {
  claim every key: K { result.has(key) == not @has(key) }

  match self {
    :only(members) => :all_except(members)
    :all_except(missing) => :only(missing)
  }
}

// Returns the keys that are in either set.
pub fn KeySet.union(self, other: KeySet<K>) -> KeySet<K> {
  claim every key: K { result.has(key) == (@has(key) or other.has(key)) }

  match (self, other) {
    (:only(a), :only(b)) => :only(a.union(b))
    (:only(a), :all_except(b)) => :all_except(b.difference(a))
    (:all_except(a), :only(b)) => :all_except(a.difference(b))
    (:all_except(a), :all_except(b)) => :all_except(a.intersection(b))
  }
}

// Returns the keys that are in both sets.
pub fn KeySet.intersection(self, other: KeySet<K>) -> KeySet<K> {
  claim every key: K { result.has(key) == (@has(key) and other.has(key)) }

  match (self, other) {
    (:only(a), :only(b)) => :only(a.intersection(b))
    (:only(a), :all_except(b)) => :only(a.difference(b))
    (:all_except(a), :only(b)) => :only(b.difference(a))
    (:all_except(a), :all_except(b)) => :all_except(a.union(b))
  }
}

// Returns the keys that are in this set, and not in the other.
pub fn KeySet.difference(self, other: KeySet<K>) -> KeySet<K> {
  claim every key: K { result.has(key) == (@has(key) and not other.has(key)) }

  match (self, other) {
    (:only(a), :only(b)) => :only(a.difference(b))
    (:only(a), :all_except(b)) => :only(a.intersection(b))
    (:all_except(a), :only(b)) => :all_except(a.union(b))
    (:all_except(a), :all_except(b)) => :only(b.difference(a))
  }
}

// Returns the keys that are in exactly one of the sets.
pub fn KeySet.symmetric_difference(self, other: KeySet<K>) -> KeySet<K> {
  claim every key: K { result.has(key) == (@has(key) != other.has(key)) }

  @difference(other).union(other.difference(self))
}

// Returns those of the listed keys that are in this set. The result is always finite.
pub fn KeySet.within(self, keys: [K]) -> KeySet<K> {
  claim result is :only(_)
  claim every key: K { result.has(key) == (@has(key) and keys.has(key)) }

  KeySet.of(keys).intersection(self)
}

// The next four questions, and ==, assume that there's always a key that no set lists. A true is
// always right. If K has so few values that they could all be listed, a false may not be, so first
// narrow the sets with `within`.

pub fn KeySet.is_empty(self) -> Bool {
  claim if result {
    every key: K { not @has(key) }
  }

  self is :only(members) and members.is_empty()
}

pub fn KeySet.is_everything(self) -> Bool {
  claim if result {
    every key: K { @has(key) }
  }

  self is :all_except(missing) and missing.is_empty()
}

// Whether the other set has every key that this one has.
pub fn KeySet.is_subset_of(self, other: KeySet<K>) -> Bool {
  claim if result {
    every key: K { not @has(key) or other.has(key) }
  }

  match (self, other) {
    (:only(a), :only(b)) => b.has_all(a)
    (:only(a), :all_except(b)) => not a.has_any(b)
    (:all_except(_), :only(_)) => false
    (:all_except(a), :all_except(b)) => a.has_all(b)
  }
}

// Whether the sets have no key in common.
pub fn KeySet.is_disjoint_from(self, other: KeySet<K>) -> Bool {
  claim if result {
    every key: K { not (@has(key) and other.has(key)) }
  }

  match (self, other) {
    (:only(a), :only(b)) => not a.has_any(b)
    (:only(a), :all_except(b)) => b.has_all(a)
    (:all_except(a), :only(b)) => a.has_all(b)
    (:all_except(_), :all_except(_)) => false
  }
}

// Prints as "only [1, 2]" or "everything except [1, 2]".
pub KeySet<K: Key + Owned + Copy + Shown> is Shown {
  fn text(self) -> Text {
    match self {
      :only(members) => "only {members.keys()}"
      :all_except(missing) => "everything except {missing.keys()}"
    }
  }
}
