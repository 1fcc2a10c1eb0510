// The map itself, and all of its calls but `update_all` and `regroup`.
part of defaultmap

// A value for every key, stored as one default and the keys that differ from it. The order of the
// exceptions means nothing.
pub type DefaultMap<K: Key + Owned + Copy, V: Equal + Owned + Copy> {
  pub readonly default: V,
  pub readonly exceptions: Map<K, V>,
}
  // No stored exception ever equals the default.
  claim every _, value in @exceptions { value != @default }

// Nothing redundant is stored, so comparing the fields doesn't depend on how a map was built.
DefaultMap is Equal

// Prints as "5 except Map { 1: 9 }", or as "5 everywhere".
pub DefaultMap<K: Key + Owned + Copy + Shown, V: Equal + Owned + Copy + Shown> is Shown {
  fn text(self) -> Text {
    default = as_in_a_map(@default)
    if @exceptions.is_empty() { "{default} everywhere" } else { "{default} except {@exceptions}" }
  }
}

// Returns a map in which every key has the same value.
pub fn DefaultMap.new(take default: V) -> DefaultMap<K, V> {
  claim result.default == old default and result.exceptions.is_empty()

  DefaultMap { default, exceptions: Map() }
}

// Returns a map with the given entries, in which every other key has the default.
pub fn DefaultMap.from_map(take default: V, take entries: Map<K, V>) -> DefaultMap<K, V> {
  claim result.default == old default
  claim every key: K { result.get(key) == ((old entries).get(key) else old default) }

  var exceptions = entries
  exceptions.retain((_, value) => value != default)
  DefaultMap { default, exceptions }
}

// Like from_map, but from a list. If a key is listed more than once, its last value wins.
pub fn DefaultMap.of(take default: V, pairs: [(K, V)]) -> DefaultMap<K, V> {
  claim result.default == old default
  claim every key: K {
    pairs.any(pair => pair.0 == key) or result.get(key) == old default
  }

  claim every at, pair in pairs {
    result.get(pair.0) == pair.1 or any later in at + 1..pairs.size { pairs[later].0 == pair.0 }
  }

  var map = DefaultMap<K, V>.new(default)
  for (key, value) in pairs { map.set(key, value) }

  map
}

// Returns a key's value. It's read-only, since an edit in place could make it equal the default.
pub fn DefaultMap.get(self, key: K) -> read V {
  from self
  claim identical(result, if @exceptions.has(key) { @exceptions[key] } else { @default })

  @exceptions.get(key) else @default
}

// Gives one key a value. If that's the default, the key stops being an exception.
pub fn DefaultMap.set(edit self, key: K, take value: V) {
  claim @get(key) == old value and identical(@default, old @default)
  claim every other: K {
    other == key or identical(@get(other), (old self).get(other))
  }

  if value == @default { @reset(key) } else { @exceptions[key] = value }
}

// Puts one key back to the default.
pub fn DefaultMap.reset(edit self, key: K) {
  claim @get(key) == @default and identical(@default, old @default)
  claim every other: K {
    other == key or identical(@get(other), (old self).get(other))
  }

  @exceptions.swap_remove(key)
}

// Replaces a key's value with what `change` makes of it. If that fails, the map is unchanged.
pub fn DefaultMap.update<K, V, E>(edit self, key: K, change: fn(V) -> V fails E) fails E {
  claim if succeeds { @get(key) == change((old self).get(key)) } else { identical(self, old self) }
  claim identical(@default, old @default)
  claim every other: K {
    other == key or identical(@get(other), (old self).get(other))
  }

  @set(key, change(@get(key)))
}

// Changes the value of every key that isn't an exception. An exception that equals the new default
// stops being one, so it will follow the next change of default too.
pub fn DefaultMap.set_default(edit self, take default: V) {
  claim @default == old default
  claim every key: K {
    @get(key) == if (old self).get(key) == old @default { @default } else { (old self).get(key) }
  }

  @exceptions.retain((_, value) => value != default)
  @default = default
}

// Returns the map in which each key has what `change` makes of its value here. `change` is called
// once for the default, and once for each exception.
pub fn DefaultMap.map_values<K, V, R: Equal + Owned + Copy, E>(
  self,
  change: fn(V) -> R fails E,
) -> DefaultMap<K, R> fails E {
  claim if succeeds { result.default == change(@default) }
  claim if succeeds {
    every key: K { result.get(key) == change(@get(key)) }
  }

  var changed = DefaultMap<K, R>.new(change(@default))
  for key, value in @exceptions { changed.set(key, change(value)) }
  changed
}

// Returns the map in which each key has what `merge` makes of its values in the two maps. `merge`
// is called once for the defaults, and once for each key that's an exception in either map.
pub fn DefaultMap.combine<K, V, W: Equal + Owned + Copy, R: Equal + Owned + Copy, E>(
  self,
  other: DefaultMap<K, W>,
  merge: fn(V, W) -> R fails E,
) -> DefaultMap<K, R> fails E {
  claim if succeeds { result.default == merge(@default, other.default) }
  claim if succeeds {
    every key: K { result.get(key) == merge(@get(key), other.get(key)) }
  }

  var combined = DefaultMap<K, R>.new(merge(@default, other.default))
  for key, value in @exceptions {
    invariant every done: K {
      combined.get(done)
        == if @exceptions.has(done) and not _rest.has(done) {
          merge(@get(done), other.get(done))
        } else {
          combined.default
        }
    }

    combined.set(key, merge(value, other.get(key)))
  }

  for key, value in other.exceptions {
    invariant every done: K {
      if @exceptions.has(done) or not _rest.has(done) {
        combined.get(done) == merge(@get(done), other.get(done))
      }
    }

    if not @exceptions.has(key) { combined.set(key, merge(@default, value)) }
  }

  combined
}

// Returns the keys whose values pass a test. The set is finite unless the default passes.
pub fn DefaultMap.keys_where<K, V, E>(self, passes: fn(V) -> Bool fails E) -> KeySet<K> fails E {
  claim if succeeds {
    every key: K { result.has(key) == passes(@get(key)) }
  }

  claim if succeeds { (result is :all_except(_)) == passes(@default) }

  default_passes = passes(@default)
  var unlike_default = Set<K>()
  for key, value in @exceptions {
    if passes(value) != default_passes { unlike_default.add(key) }
  }

  if default_passes { :all_except(unlike_default) } else { :only(unlike_default) }
}

// Gives a value to every key in a set, and leaves the other keys' values alone. If the set is
// everything except a few keys, that value becomes the default.
pub fn DefaultMap.set_all(edit self, keys: KeySet<K>, take value: V) {
  claim every key: K {
    @get(key) == if keys.has(key) { old value } else { (old self).get(key) }
  }

  claim @default == if keys is :all_except(_) { old value } else { old @default }

  match keys {
    // As in `value_to_copy`, a key that isn't stored has the default without a copy of it.
    :only(members) if value == @default => for key in members { @reset(key) }
    :only(members) => for key in members { @set(key, value) }
    :all_except(spared) => {
      has_same_default = value == @default
      var replacement = DefaultMap<K, V>.new(value)
      for key in spared {
        if @value_to_copy(key, has_same_default) is some(kept) { replacement.set(key, kept) }
      }

      self = replacement
    }
  }
}

// Returns a key's value so that it can be given to a new map, or none if there's no need.
//
// A new map starts with its default for every key. If that's this map's default too, a key that
// isn't an exception here has its value there already. Setting it anyway would copy the default and
// compare it, only to drop the copy. A default may be large, so the caller compares the two just
// once, for all of the keys. This is inline, since a call for each key made `changes` 10% slower.
internal inline fn DefaultMap.value_to_copy(self, key: K, has_same_default: Bool) -> read V? {
  from self

  if @exceptions.get(key) is some(value) { return some(value) }
  if has_same_default { none } else { some(@default) }
}
