// Overrides that give some keys a value, and say nothing about the rest.

import ./defaultmap { DefaultMap, KeySet }

// Gives each key either a value or nothing, and covers the keys to which it gives a value.
pub type Layer<K: Key + Owned + Copy, V: Equal + Owned + Copy> {
  // A key that isn't covered has none. If V is optional too, its own none is some(none) here.
  overrides: DefaultMap<K, V?>,
}

Layer is Equal

// Returns a layer that covers no key.
pub fn Layer.new() -> Layer<K, V> {
  claim every key: K { result.get(key) is none }

  Layer { overrides: DefaultMap.new(none) }
}

// Returns the layer that covers just the keys whose values differ, with their values in `after`.
pub fn Layer.changes(before: DefaultMap<K, V>, after: DefaultMap<K, V>) -> Layer<K, V> {
  claim every key: K {
    result.get(key) == if before.get(key) == after.get(key) { none } else { some(after.get(key)) }
  }

  // `combine` would copy the new default for each key that goes to it, only to drop the copy.
  var overrides = DefaultMap<K, V?>.new(override_for(before.default, after.default))

  // If the defaults differ, the layer starts by giving every key the one in `after`.
  gives_new_default = overrides.default is not none
  for key, was in before.exceptions {
    invariant every done: K {
      overrides.get(done)
        == if before.exceptions.has(done) and not _rest.has(done) {
          override_for(before.get(done), after.get(done))
        } else {
          overrides.default
        }
    }

    match after.value_to_copy(key, has_same_default: gives_new_default) {
      some(now) => overrides.set(key, override_for(was, now))

      // The layer already gives this key the new default, which is right unless it had that before.
      none => if was == after.default { overrides.set(key, none) }
    }
  }

  for key, now in after.exceptions {
    invariant every done: K {
      if before.exceptions.has(done) or not _rest.has(done) {
        overrides.get(done) == override_for(before.get(done), after.get(done))
      }
    }

    if not before.exceptions.has(key) { overrides.set(key, override_for(before.default, now)) }
  }

  Layer { overrides }
}

// Returns what a layer has to give a key to turn one value into another.
fn override_for<V: Equal + Owned + Copy>(was: V, now: V) -> V? {
  if was == now { none } else { some(now) }
}

// Returns the value that the layer gives a key, or none if it doesn't cover the key.
pub fn Layer.get(self, key: K) -> read V? {
  from self

  @overrides.get(key)
}

// Whether the layer stores a key, as one that it treats differently from the rest.
internal spec fn Layer.mentions(self, key: K) -> Bool { @overrides.exceptions.has(key) }

// Returns the keys to which the layer gives a value.
pub fn Layer.covered(self) -> KeySet<K> {
  claim every key: K { result.has(key) == (@get(key) is not none) }

  @overrides.keys_where(value => value is not none)
}

// Gives one key a value.
pub fn Layer.set(edit self, key: K, take value: V) {
  claim @get(key) == some(old value)
  claim every other: K {
    other == key or identical(@get(other), (old self).get(other))
  }

  @overrides.set(key, some(value))
}

// Stops covering one key.
pub fn Layer.clear(edit self, key: K) {
  claim @get(key) is none
  claim every other: K {
    other == key or identical(@get(other), (old self).get(other))
  }

  @overrides.set(key, none)
}

// Gives a value to every key in a set, and leaves the other keys alone.
pub fn Layer.set_all(edit self, keys: KeySet<K>, take value: V) {
  claim every key: K {
    @get(key) == if keys.has(key) { some(old value) } else { (old self).get(key) }
  }

  @overrides.set_all(keys, some(value))
}

// Stops covering every key in a set, and leaves the other keys alone.
pub fn Layer.clear_all(edit self, keys: KeySet<K>) {
  claim every key: K {
    @get(key) == if keys.has(key) { none } else { (old self).get(key) }
  }

  @overrides.set_all(keys, none)
}

// Gives each key that the layer covers its value in `map`. The time depends on what the layer
// stores, apart from freeing what it hides, so a stack can be flattened one layer at a time.
internal fn Layer.lay_over(self, edit map: DefaultMap<K, V>) {
  claim every key: K { map.get(key) == (@get(key) else (old map).get(key)) }
  claim every key: K {
    @mentions(key) or (old map).exceptions.has(key) or not map.exceptions.has(key)
  }

  match @overrides.default {
    none => for key, override in @overrides.exceptions {
      if override is some(value) { map.set(key, value) }
    }
    some(default) => {
      has_same_default = default == map.default
      var replacement = DefaultMap<K, V>.new(default)
      for key, override in @overrides.exceptions {
        if override is some(value) {
          replacement.set(key, value)
        } else if map.value_to_copy(key, has_same_default) is some(kept) {
          replacement.set(key, kept)
        }
      }

      map = replacement
    }
  }
}
