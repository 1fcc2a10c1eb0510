// Maps in which every possible key has a value, such as a standard fee with a few special ones.

pub module

// The claims only cover calls that return, so no index or sum in this package may be left unproved.
must only panic explicitly

import ./key_set
import ./layer
import ./stack

part laws/totals

// A set that's either finite, or everything except a few keys.
pub type KeySet<K: Key + Owned + Copy> = key_set.KeySet<K>

// Overrides that give some keys a value, and say nothing about the rest.
pub type Layer<K: Key + Owned + Copy, V: Equal + Owned + Copy> = layer.Layer<K, V>

// A map with named layers above it, where one of its values comes from, and how its calls fail.
pub type Stack<K: Key + Owned + Copy, V: Equal + Owned + Copy> = stack.Stack<K, V>
pub type Decider = stack.Decider
pub type NoSuchLayer = stack.NoSuchLayer

// A value for every key, stored as one default and the keys that differ from it. The order of the
// exceptions means nothing.
pub type DefaultMap<K: Key + Owned + Copy, V: Equal + Owned + Copy> {
  pub readonly default: V,
  pub readonly exceptions: Map<K, V>,
}
  // No stored exception ever equals the default.
  claim every _, value in @exceptions { value != @default }

// Nothing redundant is stored, so comparing the fields doesn't depend on how a map was built.
DefaultMap is Equal

// Prints as "5 except Map { 1: 9 }", or as "5 everywhere".
pub DefaultMap<K: Key + Owned + Copy + Shown, V: Equal + Owned + Copy + Shown> is Shown {
  fn text(self) -> Text {
    default = as_in_a_map(@default)
    if @exceptions.is_empty() { "{default} everywhere" } else { "{default} except {@exceptions}" }
  }
}

// Returns a value's text as a Map prints it. Alone, a text or a character would have no quotes or
// escapes. A list wouldn't do in place of the Map, since one of Ascii prints as text.
internal fn as_in_a_map<V: Owned + Copy + Shown>(value: V) -> Text {
  "{Map.of_pairs([(0, value)])}".trim_prefix("Map \{ 0: ").trim_suffix(" }")
}

// Returns a map in which every key has the same value.
pub fn DefaultMap.new(take default: V) -> DefaultMap<K, V> {
  claim result.default == old default and result.exceptions.is_empty()

  DefaultMap { default, exceptions: Map() }
}

// Returns a map with the given entries, in which every other key has the default.
pub fn DefaultMap.from_map(take default: V, take entries: Map<K, V>) -> DefaultMap<K, V> {
  claim result.default == old default
  claim every key: K { result.get(key) == ((old entries).get(key) else old default) }

  var exceptions = entries
  exceptions.retain((_, value) => value != default)
  DefaultMap { default, exceptions }
}

// Like from_map, but from a list. If a key is listed more than once, its last value wins.
pub fn DefaultMap.of(take default: V, pairs: [(K, V)]) -> DefaultMap<K, V> {
  claim result.default == old default
  claim every key: K {
    pairs.any(pair => pair.0 == key) or result.get(key) == old default
  }

  claim every at, pair in pairs {
    result.get(pair.0) == pair.1 or any later in at + 1..pairs.size { pairs[later].0 == pair.0 }
  }

  var map = DefaultMap<K, V>.new(default)
  for (key, value) in pairs { map.set(key, value) }

  map
}

// Returns a key's value. It's read-only, since an edit in place could make it equal the default.
pub fn DefaultMap.get(self, key: K) -> read V {
  from self
  claim identical(result, if @exceptions.has(key) { @exceptions[key] } else { @default })

  @exceptions.get(key) else @default
}

// Gives one key a value. If that's the default, the key stops being an exception.
pub fn DefaultMap.set(edit self, key: K, take value: V) {
  claim @get(key) == old value and identical(@default, old @default)
  claim every other: K {
    other == key or identical(@get(other), (old self).get(other))
  }

  if value == @default { @reset(key) } else { @exceptions[key] = value }
}

// Puts one key back to the default.
pub fn DefaultMap.reset(edit self, key: K) {
  claim @get(key) == @default and identical(@default, old @default)
  claim every other: K {
    other == key or identical(@get(other), (old self).get(other))
  }

  @exceptions.swap_remove(key)
}

// Replaces a key's value with what `change` makes of it. If that fails, the map is unchanged.
pub fn DefaultMap.update<K, V, E>(edit self, key: K, change: fn(V) -> V fails E) fails E {
  claim if succeeds { @get(key) == change((old self).get(key)) } else { identical(self, old self) }
  claim identical(@default, old @default)
  claim every other: K {
    other == key or identical(@get(other), (old self).get(other))
  }

  @set(key, change(@get(key)))
}

// Changes the value of every key that isn't an exception. An exception that equals the new default
// stops being one, so it will follow the next change of default too.
pub fn DefaultMap.set_default(edit self, take default: V) {
  claim @default == old default
  claim every key: K {
    @get(key) == if (old self).get(key) == old @default { @default } else { (old self).get(key) }
  }

  @exceptions.retain((_, value) => value != default)
  @default = default
}

// Returns the map in which each key has what `change` makes of its value here. `change` is called
// once for the default, and once for each exception.
pub fn DefaultMap.map_values<K, V, R: Equal + Owned + Copy, E>(
  self,
  change: fn(V) -> R fails E,
) -> DefaultMap<K, R> fails E {
  claim if succeeds { result.default == change(@default) }
  claim if succeeds {
    every key: K { result.get(key) == change(@get(key)) }
  }

  var changed = DefaultMap<K, R>.new(change(@default))
  for key, value in @exceptions { changed.set(key, change(value)) }
  changed
}

// Returns the map in which each key has what `merge` makes of its values in the two maps. `merge`
// is called once for the defaults, and once for each key that's an exception in either map.
pub fn DefaultMap.combine<K, V, W: Equal + Owned + Copy, R: Equal + Owned + Copy, E>(
  self,
  other: DefaultMap<K, W>,
  merge: fn(V, W) -> R fails E,
) -> DefaultMap<K, R> fails E {
  claim if succeeds { result.default == merge(@default, other.default) }
  claim if succeeds {
    every key: K { result.get(key) == merge(@get(key), other.get(key)) }
  }

  var combined = DefaultMap<K, R>.new(merge(@default, other.default))
  for key, value in @exceptions {
    invariant every done: K {
      combined.get(done)
        == if @exceptions.has(done) and not _rest.has(done) {
          merge(@get(done), other.get(done))
        } else {
          combined.default
        }
    }

    combined.set(key, merge(value, other.get(key)))
  }

  for key, value in other.exceptions {
    invariant every done: K {
      if @exceptions.has(done) or not _rest.has(done) {
        combined.get(done) == merge(@get(done), other.get(done))
      }
    }

    if not @exceptions.has(key) { combined.set(key, merge(@default, value)) }
  }

  combined
}

// Returns the keys whose values pass a test. The set is finite unless the default passes.
pub fn DefaultMap.keys_where<K, V, E>(self, passes: fn(V) -> Bool fails E) -> KeySet<K> fails E {
  claim if succeeds {
    every key: K { result.has(key) == passes(@get(key)) }
  }

  claim if succeeds { (result is :all_except(_)) == passes(@default) }

  default_passes = passes(@default)
  var unlike_default = Set<K>()
  for key, value in @exceptions {
    if passes(value) != default_passes { unlike_default.add(key) }
  }

  if default_passes { :all_except(unlike_default) } else { :only(unlike_default) }
}

// Gives a value to every key in a set, and leaves the other keys' values alone. If the set is
// everything except a few keys, that value becomes the default.
pub fn DefaultMap.set_all(edit self, keys: KeySet<K>, take value: V) {
  claim every key: K {
    @get(key) == if keys.has(key) { old value } else { (old self).get(key) }
  }

  claim @default == if keys is :all_except(_) { old value } else { old @default }

  match keys {
    // As in `value_to_copy`, a key that isn't stored has the default without a copy of it.
    :only(members) if value == @default => for key in members { @reset(key) }
    :only(members) => for key in members { @set(key, value) }
    :all_except(spared) => {
      has_same_default = value == @default
      var replacement = DefaultMap<K, V>.new(value)
      for key in spared {
        if @value_to_copy(key, has_same_default) is some(kept) { replacement.set(key, kept) }
      }

      self = replacement
    }
  }
}

// Returns a key's value so that it can be given to a new map, or none if there's no need.
//
// A new map starts with its default for every key. If that's this map's default too, a key that
// isn't an exception here has its value there already. Setting it anyway would copy the default and
// compare it, only to drop the copy. A default may be large, so the caller compares the two just
// once, for all of the keys. This is inline, since a call for each key made `changes` 10% slower.
internal inline fn DefaultMap.value_to_copy(self, key: K, has_same_default: Bool) -> read V? {
  from self

  if @exceptions.get(key) is some(value) { return some(value) }
  if has_same_default { none } else { some(@default) }
}

// Gives each key in a set what `change` makes of its value, and leaves the other keys' values
// alone. If the set is everything except a few keys, the default changes too. `change` is called
// once for each exception in the set, and once for the default if a key in the set has it. If it
// fails, the map is unchanged.
pub fn DefaultMap.update_all<K, V, E>(edit self, keys: KeySet<K>, change: fn(V) -> V fails E)
    fails E {
  claim if succeeds {
    every key: K {
      @get(key) == if keys.has(key) { change((old self).get(key)) } else { (old self).get(key) }
    }
  } else {
    identical(self, old self)
  }

  claim if succeeds {
    @default == if keys is :all_except(_) { change(old @default) } else { old @default }
  }

  match keys {
    :only(members) => @update_only(members, change)
    :all_except(spared) => @update_all_except(spared, change)
  }
}

// Does update_all's work for a finite set, without visiting the map's other keys.
fn DefaultMap.update_only<K, V, E>(edit self, members: Set<K>, change: fn(V) -> V fails E) fails E {
  claim if succeeds {
    every key: K { not members.has(key) or change((old self).get(key)) succeeds }
  }

  claim if succeeds {
    identical(@default, old @default) and every key: K {
      @get(key) == if members.has(key) { change((old self).get(key)) } else { (old self).get(key) }
    }
  } else {
    identical(self, old self)
  }

  // Nothing is stored until every call of `change` has succeeded.
  var changed = Map<K, V>()
  for key in members {
    invariant every done: K {
      changed.has(done) == (members.has(done) and not _rest.has(done) and @exceptions.has(done))
    }

    invariant every done: K {
      if changed.has(done) { changed[done] == change(@get(done)) }
    }

    if @exceptions.get(key) is some(value) { changed[key] = change(value) }
  }

  with_default = members.filter(key => not @exceptions.has(key))
  if not with_default.is_empty() {
    value = change(@default)
    for key in with_default {
      invariant every done: K {
        @get(done)
          == if with_default.has(done) and not _rest.has(done) {
            value
          } else {
            (old self).get(done)
          }
      }

      @set(key, value)
    }
  }

  spec before = self
  for key, value in changed {
    invariant every done: K {
      @get(done)
        == if changed.has(done) and not _rest.has(done) { changed[done] } else { before.get(done) }
    }

    @set(key, value)
  }
}

// Does update_all's work for all but a few keys, by building the new map beside the old one.
fn DefaultMap.update_all_except<K, V, E>(edit self, spared: Set<K>, change: fn(V) -> V fails E)
    fails E {
  claim if succeeds {
    every key: K { spared.has(key) or change((old self).get(key)) succeeds }
  }

  claim if succeeds {
    @default == change(old @default) and every key: K {
      @get(key) == if spared.has(key) { (old self).get(key) } else { change((old self).get(key)) }
    }
  } else {
    identical(self, old self)
  }

  var replacement = DefaultMap<K, V>.new(change(@default))
  for key, value in @exceptions {
    if not spared.has(key) { replacement.set(key, change(value)) }
  }

  for key in spared { replacement.set(key, @get(key)) }
  self = replacement
}

// Returns a map from groups to the merged values of their keys. The keys that count are the
// exceptions and those in `including`, once each, and a group that has none of them gets the
// default. So unless merging in the default changes nothing, as with 0 in a sum, include every key
// that should count.
//
// Values are merged in no particular order, so use a merge for which that doesn't matter, such as a
// sum, a minimum or a union.
pub fn DefaultMap.regroup<K, V, G: Key + Owned + Copy, E>(
  self,
  group_of: fn(K) -> G fails E,
  merge: fn(take V, V) -> V fails E,
  including: [K] = [],
) -> DefaultMap<G, V> fails E {
  claim if succeeds { result.default == @default }
  claim if succeeds {
    every group: G {
      result.get(group)
        == (group_total(self, @counted_keys(including), group, group_of, merge) else @default)
    }
  }

  keys = @counted_keys(including)

  // A DefaultMap would forget a running total that happened to equal the default.
  var totals = Map<G, V>()
  for at, key in keys {
    invariant every each_group: G {
      identical(
        totals.get(each_group),
        group_total<K, V, G, E>.given(self, keys, each_group, group_of, merge).after(at).total,
      )
    }

    // The total is moved out and back, so that a merge can grow a large one without copying it.
    group = group_of(key)
    total = match totals.swap_remove(group) {
      some(so_far) => merge(so_far, @get(key))
      none => @get(key)
    }

    totals.put(group, total)
  }

  DefaultMap.from_map(@default, totals)
}

// Returns the exceptions' keys and the included ones, once each.
fn DefaultMap.counted_keys(self, including: [K]) -> List<K> {
  claim every key: K {
    result.has(key) == (@exceptions.has(key) or including.has(key))
  }

  claim every i in 0..result.size {
    every j in 0..i { result[i] != result[j] }
  }

  @exceptions.keys() + Set.of(including).filter(key => not @exceptions.has(key)).keys()
}

// The merged values of those of the keys that are in a group, or none if there aren't any. Only
// claims use it. It isn't a spec function, since that would rule out a merge that may overflow.
fn group_total<K: Key + Owned + Copy, V: Equal + Owned + Copy, G: Key + Owned + Copy, E>(
  map: DefaultMap<K, V>,
  keys: [K],
  group: G,
  group_of: fn(K) -> G fails E,
  merge: fn(take V, V) -> V fails E,
) -> V? fails E {
  var total: V? = none
  for key in keys {
    if group_of(key) == group {
      total = if total is some(so_far) { merge(so_far, map.get(key)) } else { map.get(key) }
    }
  }

  total
}
