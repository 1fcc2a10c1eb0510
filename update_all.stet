// Changing a whole set of keys by a function, in such a way that a failure changes none of them.
part of defaultmap

// Gives each key in a set what `change` makes of its value, and leaves the other keys' values
// alone. If the set is everything except a few keys, the default changes too. `change` is called
// once for each exception in the set, and once for the default if a key in the set has it. If it
// fails, the map is unchanged.
pub fn DefaultMap.update_all<K, V, E>(edit self, keys: KeySet<K>, change: fn(V) -> V fails E)
    fails E {
  claim if succeeds {
    every key: K {
      @get(key) == if keys.has(key) { change((old self).get(key)) } else { (old self).get(key) }
    }
  } else {
    identical(self, old self)
  }

  claim if succeeds {
    @default == if keys is :all_except(_) { change(old @default) } else { old @default }
  }

  match keys {
    :only(members) => @update_only(members, change)
    :all_except(spared) => @update_all_except(spared, change)
  }
}

// Does update_all's work for a finite set, without visiting the map's other keys.
fn DefaultMap.update_only<K, V, E>(edit self, members: Set<K>, change: fn(V) -> V fails E) fails E {
  claim if succeeds {
    every key: K { not members.has(key) or change((old self).get(key)) succeeds }
  }

  claim if succeeds {
    identical(@default, old @default) and every key: K {
      @get(key) == if members.has(key) { change((old self).get(key)) } else { (old self).get(key) }
    }
  } else {
    identical(self, old self)
  }

  // First find the new values of the members that are exceptions. They're kept aside, since a later
  // call of `change` may fail.
  var pending = Map<K, V>()
  for key in members {
    invariant every done: K {
      pending.has(done) == (members.has(done) and not _rest.has(done) and @exceptions.has(done))
    }

    invariant every done: K {
      if pending.has(done) { pending[done] == change(@get(done)) }
    }

    if @exceptions.get(key) is some(old_value) { pending[key] = change(old_value) }
  }

  // Then change the members that have the default, which share one answer. That's the last call of
  // `change`, so once it has succeeded, the map can be edited.
  with_default = members.filter(key => not @exceptions.has(key))
  if not with_default.is_empty() {
    shared_value = change(@default)
    for key in with_default {
      invariant every done: K {
        @get(done)
          == if with_default.has(done) and not _rest.has(done) {
            shared_value
          } else {
            (old self).get(done)
          }
      }

      @set(key, shared_value)
    }
  }

  // Last, store the values that were kept aside.
  spec without_pending = self
  for key, new_value in pending {
    invariant every done: K {
      @get(done)
        == if pending.has(done) and not _rest.has(done) {
          pending[done]
        } else {
          without_pending.get(done)
        }
    }

    @set(key, new_value)
  }
}

// Does update_all's work for all but a few keys, by building the new map beside the old one.
fn DefaultMap.update_all_except<K, V, E>(edit self, spared: Set<K>, change: fn(V) -> V fails E)
    fails E {
  claim if succeeds {
    every key: K { spared.has(key) or change((old self).get(key)) succeeds }
  }

  claim if succeeds {
    @default == change(old @default) and every key: K {
      @get(key) == if spared.has(key) { (old self).get(key) } else { change((old self).get(key)) }
    }
  } else {
    identical(self, old self)
  }

  var replacement = DefaultMap<K, V>.new(change(@default))
  for key, value in @exceptions {
    if not spared.has(key) { replacement.set(key, change(value)) }
  }

  for key in spared { replacement.set(key, @get(key)) }
  self = replacement
}
