// Merging the values of keys that are in the same group.
part of defaultmap

// Returns a map from groups to the merged values of their keys. The keys that count are the
// exceptions and those in `including`, once each, and a group that has none of them gets the
// default. So unless merging in the default changes nothing, as with 0 in a sum, include every key
// that should count.
//
// Values are merged in no particular order, so use a merge for which that doesn't matter, such as a
// sum, a minimum or a union.
pub fn DefaultMap.regroup<K, V, G: Key + Owned + Copy, E>(
  self,
  group_of: fn(K) -> G fails E,
  merge: fn(take V, V) -> V fails E,
  including: [K] = [],
) -> DefaultMap<G, V> fails E {
  claim if succeeds { result.default == @default }
  claim if succeeds {
    every group: G {
      result.get(group)
        == (group_total(self, @counted_keys(including), group, group_of, merge) else @default)
    }
  }

  keys = @counted_keys(including)

  // A DefaultMap would forget a running total that happened to equal the default.
  var totals = Map<G, V>()
  for at, key in keys {
    invariant every each_group: G {
      identical(
        totals.get(each_group),
        group_total<K, V, G, E>.given(self, keys, each_group, group_of, merge).after(at).total,
      )
    }

    // The total is moved out and back, so that a merge can grow a large one without copying it.
    group = group_of(key)
    total = match totals.swap_remove(group) {
      some(so_far) => merge(so_far, @get(key))
      none => @get(key)
    }

    totals.put(group, total)
  }

  DefaultMap.from_map(@default, totals)
}

// Returns the exceptions' keys and the included ones, once each.
internal fn DefaultMap.counted_keys(self, including: [K]) -> List<K> {
  claim every key: K {
    result.has(key) == (@exceptions.has(key) or including.has(key))
  }

  claim every i in 0..result.size {
    every j in 0..i { result[i] != result[j] }
  }

  @exceptions.keys() + Set.of(including).filter(key => not @exceptions.has(key)).keys()
}

// The merged values of those of the keys that are in a group, or none if there aren't any. Only
// claims use it. It isn't a spec function, since that would rule out a merge that may overflow.
internal fn group_total<K: Key + Owned + Copy, V: Equal + Owned + Copy, G: Key + Owned + Copy, E>(
  map: DefaultMap<K, V>,
  keys: [K],
  group: G,
  group_of: fn(K) -> G fails E,
  merge: fn(take V, V) -> V fails E,
) -> V? fails E {
  var total: V? = none
  for key in keys {
    if group_of(key) == group {
      total = if total is some(so_far) { merge(so_far, map.get(key)) } else { map.get(key) }
    }
  }

  total
}
