// A map with named layers of overrides above it.

import ./defaultmap { DefaultMap, KeySet }
import ./layer { Layer }
import ./quoting { as_in_a_map }

// A key has its value from the highest layer that covers it, or else from the base.
//
// A Stack isn't Equal, since == would ignore the order of its layers.
pub type Stack<K: Key + Owned + Copy, V: Equal + Owned + Copy> {
  // Nothing that's stored depends on the base, so callers edit it as they would any map.
  pub base: DefaultMap<K, V>,

  // From bottom to top.
  layers: Map<Text, Layer<K, V>>,
}

// Where a key's value comes from: the base, or the layer with this name.
pub type Decider = base | layer(Text)

// Prints as `base` or `layer("deals")`. Other packages can't print a type that holds text by its
// parts, so it needs this line.
pub Decider is Shown {
  fn text(self) -> Text {
    match self {
      :base => "base"
      :layer(name) => "layer({as_in_a_map(name)})"
    }
  }
}

// The failure of a call that names a layer that isn't in the stack.
pub data NoSuchLayer { name: Text }

// It's a LogLine, since a Text would be quoted as a whole when the failure stops a program.
pub NoSuchLayer is Shown {
  fn text(self) -> LogLine { "no such layer: {@name}" }
}

// Returns a stack with no layers.
pub fn Stack.new(take base: DefaultMap<K, V>) -> Stack<K, V> {
  claim identical(result.base, old base) and result.names().is_empty()

  Stack { base, layers: Map() }
}

// Returns the layers' names, from bottom to top.
pub fn Stack.names(self) -> List<Text> { @layers.keys() }

// Returns a layer, to read or to edit in place, as in `stack.layer("deals").set("ann", 5)`.
pub fn Stack.layer(self, name: Str) -> edit Layer<K, V> fails NoSuchLayer {
  @layers.get(name) else fail NoSuchLayer { name }
}

// Puts a layer on top, or in the place of the one that has this name.
pub fn Stack.put(edit self, name: Str, take layer: Layer<K, V>) {
  claim @names()
    == if (old self).names().has(name) { (old self).names() } else { (old self).names() + [name] }
  claim identical(@layers[name], old layer) and identical(@base, old @base)
  claim every other: Text {
    other == name or identical(@layers.get(other), (old @layers).get(other))
  }

  @layers[name] = layer
}

// Removes a layer, and keeps the others in order.
pub fn Stack.remove(edit self, name: Str) fails NoSuchLayer {
  claim fails == not (old self).names().has(name)
  claim if fails NoSuchLayer { name: missing } { missing == name and identical(self, old self) }
  claim @names() == (old self).names().filter(other => other != name)
  claim identical(@base, old @base)
  claim every other: Text {
    other == name or identical(@layers.get(other), (old @layers).get(other))
  }

  if not @layers.has(name) { fail NoSuchLayer { name } }
  @layers.retain((other, _) => other != name)
}

// Whether no layer covers a key, from the position `lowest` up.
spec fn Stack.is_uncovered_from(self, lowest: Int, key: K) -> Bool {
  every level in 0..@layers.size { level < lowest or @layers.value_at(level).get(key) is none }
}

// Whether the layer at this position is the highest that covers a key.
spec fn Stack.decides(self, level: Int, key: K) -> Bool {
  0 <= level < @layers.size
    and @layers.value_at(level).get(key) is not none
    and @is_uncovered_from(level + 1, key)
}

// Returns a key's value from the highest layer that covers it, or else from the base.
pub fn Stack.get(self, key: K) -> read V {
  from self
  claim if @is_uncovered_from(0, key) {
    identical(result, @base.get(key))
  } else {
    any level in 0..@layers.size { @decides(level, key) }
  }

  claim every level in 0..@layers.size {
    if @decides(level, key) { identical(@layers.value_at(level).get(key), some(result)) }
  }

  for level in reverse 0..@layers.size {
    if @layers.value_at(level).get(key) is some(value) { return value }
  }

  @base.get(key)
}

// Returns which layer gives a key its value, or that the base does. A layer decides a key that it
// covers even if the value beneath is the same.
pub fn Stack.decider(self, key: K) -> Decider {
  claim (result is :base) == @is_uncovered_from(0, key)
  claim if result is :layer(name) { @layers.has(name) }
  claim every level in 0..@layers.size {
    (result == :layer(@layers.key_at(level))) == @decides(level, key)
  }

  for level in reverse 0..@layers.size {
    if @layers.value_at(level).get(key) is not none { return :layer(@layers.key_at(level)) }
  }

  :base
}

// Returns the keys that a layer covers, and that no higher one does.
pub fn Stack.decided_by(self, name: Str) -> KeySet<K> fails NoSuchLayer {
  claim fails == not @names().has(name)
  claim if fails NoSuchLayer { name: missing } { missing == name }
  claim if succeeds {
    every key: K { result.has(key) == (@decider(key) == :layer(name)) }
  }

  level = @layers.position(name) else fail NoSuchLayer { name }
  @uncovered_from(level + 1, @layers.value_at(level).covered())
}

// Returns the keys that no layer covers.
pub fn Stack.decided_by_base(self) -> KeySet<K> {
  claim every key: K { result.has(key) == (@decider(key) is :base) }

  @uncovered_from(0, KeySet.everything())
}

// Returns those of the keys that no layer covers, from the position `lowest` up.
fn Stack.uncovered_from(self, lowest: Size, take keys: KeySet<K>) -> KeySet<K> {
  claim every key: K {
    result.has(key) == ((old keys).has(key) and @is_uncovered_from(lowest, key))
  }

  var left = keys
  for level in lowest..@layers.size { left = left.difference(@layers.value_at(level).covered()) }
  left
}

// Whether the base or any layer stores a key.
spec fn Stack.mentions(self, key: K) -> Bool {
  @base.exceptions.has(key)
    or any level in 0..@layers.size { @layers.value_at(level).mentions(key) }
}

// Returns an ordinary map in which every key has the value that it has here.
pub fn Stack.flatten(self) -> DefaultMap<K, V> {
  claim every key: K { result.get(key) == @get(key) }

  // The default is the value of the keys that nothing mentions.
  claim every key: K { @mentions(key) or result.default == @get(key) }

  // A plain copy would cost as much as the most keys that the base has ever held.
  var flat = @base.map_values(value => value)
  for level in 0..@layers.size {
    // A key has its final value once no layer that's left covers it.
    invariant every key: K {
      if @is_uncovered_from(level, key) { flat.get(key) == @get(key) }
    }

    invariant every key: K {
      if flat.exceptions.has(key) { @mentions(key) }
    }

    @layers.value_at(level).lay_over(edit flat)
  }

  flat
}
