// A map with named layers of overrides above it.

import ./defaultmap { DefaultMap, KeySet }
import ./layer { Layer }

// A key has its value from the highest layer that covers it, or else from the base.
//
// A Stack isn't Equal, since == would ignore the order of its layers.
pub type Stack<K: Key + Owned + Copy, V: Equal + Owned + Copy> {
  // Nothing that's stored depends on the base, so callers edit it as they would any map.
  pub base: DefaultMap<K, V>,

  // From bottom to top.
  layers: Map<Text, Layer<K, V>>,
}

// Where a key's value comes from: the base, or the layer with this name.
pub type Decider = base | layer(Text)

// The failure of a call that names a layer that isn't in the stack.
pub data NoSuchLayer { name: Text }

// Returns a stack with no layers.
pub fn Stack.new(take base: DefaultMap<K, V>) -> Stack<K, V> {
  claim identical(result.base, old base) and result.names().is_empty()

  Stack { base, layers: Map() }
}

// Returns the layers' names, from bottom to top.
pub fn Stack.names(self) -> List<Text> { @layers.keys() }

// Returns a layer, to read or to edit in place, as in `stack.layer("deals").set("ann", 5)`.
pub fn Stack.layer(self, name: Str) -> edit Layer<K, V> fails NoSuchLayer {
  @layers.get(name) else fail NoSuchLayer { name }
}

// Puts a layer on top, or in the place of the one that has this name.
pub fn Stack.put(edit self, name: Str, take layer: Layer<K, V>) { @layers[name] = layer }

// Removes a layer, and keeps the others in order.
pub fn Stack.remove(edit self, name: Str) fails NoSuchLayer {
  if not @layers.has(name) { fail NoSuchLayer { name } }
  @layers.retain((other, _) => other != name)
}

// Returns a key's value from the highest layer that covers it, or else from the base.
pub fn Stack.get(self, key: K) -> read V {
  from self

  for level in reverse 0..@layers.size {
    if @layers.value_at(level).get(key) is some(value) { return value }
  }

  @base.get(key)
}

// Returns which layer gives a key its value, or that the base does. A layer decides a key that it
// covers even if the value beneath is the same.
pub fn Stack.decider(self, key: K) -> Decider {
  for level in reverse 0..@layers.size {
    if @layers.value_at(level).get(key) is not none { return :layer(@layers.key_at(level)) }
  }

  :base
}

// Returns the keys that a layer covers, and that no higher one does.
pub fn Stack.decided_by(self, name: Str) -> KeySet<K> fails NoSuchLayer {
  level = @layers.position(name) else fail NoSuchLayer { name }
  @uncovered_from(level + 1, @layers.value_at(level).covered())
}

// Returns the keys that no layer covers.
pub fn Stack.decided_by_base(self) -> KeySet<K> { @uncovered_from(0, KeySet.everything()) }

// Returns those of the keys that no layer covers, from the position `lowest` up.
fn Stack.uncovered_from(self, lowest: Size, take keys: KeySet<K>) -> KeySet<K> {
  var left = keys
  for level in lowest..@layers.size { left = left.difference(@layers.value_at(level).covered()) }
  left
}

// Returns an ordinary map in which every key has the value that it has here.
pub fn Stack.flatten(self) -> DefaultMap<K, V> {
  // A plain copy would cost as much as the most keys that the base has ever held.
  var flat = @base.map_values(value => value)
  for _, layer in @layers { layer.lay_over(edit flat) }
  flat
}
