#!/bin/sh
# Releases programs that must not panic, in a project that has added the package. A release refuses
# one that reaches any unproved guard, even in the standard library, where no test would see it.
. test/user_project.sh

# The release prints what the comments beside its prints show.
cat > joining.stet <<'END'
must not panic

import local/defaultmap { DefaultMap, KeySet, Layer, Stack }

fn main() {
  first = KeySet<Text>.of(["ann", "bob"])
  second = KeySet<Text>.everything_except(["bob", "cy"])
  Console.print("{first.union(second)}")  // everything except ["cy"]
  Console.print("{first.intersection(second)}")  // only ["ann"]
  Console.print("{first.difference(second)}")  // only ["bob"]
  Console.print("{second.within(["ann", "bob"])}")  // only ["ann"]

  var fees = Stack.new(DefaultMap<Text, Int>.new(4))
  fees.put("deals", Layer.new())
  fees.layer("deals").set("ann", 5)
  Console.print("{fees.decided_by("deals")}")  // only ["ann"]
  Console.print("{fees.decided_by_base()}")  // everything except ["ann"]
}
END

stet release joining.stet -o out/joining
expect_shown joining.stet out/joining

# This one makes every call, with several types of key and value.
cat > every_call.stet <<'END'
must not panic

import local/defaultmap { DefaultMap, KeySet, Layer, Stack }

data Refused {}
data Seat { row: Text, number: Int }

fn unless_same<V: Equal + Owned + Copy>(value: V, refused: V) -> V fails Refused {
  if value == refused { fail Refused {} }
  value
}

fn call_sets<K: Key + Owned + Copy + Shown>(key: K, other: KeySet<K>) {
  var key_set = KeySet.of([key])
  key_set.remove(key)
  key_set.add(key)
  Console.print("{key_set.has(key)} {key_set == other} {key_set.within([key])}")
  Console.print("{key_set.is_empty()} {key_set.is_everything()} {key_set.complement()}")
  Console.print("{key_set.is_subset_of(other)} {key_set.is_disjoint_from(other)}")
  Console.print("{key_set.union(other)} {key_set.intersection(other)}")
  Console.print("{key_set.difference(other)} {key_set.symmetric_difference(other)}")
}

fn call_maps<K: Key + Owned + Copy + Shown, V: Equal + Owned + Copy + Shown>(key: K, a: V, b: V) {
  var default_map = DefaultMap.of(a, [(key, b)])
  other = DefaultMap.from_map(default_map.default, default_map.exceptions)
  keys = default_map.keys_where(value => value == a)
  default_map.set(key, a)
  default_map.reset(key)
  default_map.set_default(b)
  default_map.set_all(keys, a)
  default_map.update(key, value => unless_same(value, a))
  default_map.update_all(keys, value => unless_same(value, b))
  Console.print("{default_map.get(key)} {default_map == other}")
  Console.print("{default_map.map_values(value => (value, 0))}")
  Console.print("{default_map.combine(other, (mine, theirs) => mine == theirs)}")
  Console.print("{default_map.regroup(_ => 0, (first, _) => first, including: [key])}")
}

fn call_stacks<K: Key + Owned + Copy + Shown, V: Equal + Owned + Copy + Shown>(key: K, a: V, b: V) {
  var stack = Stack.new(DefaultMap<K, V>.new(a))
  var layer = Layer.changes(stack.base, DefaultMap<K, V>.new(b))
  layer.set(key, a)
  layer.clear(key)
  layer.set_all(KeySet.of([key]), b)
  layer.clear_all(KeySet.everything_except([key]))
  Console.print("{[layer.get(key)]} {layer.covered()} {layer == Layer<K, V>.new()}")

  stack.put("deals", layer)
  stack.layer("deals").set(key, b)
  Console.print("{stack.names()} {stack.get(key)} {stack.decider(key)} {stack.flatten()}")
  Console.print("{stack.decided_by("deals")} {stack.decided_by_base()}")
  stack.remove("promo") catch missing { Console.print("{missing}") }
}

fn call_all<K: Key + Owned + Copy + Shown, V: Equal + Owned + Copy + Shown>(key: K, a: V, b: V) {
  for other in [KeySet<K>.empty(), KeySet<K>.everything(), KeySet.everything_except([key])] {
    call_sets(key, other)
  }

  call_maps(key, a, b)
  call_stacks(key, a, b)
}

fn main() {
  call_all<Int, Int>(1, 2, 3)
  call_all<Text, Text>("ann", "", "gold")
  call_all<u8, F64>(1, 0.5, 1.5)
  call_all<Seat, List<Text>>(Seat { row: "A", number: 1 }, [], ["aisle"])
  call_all<List<Int>, KeySet<Text>>([1], KeySet.empty(), KeySet.everything())
}
END

# A call that's added to the package has to be added above, on its type or a value named after that.
sed -n 's/^pub fn \([A-Z][A-Za-z]*\)\.\([a-z_]*\).*/\1 \2/p' "$package"/*.stet > calls
test -s calls
while read -r type name; do
  value=$(echo "$type" | sed 's/\([a-z]\)\([A-Z]\)/\1_\2/g' | tr A-Z a-z)
  if ! grep -Eq "($type(<[^>]*>)?|$value)\.$name\(" every_call.stet; then
    echo "every_call.stet doesn't call $type.$name"
    exit 1
  fi
done < calls

stet release every_call.stet -o out/every_call
out/every_call > printed
