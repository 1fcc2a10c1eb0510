# defaultmap

Programs often hold one value for nearly everything and special values for a few keys, such as a standard fee with a few negotiated ones. This Stet package stores such data as one default and its exceptions, so every possible key has a value and a lookup never fails. You can combine two such maps key by key, and ask which keys pass a test. The answer is right even for keys that you never mentioned, because a set here can mean "everyone except ann".

## Getting started
In your project, run `stet add PATH local/defaultmap`, where PATH is this folder.

This program takes each customer's discount off their fee, and then works out whom to bill. Save it as billing.stet, and run it with `stet run billing.stet`. The comments show what it prints.

```stet
import local/defaultmap { DefaultMap, KeySet }

fn main() {
  fees = DefaultMap<Text, Int>.of(5, [("ann", 1), ("bob", 9)])
  discounts = DefaultMap<Text, Int>.of(1, [("bob", 5)])

  net = fees.combine(discounts, (fee, discount) => fee - discount)
  Console.print("{net.get("zoe")}")  // 4
  Console.print("{net}")  // 4 except Map { "ann": 0 }

  paying = net.keys_where(fee => fee > 0)
  staff = KeySet<Text>.of(["cy"])
  match paying.difference(staff) {
    :only(names) => Console.print("Bill {names.keys()}")
    :all_except(names) => Console.print("Bill all but {names.keys()}")  // Bill all but ["ann", "cy"]
  }
}
```

The map is a `DefaultMap`, and the answer to "who pays?" is a `KeySet`. Most programs need only those two. If a special value has to outlast a change of default, keep it in a `Layer`, and put that above the map in a `Stack`, as "Keeping a negotiated fee" shows.

demo/main.stet is a longer example. In this folder, build it with `stet build demo/main.stet -o tmp/demo`, and run `tmp/demo`.

## DefaultMap<K, V>
A map gives every key of type K a value of type V. K is any type that can be a Map's key, and V is any type that has `==`. Both have to be copyable and own their data, so use Text and not Str. You can still pass a Str or a slice as one key, and it's copied for the call.

| Call | What it does |
|-|-|
| `new(default)`, `of(default, pairs)`, `from_map(default, map)` | Builds a map. A repeated key gets its last value. |
| `default`, `exceptions` | Read-only fields. `exceptions` is an ordinary Map, in no particular order. |
| `get(key)` | Returns any key's value. |
| `set(key, value)`, `update(key, change)`, `reset(key)` | Changes one key, or puts it back to the default. |
| `set_all(keys, value)` | Changes every key in a KeySet. If that's all but a few, the value becomes the default. |
| `update_all(keys, change)` | Gives every key in a KeySet what `change` makes of its value. If that's all but a few, the default is changed in the same way. |
| `set_default(value)` | Changes every key that had the default. Exceptions that equal the new default are dropped, and follow it from then on. To keep one, put it in a layer. |
| `map_values(change)` | Makes a map by changing every key's value. |
| `combine(other, merge)` | Makes a map from two, key by key. All three may hold different types of value. |
| `regroup(group_of, merge, including: keys)` | Makes a map from groups to their merged values. `including` is optional. |
| `keys_where(test)` | Returns the KeySet of the keys whose values pass. |

A call about one key takes constant time on average, and the others take time in proportion to the keys that are stored or listed. If a function that you pass fails, the call fails in the same way and leaves the map as it was. Your function is asked about the default only once on behalf of all unmentioned keys, so its answer should depend only on its arguments.

## KeySet<K>
A set is either finite, or everything except a few keys. It's a variant, `:only(Set<K>)` or `:all_except(Set<K>)`. Match on it to list or count its keys.

| Call | What it does |
|-|-|
| `empty()`, `everything()`, `of(keys)`, `everything_except(keys)` | Builds a set. |
| `has(key)`, `add(key)`, `remove(key)` | Tests or changes one key. |
| `complement()`, `union(other)`, `intersection(other)`, `difference(other)`, `symmetric_difference(other)` | Returns a new set. |
| `is_empty()`, `is_everything()`, `is_subset_of(other)`, `is_disjoint_from(other)` | Asks about a whole set. |
| `within(keys)` | Returns the finite set of the listed keys that are members. |

A set's calls take time as a map's do. Maps and sets can be compared with `==`.

## Raising a whole set of fees
`update_all` changes each key in a set by your function, whether it had the standard fee or a special one. Every other key keeps its fee, so one that's left out becomes an exception if the standard fee moves away from it.

```stet
import local/defaultmap { DefaultMap, KeySet }

fn main() {
  var fees = DefaultMap<Text, Int>.of(100, [("ann", 50)])
  charities = KeySet<Text>.of(["cy"])
  fees.update_all(charities.complement(), fee => fee + fee / 10)
  Console.print("{fees}")  // 110 except Map { "ann": 55, "cy": 100 }

  fees.update_all(KeySet.of(["ann", "bob"]), fee => fee - 5)
  Console.print("{fees.get("ann")} {fees.get("bob")} {fees.default}")  // 50 105 110
}
```

With a finite set, the default stays as it is, and the call takes time on average in proportion to the keys in that set, however many the map holds. That leaves out the time to build or copy each value, which "Things to know" covers. Your function is asked once about each exception in the set, and once about the default if the set has keys that have it. If it fails, no key changes.

## Keeping a negotiated fee
If ann has negotiated 5 and the standard fee becomes 5, a plain map forgets her deal, and she follows the standard from then on. Keep the deal in a layer, and it stays until you clear it. A sale can be a layer too, so that ending it brings the old fees back.

```stet
import local/defaultmap { DefaultMap, KeySet, Layer, Stack }

fn main() {
  var fees = Stack.new(DefaultMap<Text, Int>.new(4))
  fees.put("deals", Layer.new())
  fees.layer("deals").set("ann", 5)

  fees.base.set_default(5)
  fees.base.set_default(6)
  Console.print("{fees.get("ann")} from {fees.decider("ann")}")  // 5 from layer("deals")

  before_sale = fees.flatten()
  fees.put("sale", Layer.new())
  fees.layer("sale").set_all(KeySet.everything_except(["bob"]), 3)
  affected = Layer.changes(before_sale, fees.flatten()).covered()
  Console.print("{affected}")  // everything except ["bob"]

  fees.remove("sale")
  Console.print("{fees.flatten()}")  // 6 except Map { "ann": 5 }
}
```

## Layer<K, V>
A layer gives each key either a value or nothing, and *covers* the keys to which it gives a value. K and V are as for a map.

| Call | What it does |
|-|-|
| `new()` | Builds a layer that covers no key. |
| `changes(before, after)` | Builds the layer that covers just the keys whose values differ in two maps, with their values in `after`. |
| `get(key)` | Returns the key's value, or none if it isn't covered. If V is optional, an override of none comes back as `some(none)`. |
| `covered()` | Returns the KeySet of the keys that it covers. |
| `set(key, value)`, `set_all(keys, value)` | Gives a value to one key, or to every key in a KeySet of either kind. |
| `clear(key)`, `clear_all(keys)` | Stops covering one key, or every key in a KeySet. |

A layer's calls take time as a map's do, and layers are `==` on the same terms as maps. `changes` compares each stored key's two values, and only copies the new default for a key that the layer has to list.

## Stack<K, V>
A stack has a base map and, above it, layers with distinct names. The highest layer that covers a key *decides* its value, even if the value beneath is the same. The base decides if none does.

| Call | What it does |
|-|-|
| `new(base)` | Builds a stack with no layers. |
| `base` | A field that you can read or edit like any map, as in `stack.base.set(key, value)`. |
| `put(name, layer)` | Puts a layer on top. If the name is in use, it replaces that layer and keeps its place. |
| `layer(name)` | Returns a layer to read or to edit in place, as in `stack.layer(name).clear(key)`. |
| `remove(name)`, `names()` | Removes a layer, or lists the names from bottom to top. |
| `get(key)` | Returns any key's value. |
| `decider(key)` | Returns a `Decider`, which is `:layer(name)` or `:base`. |
| `decided_by(name)`, `decided_by_base()` | Returns the KeySet of the keys that a layer or the base decides. |
| `flatten()` | Returns an ordinary map with the same values. Its default is the value of the keys that nothing mentions. |

If a name isn't there, `layer`, `remove` and `decided_by` fail with `NoSuchLayer { name }`, and change nothing. Whether you print that failure or it stops your program, its message is `no such layer: promo`. As in any log line, a name that isn't a plain word is quoted and escaped, and one over 1,000 bytes is cut short. The `name` field has it exactly.

To make several edits, write `edit deals = stack.layer("deals")`, since a `var` would be a copy.

`get`, `decider`, `names` and `remove` take time in proportion to the number of layers, and `remove` also frees the layer. Editing one key of the base or of a named layer takes constant time on average. `flatten` and the two calls that return sets take time in proportion to the layers and keys that are stored, all told.

## Printing
Maps, sets and deciders can be printed. Whole layers and stacks can't, so print a layer's `covered()` or a stack's `flatten()`.

```stet
import local/defaultmap { Decider, DefaultMap, KeySet }

fn main() {
  plans = DefaultMap<Text, Text>.of("", [("ann", "gold")])
  Console.print("{plans}")  // "" except Map { "ann": "gold" }
  Console.print("{DefaultMap<Text, Int>.new(5)}")  // 5 everywhere
  Console.print("{KeySet.of([1, 2])}")  // only [1, 2]
  Console.print("{KeySet.everything_except([1, 2])}")  // everything except [1, 2]
  Console.print("{Decider.layer("deals")} or {Decider.base}")  // layer("deals") or base
}
```

A map's default prints just as it would among the exceptions, and a layer's name is quoted as a map's text keys are. A set of Ascii keys prints them as text, as in `only ab`.

A map or a set can be printed if each key and value could be printed by itself. Stet doesn't print an optional by itself, so a map whose values are optional can't be printed whole. Print its default and exceptions as a pair:

```stet
import local/defaultmap { DefaultMap }

fn main() {
  ages = DefaultMap<Text, Int?>.of(none, [("ann", 5)])
  Console.print("{(ages.default, ages.exceptions)}")  // (none, Map { "ann": some(5) })
}
```

## Things to know
- **Regrouping counts only the exceptions and the keys that you include.** A group with none of those has the default. That's right for a sum whose default is 0. To total fees whose default is 5, pass all your customers as `including`, since a key that has the default isn't stored, even if you set it.
- **Questions about a whole set, and `==`, assume that some key is never mentioned.** A true is always right. But if a type is so small that all of its values get listed, a false may not be: `KeySet.everything_except([true, false]).is_empty()` is false. For such a type, narrow each set first, as in `set.within(Day.all).is_empty()`, and ask that of the complement in place of `is_everything()`. Two maps agree if `a.combine(b, (x, y) => x != y).keys_where(differs => differs).within(Day.all).is_empty()`. The same goes for layers, and for the sets that layers and stacks return. Lookups, membership and the operations that return sets need no such care.
- **A running set is updated in place, except by `intersection`.** `all = all.union(more)` takes time in proportion to what `more` lists, and so do `difference` and `symmetric_difference`. If you use the first set again, those three may copy it. `intersection` may copy the whole list of a set that's all but some keys, so to narrow one many times, write `all = all.difference(more.complement())`.
- **Removing keys one at a time doesn't shrink the hash table,** just as with Map and Set, and a copy gets a table of the same size. So if a set once listed a million keys and now lists twenty, `complement` and the operations that join two sets may still pay to copy the large table. If that matters, match on `edit set` and call its list's `shrink_to_fit()`. Copying a map has the same cost, and `map = map.map_values(value => value)` gives it a table that fits.
- **`update` and `update_all` build new values,** so that a failure can leave the old ones. If a value is a list, adding one item by either call copies it all, so adding items one at a time takes time in proportion to the square of their number. To gather many items, use `regroup`.
- **`update_all` copies a large default for each listed key that has it,** even if your function leaves it as it is. For 20,000 keys and a default of 20,000 numbers, that took 1.6 seconds.
- **Values are compared with `==`.** So -0.0 reads back as 0.0 if that's the default, and a NaN is always stored, even if the default is NaN too. Such a key counts in `regroup`, doesn't follow `set_default` and is always among the `changes` between two maps, so use none and not NaN for a missing value.

## What's proved
`stet prove` shows that these rules hold for every input, within the limits at the end of this section.

### Maps
- No stored exception ever equals the default.
- Looking up any key in a combined map gives the same answer as looking it up in both and combining. After `map_values`, every key has what your function makes of its value.
- A new map has the values that it was given. An edit gives the keys that it names their new values, and changes no other key. A new default changes just the keys that had the old one.
- After `update_all`, each key in the set has what your function makes of its old value, and every other key has the value that it had. The default is changed by your function if the set is all but a few, and otherwise stays.
- Regrouping merges the value of each exception and each included key once, into its own group. With `+` or `max` as the merge, a group gets exactly their sum or the highest of them. A group with no such key gets the default.

### Sets and comparing
- Complementing a set twice returns the original.
- `keys_where` returns exactly the keys that pass, and each set operation has exactly the right members.
- `has` agrees with the list that you get by matching on a set.
- When a question about whole sets, such as `is_empty`, says true, it's right. So is a true from `==` on sets, maps or layers. A false is right too, as long as there's some key that neither side lists.
- For a type so small that every key may be listed, the ways of using `within` under "Things to know" give the right answer, true or false.

### The function that you pass
- `update` calls it once. `map_values`, `keys_where` and `combine` call it once about the default, and as many more times as there are keys with an exception.
- `update_all` asks it about the default once if the set is all but a few or has a key with the default, and otherwise not at all.
- `regroup` asks for no key's group unless it's an exception or is included.
- `update`, `map_values`, `keys_where`, `combine` and `regroup` fail just when your function does. For `regroup`, that's only proved of `group_of`.
- `update_all` fails just when your function fails on the value of a key in the set or, if the set is all but a few, on the default.
- A call that fails passes on your function's failure, and leaves the map as it was.

### Layers and stacks
- A layer's edits set or clear the keys that they name, and change no other key. `covered` returns exactly the keys that have a value.
- In a stack, a key has the value from the highest layer that covers it, or else from the base. `decider`, `decided_by` and `decided_by_base` say exactly which. The flattened map agrees on every key, and its default is the value of the keys that nothing mentions.
- Editing the base changes no layer. Editing, putting in or removing a layer changes neither the base nor any other layer, and the others keep their order. A new name goes on top, and one that's in use keeps its place.
- A key that a layer decides keeps its value as the default changes. Putting in a new layer and then removing it leaves every value as it was.
- `layer`, `remove` and `decided_by` fail just when the name isn't there. The failure has the name, and nothing changes.
- The changes from one map to another cover exactly the keys whose values differ. Laid over the first map, they give the second.

### Where the proofs stop
- The proofs are for Int keys and values. The code is the same for other types, but a rule that two values are the same doesn't hold for a NaN, which isn't `==` to itself.
- They're for any function of yours whose answer depends only on its arguments, and not for one that counts its calls or reads a clock.
- They're for calls that return or fail, and don't show that a call ends. No index or sum in the package's own code can panic, but your function may.
- They rely on what Stet's standard library claims about Map and Set.

The claims about one call are on its method. The other laws are in laws/, with a file for each subject, and proved.stet lists those files.

## What's only tested
`stet test --scripts` checks these on chosen and generated inputs, but they aren't proved.

- The tests try other types of key and value, including a layer's optional values.
- They check how maps, sets, deciders and failures print.
- They check that `update_all` asks exactly once about each exception in the set.
- They check that `regroup` asks for each counted key's group exactly once, merges no more often than it must, and passes on the failure of its `merge`.
- test/installed.sh checks that the package works once it's installed. It adds the package to a new project, checks that each example on this page prints what it shows and that an unhandled failure names the missing layer, and runs the tests in tests/ there.
- test/released.sh checks that a program that says `must not panic` can make any of the package's calls and still be released, if its own code can't panic. It releases one that makes every call, with five pairs of key and value types. Your own release proves it for yours.
- test/large.stet checks how long calls take. It makes each call about one key a million times on a large map, set or stack, joins a running set a million times, calls `update_all` on a million sets of one key, and runs the bulk calls on a million keys and on stacks of 100,000 layers, with a limit on CPU time. That catches a call that walks all the keys for each key, but not a small slowdown.
- tests/large_defaults.tests checks in the same way that `changes`, `set_all` and `flatten` don't copy a large default for keys that won't store it.

The tests also compare random runs of operations on a map and on a stack with plain lists, and try every pair of sets over three keys. No rule is left to a check at run time.
