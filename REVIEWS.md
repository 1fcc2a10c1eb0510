# Reviews

## 2027-01-08, at 46b03a8
**No bug found.** Everything was tried from a separate project that had added the package.

What was tried:
- 240,000 random steps on a stack, its base and a running set, against plain lists, with odd text as keys and names, and optional text as values. They included `update_all` with a function that fails or whose calls are counted, and arguments read from the map that's being edited.
- `update_all` with decimals, floats with NaN and -0.0, ranged numbers, variants, records, tuples, optional keys, and sets and maps as values. Printing those, and changing a map's fields from outside, which the compiler refuses.
- Times at two sizes: a running set in a field, a list or a map; small sets against a million keys; maps and sets that were once large; keys that differ only in their high bits; a large default; and 80,000 layers.
- Each rule that README.md calls proved, against its claims. Eight slips were made in a scratch copy, two of them in `update_all`, and the prover refused all eight.

For the owner to decide. None breaks a rule in the spec or the README, but each could hurt a user:
1. **Should narrowing a running set by `intersection` be fast?** Starting from everything, `all = all.intersection(KeySet.everything_except([key]))` took 12 s for 80,000 keys, and 0.5 s for 20,000. The README's way round it, by `difference`, took 6 ms.
2. **Should adding to a list that's a key's value be fast?** `map.update_all(KeySet.of([1]), items => items + [item])` took 2.4 s for 80,000 items, and 0.13 s for 20,000. The README warns of this only for `update`.
3. **Should a map or a set that was once large be cheap to copy?** With a million keys cut down to twenty, a copy of the map took 0.8 ms, so a million copies would take 14 minutes. A set's `complement` took about half as long. The README gives a way round it.
4. **Should a map with optional values print?** `"{DefaultMap<Text, Int?>.new(none)}"` doesn't compile, though a `Map<Text, Int?>` prints, and the README advises none for a missing value.
5. **Should `update_all` ask about a default that no key has?** With `DefaultMap.of(0, [(true, 1), (false, 2)])` and the set of everything, a function that refuses 0 makes the call fail, though no key has 0. The ticket asks for the default to change, and naming the keys in a finite set avoids it.

## 2027-01-08, at d8b946a
**No bug found.** This review looked where the one above didn't, again from a separate project that had added the package. It didn't recheck what README.md calls proved.

What was tried:
- A released build against plain lists, for 13,100 random steps over 300, 5,000 and 150,000 text keys. They joined sets of very different sizes, and checked every key after `combine`, `regroup`, `set_default`, a failing `update_all`, layer edits, `flatten`, `changes` and `decided_by`.
- A user's own `stet prove`, `stet prove deps` and `stet release`, and a claim of the user's that rests on `update_all`.
- Values with their own `==` or their own way of printing, a recursive type, nested optionals, `Frozen`, `Box`, `()`, and maps and sets that are constants. Printing 100,000 keys and a name of a million bytes.
- A set joined with itself, a layer put back into its own stack, and editing a map through `get` or `exceptions.get`, which the compiler refuses.
- A million calls whose function failed, which left the map as it was and used no more memory than 5,000. Eight tasks that edit one shared map and set.
- Times at two sizes: a running set in a closure, a chain or a `catch`, or with an argument that fails; `set_default` on a map that was once large; and values that are large themselves. Adding and removing keys at the sizes where a table may grow.

For the owner to decide, numbered on from the list above. None breaks a rule in the spec or the README:

6. **Should `Layer.changes` be fast when the new default is large?** `before` gave each of 80,000 keys a set of that key alone, and `after` gave every key one set of all 80,000. `Layer.changes(before, after)` took 29 s, and 1.5 s for 20,000, though the answer is just one value for every key. The README's times count keys, and not the size of a value.
7. **Should a program that says `must not panic` be able to join sets?** `stet release` refuses one that calls `union`, `intersection`, `difference`, `within`, `decided_by` or `decided_by_base`. It refuses the standard library's own `Set.intersection` at the same guard. No panic was seen, and `must only panic explicitly` is accepted.
8. **Should a text default be quoted when a map is printed?** Its exceptions are. `DefaultMap<Text, Text>.of("", [("a", "b")])` prints as ` except Map { "a": "b" }`, and a line break in the default is printed as it is.
9. **Should a map or a set be savable as JSON?** A record that holds a `DefaultMap` or a `KeySet` can't be `json.Json`, so a user has to save the parts and rebuild it.
10. **Should removing the top layer be fast?** Removing 100,000 layers from the top down took 18 s, and 25,000 took 0.9 s. The README does say that each `remove` takes time in proportion to the layers.
