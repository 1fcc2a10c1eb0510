# Reviews

## 2027-01-08, at 46b03a8
**No bug found.** Everything was tried from a separate project that had added the package.

What was tried:
- 240,000 random steps on a stack, its base and a running set, against plain lists, with odd text as keys and names, and optional text as values. They included `update_all` with a function that fails or whose calls are counted, and arguments read from the map that's being edited.
- `update_all` with decimals, floats with NaN and -0.0, ranged numbers, variants, records, tuples, optional keys, and sets and maps as values. Printing those, and changing a map's fields from outside, which the compiler refuses.
- Times at two sizes: a running set in a field, a list or a map; small sets against a million keys; maps and sets that were once large; keys that differ only in their high bits; a large default; and 80,000 layers.
- Each rule that README.md calls proved, against its claims. Eight slips were made in a scratch copy, two of them in `update_all`, and the prover refused all eight.

For the owner to decide. None breaks a rule in the spec or the README, but each could hurt a user:
1. **Should narrowing a running set by `intersection` be fast?** Starting from everything, `all = all.intersection(KeySet.everything_except([key]))` took 12 s for 80,000 keys, and 0.5 s for 20,000. The README's way round it, by `difference`, took 6 ms.
2. **Should adding to a list that's a key's value be fast?** `map.update_all(KeySet.of([1]), items => items + [item])` took 2.4 s for 80,000 items, and 0.13 s for 20,000. The README warns of this only for `update`.
3. **Should a map or a set that was once large be cheap to copy?** With a million keys cut down to twenty, a copy of the map took 0.8 ms, so a million copies would take 14 minutes. A set's `complement` took about half as long. The README gives a way round it.
4. **Should a map with optional values print?** `"{DefaultMap<Text, Int?>.new(none)}"` doesn't compile, though a `Map<Text, Int?>` prints, and the README advises none for a missing value.
5. **Should `update_all` ask about a default that no key has?** With `DefaultMap.of(0, [(true, 1), (false, 2)])` and the set of everything, a function that refuses 0 makes the call fail, though no key has 0. The ticket asks for the default to change, and naming the keys in a finite set avoids it.
