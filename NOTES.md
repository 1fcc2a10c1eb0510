# Notes

## Open questions
**Should a map of optional values print whole, if some programs then stop building?** For now it doesn't, and the README gives a way round. Printing needs `V: Shown`, which an optional isn't. A trait of the package's own can stand in for that and keep the printed form, but it rests on Stet's experimental `every` blocks, and a user's generic function that prints a map with `V: Shown` would be refused until it asked for the new trait.

The owner has decided these:
- **Regrouping counts the exceptions and any listed keys.** A group with neither has the default. So if the default is 5, a key that was set to 5 adds nothing to a sum unless it's listed.
- **A plain map's exception that equals a new default follows it from then on.** Changing the default back doesn't restore it. A layer is the way to keep such a value.
- **Questions about a whole set, and `==`, assume a key that nobody has named,** for layers too. So "every day except these seven" isn't called empty, and the caller gets exact answers by naming all the keys to `within`.
- **A NaN isn't the same as a NaN.** Values are compared with `==`, so a NaN is stored even if the default is NaN, and the changes between two maps cover a key that has NaN in both.
- **A running intersection, a copy of a map that was once large, and removing a layer keep the costs that the README gives.** So does adding to a list by `update` or `update_all`.
- **Changing everything except a few keys asks about the default,** even if the key type is so small that no key has it.
- **Maps and sets aren't saved as JSON directly.**

## Rules that must always hold
1. No stored exception ever equals the default.
2. Looking up a key in a combined map gives the same answer as looking it up in both and combining, even for keys that neither mentions.
3. Complementing a set twice returns the original.
4. A key has the value that I last gave it, and changing it changes no other key. Changing the default changes only the keys that had the default.
5. When I ask which keys pass a test, I get every key that passes and no other.
6. A set operation gets every key right, even keys that neither set mentions.
7. Regrouping counts each exception once, in its own group.
8. My function is asked about the default only once, on behalf of all unmentioned keys. If it fails, the call fails in the same way and leaves the map as it was.
9. A call about one key takes constant time on average, however many keys a map or a set holds.
10. A union, a difference or a symmetric difference that replaces its first set takes time on average in proportion to what the second one lists.
11. In a stack, a key has the value from the highest layer that covers it, or else from the base, and the flattened map agrees, even for keys that nothing mentions.
12. Editing a stack's base changes no layer, and editing, adding or removing a layer changes nothing else that's stored.
13. The changes from one map to another, laid over the first, give the second, and cover no key on which they agree.
14. Removing, reading, editing or asking about a layer that isn't in the stack fails with its name, and changes nothing. The failure's message shows the name, whether I print it or leave it unhandled.
15. A stack's call about one key, including an edit to its base or to a named layer, may take time in proportion to the number of layers, but not of keys. Flattening takes time in proportion to the layers and keys that are stored, all told.
16. Every example in the README builds and prints what it shows, in a project that has added the package as the README says.
17. After I change a set of keys by a function, each key in the set has what the function makes of its old value, and every other key has the value that it had, even keys that nothing mentions.
18. Changing a finite set of keys by a function takes time on average in proportion to the keys in that set, however many the map holds. With the other kind of set, it takes time in proportion to the keys that are stored or listed.
19. A map's default prints exactly as the same value does among its exceptions.
20. A program that must not panic can make any of the package's calls and still be released, if its own code can't panic.
21. Finding the changes between two maps doesn't copy a large default for each key, unless the answer has to list that key.

## Other rules
- A `Decider` prints as data, like a map or a set, so `Log.line` and `Console.line` quote and escape it as a whole. `Console.print` doesn't.
- Changing a finite set of keys by a function leaves the default as it is. With a set that's everything except a few, the default becomes what the function makes of it.
- Rule 8 covers that call too. A failure changes no key of the set, and the set's keys that have the default share one answer, even if the set lists them. The function isn't asked about a value that only keys outside the set have.
- Rule 21 holds for a default that's a NaN or holds one, too. The changes cover the keys that go to it without listing them, so flattening doesn't make them exceptions.
