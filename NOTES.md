# Notes

## Rules that must always hold
Maps and sets:

1. No stored exception ever equals the default.
2. Looking up a key in a combined map gives the same answer as looking it up in both and combining, even for keys that neither mentions.
3. A key has the value that I last gave it, and changing it changes no other key. After I change a set of keys by a function, each key in the set has what the function makes of its old value, and every other key has the value that it had, even keys that nothing mentions. Changing the default changes only the keys that had the default.
4. When I ask which keys pass a test, I get every key that passes and no other.
5. A set operation gets every key right, even keys that neither set mentions. Complementing a set twice returns the original.
6. Regrouping counts each exception once, in its own group.
7. My function is asked about the default only once, on behalf of all the keys that have it, even those that a set lists. When I change a set of keys, it isn't asked about a value that only keys outside the set have. If it fails, the call fails in the same way and leaves the map as it was.
8. A map's default prints exactly as the same value does among its exceptions.

Layers and stacks:

9. In a stack, a key has the value from the highest layer that covers it, or else from the base, and the flattened map agrees, even for keys that nothing mentions.
10. Editing a stack's base changes no layer, and editing, adding or removing a layer changes nothing else that's stored.
11. The changes from one map to another, laid over the first, give the second, and cover no key on which they agree.
12. Removing, reading, editing or asking about a layer that isn't in the stack fails with its name, and changes nothing. The failure's message shows the name, whether I print it or leave it unhandled.

Time:

13. A call about one key takes constant time on average, however many keys a map or a set holds. In a stack, such a call, including an edit to its base or to a named layer, may take time in proportion to the number of layers, but not of keys.
14. A union, a difference or a symmetric difference that replaces its first set takes time on average in proportion to what the second one lists.
15. Changing a finite set of keys by a function takes time on average in proportion to the keys in that set, however many the map holds. With the other kind of set, it takes time in proportion to the keys that are stored or listed.
16. Flattening takes time in proportion to the layers and keys that are stored, all told.
17. Finding the changes between two maps doesn't copy a large default for each key, unless the answer has to list that key. Even if the new default is a NaN or holds one, the changes cover the keys that go to it without listing them, so flattening doesn't make them exceptions.

Using the package:

18. Every example in the README builds and prints what it shows, in a project that has added the package as the README says.
19. A program that must not panic can make any of the package's calls and still be released, if its own code can't panic.

## Other rules
- Changing everything except a few keys by a function asks about the default, even if the key type is so small that no key has it.
- A `Decider` prints as data, like a map or a set, so `Log.line` and `Console.line` quote and escape it as a whole. `Console.print` doesn't.
- Maps and sets can't be saved as JSON directly.
