# Notes

## Open questions
- **Which keys count when keys are regrouped?** A group may hold endlessly many keys that have the default, and they can't all be merged. So `regroup` merges the exceptions, and any other keys that the caller lists. A group with neither has the default. So if the default is 5, a key that was set to 5 adds nothing to a sum unless it's listed. The alternative is to make every caller pass the list.
- **What happens to an exception that equals a new default?** It can't stay stored, so it becomes an ordinary key, and follows the default from then on. Changing the default back doesn't restore it.
- **What if a key type has so few values that a list can name them all?** Questions about a whole set, and `==`, take it that there's always a key that nobody has named. So "every day except these seven" isn't called empty, and the caller gets exact answers by naming all the keys to `within`. The alternative is to count a key type's values. That works for Bools, variants and tuples of them, but it needs an experimental part of Stet, and one more trait in callers' generic code.
- **Is a NaN the same as a default of NaN?** Values are compared with `==`, so it isn't, and it's stored as an exception. The alternative is for the caller to supply a test of sameness.

## Rules that must always hold
1. No stored exception ever equals the default.
2. Looking up a key in a combined map gives the same answer as looking it up in both and combining, even for keys that neither mentions.
3. Complementing a set twice returns the original.
4. A key has the value that I last gave it, and changing it changes no other key. Changing the default changes only the keys that had the default.
5. When I ask which keys pass a test, I get every key that passes and no other.
6. A set operation gets every key right, even keys that neither set mentions.
7. Regrouping counts each exception once, in its own group.
8. My function is asked about the default only once, on behalf of all unmentioned keys. If it fails, the call fails in the same way and leaves the map as it was.
9. A call about one key takes constant time on average, however many keys a map or a set holds.
10. A union, a difference or a symmetric difference that replaces its first set takes time on average in proportion to what the second one lists.
