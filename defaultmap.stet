// Maps in which every possible key has a value, such as a standard fee with a few special ones.
//
// This is the only module that users import. DefaultMap is in its parts, and the other types are
// passed on from their own modules.

pub module

// The claims only cover calls that return, so no index or sum in this package may be left unproved.
must only panic explicitly

import ./key_set
import ./layer
import ./quoting { as_in_a_map }
import ./stack

part map, regroup, update_all

// A set that's either finite, or everything except a few keys.
pub type KeySet<K: Key + Owned + Copy> = key_set.KeySet<K>

// Overrides that give some keys a value, and say nothing about the rest.
pub type Layer<K: Key + Owned + Copy, V: Equal + Owned + Copy> = layer.Layer<K, V>

// A map with named layers above it, where one of its values comes from, and how its calls fail.
pub type Stack<K: Key + Owned + Copy, V: Equal + Owned + Copy> = stack.Stack<K, V>
pub type Decider = stack.Decider
pub type NoSuchLayer = stack.NoSuchLayer
