// Prints a map's default and a layer's name so that they look like the keys and values in a Map.

// Returns a value's text as a Map prints it. Alone, a text or a character would have no quotes or
// escapes, and Stet has no call that adds them to a value of any type. So this prints a Map that
// holds just the value, and trims off the rest. A list wouldn't do, since one of Ascii prints as
// text.
internal fn as_in_a_map<V: Owned + Copy + Shown>(value: V) -> Text {
  "{Map.of_pairs([(0, value)])}".trim_prefix("Map \{ 0: ").trim_suffix(" }")
}
