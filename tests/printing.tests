import defaultmap { Decider, DefaultMap, KeySet, NoSuchLayer }

test "a map prints its default and its exceptions" {
  expect "{DefaultMap<Text, Int>.of(5, [("ann", 0)])}" == `5 except Map { "ann": 0 }`
  expect "{DefaultMap<Text, Int>.new(5)}" == "5 everywhere"
}

test "a default that's a text or a character is quoted and escaped" {
  expect "{DefaultMap<Text, Text>.of("", [("ann", "gold")])}" == `"" except Map { "ann": "gold" }`
  expect "{DefaultMap<Text, Text>.new("")}" == `"" everywhere`
  expect "{DefaultMap<Text, Text>.new("5")}" == `"5" everywhere`
  expect "{DefaultMap<Text, Text>.new("[x]")}" == `"[x]" everywhere`
  expect "{DefaultMap<Text, Char>.of('a', [("ann", 'b')])}" == `'a' except Map { "ann": 'b' }`
  expect "{DefaultMap<Text, Text>.of("a\nb", [("ann", "c\nd")])}"
    == `"a\nb" except Map { "ann": "c\nd" }`
}

test "a default that's a list keeps its brackets" {
  expect "{DefaultMap<Text, List<Text>>.new(["x"])}" == `["x"] everywhere`
  expect "{DefaultMap<Text, List<Text>>.new([])}" == "[] everywhere"
}

test "a set says whether its list is what's in or what's out" {
  expect "{KeySet.of([1, 2])}" == "only [1, 2]"
  expect "{KeySet<u8>.of([65])}" == "only [65]"
  expect "{KeySet<Text>.everything_except(["a, b"])}" == `everything except ["a, b"]`
}

test "a layer's name prints just as a map's text key does" (drawn: Text) {
  name: Text = each(drawn, "[a]", `"]`, `a\b`, "a\nb", "é", "long".repeat(1000))
  printed = "{Decider.layer(name)}"
  expect printed.starts_with(`layer("`) and printed.ends_with(`")`)

  quoted = printed.trim_prefix("layer(").trim_suffix(")")
  expect "{DefaultMap.of(0, [(name, 1)])}" == "0 except Map \{ {quoted}: 1 }"
}

test "a missing layer's message gives any name as a log would" (name: Text) {
  logged: LogLine = "layer: {name}"
  expect "{NoSuchLayer { name }}" == "no such {logged}"
}

test "a missing layer's message makes an odd name plain to see" {
  expect "{NoSuchLayer { name: "" }}" == `no such layer: ""`
  expect "{NoSuchLayer { name: "promo " }}" == `no such layer: "promo "`
  expect "{NoSuchLayer { name: "été" }}" == `no such layer: "été"`
  expect "{NoSuchLayer { name: "promo\n" }}" == `no such layer: "promo\x0a"`
}
