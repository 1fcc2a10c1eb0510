import defaultmap { Decider, DefaultMap, KeySet, NoSuchLayer, Stack }
import ./helpers { deciders, giving, with_one_deal, with_sale }

test "a map prints its default and its exceptions" {
  expect "{DefaultMap<Text, Int>.of(5, [("ann", 0)])}" == `5 except Map { "ann": 0 }`
  expect "{DefaultMap<Text, Int>.new(5)}" == "5 everywhere"
}

test "a default that's a text or a character prints quoted and escaped" {
  expect "{DefaultMap<Text, Text>.of("", [("ann", "gold")])}" == `"" except Map { "ann": "gold" }`
  expect "{DefaultMap<Text, Text>.new("")}" == `"" everywhere`
  expect "{DefaultMap<Text, Text>.new("5")}" == `"5" everywhere`
  expect "{DefaultMap<Text, Text>.new("[x]")}" == `"[x]" everywhere`
  expect "{DefaultMap<Text, Char>.of('a', [("ann", 'b')])}" == `'a' except Map { "ann": 'b' }`
  expect "{DefaultMap<Text, Text>.of("a\nb", [("ann", "c\nd")])}"
    == `"a\nb" except Map { "ann": "c\nd" }`
}

test "a default that's a list prints with its brackets" {
  expect "{DefaultMap<Text, List<Text>>.new(["x"])}" == `["x"] everywhere`
  expect "{DefaultMap<Text, List<Text>>.new([])}" == "[] everywhere"
}

// Checks that a value prints the same as a default as it does as an exception. `other` has to
// differ from it.
fn expect_same_in_both_places<V: Equal + Owned + Copy + Shown>(value: V, other: V) {
  (_, listed) = "{DefaultMap.of(other, [(0, value)]).exceptions}".cut_text("0: ")
  as_exception = (listed else panic("no exception")).trim_suffix(" }")
  expect "{DefaultMap<Int, V>.new(value)}" == "{as_exception} everywhere"

  map = DefaultMap.of(value, [(0, other)])
  expect "{map}" == "{as_exception} except {map.exceptions}"
}

type Plan = distinct Text
type Offer = nothing | gift(Text)

data Coupon { code: Text }

Coupon is Shown {
  fn text(self) -> Text { "<{@code}>" }
}

test "any text prints the same as a default and as an exception, whatever holds it" (drawn: Text) {
  text: Text = each(drawn, "", "[x]", "Map \{ 0: x }", `a"\b`, "a\nb", "é", "long".repeat(1000))
  other: Text = "{text}!"
  expect_same_in_both_places(text, other)
  expect_same_in_both_places(Plan(text), Plan(other))
  expect_same_in_both_places(Box.of(text), Box.of(other))
  expect_same_in_both_places(Frozen.of(text), Frozen.of(other))
  expect_same_in_both_places<List<Text>>([text], [])
  expect_same_in_both_places((text, 0), (text, 1))
  expect_same_in_both_places(Offer.gift(text), Offer.nothing)
  expect_same_in_both_places(Coupon { code: text }, Coupon { code: other })
  expect_same_in_both_places(KeySet.of([text]), KeySet.empty())
  expect_same_in_both_places(DefaultMap<Int, Text>.new(text), DefaultMap<Int, Text>.new(other))
}

test "any character or number prints the same as a default and as an exception" (
  char: Char,
  ascii: Ascii,
  byte: u8,
  number: F64,
) {
  expect_same_in_both_places<Char>(char, if char == 'a' { 'b' } else { 'a' })
  expect_same_in_both_places<Ascii>(ascii, if ascii == 0 { 1 } else { 0 })
  expect_same_in_both_places(byte, ~byte)
  expect_same_in_both_places(number, if number == 0.0 { 1.0 } else { 0.0 })
}

test "a set prints whether its list is what's in or what's out" {
  expect "{KeySet.of([1, 2])}" == "only [1, 2]"
  expect "{KeySet<u8>.of([65])}" == "only [65]"
  expect "{KeySet<Text>.everything_except(["a, b"])}" == `everything except ["a, b"]`
}

test "the empty set and the set of everything print with empty lists" {
  expect "{KeySet<Text>.empty()}" == "only []"
  expect "{KeySet<Text>.everything()}" == "everything except []"
}

test "a set of Ascii keys prints them as text" {
  expect "{KeySet<Ascii>.of(['a', 'b'])}" == "only ab"
}

test "who decides a key prints as the base or as a layer with its name" {
  fees = with_sale()
  expect "{fees.decider("ann")}" == `layer("sale")` and "{fees.decider("zoe")}" == `layer("sale")`
  expect "{fees.decider("bob")}" == `layer("deals")` and "{fees.decider("cy")}" == "base"
  expect "{deciders(fees)}" == `[layer("sale"), layer("deals"), base, layer("sale")]`
}

test "a layer named base, or with an empty name, doesn't print as the base" {
  var fees = Stack.new(DefaultMap<Text, Int>.new(6))
  fees.put("base", giving([("ann", 1)]))
  fees.put("", giving([("bob", 2)]))
  expect "{fees.decider("ann")}" == `layer("base")` and "{fees.decider("bob")}" == `layer("")`
  expect "{fees.decider("zoe")}" == "base"
}

test "a layer's name prints just as a map's text key does" (drawn: Text) {
  name: Text = each(drawn, "[a]", `"]`, `a\b`, "a\nb", "é", "long".repeat(1000))
  printed = "{Decider.layer(name)}"
  expect printed.starts_with(`layer("`) and printed.ends_with(`")`)

  quoted = printed.trim_prefix("layer(").trim_suffix(")")
  expect "{DefaultMap.of(0, [(name, 1)])}" == "0 except Map \{ {quoted}: 1 }"
}

test "each call's failure for a missing layer prints its name" {
  var fees = with_sale(), failures = List<NoSuchLayer>()
  fees.remove("promo") catch e { failures.push(e) }
  _ = fees.layer("promo") catch e { failures.push(e) }
  fees.layer("promo").set("ann", 0) catch e { failures.push(e) }
  _ = fees.decided_by("promo") catch e { failures.push(e) }

  expect failures.size == 4
  for failure in failures {
    expect "{failure}" == "no such layer: promo" and failure.name == "promo"
  }

  expect fees.names() == ["deals", "sale"] and fees.get("ann") == 3
}

test "a missing layer's message gives any name as a log would" (name: Text) {
  logged: LogLine = "layer: {name}"
  expect "{NoSuchLayer { name }}" == "no such {logged}"
}

test "a missing layer's message makes an odd name plain to see" {
  expect "{NoSuchLayer { name: "" }}" == `no such layer: ""`
  expect "{NoSuchLayer { name: "promo " }}" == `no such layer: "promo "`
  expect "{NoSuchLayer { name: "été" }}" == `no such layer: "été"`
  expect "{NoSuchLayer { name: "promo\n" }}" == `no such layer: "promo\x0a"`
}

test "a missing layer's long name is cut short in the message, and whole in the failure" {
  name = "a".repeat(2_000)
  var fees = with_one_deal(), failures = List<NoSuchLayer>()
  fees.remove(name) catch failure { failures.push(failure) }
  expect failures == [NoSuchLayer { name }]

  message = "{failures[0]}"
  expect message.starts_with("no such layer: ") and message.size < 2_000
}
