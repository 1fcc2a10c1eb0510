import defaultmap { DefaultMap, KeySet, Layer, NoSuchLayer, Stack }
import ./helpers { deciders, giving, with_deals, with_one_deal, with_sale }

// Returns the fees of ann, bob, cy and zoe.
fn values(fees: Stack<Text, Int>) -> List<Int> {
  "ann bob cy zoe".words().map(name => fees.get(name))
}

test "a new stack is just its base" {
  fees = Stack.new(DefaultMap<Text, Int>.of(6, [("cy", 8)]))
  expect fees.names().is_empty() and values(fees) == [6, 6, 8, 6]
  expect fees.decided_by_base().is_everything() and fees.flatten() == fees.base
}

test "a negotiated fee outlasts a default that passes through it" {
  var fees = with_deals(DefaultMap.new(4))
  expect fees.decider("bob") == :layer("deals")

  fees.base.set_default(5)
  flat = fees.flatten()
  expect flat.default == 5 and flat.exceptions == Map.of_pairs([("bob", 4)])
  expect fees.decider("ann") == :layer("deals")

  fees.base.set_default(6)
  expect values(fees) == [5, 4, 6, 6]
}

test "ending a sale brings back the fees beneath it" {
  var fees = with_sale()
  expect values(fees) == [3, 4, 8, 3]
  expect deciders(fees) == [:layer("sale"), :layer("deals"), :base, :layer("sale")]
  expect fees.decided_by("sale") == KeySet.everything_except(["bob", "cy"])
  expect fees.decided_by("deals") == KeySet.of(["bob"])
  expect fees.decided_by_base() == KeySet.of(["cy"])
  expect fees.flatten() == DefaultMap.of(3, [("bob", 4), ("cy", 8)])

  fees.remove("sale")
  expect fees.flatten() == DefaultMap.of(6, [("ann", 5), ("bob", 4), ("cy", 8)])
  expect values(fees) == [5, 4, 8, 6]
  expect fees.decided_by_base() == KeySet.everything_except(["ann", "bob"])
}

test "a layer that's replaced keeps its place" {
  var fees = with_sale()
  fees.put("deals", giving([("ann", 1), ("cy", 2)]))
  expect fees.names() == ["deals", "sale"] and values(fees) == [3, 6, 2, 3]
  expect deciders(fees) == [:layer("sale"), :base, :layer("deals"), :layer("sale")]
}

test "naming a layer that isn't there fails, and changes nothing" {
  var fees = with_sale()
  fees.put("deals", giving([("ann", 1), ("cy", 2)]))
  expect fees.remove("promo") fails NoSuchLayer { name: "promo" }
  expect fees.layer("promo") fails NoSuchLayer { name: "promo" }
  expect fees.decided_by("promo") fails NoSuchLayer { name: "promo" }

  var missing = ""
  fees.layer("promo").set("ann", 0) catch NoSuchLayer { name } { missing = name }
  expect missing == "promo"
  expect fees.names() == ["deals", "sale"] and values(fees) == [3, 6, 2, 3]
}

test "removing a layer keeps the others in order, and frees its name for the top" {
  var fees = Stack.new(DefaultMap<Text, Int>.new(0))
  for fee, name in ["a", "b", "c", "d"] { fees.put(name, giving([("ann", fee)])) }
  fees.remove("a")
  expect fees.names() == ["b", "c", "d"] and fees.get("ann") == 3

  fees.put("a", Layer.new())
  expect fees.names() == ["b", "c", "d", "a"]
}

test "an edit to a stack can use what the stack holds" {
  var fees = with_sale()
  fees.layer("deals").set("cy", fees.get("cy") - 1)
  fees.layer("sale").clear_all(fees.layer("deals").covered())
  fees.base.set("zoe", fees.get("zoe"))
  expect values(fees) == [5, 4, 7, 3] and fees.base == DefaultMap.of(6, [("cy", 8), ("zoe", 3)])
}

test "a layer that was read stays as it was when the stack is edited" {
  var fees = with_sale()
  saved = fees.layer("deals")
  fees.layer("deals").clear("bob")
  expect saved == giving([("ann", 5), ("bob", 4)]) and fees.get("bob") == 6
}

test "a layer that's taken by edit changes the stack, and a copy of it doesn't" {
  var fees = with_one_deal()
  edit deals = fees.layer("deals")
  deals.set("bob", 4)
  deals.clear("ann")

  var draft = copy deals
  draft.set("cy", 1)
  expect draft.get("cy") == 1
  expect "{fees.flatten()}" == `6 except Map { "bob": 4 }`
}

test "editing a copy of a stack leaves the original as it was" {
  fees = with_one_deal()
  var draft = copy fees
  draft.base.set_default(7)
  draft.remove("deals")
  expect "{draft.flatten()}" == "7 everywhere"
  expect fees.names() == ["deals"] and "{fees.flatten()}" == `6 except Map { "ann": 5 }`
}

test "names that differ only in case are different layers" {
  var fees = with_one_deal()
  fees.put("Deals", giving([("ann", 2)]))
  expect fees.names() == ["deals", "Deals"] and fees.get("ann") == 2
  expect fees.remove("Deals") succeeds

  var message = ""
  fees.remove("Deals") catch failure { message = "{failure}" }
  expect message == "no such layer: Deals" and fees.get("ann") == 5
}

test "a layer can override a limit with none" {
  var limits = Stack.new(DefaultMap<Text, Int?>.new(10))
  limits.put("trusted", Layer.new())
  limits.layer("trusted").set("ann", none)
  expect limits.get("ann") is none and limits.decider("ann") == :layer("trusted")
  expect limits.flatten() == DefaultMap.of(10, [("ann", none)])

  limits.layer("trusted").clear("ann")
  expect limits.get("ann") == 10 and limits.decider("ann") == :base
}

test "a layer can override all but a few limits with none" {
  var limits = Stack.new(DefaultMap<Text, Int?>.new(10))
  limits.put("open", Layer.new())
  limits.layer("open").set_all(KeySet.everything_except(["bob"]), none)
  expect limits.flatten() == DefaultMap.of(none, [("bob", 10)])
}

test "a NaN is flattened like any value, and doesn't hide what a layer leaves uncovered" {
  nan = 0.0 / 0.0
  var rates = Stack.new(DefaultMap<Text, F64>.of(nan, [("ann", 1.0)]))
  rates.put("unknown", Layer.new())
  rates.layer("unknown").set_all(KeySet.everything_except(["ann", "bob"]), nan)
  flat = rates.flatten()
  expect flat.get("ann") == 1.0 and flat.get("bob").is_nan() and flat.default.is_nan()
  expect rates.decided_by_base() == KeySet.of(["ann", "bob"])
}
