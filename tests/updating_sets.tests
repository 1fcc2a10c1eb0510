import defaultmap { DefaultMap, KeySet, Layer, Stack }

// Unlike the fees in helpers.tests, these are large enough to rise by a tenth.
fn fees_to_raise() -> DefaultMap<Text, Int> { DefaultMap.of(100, [("ann", 50), ("bob", 200)]) }

fn raise(fee: Int) -> Int { fee + fee / 10 }

test "raising a finite set keeps the default" {
  var map = fees_to_raise()
  map.update_all(KeySet.of(["ann", "cy"]), raise)
  expect map.default == 100 and map.get("zoe") == 100
  expect map.exceptions == Map.of_pairs([("ann", 55), ("bob", 200), ("cy", 110)])
}

test "raising all but a few keys spares them, even one that had the default" {
  var map = fees_to_raise()
  map.update_all(KeySet.everything_except(["bob", "cy"]), raise)
  expect map.default == 110 and map.get("zoe") == 110
  expect map.exceptions == Map.of_pairs([("ann", 55), ("bob", 200), ("cy", 100)])
}

test "raising the empty set changes nothing, and raising everything changes every fee" {
  var map = fees_to_raise()
  map.update_all(KeySet.empty(), raise)
  expect map == fees_to_raise()
  map.update_all(KeySet.everything(), raise)
  expect map == DefaultMap.of(110, [("ann", 55), ("bob", 220)])
}

test "update_all's set can be the map's own keys that pass a test" {
  var map = fees_to_raise()
  map.update_all(map.keys_where(fee => fee > 100), fee => fee - 30)
  expect map == DefaultMap.of(100, [("ann", 50), ("bob", 170)])
  map.update_all(map.keys_where(fee => fee < 150), fee => fee + 5)
  expect map == DefaultMap.of(105, [("ann", 55), ("bob", 170)])
}

test "raising a stack's base changes the fee beneath a deal, and not the deal" {
  var stack = Stack.new(fees_to_raise())
  stack.put("deals", Layer.new())
  stack.layer("deals").set("ann", 40)
  stack.base.update_all(KeySet.everything_except(["bob"]), raise)
  expect stack.get("ann") == 40 and stack.get("bob") == 200 and stack.get("zoe") == 110
  stack.remove("deals")
  expect stack.get("ann") == 55
}

test "a fee that update_all changes to the default stops being an exception, and changes once" {
  var map = fees_to_raise()
  map.update_all(KeySet.of(["ann", "cy"]), fee => 2 * fee)
  expect map.exceptions == Map.of_pairs([("bob", 200), ("cy", 200)])
}

test "a fee that update_all spares and the new default meets stops being an exception" {
  var map = fees_to_raise()
  map.update_all(KeySet.everything_except(["bob"]), fee => 2 * fee)
  expect map.default == 200 and map.exceptions == Map.of_pairs([("ann", 100)])
}

data RefusedFee { fee: Int }

fn raise_unless(refused: Int, fee: Int) -> Int {
  if fee == refused { fail RefusedFee { fee } }
  raise(fee)
}

test "update_all passes on a failure on any fee, and leaves every fee as it was" {
  keys = each(KeySet<Text>.of(["ann", "cy", "bob"]), KeySet<Text>.everything_except(["dee"]))
  refused = each(50, 100, 200)
  var map = fees_to_raise()
  expect map.update_all(keys, fee => raise_unless(refused, fee)) fails RefusedFee { fee: refused }
  expect map == fees_to_raise()
}

test "a fee that no key in the set has can't make update_all fail" {
  var map = fees_to_raise()
  map.update_all(KeySet.empty(), fee => fail RefusedFee { fee })
  map.update_all(KeySet.of(["ann", "bob"]), fee => raise_unless(100, fee))
  map.update_all(KeySet.everything_except(["bob"]), fee => raise_unless(220, fee))
  expect map == DefaultMap.of(110, [("ann", 60), ("bob", 220)])
}

test "update_all asks about the default once, even if it's changed to none" {
  var limits = DefaultMap<Text, Int?>.of(10, [("ann", none)]), asked = 0
  limits.update_all(KeySet.of(["ann", "bob", "cy"]), limit => {
    asked += 1
    if limit is none { some(1) } else { none }
  })

  expect limits == DefaultMap.of(10, [("ann", some(1)), ("bob", none), ("cy", none)])
  expect asked == 2
}

test "update_all asks about a NaN default once, and a spared key keeps it" {
  var rates = DefaultMap<Text, F64>.new(0.0 / 0.0), asked = 0
  rates.update_all(KeySet.of(["ann", "bob"]), _ => {
    asked += 1
    1.0
  })

  expect asked == 1 and rates.exceptions == Map.of_pairs([("ann", 1.0), ("bob", 1.0)])
  rates.update_all(KeySet.everything_except(["bob", "cy"]), _ => 2.0)
  expect rates.get("ann") == 2.0 and rates.get("bob") == 1.0 and rates.get("cy").is_nan()
}
