// The failures, maps and stacks that several files of tests share.
import defaultmap { Decider, DefaultMap, KeySet, Layer, Stack }

pub data Refused {}
pub data DivisionByZero {}

pub fn divide(a: Int, b: Int) -> Int { a.checked_div(b) else fail DivisionByZero {} }

pub fn fees() -> DefaultMap<Text, Int> { DefaultMap.of(5, [("ann", 0), ("bob", 9)]) }

pub fn giving(pairs: [(Text, Int)]) -> Layer<Text, Int> {
  var layer = Layer<Text, Int>.new()
  for (key, value) in pairs { layer.set(key, value) }
  layer
}

pub fn with_deals(take base: DefaultMap<Text, Int>) -> Stack<Text, Int> {
  var fees = Stack.new(base)
  fees.put("deals", giving([("ann", 5), ("bob", 4)]))
  fees
}

pub fn with_sale() -> Stack<Text, Int> {
  var fees = with_deals(DefaultMap.of(6, [("cy", 8)]))
  fees.put("sale", Layer.new())
  fees.layer("sale").set_all(KeySet.everything_except(["bob", "cy"]), 3)
  fees
}

pub fn with_one_deal() -> Stack<Text, Int> {
  var fees = Stack.new(DefaultMap<Text, Int>.new(6))
  fees.put("deals", giving([("ann", 5)]))
  fees
}

// Returns who decides the fees of ann, bob, cy and zoe.
pub fn deciders(fees: Stack<Text, Int>) -> List<Decider> {
  "ann bob cy zoe".words().map(name => fees.decider(name))
}
