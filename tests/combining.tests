import defaultmap { DefaultMap }
import ./helpers { DivisionByZero, divide, fees }

test "combining covers keys in both maps, in one and in neither" {
  discounts = DefaultMap<Text, Int>.of(1, [("bob", 2), ("cy", 3)])
  net = fees().combine(discounts, (fee, discount) => fee - discount)
  expect net == DefaultMap.of(4, [("ann", -1), ("bob", 7), ("cy", 2)])
}

test "exceptions that cancel out in a combined map aren't stored" {
  expect fees().combine(fees(), (a, b) => a - b).exceptions.is_empty()
}

test "two maps and their combination can all hold different types" {
  currencies = DefaultMap<Text, Char>.of('$', [("bob", '€')])
  labels = fees().combine(currencies, (fee, currency) => "{currency}{fee}")
  expect labels == DefaultMap<Text, Text>.of("$5", [("ann", "$0"), ("bob", "€9")])
}

test "combine passes on the failure of its function" {
  expect fees().combine(fees(), divide) fails DivisionByZero {}
}
