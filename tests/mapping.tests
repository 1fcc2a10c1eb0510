import ./helpers { DivisionByZero, divide, fees }

test "mapping values drops those that become the new default" {
  is_free = fees().map_values(fee => fee == 0)
  expect not is_free.default and is_free.exceptions.keys() == ["ann"]
}

test "map_values passes on the failure of its function" {
  expect fees().map_values(fee => divide(90, fee)) fails DivisionByZero {}
}
