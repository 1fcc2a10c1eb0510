import defaultmap { DefaultMap, KeySet }

fn fees() -> DefaultMap<Text, Int> { DefaultMap.of(5, [("ann", 0), ("bob", 9)]) }

test "a test that the default fails gives a finite set" {
  expect fees().keys_where(fee => fee > 5) == KeySet<Text>.of(["bob"])
  expect fees().keys_where(fee => fee < 0).is_empty()
}

test "a test that the default passes gives everything except a list" {
  expect fees().keys_where(fee => fee > 0) == KeySet<Text>.everything_except(["ann"])
  expect fees().keys_where(fee => fee >= 0).is_everything()
}

data Refused {}

test "a test's failure is passed on" {
  expect fees().keys_where(fee => if fee == 9 { fail Refused {} } else { true }) fails Refused {}
}

test "setting a finite set of keys keeps the default" {
  var map = fees()
  map.set_all(KeySet<Text>.of(["bob", "cy"]), 1)
  expect map == DefaultMap.of(5, [("ann", 0), ("bob", 1), ("cy", 1)])
}

test "setting all but a few keys spares them, even one that had the default" {
  var map = fees()
  map.set_all(KeySet<Text>.everything_except(["bob", "cy"]), 9)
  expect map == DefaultMap.of(9, [("cy", 5)])
}
