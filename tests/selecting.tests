import defaultmap { KeySet }
import ./helpers { Refused, fees }

test "keys_where gives a finite set if the default doesn't pass" {
  expect fees().keys_where(fee => fee > 5) == KeySet<Text>.of(["bob"])
  expect fees().keys_where(fee => fee < 0).is_empty()
}

test "keys_where gives everything except a list if the default passes" {
  expect fees().keys_where(fee => fee > 0) == KeySet<Text>.everything_except(["ann"])
  expect fees().keys_where(fee => fee >= 0).is_everything()
}

test "keys_where passes on the failure of its function" {
  expect fees().keys_where(fee => if fee == 9 { fail Refused {} } else { true }) fails Refused {}
}
