import defaultmap { KeySet }
import ./helpers { Refused, fees }

test "a test that the default fails gives a finite set" {
  expect fees().keys_where(fee => fee > 5) == KeySet<Text>.of(["bob"])
  expect fees().keys_where(fee => fee < 0).is_empty()
}

test "a test that the default passes gives everything except a list" {
  expect fees().keys_where(fee => fee > 0) == KeySet<Text>.everything_except(["ann"])
  expect fees().keys_where(fee => fee >= 0).is_everything()
}

test "a test's failure is passed on" {
  expect fees().keys_where(fee => if fee == 9 { fail Refused {} } else { true }) fails Refused {}
}
