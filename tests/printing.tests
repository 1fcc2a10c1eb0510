import defaultmap { DefaultMap, KeySet }

test "a map prints its default and its exceptions" {
  expect "{DefaultMap<Text, Int>.of(5, [("ann", 0)])}" == `5 except Map { "ann": 0 }`
  expect "{DefaultMap<Text, Int>.new(5)}" == "5 everywhere"
}

test "a set says whether its list is what's in or what's out" {
  expect "{KeySet.of([1, 2])}" == "only [1, 2]"
  expect "{KeySet<u8>.of([65])}" == "only [65]"
  expect "{KeySet<Text>.everything_except(["a, b"])}" == `everything except ["a, b"]`
}
