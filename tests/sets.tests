import defaultmap { KeySet }

// The sets mention only the first three, so the last stands for all the keys that nobody mentions.
const keys = [0, 1, 2, 3]

// Returns one of the 16 sets over `keys`. Bit k says whether it has key k.
fn set_from(bits: u8) -> KeySet<Int> {
  if has_bit(bits, 3) {
    KeySet.everything_except(keys.filter(key => not has_bit(bits, key)))
  } else {
    KeySet.of(keys.filter(key => has_bit(bits, key)))
  }
}

fn has_bit(bits: u8, key: Int) -> Bool { ((bits >> key) & 1) == 1 }

test "every operation on two small sets agrees with the same one on bits" {
  a = u8(each(0..16))
  b = u8(each(0..16))
  expect set_from(a).union(set_from(b)) == set_from(a | b)
  expect set_from(a).intersection(set_from(b)) == set_from(a & b)
  expect set_from(a).difference(set_from(b)) == set_from(a & ~b)
  expect set_from(a).symmetric_difference(set_from(b)) == set_from(a ^ b)
  expect (set_from(a) == set_from(b)) == (a == b)
}

test "a complement has just the other keys, and a second one undoes it" {
  bits = u8(each(0..16))
  set = set_from(bits)
  expect keys.all(key => set.has(key) == has_bit(bits, key))
  expect set.complement() == set_from(~bits)
  expect set.complement().complement() == set
}

test "adding a key to a set or removing it changes only that key" {
  bits = u8(each(0..16))
  key = each(0..3)
  var set = set_from(bits)
  set.add(key)
  expect set == set_from(bits | (1 << key))
  set.remove(key)
  expect set == set_from(bits & ~(1 << key))
}

test "a set is the same whatever the order of its list, or its repeats" {
  expect KeySet<Text>.of(["b", "a", "b"]) == KeySet<Text>.of(["a", "b"])
}

test "everything is the complement of nothing" {
  expect KeySet<Text>.everything().has("") and not KeySet<Text>.empty().has("")
  expect KeySet<Text>.empty().complement() == KeySet<Text>.everything()
}

test "every question about two small sets agrees with the same one about bits" {
  a = u8(each(0..16))
  b = u8(each(0..16))
  expect set_from(a).is_empty() == (a == 0)
  expect set_from(a).is_everything() == (a == 15)
  expect set_from(a).is_subset_of(set_from(b)) == ((a & ~b) == 0)
  expect set_from(a).is_disjoint_from(set_from(b)) == ((a & b) == 0)
}

test "within keeps the listed keys that are members" {
  expect KeySet.everything_except([1, 9]).within([1, 2, 2, 3]) == KeySet.of([2, 3])
  expect KeySet.of([1, 9]).within([1, 2]) == KeySet.of([1])
  expect KeySet<Int>.everything().within([]).is_empty()
}

type Light = red | amber | green

test "within makes the answers exact when every key of a small type is listed" {
  nothing = KeySet.everything_except(Light.all)
  expect not nothing.is_empty() and nothing.within(Light.all).is_empty()

  go = KeySet.everything_except([Light.red, Light.amber]).within(Light.all)
  expect go.is_subset_of(KeySet.of([Light.green]))
  expect go.is_disjoint_from(KeySet.everything_except([Light.green]))
  expect KeySet.of(Light.all).complement().within(Light.all).is_empty()
}

// A few keys are removed from a long list in place, which sets over three keys never need.
test "joining a long list with a short one gets every key right, and changes neither set" (
  few: List<u8>,
  is_a_finite: Bool,
  is_b_finite: Bool,
) {
  many = List.filled_by(128, n => u8(2 * n))
  a = if is_a_finite { KeySet.of(many) } else { KeySet.everything_except(many) }
  b = if is_b_finite { KeySet.of(few) } else { KeySet.everything_except(few) }
  joined = [a.union(b), a.intersection(b), a.difference(b), a.symmetric_difference(b)]
  for n in 0..256 {
    key = u8(n)
    in_a = many.has(key) == is_a_finite
    in_b = few.has(key) == is_b_finite
    expect a.has(key) == in_a and b.has(key) == in_b
    expect joined.map(set => set.has(key))
      == [in_a or in_b, in_a and in_b, in_a and not in_b, in_a != in_b]
  }
}

test "an intersection lists its keys as Set's does, whichever set is larger" (few: List<u8>) {
  many = List.filled_by(128, n => u8(254 - 2 * n))
  for (a, b) in [(many, few), (few, many)] {
    expect KeySet.of(a).intersection(KeySet.of(b)) is :only(both)
      and both.keys() == Set.of(a).intersection(Set.of(b)).keys()
  }
}

test "a set can be joined with itself" {
  bits = u8(each(0..16))
  var set = set_from(bits)
  set = set.union(set)
  expect set == set_from(bits)
  set = set.symmetric_difference(set)
  expect set.is_empty()
}

test "shrinking the list of a set that was once large keeps its members" {
  var set = KeySet.of(List.filled_by(1_000, n => n + 1))
  for key in 3..=1_000 { set.remove(key) }
  match edit set {
    :only(list) => list.shrink_to_fit()
    :all_except(list) => list.shrink_to_fit()
  }

  expect set == KeySet.of([1, 2])
  expect set.complement() == KeySet.everything_except([1, 2])
}
