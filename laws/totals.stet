// What regrouping gives for a maximum and for a sum. regroup's own claim retraces its merges, so
// these say what the answer is without them.
//
// Each law takes its functions as parameters, so that its proof can name group_total's loop with
// them, and the function after it passes them in. Each also calls group_total, since a step can
// only follow a loop that's known to return.
part of proved

// No counted key in the group pays more than its highest fee, and one of them does pay that.
fn highest_in<E>(
  fees: Amounts,
  including: [Int],
  group: Int,
  group_of: fn(Int) -> Int fails E,
  higher: fn(take Int, Int) -> Int fails E,
) -> Int fails E {
  claim if succeeds {
    every key in fees.counted_keys(including) {
      if group_of(key) == group { fees.get(key) <= result }
    }
  }

  claim if succeeds and any key in fees.counted_keys(including) { group_of(key) == group } {
    any key in fees.counted_keys(including) { group_of(key) == group and fees.get(key) == result }
  }

  keys = fees.counted_keys(including)
  _ = group_total(fees, keys, group, group_of, higher)
  prove every n in 0..keys.size + 1 {
    match group_total<Int, Int, Int, E>.given(fees, keys, group, group_of, higher).after(n).total {
      some(total) => (every key in keys[..n] {
        if group_of(key) == group { fees.get(key) <= total }
      }) and any key in keys[..n] { group_of(key) == group and fees.get(key) == total }
      none => every key in keys[..n] { group_of(key) != group }
    }
  }

  fees.regroup(group_of, higher, including).get(group)
}

pub fn highest_by_any_grouping(fees: Amounts, groups: Amounts, keys: [Int], group: Int) -> Int {
  highest_in(fees, keys, group, key => groups.get(key), (a, b) => max(a, b))
}

// A group's total is the sum of its counted keys' fees, if it has any.
fn sum_in<E>(
  fees: Amounts,
  including: [Int],
  group: Int,
  group_of: fn(Int) -> Int fails E,
  plus: fn(take Int, Int) -> Int fails E,
) -> Int fails E {
  claim if succeeds and any key in fees.counted_keys(including) { group_of(key) == group } {
    result == fees.counted_keys(including)
      .sum(key => if group_of(key) == group { fees.get(key) } else { 0 })
  }

  keys = fees.counted_keys(including)
  _ = group_total(fees, keys, group, group_of, plus)
  prove every n in 0..keys.size + 1 {
    match group_total<Int, Int, Int, E>.given(fees, keys, group, group_of, plus).after(n).total {
      some(total) =>
        total == keys[..n].sum(key => if group_of(key) == group { fees.get(key) } else { 0 })
      none => (every key in keys[..n] { group_of(key) != group })
        and 0 == keys[..n].sum(key => if group_of(key) == group { fees.get(key) } else { 0 })
    }
  }

  fees.regroup(group_of, plus, including).get(group)
}

// The merge stands for a caller's +, which panics if it overflows.
pub fn sum_by_any_grouping(fees: Amounts, groups: Amounts, keys: [Int], group: Int) -> Int {
  sum_in(
    fees,
    keys,
    group,
    key => groups.get(key),
    (a, b) => a.checked_add(b) else panic("overflow"),
  )
}
