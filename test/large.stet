// Runs each bulk operation on a million keys, where one that took quadratic time wouldn't finish.
import defaultmap { DefaultMap, KeySet }

const size = 1_000_000

fn verify(what: Str, is_right: fn() -> Bool) {
  start = Clock.monotonic()
  if not is_right() { panic("{what} gave the wrong answer") }
  Console.print("{what}: {(Clock.monotonic() - start).ms()} ms")
}

// Returns a map that has 1 for the first million multiples of `step`, and 0 elsewhere.
fn multiples_of(step: Int) -> DefaultMap<Int, Int> {
  DefaultMap.of(0, List.filled_by(size, n => (n * step, 1)))
}

fn verify_maps(numbers: DefaultMap<Int, Int>, evens: DefaultMap<Int, Int>) {
  verify("combine", () => numbers.combine(evens, (a, b) => a - b).exceptions.size == size)
  verify("regroup", () => numbers.regroup(key => key % 10, (a, b) => a + b).get(3) == size / 10)
  verify("regroup into one list", () => {
    lists = numbers.map_values(value => List.filled(value, 0))
    lists.regroup(_ => 0, (take a, b) => a + b).get(0).size == size
  })

  verify("set_default", () => {
    var map = copy numbers
    map.set_default(1)
    map.exceptions.is_empty()
  })

  verify("set_all", () => {
    var map = copy numbers
    map.set_all(evens.keys_where(value => value == 1), 0)
    map.exceptions.size == size / 2
  })
}

fn verify_sets(a: KeySet<Int>, b: KeySet<Int>) {
  verify("set operations", () => {
    both = a.intersection(b)
    just_one = a.symmetric_difference(b)
    a.union(b).difference(both) == just_one
      and both.is_subset_of(a)
      and both.is_disjoint_from(just_one)
  })
}

fn main() {
  numbers = multiples_of(1)
  evens = multiples_of(2)
  verify_maps(numbers, evens)

  // Asking for 1 gives a finite set, and asking for 0 gives its complement.
  for left in 0..=1 {
    for right in 0..=1 {
      verify_sets(numbers.keys_where(n => n == left), evens.keys_where(n => n == right))
    }
  }
}
