// Runs the calls on a million keys, where one that did too much work for each key wouldn't finish.
import defaultmap { DefaultMap, KeySet, Layer, NoSuchLayer, Stack }
import tasks

const size = 1_000_000
const many_layers = 100_000

// Each check needs about a second at most, and would need many minutes if it took quadratic time.
const limits = tasks.Limits { cpu: :total(30s) }

// Some checks are also held to this time by the clock, including the time to build their inputs.
const deadline = 10s

fn verify<E: Copy>(what: Str, is_right: fn() -> Bool fails E) {
  start = Clock.monotonic()
  was_right = tasks.isolated(limits: limits, () => is_right()) catch tasks.StopReport(report) {
    panic("{what} was stopped: {report}")
  }

  if not was_right { panic("{what} gave the wrong answer") }
  Console.print("{what}: {(Clock.monotonic() - start).ms()} ms")
}

fn verify_within_deadline<E: Copy>(what: Str, is_right: fn() -> Bool fails E) {
  start = Clock.monotonic()
  verify(what, is_right)
  if Clock.monotonic() - start >= deadline { panic("{what} didn't finish within {deadline}") }
}

// Returns a map that has 1 for the first million multiples of `step`, and 0 elsewhere.
fn multiples_of(step: Int) -> DefaultMap<Int, Int> {
  DefaultMap.of(0, List.filled_by(size, n => (n * step, 1)))
}

fn verify_single_keys_of_a_map() {
  verify("set, update, get and reset", () => {
    var map = DefaultMap<Int, Int>.new(0), total = 0
    for key in 0..size { map.set(key, 1) }
    for key in 0..size { map.update(key, value => value + 1) }

    // Half of these keys are exceptions, and half have the default.
    for key in 0..2 * size { total += map.get(key) }

    // These are the three ways back to the default. They start from the oldest key, which would be
    // the slowest to remove if the others were kept in order.
    for key in 0..size {
      match key % 3 {
        0 => map.reset(key)
        1 => map.set(key, 0)
        else => map.update(key, _ => 0)
      }
    }

    total == 2 * size and map.exceptions.is_empty()
  })
}

// A finite set's list grows as keys are added, and its complement's grows as they're removed.
fn verify_single_keys_of_a_set() {
  verify("add, has and remove on a finite set", () => {
    var set = KeySet<Int>.empty(), members = 0
    for key in 0..size { set.add(key) }
    for key in 0..2 * size { members += Int(set.has(key)) }
    for key in 0..size { set.remove(key) }
    members == size and set.is_empty()
  })

  verify("remove, has and add on everything", () => {
    var set = KeySet<Int>.everything(), missing = 0
    for key in 0..size { set.remove(key) }
    for key in 0..2 * size { missing += Int(not set.has(key)) }
    for key in 0..size { set.add(key) }
    missing == size and set.is_everything()
  })
}

// Returns what's left of a set after `step` has joined it with each of a million sets of one key.
fn joined_key_by_key(
  take start: KeySet<Int>,
  step: fn(take KeySet<Int>, KeySet<Int>) -> KeySet<Int>,
) -> KeySet<Int> {
  var set = start
  for key in 0..size { set = step(set, KeySet.of([key])) }
  set
}

// A step mustn't copy or walk the running set, whether its list is growing or shrinking.
fn verify_running_sets() {
  keys = KeySet.of(List.filled_by(size, n => n))
  verify_running_set("nothing", KeySet.empty(), keys)
  verify_running_set("everything", KeySet.everything(), keys)
  verify_running_set("a million keys", keys, keys)
  verify_running_set("all but a million keys", keys.complement(), keys)
}

// `keys` has all of the keys that `joined_key_by_key` goes through.
fn verify_running_set(name: Str, start: KeySet<Int>, keys: KeySet<Int>) {
  verify("a running union, from {name}", () => {
    joined_key_by_key(start, (set, one) => set.union(one)) == start.union(keys)
  })

  verify("a running difference, from {name}", () => {
    joined_key_by_key(start, (set, one) => set.difference(one)) == start.difference(keys)
  })

  verify("a running symmetric difference, from {name}", () => {
    joined_key_by_key(start, (set, one) => set.symmetric_difference(one))
      == start.symmetric_difference(keys)
  })

  verify("a running symmetric difference of complements, from {name}", () => {
    joined_key_by_key(start, (set, one) => set.complement().symmetric_difference(one.complement()))
      == start.symmetric_difference(keys)
  })
}

// The large set mustn't be walked, whichever side it's on.
fn verify_small_intersections() {
  verify("intersect a large set with sets of one key", () => {
    large = KeySet.of(List.filled_by(size, n => n))
    for key in 0..size {
      one = KeySet.of([key])
      if large.intersection(one) != one or one.intersection(large) != one { return false }
    }

    true
  })
}

fn verify_maps(numbers: DefaultMap<Int, Int>, evens: DefaultMap<Int, Int>) {
  verify("combine", () => numbers.combine(evens, (a, b) => a - b).exceptions.size == size)
  verify("map_values and ==", () => numbers.map_values(value => value * value) == numbers)
  verify("keys_where", () => {
    numbers.keys_where(value => value == 0) == numbers.keys_where(value => value == 1).complement()
  })

  verify("regroup", () => numbers.regroup(key => key % 10, (a, b) => a + b).get(3) == size / 10)
  verify("regroup into many groups, including many keys", () => {
    including = List.filled_by(2 * size, n => n)
    totals = numbers.regroup(key => key / 2, (a, b) => a + b, including)
    totals.exceptions.size == size / 2 and totals.get(0) == 2
  })

  verify("regroup into one list", () => {
    lists = numbers.map_values(value => List.filled(value, 0))
    lists.regroup(_ => 0, (take a, b) => a + b).get(0).size == size
  })

  verify("regroup into one set", () => {
    sets = DefaultMap.of(KeySet<Int>.empty(), List.filled_by(size, n => (n, KeySet.of([n]))))
    sets.regroup(_ => 0, (a, b) => a.union(b)).get(0) is :only(members) and members.size == size
  })

  verify("changes, laid over the first map", () => {
    var stack = Stack.new(numbers)
    stack.put("changes", Layer.changes(numbers, evens))
    stack.flatten() == evens and stack.decided_by("changes") is :only(keys) and keys.size == size
  })

  verify("set_default", () => {
    var map = copy numbers
    map.set_default(1)
    map.exceptions.is_empty()
  })

  verify("set_all", () => {
    var map = copy numbers
    map.set_all(evens.keys_where(value => value == 1), 0)
    map.exceptions.size == size / 2
  })

  verify("set_all on all but many keys", () => {
    var map = copy numbers
    map.set_all(evens.keys_where(value => value == 0), 0)
    map.exceptions.size == size / 2
  })
}

// Returns a map that gives the keys from 1 to a million their own numbers, and 0 to the rest.
fn own_numbers() -> DefaultMap<Int, Int> {
  DefaultMap.of(0, List.filled_by(size, n => (n + 1, n + 1)))
}

data EvenValue {}

// A finite set mustn't make the call copy or walk the map, even so that a failure can undo it.
fn verify_updating_sets() {
  verify_within_deadline("update_all on one key at a time", () => {
    var map = own_numbers()
    for key in 1..=size { map.update_all(KeySet.of([key]), value => value + 1) }
    map.get(1) == 2 and map.get(size) == size + 1 and map.get(0) == 0
  })

  verify("update_all on a stack's base, with a function that can fail", () => {
    var stack = two_empty_layers(), failures = 0
    stack.base = own_numbers()
    for key in 1..=size {
      stack.base.update_all(KeySet.of([key]), value => {
        if value % 2 == 0 { fail EvenValue {} }
        0
      }) catch _ {
        failures += 1
      }
    }

    failures == size / 2 and stack.base.exceptions.size == size / 2 and stack.get(2) == 2
  })

  verify("update_all on a set that was once large", () => {
    var map = own_numbers(), keys = map.keys_where(value => value > 0)
    for key in 2..=size { keys.remove(key) }
    for _ in 0..size { map.update_all(keys, value => value + 1) }
    map.get(1) == size + 1 and map.get(2) == 2
  })

  // Half of these keys are exceptions, and half have the default.
  evens = KeySet.of(List.filled_by(size, n => 2 * (n + 1)))
  verify("update_all on many keys", () => {
    var map = own_numbers()
    map.update_all(evens, value => value + 1)
    map.exceptions.size == size + size / 2 and map.get(2) == 3 and map.get(2 * size) == 1
  })

  verify("update_all on all but many keys", () => {
    var map = own_numbers()
    map.update_all(evens.complement(), value => value + 1)
    map.exceptions.size == size + size / 2 and map.get(3) == 4 and map.get(2 * size) == 0
  })
}

// Half of the entries are dropped, and each key is listed twice.
fn verify_building() {
  keys = List.filled_by(2 * size, n => n % size)
  verify("of", () => DefaultMap.of(0, keys.map(key => (key, key % 2))).exceptions.size == size / 2)
  verify("from_map", () => {
    DefaultMap.from_map(0, Map.of(keys, key => (key, key % 2))).exceptions.size == size / 2
  })

  verify("of, everything_except and complement", () => {
    KeySet.of(keys).complement() == KeySet.everything_except(keys)
  })
}

fn verify_sets(numbers: DefaultMap<Int, Int>, evens: DefaultMap<Int, Int>) {
  for (a_name, a) in both_kinds_of_set("the numbers", numbers) {
    for (b_name, b) in both_kinds_of_set("the evens", evens) {
      verify("set operations on {a_name} and {b_name}", () => {
        both = a.intersection(b)
        just_one = a.symmetric_difference(b)
        a.union(b).difference(both) == just_one
          and both.is_subset_of(a)
          and both.is_disjoint_from(just_one)
      })
    }

    verify("within, on {a_name}", () => {
      keys = List.filled_by(size, n => 2 * n)
      a.within(keys) is :only(members) and members.size == size / 2
    })
  }
}

// Returns the finite set of the keys that have 1 in a map, and its complement, each with a name.
fn both_kinds_of_set(name: Str, map: DefaultMap<Int, Int>) -> List<(Text, KeySet<Int>)> {
  [("{name}", map.keys_where(n => n == 1)), ("all but {name}", map.keys_where(n => n == 0))]
}

fn verify_sharing_every_document() {
  verify_within_deadline("changes when 80,000 users get all 80,000 documents", () => {
    numbers = List.filled_by(80_000, n => n + 1)
    before = DefaultMap.of(Set<Int>(), numbers.map(n => (n, Set.of([n]))))
    after = DefaultMap<Int, Set<Int>>.new(Set.of(numbers))
    changes = Layer.changes(before, after)
    changes.covered().is_everything()
      and [0, 1, 80_000].all(user => changes.get(user) == after.default)
  })
}

// Returns a stack that's 0 everywhere, under the empty layers "a" and "b".
fn two_empty_layers() -> Stack<Int, Int> {
  var stack = Stack.new(DefaultMap<Int, Int>.new(0))
  for name in ["a", "b"] { stack.put(name, Layer.new()) }
  stack
}

// An edit mustn't copy the base or the layer that it changes, and nor must a read.
fn verify_single_keys_of_a_stack() {
  verify("edit the base, edit a layer and get", () => {
    var stack = two_empty_layers()
    for key in 1..=size {
      stack.base.set(key, 1)
      stack.layer("a").set(key, 2)
      if stack.get(key) != 2 { return false }
    }

    true
  })

  verify("read a layer, and undo edits to it and to the base", () => {
    var stack = two_empty_layers()
    for key in 0..size {
      stack.base.update(key, value => value + 1)
      stack.layer("a").set(key, stack.get(key) + 1)
    }

    for key in 0..size {
      if stack.decider(key) != :layer("a") or stack.layer("a").get(key) != 2 { return false }
      stack.layer("a").clear(key)
      stack.base.reset(key)
    }

    stack.layer("a") == Layer.new() and stack.base.exceptions.is_empty()
  })
}

// Returns a stack whose base gives the keys from 1 to a million their own numbers, and whose nth
// layer gives -1 to key n alone.
fn one_layer_for_each_key(layers: Int) -> Stack<Int, Int> fails NoSuchLayer {
  var stack = Stack.new(own_numbers())
  for n in 1..=layers {
    stack.put("{n}", Layer.new())
    stack.layer("{n}").set(n, -1)
  }

  stack
}

// Returns a stack whose lowest layer gives 1 to a million keys. Above that, the nth of many layers
// gives n to everything except the keys 0 and n.
fn many_wide_layers() -> Stack<Int, Int> fails NoSuchLayer {
  var stack = Stack.new(DefaultMap<Int, Int>.new(0))
  stack.put("lowest", Layer.new())
  stack.layer("lowest").set_all(KeySet.of(List.filled_by(size, n => n)), 1)
  for n in 1..=many_layers {
    stack.put("{n}", Layer.new())
    stack.layer("{n}").set_all(KeySet.everything_except([0, n]), n)
  }

  stack
}

// A call about a whole stack mustn't visit every key for each layer, or every layer for each key.
fn verify_whole_stacks() {
  for layers in [2_000, many_layers] {
    verify("flatten {layers} layers of one key", () => {
      flat = one_layer_for_each_key(layers).flatten()
      flat.exceptions.size == size and flat.get(layers) == -1 and flat.get(layers + 1) == layers + 1
    })
  }

  verify("flatten layers of all but two keys", () => {
    many_wide_layers().flatten()
      == DefaultMap.of(many_layers, [(0, 1), (many_layers, many_layers - 1)])
  })

  verify("flatten a base and a layer that were once large", () => {
    var stack = one_layer_for_each_key(1)
    for key in 2..=size { stack.layer("1").set(key, -1) }
    for key in 2..=size { stack.layer("1").clear(key) }
    for key in 3..=size { stack.base.reset(key) }

    expected = DefaultMap.of(0, [(1, -1), (2, 2)])
    for _ in 0..size {
      if stack.flatten() != expected { return false }
    }

    true
  })

  verify("who decides, under layers of one key", () => {
    var stack = one_layer_for_each_key(many_layers)
    stack.layer("1").set_all(KeySet.of(List.filled_by(size, n => n + 1)), -1)
    stack.decided_by("1") is :only(keys)
      and keys.size == size - many_layers + 1
      and stack.decided_by_base() is :all_except(covered)
      and covered.size == size
  })

  verify("who decides, under layers of all but two keys", () => {
    stack = many_wide_layers()
    stack.decided_by("lowest") == KeySet.of([0]) and stack.decided_by_base().is_empty()
  })
}

fn main() {
  verify_single_keys_of_a_map()
  verify_single_keys_of_a_set()
  verify_single_keys_of_a_stack()
  verify_updating_sets()
  verify_building()
  verify_running_sets()
  verify_small_intersections()
  verify_whole_stacks()
  verify_sharing_every_document()

  numbers = multiples_of(1)
  evens = multiples_of(2)
  verify_maps(numbers, evens)
  verify_sets(numbers, evens)
}
