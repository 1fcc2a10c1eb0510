// Compares a DefaultMap with a plain list that holds every key's value.
import defaultmap { DefaultMap, KeySet }

// Steps never name the last key, so its value in the model is the default.
const unnamed = 5

// With so few keys and values, steps often collide with each other and with the default.
type Slot = Int where 0 <= it < unnamed
type Value = Int where 0 <= it < 3

type Step =
  | set(Slot, Value)
  | reset(Slot)
  | increment(Slot)
  | set_default(Value)
  | set_only(List<Slot>, Value)
  | set_all_except(List<Slot>, Value)
  | update_only(List<Slot>, [Value; 3])
  | update_all_except(List<Slot>, [Value; 3])
  | map_values([Value; 3])
  | combine(Value, List<(Slot, Value)>, [[Value; 3]; 3])
  | regroup([Slot; 5], List<Slot>)

fn apply(edit map: DefaultMap<Int, Int>, step: Step) {
  match step {
    :set(key, value) => map.set(key, value)
    :reset(key) => map.reset(key)
    :increment(key) => map.update(key, value => (value + 1) % 3)
    :set_default(value) => map.set_default(value)
    :set_only(keys, value) => map.set_all(KeySet.of(keys.map(Int)), value)
    :set_all_except(keys, value) => map.set_all(KeySet.everything_except(keys.map(Int)), value)
    :update_only(keys, rule) => map.update_all(KeySet.of(keys.map(Int)), value => Int(rule[value]))
    :update_all_except(keys, rule) =>
      map.update_all(KeySet.everything_except(keys.map(Int)), value => Int(rule[value]))
    :map_values(rule) => map = map.map_values(value => Int(rule[value]))
    :combine(default, pairs, rule) => {
      other = DefaultMap<Int, Int>.of(default, pairs.map(pair => (Int(pair.0), Int(pair.1))))
      map = map.combine(other, (a, b) => Int(rule[a][b]))
    }
    :regroup(groups, included) =>
      map = map.regroup(key => Int(groups[key]), (a, b) => (a + b) % 3, included.map(Int))
  }
}

// Returns the value that one key should have after a step.
fn value_after(model: [Int], step: Step, key: Int) -> Int {
  current = model[key]
  default = model[unnamed]
  match step {
    :set(target, value) => if key == target { value } else { current }
    :reset(target) => if key == target { default } else { current }
    :increment(target) => if key == target { (current + 1) % 3 } else { current }
    :set_default(value) => if current == default { value } else { current }
    :set_only(keys, value) => if keys.map(Int).has(key) { value } else { current }
    :set_all_except(keys, value) => if keys.map(Int).has(key) { current } else { value }
    :update_only(keys, rule) => if keys.map(Int).has(key) { rule[current] } else { current }
    :update_all_except(keys, rule) => if keys.map(Int).has(key) { current } else { rule[current] }
    :map_values(rule) => rule[current]
    :combine(other_default, pairs, rule) =>
      rule[current][pairs.last_where(pair => pair.0 == key).map(pair => pair.1) else other_default]
    :regroup(groups, included) => {
      members = List.filled_by(unnamed, slot => slot).filter(slot => {
        groups[slot] == key and (model[slot] != default or included.map(Int).has(slot))
      })

      if members.is_empty() { default } else { members.sum(slot => model[slot]) % 3 }
    }
  }
}

test "a map agrees with a list of every key's value" (steps: List<Step>, passing: [Bool; 3]) {
  var map = DefaultMap<Int, Int>.new(0), model = List.filled(unnamed + 1, 0)
  for step in steps {
    map_before = map
    model_before = model
    apply(edit map, step)
    model = List.filled_by(model.size, key => value_after(model_before, step, key))

    selected = map.keys_where(value => passing[value])
    for key, value in model {
      expect map.get(key) == value and selected.has(key) == passing[value]
    }

    expect map.exceptions.size == model.count(value => value != model[unnamed])
    expect (map == map_before) == (model == model_before)
  }
}
