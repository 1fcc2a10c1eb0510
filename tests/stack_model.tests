// Compares a Stack with plain lists that hold every key's value in the base and in each layer.
import defaultmap { Decider, DefaultMap, KeySet, Layer, NoSuchLayer, Stack }

// Steps never name the last key, so it stands for the keys that nothing mentions.
const unnamed = 3

// With so few keys, values and names, steps often collide.
type Slot = Int where 0 <= it < unnamed
type Value = Int where 0 <= it < 3
type Name = a | b | c | d

type Keys = only(List<Slot>) | all_except(List<Slot>)
type Edit = set(Slot, Value) | clear(Slot) | set_all(Keys, Value) | clear_all(Keys)

type Step =
  | put(Name, List<Edit>)
  | remove(Name)
  | edit_layer(Name, Edit)
  | set_base(Keys, Value)
  | update_base(Keys, [Value; 3])
  | set_default(Value)

fn Keys.key_set(self) -> KeySet<Int> {
  match self {
    :only(keys) => KeySet.of(keys.map(Int))
    :all_except(keys) => KeySet.everything_except(keys.map(Int))
  }
}

fn edit_layer(edit layer: Layer<Int, Int>, change: Edit) {
  match change {
    :set(key, value) => layer.set(key, value)
    :clear(key) => layer.clear(key)
    :set_all(keys, value) => layer.set_all(keys.key_set(), value)
    :clear_all(keys) => layer.clear_all(keys.key_set())
  }
}

fn apply(edit stack: Stack<Int, Int>, step: Step) fails NoSuchLayer {
  match step {
    :put(name, edits) => {
      var layer = Layer<Int, Int>.new()
      for change in edits { edit_layer(edit layer, change) }
      stack.put(name.name, layer)
    }
    :remove(name) => stack.remove(name.name)
    :edit_layer(name, change) => edit_layer(edit stack.layer(name.name), change)
    :set_base(keys, value) => stack.base.set_all(keys.key_set(), value)
    :update_base(keys, rule) => stack.base.update_all(keys.key_set(), value => Int(rule[value]))
    :set_default(value) => stack.base.set_default(value)
  }
}

type PlainLayer { name: Text, values: List<Int?> }
type Model { base: List<Int>, layers: List<PlainLayer> }

fn Keys.has(self, key: Int) -> Bool {
  match self {
    :only(keys) => keys.map(Int).has(key)
    :all_except(keys) => not keys.map(Int).has(key)
  }
}

fn PlainLayer.apply(edit self, change: Edit) {
  for key in 0..=unnamed {
    match change {
      :set(target, value) => if key == target { @values[key] = Int(value) }
      :clear(target) => if key == target { @values[key] = none }
      :set_all(keys, value) => if keys.has(key) { @values[key] = Int(value) }
      :clear_all(keys) => if keys.has(key) { @values[key] = none }
    }
  }
}

fn Model.level(self, name: Name) -> Int? { @layers.find_where(layer => layer.name == name.name) }

// Takes a step, or returns the name that's missing.
fn Model.apply(edit self, step: Step) -> Text? {
  match step {
    :put(name, edits) => {
      var layer = PlainLayer { name: name.name, values: List.filled(unnamed + 1, none) }
      for change in edits { layer.apply(change) }
      if @level(name) is some(level) { @layers[level] = layer } else { @layers.push(layer) }
    }
    :remove(name) => { _ = @layers.remove(@level(name) else return name.name) }
    :edit_layer(name, change) => {
      level = @level(name) else return name.name
      @layers[level].apply(change)
    }
    :set_base(keys, value) => for key in 0..=unnamed {
      if keys.has(key) { @base[key] = value }
    }
    :update_base(keys, rule) => for key in 0..=unnamed {
      if keys.has(key) { @base[key] = rule[@base[key]] }
    }
    :set_default(value) =>
      @base = @base.map(each => if each == @base[unnamed] { value } else { each })
  }

  none
}

fn Model.look_up(self, key: Int) -> (Int, Decider) {
  var answer = (@base[key], Decider.base)
  for layer in @layers {
    if layer.values[key] is some(value) { answer = (value, :layer(layer.name)) }
  }

  answer
}

test "a stack agrees with lists of every key's value" (steps: List<Step>) {
  var stack = Stack.new(DefaultMap<Int, Int>.new(0))
  var model = Model { base: List.filled(unnamed + 1, 0), layers: [] }
  for step in steps {
    var missing: Text? = none
    apply(edit stack, step) catch NoSuchLayer { name } { missing = name }
    expect missing == model.apply(step)
    expect stack.names() == model.layers.map(layer => layer.name)

    flat = stack.flatten()
    expect flat.default == model.look_up(unnamed).0
    for key in 0..=unnamed {
      (value, decider) = model.look_up(key)
      expect stack.get(key) == value and flat.get(key) == value and stack.decider(key) == decider
      expect flat.exceptions.has(key) == (value != flat.default)
      expect stack.base.get(key) == model.base[key]
      expect stack.decided_by_base().has(key) == (decider == :base)
      for plain in model.layers {
        expect stack.layer(plain.name).get(key) == plain.values[key]
        expect stack.layer(plain.name).covered().has(key) == (plain.values[key] is not none)
        expect stack.decided_by(plain.name).has(key) == (decider == :layer(plain.name))
      }
    }

    for one in model.layers {
      for other in model.layers {
        expect (stack.layer(one.name) == stack.layer(other.name)) == (one.values == other.values)
      }
    }
  }
}
