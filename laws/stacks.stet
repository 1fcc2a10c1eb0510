// Laws about layers and stacks, in terms of the calls that a user can make.
part of proved

// Returns the layer that a user would read under a name, if there is one.
fn named(stack: Stacked, name: Str) -> Overrides? {
  some(stack.layer(name)) catch _ { none }
}

// This ties the order in which names are listed to the order in which layers are searched.
pub proof fn the_highest_covering_layer_decides(stack: Stacked, key: Int, level: Int) {
  require 0 <= level < stack.names().size
  require every higher in level + 1..stack.names().size {
    named(stack, stack.names()[higher]) is some(layer) and layer.get(key) is none
  }

  claim if named(stack, stack.names()[level]) is some(layer) and layer.get(key) is some(value) {
    stack.get(key) == value and stack.decider(key) == :layer(stack.names()[level])
  }
}

pub proof fn the_base_decides_what_no_layer_covers(stack: Stacked, key: Int) {
  require every name in stack.names() {
    named(stack, name) is some(layer) and layer.get(key) is none
  }

  claim stack.get(key) == stack.base.get(key) and stack.decider(key) == :base
}

pub fn reading_needs_a_listed_name(stack: Stacked, name: Text) -> Overrides {
  claim fails == not stack.names().has(name)
  claim if fails NoSuchLayer { name: missing } { missing == name }

  stack.layer(name)
}

// Every edit to a layer goes through `layer`, so giving it any new contents stands for them all.
pub fn editing_a_layer_changes_nothing_else(edit stack: Stacked, name: Text, edited: Overrides) {
  claim fails == not (old stack).names().has(name)
  claim if fails NoSuchLayer { name: missing } { missing == name and identical(stack, old stack) }
  claim if succeeds { identical(named(stack, name), some(edited)) }
  claim identical(stack.base, old stack.base) and stack.names() == (old stack).names()
  claim every other: Text {
    other == name or identical(named(stack, other), named(old stack, other))
  }

  edit layer = stack.layer(name)
  layer = edited
}

pub fn editing_the_base_changes_no_layer(edit stack: Stacked, edited: Amounts) {
  claim stack.names() == (old stack).names()
  claim every name: Text { identical(named(stack, name), named(old stack, name)) }

  stack.base = edited
}

// Whoever has a deal keeps their fee, whatever the standard fee passes through.
pub fn a_deal_outlasts_any_defaults(edit fees: Stacked, key: Int, first: Int, second: Int) {
  claim fees.decider(key) == (old fees).decider(key)
  claim fees.decider(key) is :base or fees.get(key) == (old fees).get(key)

  fees.base.set_default(first)
  fees.base.set_default(second)
}

// A key's value depends on nothing but the base, the names in their order and the layers. The next
// law's proof needs this.
pub proof fn same_parts_give_same_values(a: Stacked, b: Stacked) {
  require identical(a.base, b.base) and a.names() == b.names()
  require every name in a.names() { identical(named(a, name), named(b, name)) }
  claim every key: Int { a.get(key) == b.get(key) }
}

// Ending a sale gives everyone the fee that they had before it.
pub fn a_sale_leaves_no_trace(edit fees: Stacked, name: Text, sale: Overrides) {
  require not fees.names().has(name)
  claim succeeds
  claim every key: Int { fees.get(key) == (old fees).get(key) }

  fees.put(name, sale)
  fees.remove(name)
  proof same_parts_give_same_values(fees, old fees)
}

pub fn changes_turn_one_map_into_another(before: Amounts, after: Amounts) -> Amounts {
  claim every key: Int { result.get(key) == after.get(key) }
  claim result == after

  var stack = Stack.new(before)
  stack.put("changes", Layer.changes(before, after))
  stack.flatten()
}
