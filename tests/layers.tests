import defaultmap { KeySet, Layer }

test "a new layer covers nothing" {
  layer = Layer<Text, Int>.new()
  expect layer.get("ann") is none and layer.covered().is_empty()
}

test "a layer can cover everything except a few keys, and then only a few" {
  var layer = Layer<Text, Int>.new()
  layer.set_all(KeySet.everything_except(["bob"]), 3)
  layer.clear("ann")
  layer.set("bob", 7)
  expect layer.covered() == KeySet.everything_except(["ann"])
  expect layer.get("zoe") == 3 and layer.get("bob") == 7 and layer.get("ann") is none

  layer.clear_all(KeySet.everything_except(["bob", "cy"]))
  expect layer.covered() == KeySet.of(["bob", "cy"])

  var rebuilt = Layer<Text, Int>.new()
  rebuilt.set("cy", 3)
  expect layer != rebuilt
  rebuilt.set("bob", 7)
  expect layer == rebuilt
}

test "editing a set of keys in a layer leaves the others alone" {
  var layer = Layer<Text, Int>.new()
  layer.set_all(KeySet.of(["ann", "bob", "cy"]), 1)
  layer.set_all(KeySet.everything_except(["ann", "dee"]), 2)
  layer.clear_all(KeySet.of(["cy"]))
  expect layer.get("ann") == 1 and layer.get("bob") == 2
  expect layer.covered() == KeySet.everything_except(["cy", "dee"])
}

test "overriding a key with none differs from not covering it" {
  var layer = Layer<Text, Int?>.new()
  layer.set("ann", none)
  expect layer.get("ann") is some(none) and layer.get("bob") is none
  expect layer.covered() == KeySet.of(["ann"]) and layer != Layer.new()

  layer.set_all(KeySet.everything(), none)
  layer.clear("ann")
  expect layer.get("ann") is none and layer.get("bob") is some(none)
  expect layer.covered() == KeySet.everything_except(["ann"])
}

test "layers that mention every key of a small type can agree without being ==" {
  var listed = Layer<Bool, Int>.new(), unlisted = Layer<Bool, Int>.new()
  listed.set_all(KeySet.of([false, true]), 1)
  unlisted.set_all(KeySet.everything(), 1)
  expect listed != unlisted and not listed.covered().is_everything()
}

test "a layer that gives a NaN doesn't equal its copy" {
  var layer = Layer<Text, F64>.new()
  layer.set("ann", 0.0 / 0.0)
  twin = layer
  expect layer != twin and layer.covered() == KeySet.of(["ann"])
}
