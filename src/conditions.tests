fn factor(name: Str, weights: [Count]) -> Factor {
  var options = List<Option>()
  for at, weight in weights { options.push(Option { value: "{at}", weight }) }
  Factor { name, options }
}

test "crossing gives every combination, and multiplies the weights" {
  crossed = cross([factor("a", [3, 1]), factor("b", [1, 2])], 5)
  expect crossed.map(it => describe(it.values)) == ["a=0 b=0", "a=0 b=1", "a=1 b=0", "a=1 b=1"]
  expect crossed.map(it => Int(it.count)) == [15, 30, 5, 10]
}

test "with no factors there's one condition" {
  expect cross([], 4) == [Condition { values: Map(), count: 4 }]
}

test "a count that doesn't fit is refused" {
  expect cross([factor("a", [1 << 40, 1])], 1 << 40) fails TooMany {}
  expect cross([factor("a", [1 << 56, 1 << 56])], 1) fails TooMany {}
}
