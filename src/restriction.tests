// The positions in `order` at which the rule is broken.
fn breaches(rule: Rule, order: [Size]) -> List<Int> {
  restrictions = [Restriction { line: 1, text: "", rule }]
  var history = History(), found = List<Int>()
  for at, condition in order {
    if not history.add(restrictions, condition).is_empty() { found.push(at) }
  }

  found
}

test "each trial past the limit of a run is a breach" {
  rule = Rule.run(2, [0, 0, 1, none])
  expect breaches(rule, [0, 1, 2, 2, 0]) == []
  expect breaches(rule, [0, 1, 0, 0, 2, 2, 2]) == [2, 3, 6]
  expect breaches(rule, [3, 3, 3, 0, 0, 3, 0]) == []
}

test "a ban only holds one way round, and only for neighbors" {
  rule = Rule.ban([true, false, false], [false, true, false])
  expect breaches(rule, [1, 0, 2, 1]) == []
  expect breaches(rule, [0, 1, 0, 0, 1, 1]) == [1, 4]
}
