// Their seeds are 1, 2, 3 and so on.
fn of(thresholds: [Level]) -> Estimates {
  var estimates = Estimates()
  for at, threshold in thresholds { estimates.add(Estimate { threshold, seed: u64(at + 1) }) }
  estimates
}

test "a figure needs enough thresholds" {
  expect of([]).mean() is none and of([]).deviation() is none and of([]).furthest_from(0) is none
  expect of([0.3]).mean() == 0.3 and of([0.3]).deviation() is none
  expect of([0.3, 0.3]).deviation() == 0
}

test "the deviation divides by one less than the count" {
  expect of([1, 2, 3]).deviation() == 1
  expect of([1, 2]).deviation() == 0.707107
}

test "halves are rounded away from zero" {
  expect of([0, 0.000001]).mean() == 0.000001 and of([0, -0.000001]).mean() == -0.000001

  // These are just 0.0000005 and 0.0000025.
  expect of([0, 0, 0, 0.000001]).deviation() == 0.000001
  expect of([0, 0, 0, -0.000005]).deviation() == 0.000003
}

const most: Level = 999_999_999_999.999999

test "the largest levels lose no decimals" {
  close = of([most, most - 0.000002, most - 0.000004])
  expect close.mean() == 999_999_999_999.999997 and close.deviation() == 0.000002
  expect of([most, -most]).deviation() == 1_414_213_562_373.095047

  // The squares of these add up to more than an i128 holds.
  apart = of(List.filled(500, most) + [0] + List.filled(500, -most))
  expect apart.mean() == 0 and apart.deviation() == most
}

test "the furthest estimate may be on either side, and a tie goes to the lowest seed" {
  expect of([2, 5, 1, 5, 1]).furthest_from(2.9)?.seed == 2
  expect of([2, 5, 1, 5, 1]).furthest_from(3.1)?.seed == 3
  expect of([2, 5, 1, 5, 1]).furthest_from(3)?.seed == 2
  expect of([2, 1, 5, 1, 5]).furthest_from(3)?.seed == 2
  expect of([most, -most]).furthest_from(Millionths.units(Int.max_value()))?.seed == 2
}
