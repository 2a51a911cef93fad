// How long the sessions of a batch were.

// Sorts the sessions from the shortest, and takes the one that's `percent` of the way along,
// rounded up, where 0 is the first. Returns the position of the earliest session that's as long.
pub fn find_percentile(lengths: [Int], percent: Int) -> Size {
  require not lengths.is_empty() and 0 <= percent <= 100
  claim result < lengths.size and not lengths[..result].has(lengths[result])
  claim if percent == 0 {
    every length in lengths { length >= lengths[result] }
  } else {
    any at, length in lengths.sorted() {
      length == lengths[result] and 100 * at < lengths.size * percent <= 100 * (at + 1)
    }
  }

  claim if percent == 100 {
    every length in lengths { length <= lengths[result] }
  }

  place = max((lengths.size * percent).ceil_div(100), 1)
  lengths.find(lengths.sorted()[place - 1]) else panic("sorting adds no length")
}

test "a place is rounded up" {
  expect find_percentile([40, 10, 30, 20], 50) == 3
  expect find_percentile([40, 10, 30, 20, 50], 50) == 2
  expect find_percentile(List.filled_by(20, at => at), 95) == 18
  expect find_percentile(List.filled_by(21, at => at), 95) == 19
}

test "of several sessions that are as long, the earliest is taken" {
  expect [0, 50, 100].map(percent => find_percentile([9, 7, 8, 8, 8, 7, 9], percent)) == [1, 2, 0]
}
