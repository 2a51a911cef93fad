// What ends a block's passes early. It's only asked between passes, so it can't unbalance one.
import ./conditions { Count }
import ./level { Percent }

pub type Goal = reversals(Count) | correct(Percent)

pub data Progress {
  reversals: List<Int>,  // For each track that the block shows, in this run of the block.
  correct: Int,          // In the latest pass, as is the next.
  answered: Int,
}

pub fn Goal.is_met(self, progress: Progress) -> Bool {
  match self {
    :reversals(wanted) => progress.reversals.all(count => count >= wanted)
    :correct(share) =>
      i128(progress.correct) * level.whole.units >= i128(progress.answered) * share.units
  }
}

pub fn Goal.describe(self) -> Text {
  match self {
    :reversals(wanted) => "{wanted.with_noun("reversal", "reversals")} of every staircase"
    :correct(share) => "{level.text(share)}% correct in a pass"
  }
}

test "a goal of reversals is met only once every track has them" {
  expect Goal.reversals(2).is_met(Progress { reversals: [2, 5], correct: 0, answered: 1 })
  expect not Goal.reversals(2).is_met(Progress { reversals: [1, 5], correct: 0, answered: 1 })
}

test "a share is compared exactly, with no rounding" {
  expect Goal.correct(75).is_met(Progress { reversals: [], correct: 3, answered: 4 })
  expect not Goal.correct(67).is_met(Progress { reversals: [], correct: 2, answered: 3 })
}
