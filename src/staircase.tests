const two_down = Procedure {
  start: 10,
  lowest: 0,
  highest: 12,
  steps: [4, 2, 1],
  down: 2,
  up: 1,
  discard: 0,
}

// Each letter is a response: c for correct, w for wrong and s for spoiled.
fn after(procedure: Procedure, letters: Str) -> Staircase {
  var staircase = Staircase(procedure)
  for letter in letters.bytes {
    _ = staircase.record(match letter {
      'c' => :correct
      'w' => :wrong
      else => :spoiled
    })
  }

  staircase
}

test "only answers in a row make a streak, and a spoiled trial doesn't end one" {
  expect after(two_down, "c").level == 10
  expect after(two_down, "cc").level == 6
  expect after(two_down, "cssc").level == 6
  expect after(two_down, "cwc").level == 12
  expect after(Procedure { ..two_down, up: 2 }, "wcw").level == 10
  expect after(Procedure { ..two_down, up: 2 }, "ww").level == 12
}

test "a reversal is at the level that was shown, and already takes the next step size" {
  var staircase = after(two_down, "cccc")
  expect staircase.record(:wrong)
    == Move { direction: :stronger, to: 4, reversal: 1, is_cut_short: false }
  expect staircase.reversals == [2]
  expect after(two_down, "ccccwccwcc").reversals == [2, 4, 3, 4]
}

test "the range cuts a step short, and that still sets the direction" {
  var staircase = after(two_down, "w")
  expect staircase.record(:wrong)
    == Move { direction: :stronger, to: 12, reversal: none, is_cut_short: true }
  expect after(Procedure { ..two_down, start: 12 }, "wcc").reversals == [12]
}

test "the threshold is the mean of an even number of the last reversals" {
  expect after(two_down, "ccccw").threshold() is none
  expect after(two_down, "ccccwcc").threshold() == 3
  expect after(two_down, "ccccwccw").threshold() == 3.5
  expect after(two_down, "ccccwccwcc").threshold() == 3.25
  expect after(Procedure { ..two_down, discard: 2 }, "ccccwccwcc").threshold() == 3.5
  expect after(Procedure { ..two_down, discard: 3 }, "ccccwccwcc").threshold() is none
  expect after(Procedure { ..two_down, discard: 9 }, "ccccwccwcc").threshold() is none
}

test "the mean is rounded half away from zero" {
  fine = Procedure { ..two_down, start: 0, lowest: -1, steps: [0.000001], down: 1 }
  expect after(fine, "wcw").threshold() == 0.000001
  expect after(fine, "cwc").threshold() == -0.000001
}

test "a threshold lies among the reversals" (procedure: Procedure, responses: List<Response>) {
  var staircase = Staircase(procedure)
  if staircase.is_waiting() {
    staircase.begin(Start { level: procedure.highest, threshold: none })
  }

  for response in responses { _ = staircase.record(response) }
  if staircase.threshold() is some(threshold) {
    expect staircase.reversals.any(level => level <= threshold)
    expect staircase.reversals.any(level => level >= threshold)
  }
}

fn follower(offset: Level) -> Staircase {
  Staircase(Procedure { ..two_down, origin: Origin { track: 1, offset } })
}

// The second of these has a threshold of 3.5.
fn others() -> List<Staircase> { [after(two_down, "ccccwcc"), after(two_down, "ccccwccw")] }

test "a start is the origin's threshold plus the offset, as far as the range allows" {
  (offset, level): (Level, Level) = each(
    (0, 3.5),
    (-1.25, 2.25),
    (8.5, 12),
    (8.500001, 12),
    (-3.500001, 0),
    (999_999_999_999.999999, 12),
    (-999_999_999_999.999999, 0),
  )
  expect follower(offset).start_due(others()) == Start { level, threshold: 3.5 }
}

test "if the origin has no threshold, nothing is added to its own start" {
  early = [after(two_down, "ccccwcc"), after(two_down, "ccccw")]
  expect follower(1).start_due(early) == Start { level: 10, threshold: none }
}

test "starting happens once, and isn't a move or a reversal" {
  expect Staircase(two_down).start_due(others()) is none

  var staircase = follower(1)
  staircase.begin(Start { level: 4.5, threshold: 3.5 })
  expect staircase.start_due(others()) is none
  expect staircase.record(:wrong)
    == Move { direction: :stronger, to: 8.5, reversal: none, is_cut_short: false }
}

test "the aims are those of Levitt's 1971 table" {
  (down, up, aim) =
    each((1, 1, "0.500"), (2, 1, "0.707"), (3, 1, "0.794"), (4, 1, "0.841"), (1, 2, "0.293"))
  expect Procedure { ..two_down, down, up }.aim().to_fixed(3) == aim
}

test "streaks of equal length aim at a half, however long they are" {
  length = each(2, 2000, 1 << 56)
  expect Procedure { ..two_down, down: length, up: length }.aim().to_fixed(3) == "0.500"
}
