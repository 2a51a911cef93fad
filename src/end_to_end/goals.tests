// Blocks that repeat until they reach a goal.
import server/scenarios
import ./designs { interleaved, nested, sides }
import ./rehearsal { lines_with, scripted }

test "a block goes on until its slowest staircase is done, and finishes that pass" with scenarios {
  design = interleaved.replace("repeat 3", "repeat up to 9 until 1 reversal")
  outcome = scripted(design, "c c  c w  w c")
  expect outcome.exit_code == 0
  expect lines_with(outcome, "is complete")
    == ["main is complete after 3 passes, having reached 1 reversal of every staircase"]
  expect lines_with(outcome, "reversal 2")
    == ["reversal 2 of contrast[size=large] at 0.4, turning fainter"]
}

test "reversals from an earlier run of a block don't count toward its goal" with scenarios {
  design = nested.replace("show contrast", "show contrast; repeat up to 9 until 1 reversal")
  outcome = scripted(design, "c c w   c c w   c w w c   c c")
  expect lines_with(outcome, "test is complete").map(line => copy line.cut(',').0) == [
    "test is complete after 2 passes",
    "test is complete after 2 passes",
    "test is complete after 3 passes",
    "test is complete after 1 pass",
  ]
}

test "practice repeats until a pass is good enough, and a missed goal is reported" with scenarios {
  design = sides.replace("repeat 2", "repeat up to 3 until 100% correct")
  expect lines_with(scripted(design, "c w  s c c"), "practice is")
    == ["practice is complete after 2 passes, having reached 100% correct in a pass"]

  outcome = scripted(design, "c w  w c  c w")
  expect outcome.exit_code == 1
  expect lines_with(outcome, "100% correct") == [
    "! practice stops after 3 passes, short of 100% correct in a pass",
    "practice never reached 100% correct in a pass",
  ]
}
