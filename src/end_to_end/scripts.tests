// Scripts that have too few responses, or too many.
import server/scenarios
import ./designs { nested, sides }
import ./rehearsal { lines_with, scripted }

test "a script that runs out stops the session, and no unfinished pass counts as complete"
    with scenarios {
  outcome = scripted(nested, "c c c")
  expect outcome.exit_code == 1
  expect lines_with(outcome, "Balance") == [
    "Balance of eyes, after 0 complete passes",
    "Balance of warm_up, after 2 complete passes",
    "Balance of test, after 1 complete pass",
  ]
  expect outcome.stdout.contains("  eye=left          1     1\n  eye=right         1     0\n")
  expect outcome.stdout.ends_with(
    "The session didn't go as designed, in 3 trials:\n  the responses ran out before its end\n"
  )
}

test "responses that are left over are mentioned" with scenarios {
  outcome = scripted(sides, "c*7")
  expect outcome.exit_code == 0 and outcome.stdout.ends_with("Scripted responses left unused: 3.\n")
}
