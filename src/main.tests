// The command line, and input that stops a rehearsal from starting. The tests of what a rehearsal
// prints are in end_to_end/, by subject.
import server/scenarios { CommandResult }
import ./end_to_end/designs { detection, sides }
import ./end_to_end/rehearsal { rehearsal, scripted }

test "bad input is refused before any trial" with scenarios {
  expect scripted("block b \{; }", "c") == CommandResult {
    exit_code: 2,
    stderr: "trials: design:1: this block needs a `show` line, or blocks inside it\n",
  }

  expect scripted(sides, "c\nc*0") == CommandResult {
    exit_code: 2,
    stderr: "trials: -:2: in `c*0`, * needs a whole number of 1 or more\n",
  }

  expect rehearsal(sides, "--responses gone")
    == CommandResult { exit_code: 2, stderr: "trials: gone: no such file or folder\n" }
}

test "the command takes one source of responses, which has to exist" with scenarios {
  outcome = rehearsal(detection, each("", "--observer typical --responses -"))
  expect outcome.exit_code == 2 and outcome.stderr.contains("give either --observer or --responses")
  expect rehearsal(detection, "--observer tired") == CommandResult {
    exit_code: 2,
    stderr: "trials: the design has no observer named `tired` (it has typical)\n",
  }
}
