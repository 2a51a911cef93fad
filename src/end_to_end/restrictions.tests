// Restrictions on the order: reporting their breaches, and meeting them alone or together.
import server/scenarios { CommandResult }
import ./designs { nested }
import ./rehearsal { lines_with, rehearsal, scripted }

test "a breach is reported, even across passes and after a spoiled trial" with scenarios {
  design = "block b \{; show 1 2; order fixed; repeat 2; at most 1 in a row of stimulus; }"
  expect scripted(design, "c c c c").exit_code == 0

  outcome = scripted(design, "s c c  c s c")
  expect outcome.exit_code == 1
  expect lines_with(outcome, "in a row") == [
    "! trial 4 breaks `at most 1 in a row of stimulus` (line 5): the order is fixed",
    "! trial 6 breaks `at most 1 in a row of stimulus` (line 5): the order is fixed",
    "`at most 1 in a row of stimulus` (line 5) was broken 2 times",
  ]
}

test "an outer block's restrictions are about its own conditions" with scenarios {
  design = nested.replace("repeat 2", "repeat 2; never eye=right then eye=left")
  expect lines_with(scripted(design, "c*8"), "!") == [
    "! eyes (pass 2, eye=left) breaks `never eye=right then eye=left` (line 13): the order is fixed",
  ]
}

test "a shuffled block meets its restrictions, and plans again after a spoiled trial"
    with scenarios {
  design = "block b \{; show 1 2 3; copies 10; repeat 3; at most 1 in a row of stimulus; }"
  expect rehearsal(design, "--responses - --seed {each(1..6)}", "c s s c s c*88").exit_code == 0
}

test "a restriction that can't be met gives way to balance, as little as it can" with scenarios {
  outcome = scripted("block b \{; show 1*5 2; at most 2 in a row of stimulus; }", "c*6")
  expect outcome.exit_code == 1
  expect lines_with(outcome, "no order of the rest of the pass could meet").size == 1
  expect lines_with(outcome, "stimulus=1") == ["stimulus=1         5     5     100%        0"]
}

test "restrictions that only conflict together are reported" with scenarios {
  design =
    "block b \{; show 1 2; never stimulus=1 then stimulus=2; never stimulus=2 then stimulus=1; }"
  expect lines_with(scripted(design, "c c"), "no order was found that meets").size == 1
}

test "alternating eyes and keeping catch trials apart are met together" with scenarios {
  design = """
    factor eye: left right; factor kind: test catch
    block b \{; cross eye kind; show 1; copies 8
      at most 1 in a row of eye; never kind=catch then kind=catch
    }
    """
  expect rehearsal(design, "--responses - --seed {each(1..=10)}", "c*32").exit_code == 0
}

const steady_observer: Str = "observer o \{; threshold 0.3; spread 0.05; guess 50%; }"

test "two restrictions on 8 trials are met together, whatever the seed" with scenarios {
  design = """
    factor side: left right; factor size: small large
    block main \{; cross side size; show 1; repeat 2
      at most 2 in a row of size; never side=left size=large then size=small
    }
    {steady_observer}
    """
  expect rehearsal(design, "--observer o --sessions 1000") == CommandResult {
    stdout: """
      Rehearsal of 1,000 sessions with the observer o, seeds 1 to 1000

      Length
        session          trials  seed
        shortest              8  1
        median                8  1
        95th percentile       8  1
        longest               8  1

      Every session went as designed.

      """,
  }
}

test "two restrictions that leave three passes of 16 hardly any orders are met together"
    with scenarios {
  design = """
    factor side: left right; factor cue: valid*3 invalid
    block main \{; cross side cue; {each("show 1", "block inner \{; show 1; }")}; copies 2; repeat 3
      at most 1 in a row of side; at most 3 in a row of cue
    }
    {steady_observer}
    """
  outcome = rehearsal(design, "--observer o --sessions 100")
  expect lines_with(outcome, "longest") == ["longest              48  1"]
  expect outcome.stdout.ends_with("\nEvery session went as designed.\n") and outcome.exit_code == 0
}

test "two restrictions beside a run that nothing ends are met for as long as that allows"
    with scenarios {
  design = """
    factor side: left right; factor cue: valid*3 invalid
    block main \{; cross side cue; show 1; copies 2; repeat up to 1000000000 until 100% correct
      at most 1 in a row of side; at most 3 in a row of cue
      at most {each("48", "1000000000000")} in a row of stimulus
    }
    """
  expect rehearsal(design, "--responses - --seed {each(1..=5)}", "w*32 c*16").exit_code == 0
}
