// The two verdicts on one design: that of a single session, and that of many.
import server/scenarios { CommandResult }
import ./rehearsal { rehearsal, scripted }

const faulty: Str = """
  factor eye: left right
  block eyes \{; cross eye; order fixed; never eye=left then eye=right
    block look \{; show 1; order fixed; repeat up to 2 until 100% correct
      at most 1 in a row of stimulus
    }
  }
  observer blind \{; threshold 1000; spread 1; guess 0%; }
  """

test "a session lists its faults as they first happened, and each run that missed a goal"
    with scenarios {
  expect scripted(faulty, "w*4 c*2") == CommandResult {
    exit_code: 1,
    stdout: """
      Rehearsal with scripted responses, seed 1

      eyes (eye=left) > look
        trial  pass  stimulus  level   response
            1     1  1         1       wrong
            2     2  1         1       wrong
                     ! trial 2 breaks `at most 1 in a row of stimulus` (line 10): the order is fixed
      ! look stops after 2 passes, short of 100% correct in a pass

      ! eyes (eye=right) breaks `never eye=left then eye=right` (line 5): the order is fixed

      eyes (eye=right) > look
        trial  pass  stimulus  level   response
            3     1  1         1       wrong
            4     2  1         1       wrong
                     ! trial 4 breaks `at most 1 in a row of stimulus` (line 10): the order is fixed
      ! look stops after 2 passes, short of 100% correct in a pass

      Balance of eyes, after 1 complete pass
        condition  per pass  done
        eye=left          1     1
        eye=right         1     1

      Balance of look, after 4 complete passes
        condition   per pass  done  correct  spoiled
        stimulus=1         1     4       0%        0

      The session didn't go as designed, in 4 trials:
        `at most 1 in a row of stimulus` (line 10) was broken 2 times
        `never eye=left then eye=right` (line 5) was broken 1 time
        eyes (eye=left) > look never reached 100% correct in a pass
        eyes (eye=right) > look never reached 100% correct in a pass
      Scripted responses left unused: 2.

      """,
  }
}

test "many sessions list their faults in the design's order, and each block just once"
    with scenarios {
  expect rehearsal(faulty, "--observer blind --sessions 3") == CommandResult {
    exit_code: 1,
    stdout: """
      Rehearsal of 3 sessions with the observer blind, seeds 1 to 3

      Length
        session          trials  seed
        shortest              4  1
        median                4  1
        95th percentile       4  1
        longest               4  1

      3 of 3 sessions didn't go as designed:
        `never eye=left then eye=right` (line 5) was broken in 3 sessions, first with seed 1
        `at most 1 in a row of stimulus` (line 10) was broken in 3 sessions, first with seed 1
        look never reached 100% correct in a pass in 3 sessions, first with seed 1

      """,
  }
}

test "a session lists broken restrictions, then missed goals, and then that its script ran out"
    with scenarios {
  design = """
    block outer \{; copies 2
      block one \{; show 1; repeat up to 1 until 100% correct; }
      block two \{; show 1; repeat up to 2 until 100% correct; at most 1 in a row of stimulus; }
    }
    """
  expect scripted(design, "w*5").stdout.lines().last_items(6) == [
    "The session didn't go as designed, in 5 trials:",
    "  `at most 1 in a row of stimulus` (line 10) was broken 1 time",
    "  outer > one never reached 100% correct in a pass",
    "  outer > two never reached 100% correct in a pass",
    "  outer > one never reached 100% correct in a pass",
    "  the responses ran out before its end",
  ]
}
