// Staircases that start from another's threshold, with `from`.
import server/scenarios { CommandResult }
import ./rehearsal { lines_with, refusal, rehearsal, scripted }

test "a staircase starts from another's threshold" with scenarios {
  design = """
    staircase coarse \{; start 0.7; range 0 1; steps 0.3; down 1; }
    staircase fine \{; start 0.8; from coarse plus 0.1; range 0 1; steps 0.04 0.02; down 1; }
    block quick \{; show coarse; repeat 4; order fixed; }
    block main \{; show fine; repeat 4; order fixed; }
    """
  expect scripted(design, "c c w c w c c w") == CommandResult {
    stdout: """
      Rehearsal with scripted responses, seed 1

      quick
        trial  pass  stimulus  level   response
            1     1  coarse    0.7     correct   fainter, to 0.4
            2     2  coarse    0.4     correct   fainter, to 0.1
            3     3  coarse    0.1     wrong     stronger, to 0.4
                     reversal 1 of coarse at 0.1, turning stronger
            4     4  coarse    0.4     correct   fainter, to 0.1
                     reversal 2 of coarse at 0.4, turning fainter
      quick is complete after 4 passes

      main
        trial  pass  stimulus  level   response
            5     1  fine      0.35    wrong     stronger, to 0.39
                     fine starts at 0.35, from the threshold of coarse, 0.25
            6     2  fine      0.39    correct   fainter, to 0.37
                     reversal 1 of fine at 0.39, turning fainter
            7     3  fine      0.37    correct   fainter, to 0.35
            8     4  fine      0.35    wrong     stronger, to 0.37
                     reversal 2 of fine at 0.35, turning stronger
      main is complete after 4 passes

      Balance of quick, after 4 complete passes
        condition        per pass  done  correct  spoiled
        stimulus=coarse         1     4      75%        0

      Balance of main, after 4 complete passes
        condition      per pass  done  correct  spoiled
        stimulus=fine         1     4      50%        0

      Thresholds
        staircase  aims at  reversals  averaged  threshold
        coarse       50.0%          2         2  0.25
        fine         50.0%          2         2  0.37

      The session went as designed, in 8 trials.

      """,
  }
}

test "a track that finds no threshold keeps its own start, even once there is one" with scenarios {
  design = """
    staircase coarse \{; start 0.7; range 0 1; steps 0.3; down 1; }
    staircase fine \{; start 0.8; from coarse plus 0.1; range 0 1; steps 0.04 0.02; down 1; }
    block quick \{; show coarse; repeat 3; order fixed; }
    block both \{; show fine coarse; repeat 1; order fixed; }
    block main \{; show fine; repeat 3; order fixed; }
    """
  expect scripted(design, "c c w c c c w c") == CommandResult {
    stdout: """
      Rehearsal with scripted responses, seed 1

      quick
        trial  pass  stimulus  level   response
            1     1  coarse    0.7     correct   fainter, to 0.4
            2     2  coarse    0.4     correct   fainter, to 0.1
            3     3  coarse    0.1     wrong     stronger, to 0.4
                     reversal 1 of coarse at 0.1, turning stronger
      quick is complete after 3 passes

      both
        trial  pass  stimulus  level   response
            4     1  fine      0.8     correct   fainter, to 0.76
                     fine starts at 0.8, since coarse has no threshold yet
            5     1  coarse    0.4     correct   fainter, to 0.1
                     reversal 2 of coarse at 0.4, turning fainter
      both is complete after 1 pass

      main
        trial  pass  stimulus  level   response
            6     1  fine      0.76    correct   fainter, to 0.72
            7     2  fine      0.72    wrong     stronger, to 0.74
                     reversal 1 of fine at 0.72, turning stronger
            8     3  fine      0.74    correct   fainter, to 0.72
                     reversal 2 of fine at 0.74, turning fainter
      main is complete after 3 passes

      Balance of quick, after 3 complete passes
        condition        per pass  done  correct  spoiled
        stimulus=coarse         1     3      67%        0

      Balance of both, after 1 complete pass
        condition        per pass  done  correct  spoiled
        stimulus=fine           1     1     100%        0
        stimulus=coarse         1     1     100%        0

      Balance of main, after 3 complete passes
        condition      per pass  done  correct  spoiled
        stimulus=fine         1     3      67%        0

      Thresholds
        staircase  aims at  reversals  averaged  threshold
        coarse       50.0%          2         2  0.25
        fine         50.0%          2         2  0.73

      The session went as designed, in 8 trials.

      """,
  }
}

test "each track starts from the one whose values it shares" with scenarios {
  design = """
    factor eye: left right
    factor size: small large
    staircase fine \{; per size eye; start -10; from coarse plus -1.5; range -60 0; steps 2 1; down 1; }
    staircase coarse \{; per eye; start -12; range -60 0; steps 8 5; down 1; }
    block eyes \{; cross eye; order fixed
      block quick \{; show coarse; repeat 4; }
      block main \{; cross size; show fine; repeat 3; order fixed; }
    }
    """
  expect scripted(design, "c c w c  c w w c c w  c w c c  w c c w w c") == CommandResult {
    stdout: """
      Rehearsal with scripted responses, seed 1

      eyes (eye=left) > quick
        trial  pass  stimulus  level   response
            1     1  coarse    -12     correct   fainter, to -20
            2     2  coarse    -20     correct   fainter, to -28
            3     3  coarse    -28     wrong     stronger, to -23
                     reversal 1 of coarse[eye=left] at -28, turning stronger
            4     4  coarse    -23     correct   fainter, to -28
                     reversal 2 of coarse[eye=left] at -23, turning fainter
      quick is complete after 4 passes

      eyes (eye=left) > main
        trial  pass  size   stimulus  level   response
            5     1  small  fine      -27     correct   fainter, to -29
                     fine[size=small eye=left] starts at -27, from the threshold of coarse[eye=left], -25.5
            6     1  large  fine      -27     wrong     stronger, to -25
                     fine[size=large eye=left] starts at -27, from the threshold of coarse[eye=left], -25.5
            7     2  small  fine      -29     wrong     stronger, to -28
                     reversal 1 of fine[size=small eye=left] at -29, turning stronger
            8     2  large  fine      -25     correct   fainter, to -26
                     reversal 1 of fine[size=large eye=left] at -25, turning fainter
            9     3  small  fine      -28     correct   fainter, to -29
                     reversal 2 of fine[size=small eye=left] at -28, turning fainter
           10     3  large  fine      -26     wrong     stronger, to -25
                     reversal 2 of fine[size=large eye=left] at -26, turning stronger
      main is complete after 3 passes

      eyes (eye=right) > quick
        trial  pass  stimulus  level   response
           11     1  coarse    -12     correct   fainter, to -20
           12     2  coarse    -20     wrong     stronger, to -15
                     reversal 1 of coarse[eye=right] at -20, turning stronger
           13     3  coarse    -15     correct   fainter, to -20
                     reversal 2 of coarse[eye=right] at -15, turning fainter
           14     4  coarse    -20     correct   fainter, to -25
      quick is complete after 4 passes

      eyes (eye=right) > main
        trial  pass  size   stimulus  level   response
           15     1  small  fine      -19     wrong     stronger, to -17
                     fine[size=small eye=right] starts at -19, from the threshold of coarse[eye=right], -17.5
           16     1  large  fine      -19     correct   fainter, to -21
                     fine[size=large eye=right] starts at -19, from the threshold of coarse[eye=right], -17.5
           17     2  small  fine      -17     correct   fainter, to -18
                     reversal 1 of fine[size=small eye=right] at -17, turning fainter
           18     2  large  fine      -21     wrong     stronger, to -20
                     reversal 1 of fine[size=large eye=right] at -21, turning stronger
           19     3  small  fine      -18     wrong     stronger, to -17
                     reversal 2 of fine[size=small eye=right] at -18, turning stronger
           20     3  large  fine      -20     correct   fainter, to -21
                     reversal 2 of fine[size=large eye=right] at -20, turning fainter
      main is complete after 3 passes

      Balance of eyes, after 1 complete pass
        condition  per pass  done
        eye=left          1     1
        eye=right         1     1

      Balance of quick, after 8 complete passes
        condition        per pass  done  correct  spoiled
        stimulus=coarse         1     8      75%        0

      Balance of main, after 6 complete passes
        condition                 per pass  done  correct  spoiled
        size=small stimulus=fine         1     6      50%        0
        size=large stimulus=fine         1     6      50%        0

      Thresholds
        staircase                   aims at  reversals  averaged  threshold
        fine[size=small eye=left]     50.0%          2         2  -28.5
        fine[size=small eye=right]    50.0%          2         2  -17.5
        fine[size=large eye=left]     50.0%          2         2  -25.5
        fine[size=large eye=right]    50.0%          2         2  -20.5
        coarse[eye=left]              50.0%          2         2  -25.5
        coarse[eye=right]             50.0%          2         2  -17.5

      The session went as designed, in 20 trials.

      """,
  }
}

test "a spoiled first trial starts its track for good, and says so before any breach"
    with scenarios {
  design = """
    staircase coarse \{; start 0.7; range 0 1; steps 0.3 0.2 0.1; down 1; }
    staircase fine \{; start 0.8; from coarse; range 0 1; steps 0.04 0.02; down 1; }
    block quick \{; show coarse; repeat 3; order fixed; }
    block both \{; show coarse*3 fine; repeat 1; order fixed; never stimulus=coarse then stimulus=fine; }
    """
  expect scripted(design, "c c w c s w c c") == CommandResult {
    exit_code: 1,
    stdout: """
      Rehearsal with scripted responses, seed 1

      quick
        trial  pass  stimulus  level   response
            1     1  coarse    0.7     correct   fainter, to 0.4
            2     2  coarse    0.4     correct   fainter, to 0.1
            3     3  coarse    0.1     wrong     stronger, to 0.3
                     reversal 1 of coarse at 0.1, turning stronger
      quick is complete after 3 passes

      both
        trial  pass  stimulus  level   response
            4     1  coarse    0.3     correct   fainter, to 0.2
                     reversal 2 of coarse at 0.3, turning fainter
            5     1  fine      0.2     spoiled   back in the queue
                     fine starts at 0.2, from the threshold of coarse, 0.2
                     ! trial 5 breaks `never stimulus=coarse then stimulus=fine` (line 23): the order is fixed
            6     1  coarse    0.2     wrong     stronger, to 0.3
                     reversal 3 of coarse at 0.2, turning stronger
            7     1  coarse    0.3     correct   fainter, to 0.2
                     reversal 4 of coarse at 0.3, turning fainter
            8     1  fine      0.2     correct   fainter, to 0.16
                     ! trial 8 breaks `never stimulus=coarse then stimulus=fine` (line 23): the order is fixed
      both is complete after 1 pass

      Balance of quick, after 3 complete passes
        condition        per pass  done  correct  spoiled
        stimulus=coarse         1     3      67%        0

      Balance of both, after 1 complete pass
        condition        per pass  done  correct  spoiled
        stimulus=coarse         3     3      67%        0
        stimulus=fine           1     1     100%        1

      Thresholds
        staircase  aims at  reversals  averaged  threshold
        coarse       50.0%          4         4  0.225
        fine         50.0%          0         0  too few reversals

      The session didn't go as designed, in 8 trials:
        `never stimulus=coarse then stimulus=fine` (line 23) was broken 2 times

      """,
  }
}

test "many sessions start their tracks afresh, and print no starts" with scenarios {
  design = """
    staircase coarse \{; start 0.7; range 0 1; steps 0.2 0.1; down 1; }
    staircase fine \{; start 0.8; from coarse plus 0.05; range 0 1; steps 0.04 0.02; down 1; }
    block quick \{; show coarse; repeat 6; order fixed; }
    block main \{; show fine; repeat up to 40 until 4 reversals; order fixed; }
    observer keen \{; threshold 0.3; spread 0.05; guess 0%; }
    """
  expect rehearsal(design, "--observer keen --sessions 10") == CommandResult {
    stdout: """
      Rehearsal of 10 sessions with the observer keen, seeds 1 to 10

      Length
        session          trials  seed
        shortest             11  1
        median               17  7
        95th percentile      25  2
        longest              25  2

      Thresholds
        staircase  estimates  mean      SD        observer's true level  bias       worst seed
        coarse             7  0.278571  0.075593  0.3                    -0.021429  4
        fine              10  0.322     0.036071  0.3                    0.022      6

      Every session went as designed.

      """,
  }
}

const coarse_then_fine: Str = """
  staircase coarse \{; start 0.7; range 0 1; steps 0.3; down 1; }
  staircase fine \{; start 0.8; from coarse; range 0 1; steps 0.04 0.02; down 1; }
  block quick \{; show coarse; repeat 4; }
  block main \{; show fine; }
  """

test "a mistaken `from` is refused at its line" with scenarios {
  expect scripted(coarse_then_fine.replace("from coarse", "from rough plus 0.1"), "c")
    == refusal(9, "there's no staircase named `rough`")
  expect scripted(coarse_then_fine.replace("from coarse", "from fine"), "c")
    == refusal(9, "`fine` can't start from its own threshold")

  design = "factor orientation: upright tilted; {coarse_then_fine}".replace(
    "start 0.7",
    "per orientation; start 0.7",
  )
  expect scripted(design, "c") == refusal(11, "`coarse` runs per `orientation`, but `fine` doesn't")
}

test "a start outside the range is at its nearer end, and isn't a step that was cut short"
    with scenarios {
  (number, answer, start, move) =
    each(("0.9", "c", "1", "fainter, to 0.96"), ("-0.3", "w", "0", "stronger, to 0.04"))
  design = coarse_then_fine.replace("from coarse", "from coarse plus {number}")
  outcome = scripted(design, "c c w c {answer}")
  expect lines_with(outcome, "starts at")
    == ["fine starts at {start}, from the threshold of coarse, 0.25"]
  expect lines_with(outcome, move).size == 1
  expect lines_with(outcome, "its range").is_empty() and outcome.exit_code == 0
}

test "two staircases may start from each other" with scenarios {
  design = coarse_then_fine.replace("start 0.7", "start 0.7; from fine plus 0.2")
  expect lines_with(scripted(design, "c c w c c"), "starts at") == [
    "coarse starts at 0.7, since fine has no threshold yet",
    "fine starts at 0.25, from the threshold of coarse, 0.25",
  ]
}

test "a track doesn't start if the script runs out before its first trial" with scenarios {
  outcome = scripted(coarse_then_fine, "c c w c")
  expect outcome.exit_code == 1 and lines_with(outcome, "starts at").is_empty()
}

test "a start beyond the range gets no warning, but a move from there does" with scenarios {
  design = """
    staircase coarse \{; start 0.7; from fine; range 0 1; steps 0.3; down 1; }
    staircase fine \{; start 0.5; from coarse plus 0.9; range 0 1; steps 0.1; down 1; }
    block quick \{; show coarse; repeat 4; order fixed; }
    block main \{; show fine; repeat 3; order fixed; }
    """
  expect scripted(design, "c c w c  w c w") == CommandResult {
    stdout: """
      Rehearsal with scripted responses, seed 1

      quick
        trial  pass  stimulus  level   response
            1     1  coarse    0.7     correct   fainter, to 0.4
                     coarse starts at 0.7, since fine has no threshold yet
            2     2  coarse    0.4     correct   fainter, to 0.1
            3     3  coarse    0.1     wrong     stronger, to 0.4
                     reversal 1 of coarse at 0.1, turning stronger
            4     4  coarse    0.4     correct   fainter, to 0.1
                     reversal 2 of coarse at 0.4, turning fainter
      quick is complete after 4 passes

      main
        trial  pass  stimulus  level   response
            5     1  fine      1       wrong     stays at 1, the end of its range
                     fine starts at 1, from the threshold of coarse, 0.25
            6     2  fine      1       correct   fainter, to 0.9
                     reversal 1 of fine at 1, turning fainter
            7     3  fine      0.9     wrong     stronger, to 1
                     reversal 2 of fine at 0.9, turning stronger
      main is complete after 3 passes

      Balance of quick, after 4 complete passes
        condition        per pass  done  correct  spoiled
        stimulus=coarse         1     4      75%        0

      Balance of main, after 3 complete passes
        condition      per pass  done  correct  spoiled
        stimulus=fine         1     3      33%        0

      Thresholds
        staircase  aims at  reversals  averaged  threshold
        coarse       50.0%          2         2  0.25
        fine         50.0%          2         2  0.95
        Take care: fine ran into the end of its range 1 time.

      The session went as designed, in 7 trials.

      """,
  }
}
