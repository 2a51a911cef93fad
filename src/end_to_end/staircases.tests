// Interleaved staircases, the track that each trial belongs to, and thresholds.
import server/scenarios { CommandResult }
import ./designs { interleaved }
import ./rehearsal { lines_with, scripted, transcript }

test "interleaved staircases each follow their own responses" with scenarios {
  expect transcript(scripted(interleaved, "c w  s w w  c c")) == """

    main
      trial  pass  size   stimulus  level   response
          1     1  small  contrast  0.5     correct   fainter, to 0.3
          2     1  large  contrast  0.5     wrong     stronger, to 0.6, the end of its range
          3     2  small  contrast  0.3     spoiled   back in the queue
          4     2  large  contrast  0.6     wrong     stays at 0.6, the end of its range
          5     2  small  contrast  0.3     wrong     stronger, to 0.4
                   reversal 1 of contrast[size=small] at 0.3, turning stronger
          6     3  small  contrast  0.4     correct   fainter, to 0.3
                   reversal 2 of contrast[size=small] at 0.4, turning fainter
          7     3  large  contrast  0.6     correct   fainter, to 0.5
                   reversal 1 of contrast[size=large] at 0.6, turning fainter
    main is complete after 3 passes

    Balance of main, after 3 complete passes
      condition                     per pass  done  correct  spoiled
      size=small stimulus=contrast         1     3      67%        1
      size=large stimulus=contrast         1     3      33%        0

    Thresholds
      staircase             aims at  reversals  averaged  threshold
      contrast[size=small]    50.0%          2         2  0.35
      contrast[size=large]    50.0%          1         0  too few reversals
      Take care: contrast[size=large] ran into the end of its range 2 times.

    The session went as designed, in 7 trials.
    """
}

test "a track is chosen by all of its `per` factors, wherever they're crossed" with scenarios {
  design = """
    factor eye: left right; factor size: small large
    staircase dim \{; per eye size; start 5; range 0 9; steps 1; down 1; }
    block eyes \{; cross eye; order fixed; repeat 2
      block sizes \{; cross size; show dim; order fixed; }
    }
    """
  outcome = scripted(design, "c c w w  w c c w")
  expect lines_with(outcome, ", to ").map(line => copy line.last_bytes(1))
    == ["4", "4", "6", "6", "5", "3", "5", "7"]
  expect lines_with(outcome, "reversal 1") == [
    "reversal 1 of dim[eye=left size=small] at 4, turning stronger",
    "reversal 1 of dim[eye=right size=small] at 6, turning fainter",
  ]
}

test "a negative threshold is rounded away from zero, even where the script runs out"
    with scenarios {
  design = """
    factor unused: common*99999999999999999999 rare
    staircase dim \{; start 0; range -1 1; steps 0.000002 0.000001; down 1; up 2; discard 1; }
    block main \{; show dim; repeat 20; order fixed; }
    """
  expect scripted(design, "c w s w c w w c") == CommandResult {
    exit_code: 1,
    stdout: """
      Rehearsal with scripted responses, seed 1

      main
        trial  pass  stimulus  level   response
            1     1  dim       0       correct   fainter, to -0.000002
            2     2  dim       -0.000002  wrong
            3     3  dim       -0.000002  spoiled   back in the queue
            4     3  dim       -0.000002  wrong     stronger, to -0.000001
                     reversal 1 of dim at -0.000002, turning stronger
            5     4  dim       -0.000001  correct   fainter, to -0.000002
                     reversal 2 of dim at -0.000001, turning fainter
            6     5  dim       -0.000002  wrong
            7     6  dim       -0.000002  wrong     stronger, to -0.000001
                     reversal 3 of dim at -0.000002, turning stronger
            8     7  dim       -0.000001  correct   fainter, to -0.000002
                     reversal 4 of dim at -0.000001, turning fainter

      Balance of main, after 7 complete passes
        condition     per pass  done  correct  spoiled
        stimulus=dim         1     7      43%        1

      Thresholds
        staircase  aims at  reversals  averaged  threshold
        dim          29.3%          4         2  -0.000002

      The session didn't go as designed, in 8 trials:
        the responses ran out before its end

      """,
  }
}
