// Interleaved staircases, and the track that each trial belongs to.
import server/scenarios
import ./designs { interleaved }
import ./rehearsal { lines_with, scripted, transcript }

test "interleaved staircases each follow their own responses" with scenarios {
  expect transcript(scripted(interleaved, "c w  s w w  c c")) == """

    main
      trial  pass  size   stimulus  level   response
          1     1  small  contrast  0.5     correct   fainter, to 0.3
          2     1  large  contrast  0.5     wrong     stronger, to 0.6, the end of its range
          3     2  small  contrast  0.3     spoiled   back in the queue
          4     2  large  contrast  0.6     wrong     stays at 0.6, the end of its range
          5     2  small  contrast  0.3     wrong     stronger, to 0.4
                   reversal 1 of contrast[size=small] at 0.3, turning stronger
          6     3  small  contrast  0.4     correct   fainter, to 0.3
                   reversal 2 of contrast[size=small] at 0.4, turning fainter
          7     3  large  contrast  0.6     correct   fainter, to 0.5
                   reversal 1 of contrast[size=large] at 0.6, turning fainter
    main is complete after 3 passes

    Balance of main, after 3 complete passes
      condition                     per pass  done  correct  spoiled
      size=small stimulus=contrast         1     3      67%        1
      size=large stimulus=contrast         1     3      33%        0

    Thresholds
      staircase             aims at  reversals  averaged  threshold
      contrast[size=small]    50.0%          2         2  0.35
      contrast[size=large]    50.0%          1         0  too few reversals
      Take care: contrast[size=large] ran into the end of its range 2 times.

    The session went as designed, in 7 trials.
    """
}

test "a track is chosen by all of its `per` factors, wherever they're crossed" with scenarios {
  design = """
    factor eye: left right; factor size: small large
    staircase dim \{; per eye size; start 5; range 0 9; steps 1; down 1; }
    block eyes \{; cross eye; order fixed; repeat 2
      block sizes \{; cross size; show dim; order fixed; }
    }
    """
  outcome = scripted(design, "c c w w  w c c w")
  expect lines_with(outcome, ", to ").map(line => copy line.last_bytes(1))
    == ["4", "4", "6", "6", "5", "3", "5", "7"]
  expect lines_with(outcome, "reversal 1") == [
    "reversal 1 of dim[eye=left size=small] at 4, turning stronger",
    "reversal 1 of dim[eye=right size=small] at 6, turning fainter",
  ]
}
