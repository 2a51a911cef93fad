// A seed repeats its session. Labs have recorded seeds, so the orders here can't change (rule 7).
import server/scenarios { CommandResult }
import ./designs { detection }
import ./rehearsal { lines_with, rehearsal, scripted, stimuli, transcript }

test "the seed decides the order" with scenarios {
  design = "block b \{; show 1 2 3 4 5 6; }"
  seed = each(7, 8)
  first = transcript(rehearsal(design, "--responses - --seed 7", "c*6"))
  expect (transcript(rehearsal(design, "--responses - --seed {seed}", "c*6")) == first)
    == (seed == 7)
}

test "a script of an observer's responses gives the same session" (seed: u64) with scenarios {
  simulated = rehearsal(detection, "--observer typical --seed {seed}")
  responses =
    lines_with(simulated, "  contrast  ").map(line => copy line.words().list()[5]).join(" ")
  expect rehearsal(detection, "--observer typical --seed {seed}") == simulated

  // Only a model has true levels, which come at the ends of the lines of thresholds.
  replayed = transcript(rehearsal(detection, "--responses - --seed {seed}", responses))
    .lines()
    .map(line => copy line)
  expect replayed.size == transcript(simulated).lines().size
  for at, line in transcript(simulated).lines() {
    is_threshold = line.starts_with("  staircase ") or line.starts_with("  contrast[")
    expect if is_threshold { line.starts_with(replayed[at] + " ") } else { line == replayed[at] }
  }
}

test "a recorded seed keeps its order in a pass that the bounded search orders" with scenarios {
  pairs = "at most 2 in a row of stimulus"
  ban = "never stimulus=1 then stimulus=2"
  (lines, order) = each(
    ("show 1*6 2*6 3*5; {pairs}; {ban}", "332211321132232211"),
    ("show 1 2 3 4 5 6 7 8 9; {pairs}; {ban}", "4952682713"),
    ("show 1*3 2*3 3*2; {pairs}", "213221231"),
    ("show 1*3 2*3; {ban}; never stimulus=2 then stimulus=1", "2221111"),
    ("show 1*3 2; copies 2", "121111211"),
  )
  expect stimuli(scripted("block b \{; {lines}; }", "c c c s c*20")) == order
}

test "a recorded seed keeps its order after a spoiled trial in a pass of 10,000" with scenarios {
  outcome = scripted("block b \{; show 1 2 3 4; copies 2500; }", "c s c*18")
  expect stimuli(outcome) == "12243434424332343224"
}

test "a recorded seed keeps its order in a pass that the full search orders" with scenarios {
  design = """
    factor side: left right; factor cue: valid*3 invalid
    block main \{; cross side cue; show 1; repeat 2
      at most 1 in a row of side; at most 3 in a row of cue
    }
    """
  expect scripted(design, "c s c*7  c*7 s c", 7) == CommandResult {
    exit_code: 1,
    stdout: """
      Rehearsal with scripted responses, seed 7

      main
        trial  pass  side   cue      stimulus  level   response
            1     1  right  valid    1         1       correct
            2     1  left   valid    1         1       spoiled   back in the queue
            3     1  right  valid    1         1       correct
            4     1  left   invalid  1         1       correct
            5     1  right  valid    1         1       correct
            6     1  left   valid    1         1       correct
            7     1  left   valid    1         1       correct
                     ! trial 7 breaks `at most 1 in a row of side` (line 7): no order of the rest of the pass could meet every restriction
            8     1  right  invalid  1         1       correct
            9     1  left   valid    1         1       correct
           10     2  right  valid    1         1       correct
           11     2  left   invalid  1         1       correct
           12     2  right  valid    1         1       correct
           13     2  left   valid    1         1       correct
           14     2  right  invalid  1         1       correct
           15     2  left   valid    1         1       correct
           16     2  right  valid    1         1       correct
           17     2  left   valid    1         1       spoiled   back in the queue
           18     2  left   valid    1         1       correct
                     ! trial 18 breaks `at most 1 in a row of side` (line 7): no order of the rest of the pass could meet every restriction
                     ! trial 18 breaks `at most 3 in a row of cue` (line 8): no order of the rest of the pass could meet every restriction
      main is complete after 2 passes

      Balance of main, after 2 complete passes
        condition                          per pass  done  correct  spoiled
        side=left cue=valid stimulus=1            3     6     100%        2
        side=left cue=invalid stimulus=1          1     2     100%        0
        side=right cue=valid stimulus=1           3     6     100%        0
        side=right cue=invalid stimulus=1         1     2     100%        0

      The session didn't go as designed, in 18 trials:
        `at most 1 in a row of side` (line 7) was broken 2 times
        `at most 3 in a row of cue` (line 8) was broken 1 time

      """,
  }
}

test "recorded seeds keep their sessions in passes of over 10,000 with spoiled trials"
    with scenarios {
  set_time_limit(120s)
  design = """
    factor side: left right
    staircase dim \{; per side; start 9; range -20 20; steps 1; down 2; }
    block free \{; cross side; show dim*2 1; copies 1700; }
    block restricted \{; cross side; show dim*2 1; copies 1700; at most 3 in a row of side; }
    observer o \{; threshold 3; spread 2; guess 50%; spoil 4%; }
    """
  expect rehearsal(design, "--observer o --sessions 3") == CommandResult {
    stdout: """
      Rehearsal of 3 sessions with the observer o, seeds 1 to 3

      Length
        session          trials  seed
        shortest          21219  1
        median            21258  3
        95th percentile   21293  2
        longest           21293  2

      Thresholds
        staircase        estimates  mean      SD        observer's true level  bias       worst seed
        dim[side=left]           3  2.015993  0.211557  2.306853               -0.29086   3
        dim[side=right]          3  2.138661  0.178171  2.306853               -0.168192  3

      Every session went as designed.

      """,
  }
}
