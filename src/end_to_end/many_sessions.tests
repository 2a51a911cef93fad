// The summary that --sessions prints. src/batch_model.tests checks it on drawn designs.
import server/scenarios { CommandResult }
import ./rehearsal { rehearsal }

const dim: Str = """
  staircase dim \{; start 0.5; range 0 1; steps 0.1; down 1; }
  block main \{; show dim; repeat up to 40 until 4 reversals; }
  observer keen \{; threshold 0.3; spread 0.05; guess 0%; }
  """

const last_seed: Str = "18446744073709551615"

test "sessions that all go as designed get only a summary" with scenarios {
  expect rehearsal(dim, "--observer keen --sessions 5") == CommandResult {
    stdout: """
      Rehearsal of 5 sessions with the observer keen, seeds 1 to 5

      Length
        session          trials  seed
        shortest              7  1
        median                7  1
        95th percentile      10  3
        longest              10  3

      Thresholds
        staircase  estimates  mean   SD        observer's true level  bias    worst seed
        dim                5  0.295  0.044721  0.3                    -0.005  2

      Every session went as designed.

      """,
  }
}

test "one session with --sessions gets only a summary, even with the last seed" with scenarios {
  expect rehearsal(dim, "--observer keen --seed {last_seed} --sessions 1") == CommandResult {
    stdout: """
      Rehearsal of 1 session with the observer keen, seed 18446744073709551615

      Length
        session          trials  seed
        shortest              9  18446744073709551615
        median                9  18446744073709551615
        95th percentile       9  18446744073709551615
        longest               9  18446744073709551615

      Thresholds
        staircase  estimates  mean   SD  observer's true level  bias    worst seed
        dim                1  0.225  -   0.3                    -0.075  18446744073709551615

      Every session went as designed.

      """,
  }
}

test "a figure that doesn't exist is a dash, and a missing threshold is left out" with scenarios {
  design = """
    factor eye: left right
    staircase dim \{; start 0.4; range 0.2 1; steps 0.1; down 1; }
    staircase gap \{; start 4; range 0 8; steps 1; down 1; }
    staircase spare \{; start 1; range 0 2; steps 1; down 2; }
    block eyes \{; cross eye; order fixed
      block measure \{; show dim; repeat up to 3 until 2 reversals; }
    }
    block last \{; cross eye; show gap; order fixed; repeat up to 4 until 2 reversals; }
    observer keen \{; threshold 0.2; threshold 4 when stimulus=gap
      threshold 5 when stimulus=gap eye=left; spread 0.05; spread 1 when stimulus=gap; guess 0%
    }
    """
  expect rehearsal(design, "--observer keen --seed 20 --sessions 6") == CommandResult {
    exit_code: 1,
    stdout: """
      Rehearsal of 6 sessions with the observer keen, seeds 20 to 25

      Length
        session          trials  seed
        shortest              9  21
        median               10  20
        95th percentile      12  23
        longest              12  23

      Thresholds
        staircase  estimates  mean      SD        observer's true level  bias  worst seed
        dim                5  0.26      0.022361  0.2                    0.06  23
        gap                6  4.166667  1.080123  varies by condition    -     -
        spare              0  -         -         never shown            -     -
        Take care: dim ran into the end of its range in 3 sessions, first with seed 20.

      6 of 6 sessions didn't go as designed:
        measure never reached 2 reversals of every staircase in 6 sessions, first with seed 20

      """,
  }
}

// The cells of the first row of the table of thresholds.
fn first_track(outcome: CommandResult) -> List<Text> {
  outcome.stdout.lines()[11]
    .split_text("  ")
    .filter(it => not it.is_empty())
    .map(it => copy it.trim())
}

test "a true level may be out of reach, or have no estimates beside it" with scenarios {
  guessing = rehearsal(dim.replace("guess 0%", "guess 60%"), "--observer keen --sessions 3")
  expect first_track(guessing)[4..] == ["no level gives that aim", "-", "-"]

  brief = rehearsal(dim.replace("up to 40 until 4 reversals", "2"), "--observer keen --sessions 3")
  expect first_track(brief) == ["dim", "0", "-", "-", "0.3", "-", "-"]
}

test "a summary of many lists broken restrictions, and then missed goals" with scenarios {
  design = """
    factor side: left right
    block main \{; cross side; show 1; order fixed; repeat up to 2 until 100% correct
      never side=right then side=right
      at most 1 in a row of side=left
    }
    observer fidget \{; threshold 0; spread 1; guess 50%; spoil 30%; }
    """
  expect rehearsal(design, "--observer fidget --seed 3 --sessions 20") == CommandResult {
    exit_code: 1,
    stdout: """
      Rehearsal of 20 sessions with the observer fidget, seeds 3 to 22

      Length
        session          trials  seed
        shortest              2  3
        median                3  6
        95th percentile       5  15
        longest               7  19

      6 of 20 sessions didn't go as designed:
        `never side=right then side=right` (line 7) was broken in 4 sessions, first with seed 6
        `at most 1 in a row of side=left` (line 8) was broken in 2 sessions, first with seed 19
        main never reached 100% correct in a pass in 1 session, first with seed 19

      """,
  }
}

test "faults are in the order of their lines, and a session counts once in each" with scenarios {
  design = """
    block first \{; show 1; repeat up to 1 until 100% correct; }
    block outer \{; cross eye; order fixed; repeat 2; blocks shuffled
      block one \{; show 1; repeat up to 3 until 100% correct; at most 1 in a row of stimulus; }
      block two \{; show 1; repeat up to 3 until 100% correct; at most 3 in a row of stimulus; }
      never eye=left then eye=right
    }
    factor eye: left right
    observer blind \{; threshold 1000; spread 1; guess 0%; }
    """
  outcome = rehearsal(design, "--observer blind --seed 7 --sessions 4")
  expect outcome.stdout.lines().last_items(6) == [
    "4 of 4 sessions didn't go as designed:",
    "  `at most 1 in a row of stimulus` (line 13) was broken in 4 sessions, first with seed 7",
    "  `never eye=left then eye=right` (line 20) was broken in 4 sessions, first with seed 7",
    "  first never reached 100% correct in a pass in 4 sessions, first with seed 7",
    "  one never reached 100% correct in a pass in 4 sessions, first with seed 7",
    "  two never reached 100% correct in a pass in 4 sessions, first with seed 7",
  ]
}

test "a wrong use of --sessions is refused by name" with scenarios {
  outcome = rehearsal(
    dim,
    each(
      "--observer keen --sessions {each("0", "-1", "1000001", "2.5", "many", "9".repeat(30), "")}",
      "--responses - --sessions 2",
      "--observer keen --responses - --sessions 2",
      "--observer keen --seed {last_seed} --sessions 2",
      "--observer keen --seed 18446744073708551617 --sessions 1000000",
    ),
  )
  expect outcome.exit_code == 2 and outcome.stdout == "" and outcome.stderr.contains("--sessions")
}

test "the seeds of many sessions may end at the last one" with scenarios {
  outcome = rehearsal(dim, "--observer keen --seed 18446744073709551613 --sessions 3")
  expect outcome.exit_code == 0
  expect outcome.stdout.contains("seeds 18446744073709551613 to {last_seed}\n")
}
