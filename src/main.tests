// These tests run the real main on a simulated machine.
import server/scenarios { CommandResult }
import ./end_to_end/designs { detection, interleaved, nested, sides }
import ./end_to_end/rehearsal { column, lines_with, refusal, rehearsal, scripted, stimuli }

test "bad input is refused before any trial" with scenarios {
  expect scripted("block b \{; }", "c") == CommandResult {
    exit_code: 2,
    stderr: "trials: design:1: this block needs a `show` line, or blocks inside it\n",
  }

  expect scripted(sides, "c\nc*0") == CommandResult {
    exit_code: 2,
    stderr: "trials: -:2: in `c*0`, * needs a whole number of 1 or more\n",
  }

  expect rehearsal(sides, "--responses gone")
    == CommandResult { exit_code: 2, stderr: "trials: gone: no such file or folder\n" }
}

test "inner blocks run for each outer condition, and tracks carry on between them" with scenarios {
  outcome = scripted(nested, "c c  c w  c c  c w")
  expect lines_with(outcome, ">") == [
    "eyes (pass 1, eye=left) > warm_up",
    "eyes (pass 1, eye=left) > test",
    "eyes (pass 1, eye=right) > warm_up",
    "eyes (pass 1, eye=right) > test",
    "eyes (pass 2, eye=left) > warm_up",
    "eyes (pass 2, eye=left) > test",
    "eyes (pass 2, eye=right) > warm_up",
    "eyes (pass 2, eye=right) > test",
  ]
  expect lines_with(outcome, ", to ").map(line => copy line.last_bytes(1)) == ["4", "6", "3", "7"]
}

test "an outer block keeps its weights and copies" with scenarios {
  order = each("fixed", "shuffled")
  design = """
    factor eye: left*3 right
    block eyes \{; cross eye; copies 2; order {order}; block b \{; show 1; }; }
    """
  outcome = scripted(design, "c*8")
  expect lines_with(outcome, "eyes (eye=left) > b").size == 6
  expect lines_with(outcome, "eyes (eye=right) > b").size == 2
  expect outcome.stdout.contains("  eye=left          6     6\n  eye=right         2     2\n")
}

test "shuffled inner blocks each run once, in either order" with scenarios {
  design =
    "block all \{; repeat 20; blocks shuffled; block a \{; show 1; }; block b \{; show 1; }; }"
  names = lines_with(scripted(design, "c*40"), ">").map(line => copy line.last_bytes(1))
  expect Set.of(names.chunks(2).map(pair => pair.join(""))).keys().sorted() == ["ab", "ba"]
}

test "a script that runs out stops the session, and no unfinished pass counts as complete"
    with scenarios {
  outcome = scripted(nested, "c c c")
  expect outcome.exit_code == 1
  expect lines_with(outcome, "Balance") == [
    "Balance of eyes, after 0 complete passes",
    "Balance of warm_up, after 2 complete passes",
    "Balance of test, after 1 complete pass",
  ]
  expect outcome.stdout.contains("  eye=left          1     1\n  eye=right         1     0\n")
  expect outcome.stdout.ends_with(
    "The session didn't go as designed, in 3 trials:\n  the responses ran out before its end\n"
  )
}

test "responses that are left over are mentioned" with scenarios {
  outcome = scripted(sides, "c*7")
  expect outcome.exit_code == 0 and outcome.stdout.ends_with("Scripted responses left unused: 3.\n")
}

test "a block goes on until its slowest staircase is done, and finishes that pass" with scenarios {
  design = interleaved.replace("repeat 3", "repeat up to 9 until 1 reversal")
  outcome = scripted(design, "c c  c w  w c")
  expect outcome.exit_code == 0
  expect lines_with(outcome, "is complete")
    == ["main is complete after 3 passes, having reached 1 reversal of every staircase"]
  expect lines_with(outcome, "reversal 2")
    == ["reversal 2 of contrast[size=large] at 0.4, turning fainter"]
}

test "reversals from an earlier run of a block don't count toward its goal" with scenarios {
  design = nested.replace("show contrast", "show contrast; repeat up to 9 until 1 reversal")
  outcome = scripted(design, "c c w   c c w   c w w c   c c")
  expect lines_with(outcome, "test is complete").map(line => copy line.cut(',').0) == [
    "test is complete after 2 passes",
    "test is complete after 2 passes",
    "test is complete after 3 passes",
    "test is complete after 1 pass",
  ]
}

test "practice repeats until a pass is good enough, and a missed goal is reported" with scenarios {
  design = sides.replace("repeat 2", "repeat up to 3 until 100% correct")
  expect lines_with(scripted(design, "c w  s c c"), "practice is")
    == ["practice is complete after 2 passes, having reached 100% correct in a pass"]

  outcome = scripted(design, "c w  w c  c w")
  expect outcome.exit_code == 1
  expect lines_with(outcome, "100% correct") == [
    "! practice stops after 3 passes, short of 100% correct in a pass",
    "practice never reached 100% correct in a pass",
  ]
}

test "it takes one source of responses, which has to exist" with scenarios {
  outcome = rehearsal(detection, each("", "--observer typical --responses -"))
  expect outcome.exit_code == 2 and outcome.stderr.contains("give either --observer or --responses")
  expect rehearsal(detection, "--observer tired") == CommandResult {
    exit_code: 2,
    stderr: "trials: the design has no observer named `tired` (it has typical)\n",
  }
}

test "long staircases find the observer's true levels" with scenarios {
  design = detection.replace("repeat 10", "repeat 300")
  rows = lines_with(rehearsal(design, "--observer typical --seed {each(1..4)}"), "70.7%")
  expect rows.size == 2
  for at, row in rows {
    [_, _, _, _, estimate, truth] = row.words().list() else panic("a row has six cells")
    expect truth == ["29.306853", "14.306853"][at]
    expect (
      (estimate.to_float() else panic("a number")) - (truth.to_float() else panic("a number"))
    ).abs() < 1.0
  }
}

test "an exception that a staircase's trials never meet doesn't hide its true level"
    with scenarios {
  design = """
    factor size: small large
    staircase dim \{; start 5; range 0 10; steps 1; down 1; }
    block practice \{; cross size; show 9; }
    block main \{; show dim; }
    observer typical \{; threshold 3; threshold 6 when size=small; spread 1; guess 0%; }
    """
  expect lines_with(rehearsal(design, "--observer typical"), "50.0%")
    == ["dim          50.0%          0         0  too few reversals  3"]
}

test "a no-break space, as in text pasted from a document, separates values" with scenarios {
  expect scripted(sides.replace("left right", "left\u{A0}right"), "c*4") == scripted(sides, "c*4")
}

test "a comment doesn't swallow the lines of a script that ends them with CR" with scenarios {
  expect scripted(sides, "# volunteer 7\rc c\rc c\r") == CommandResult {
    exit_code: 2,
    stderr: "trials: -:1: there's a line break here that isn't LF or CR LF\n",
  }
}

const too_many_entries: Str = "one pass of this block has more than the limit of 1,000,000 entries"
const too_many_tracks: Str = "this staircase has more than the limit of 1,000,000 tracks"

test "a slip in a block's copies is refused at that block, before any trial" with scenarios {
  copies = each("1000001", "9999999999", "9".repeat(30))
  design = "block first \{; show 1; }; block slip \{; show 1; copies {copies}; }"
  expect scripted(design, "c") == refusal(4, too_many_entries)
}

test "so is a slip in a weight, even in a block of blocks" with scenarios {
  weight = each("1000000", "9999999999", "9".repeat(30))
  design =
    "factor cue: valid*{weight} invalid; block outer \{; cross cue; block inner \{; show 1; }; }"
  expect scripted(design, "c") == refusal(2, too_many_entries)
}

// Nine lines, each with a factor of ten values.
fn nine_factors() -> Text {
  "abcdefghi".chars.map(it => "factor {it}: 0 1 2 3 4 5 6 7 8 9;").join("")
}

test "a block that crosses too much is refused" with scenarios {
  design = "{nine_factors()} block wide \{; cross a b c d e f g h i; show 1; }"
  expect scripted(design, "c") == refusal(10, too_many_entries)
}

test "a staircase with too many tracks is refused, even if it's never shown" with scenarios {
  design = """
    {nine_factors()} staircase contrast \{; per a b c d e f g h i; start 1; range 0 2; steps 1; down 1; }
    block plain \{; show 1; }
    """
  expect scripted(design, "c") == refusal(10, too_many_tracks)
}

test "a pass of just 1,000,000 runs, whatever its repeats and spoiled trials" with scenarios {
  design = """
    factor cue: valid*3 invalid
    block most \{; cross cue; show 1; copies 250000; repeat 5; order fixed; }
    """
  outcome = scripted(design, "c w s")
  expect outcome.exit_code == 1 and column(outcome, "cue") == ["valid", "invalid", "valid"]
  expect lines_with(outcome, "stimulus=1") == [
    "cue=valid stimulus=1      750000     1     100%        1",
    "cue=invalid stimulus=1    250000     1       0%        0",
  ]
}

test "a # in a list of values is refused, and doesn't drop the rest" with scenarios {
  (factor, word) = each(("note: A C# D", "C#"), ("note: red #00ff00 blue", "#00ff00"))
  outcome = scripted("factor {factor}; block main \{; cross note; show 1; order fixed; }", "c c c")
  expect outcome == refusal(1, "in `{word}`, # needs a space on each side to begin a comment")
}

test "a line of comment, the text in a comment and a script may have a # anywhere" with scenarios {
  design = """
    #Notes, with C# left out
      ## still a comment
    factor note: A B # not C# or #00ff00
    block main \{ #
      cross note\t# a tab is a space
      show 1
      order fixed
    }
    """
  plain = "factor note: A B; block main \{; cross note; show 1; order fixed; }"
  outcome = scripted(design, "c w#a slip\n")
  expect outcome == scripted(plain, "c w") and outcome.exit_code == 0
}

test "a fixed pass with weights and copies is one copy after another" with scenarios {
  design = """
    factor cue: valid*3 invalid
    block main \{; cross cue; show 1; copies 2; order fixed; at most 3 in a row of cue; }
    """
  expect scripted(design, "c w s c c c c c c") == CommandResult {
    stdout: """
      Rehearsal with scripted responses, seed 1

      main
        trial  pass  cue      stimulus  level   response
            1     1  valid    1         1       correct
            2     1  invalid  1         1       wrong
            3     1  valid    1         1       spoiled   back in the queue
            4     1  valid    1         1       correct
            5     1  valid    1         1       correct
            6     1  invalid  1         1       correct
            7     1  valid    1         1       correct
            8     1  valid    1         1       correct
            9     1  valid    1         1       correct
      main is complete after 1 pass

      Balance of main, after 1 complete pass
        condition               per pass  done  correct  spoiled
        cue=valid stimulus=1           6     6     100%        1
        cue=invalid stimulus=1         2     2      50%        0

      The session went as designed, in 9 trials.

      """,
  }
}

test "so it is with weights in `show`, and in a block of blocks" with scenarios {
  design = """
    factor eye: left*2 right
    block eyes \{; cross eye; copies 2; order fixed
      block look \{; show 0.5 1*2; copies 2; order fixed; }
    }
    """
  outcome = scripted(design, "c*36")
  expect lines_with(outcome, " > ")
    == ["left", "right", "left", "left", "right", "left"].map(eye => "eyes (eye={eye}) > look")
  expect stimuli(outcome) == ["0.5", "1", "1"].join("").repeat(12)
  expect outcome.stdout.ends_with("The session went as designed, in 36 trials.\n")
}

type Few = Int where 1 <= it <= 6

test "with a fixed order, each copy in turn has every condition as often as its weight" (
  weights: [Few; 3],
  copies: Few,
) with scenarios {
  shown = "0*{weights[0]} 1*{weights[1]} 2*{weights[2]}"
  design = "block b \{; show {shown}; copies {copies}; repeat 2; order fixed; }"
  each_copy =
    stimuli(scripted(design, "c*999")).char_list().chunks(weights.sum()).map(it => copy it)
  expect each_copy.size == 2 * copies
  for trials in each_copy {
    expect ['0', '1', '2'].map(digit => trials.count(it => it == digit))
      == weights.map(it => Int(it))
  }
}
