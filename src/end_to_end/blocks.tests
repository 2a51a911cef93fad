// Nested blocks, weights and copies.
import server/scenarios { CommandResult }
import ./designs { nested }
import ./rehearsal { lines_with, scripted, stimuli }

test "inner blocks run for each outer condition, and tracks carry on between them" with scenarios {
  outcome = scripted(nested, "c c  c w  c c  c w")
  expect lines_with(outcome, ">") == [
    "eyes (pass 1, eye=left) > warm_up",
    "eyes (pass 1, eye=left) > test",
    "eyes (pass 1, eye=right) > warm_up",
    "eyes (pass 1, eye=right) > test",
    "eyes (pass 2, eye=left) > warm_up",
    "eyes (pass 2, eye=left) > test",
    "eyes (pass 2, eye=right) > warm_up",
    "eyes (pass 2, eye=right) > test",
  ]
  expect lines_with(outcome, ", to ").map(line => copy line.last_bytes(1)) == ["4", "6", "3", "7"]
}

test "an outer block keeps its weights and copies" with scenarios {
  order = each("fixed", "shuffled")
  design = """
    factor eye: left*3 right
    block eyes \{; cross eye; copies 2; order {order}; block b \{; show 1; }; }
    """
  outcome = scripted(design, "c*8")
  expect lines_with(outcome, "eyes (eye=left) > b").size == 6
  expect lines_with(outcome, "eyes (eye=right) > b").size == 2
  expect outcome.stdout.contains("  eye=left          6     6\n  eye=right         2     2\n")
}

test "shuffled inner blocks each run once, in either order" with scenarios {
  design =
    "block all \{; repeat 20; blocks shuffled; block a \{; show 1; }; block b \{; show 1; }; }"
  names = lines_with(scripted(design, "c*40"), ">").map(line => copy line.last_bytes(1))
  expect Set.of(names.chunks(2).map(pair => pair.join(""))).keys().sorted() == ["ab", "ba"]
}

test "a fixed pass with weights and copies is one copy after another" with scenarios {
  design = """
    factor cue: valid*3 invalid
    block main \{; cross cue; show 1; copies 2; order fixed; at most 3 in a row of cue; }
    """
  expect scripted(design, "c w s c c c c c c") == CommandResult {
    stdout: """
      Rehearsal with scripted responses, seed 1

      main
        trial  pass  cue      stimulus  level   response
            1     1  valid    1         1       correct
            2     1  invalid  1         1       wrong
            3     1  valid    1         1       spoiled   back in the queue
            4     1  valid    1         1       correct
            5     1  valid    1         1       correct
            6     1  invalid  1         1       correct
            7     1  valid    1         1       correct
            8     1  valid    1         1       correct
            9     1  valid    1         1       correct
      main is complete after 1 pass

      Balance of main, after 1 complete pass
        condition               per pass  done  correct  spoiled
        cue=valid stimulus=1           6     6     100%        1
        cue=invalid stimulus=1         2     2      50%        0

      The session went as designed, in 9 trials.

      """,
  }
}

test "fixed copies come one after another with weights in `show`, and in a block of blocks"
    with scenarios {
  design = """
    factor eye: left*2 right
    block eyes \{; cross eye; copies 2; order fixed
      block look \{; show 0.5 1*2; copies 2; order fixed; }
    }
    """
  outcome = scripted(design, "c*36")
  expect lines_with(outcome, " > ")
    == ["left", "right", "left", "left", "right", "left"].map(eye => "eyes (eye={eye}) > look")
  expect stimuli(outcome) == ["0.5", "1", "1"].join("").repeat(12)
  expect outcome.stdout.ends_with("The session went as designed, in 36 trials.\n")
}

type Few = Int where 1 <= it <= 6

test "with a fixed order, each copy in turn has every condition as often as its weight" (
  weights: [Few; 3],
  copies: Few,
) with scenarios {
  shown = "0*{weights[0]} 1*{weights[1]} 2*{weights[2]}"
  design = "block b \{; show {shown}; copies {copies}; repeat 2; order fixed; }"
  each_copy =
    stimuli(scripted(design, "c*999")).char_list().chunks(weights.sum()).map(it => copy it)
  expect each_copy.size == 2 * copies
  for trials in each_copy {
    expect ['0', '1', '2'].map(digit => trials.count(it => it == digit))
      == weights.map(it => Int(it))
  }
}
