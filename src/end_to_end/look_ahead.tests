// Ending a pass so that the following ones can meet a restriction too.
import server/scenarios { CommandResult }
import ./rehearsal { column, lines_with, rehearsal }

// The first letter of each trial's cue, in words of `pass_size` letters.
fn cues(outcome: CommandResult, pass_size: Int) -> Text {
  letters = column(outcome, "cue").map(cue => copy cue.first_bytes(1))
  letters.chunks(pass_size).map(pass => pass.join("")).join(" ")
}

const cueing: Str = """
  factor cue: valid*4 invalid
  block cueing \{; cross cue; show 1; repeat 3; at most 3 in a row of cue; }
  """

test "a pass ends so that the following passes can meet the restriction too" with scenarios {
  outcome = rehearsal(cueing, "--responses - --seed {each(1..=20)}", "c*15")
  expect cues(outcome, 5) == "vvviv vvivv vivvv" and outcome.exit_code == 0
}

test "a breach that can't be avoided comes as late as it can" with scenarios {
  design = cueing.replace("repeat 3", "repeat 4")
  outcome = rehearsal(design, "--responses - --seed {each(1..=20)}", "c*20")
  expect cues(outcome, 5).starts_with("vvviv vvivv vivvv ") and outcome.exit_code == 1
  expect lines_with(outcome, "no order of the rest of the pass could meet").size == 1
}

test "a block with a goal looks ahead to all the passes that it may take" with scenarios {
  design = """
    factor cue: valid*4 invalid
    staircase contrast \{; start 8; range 0 20; steps 2 1; down 2; }
    block cueing \{; cross cue; show contrast; repeat up to 1000000000 until 100% correct
      at most 3 in a row of cue=valid
    }
    """
  outcome = rehearsal(design, "--responses - --seed {each(1..=20)}", "c c c c w  c c w c c  c*5")
  expect cues(outcome, 5) == "vvviv vvivv vivvv" and outcome.exit_code == 0
}

test "a block of blocks looks ahead to its later passes" with scenarios {
  design = """
    factor cue: valid*3 invalid
    block runs \{; cross cue; repeat 2; at most 2 in a row of cue; block one \{; show 1; }; }
    """
  outcome = rehearsal(design, "--responses - --seed {each(1..=20)}", "c*8")
  titles = lines_with(outcome, " > ")
  expect titles.map(title => if title.contains("invalid") { "i" } else { "v" }).join("")
    == "vvivvivv"
  expect outcome.exit_code == 0
}

test "the last pass may end in any way that the restriction allows" with scenarios {
  design = cueing.replace("repeat 3", "repeat 2")
  var orders = Set<Text>()
  for seed in 1..=30 {
    orders.add(cues(rehearsal(design, "--responses - --seed {seed}", "c*10"), 5))
  }

  expect orders.keys().sorted() == ["vvivv vivvv", "vvviv vivvv", "vvviv vvivv"]
}

test "what's shuffled again after a spoiled trial looks ahead to the later passes" with scenarios {
  // A pass can only be `viv`. Spoiling its second trial leaves a choice of `iv` and `vi`.
  design = """
    factor cue: valid*2 invalid
    block cueing \{; cross cue; show 1; repeat 2; never cue=valid then cue=valid; }
    """
  outcome = rehearsal(design, "--responses - --seed {each(1..=20)}", "c s c c  c c c")
  expect cues(outcome, 4) == "vivi viv" and outcome.exit_code == 0
}
