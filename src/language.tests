// In these tests a semicolon stands for a line break.
fn parsed(lines: Str) -> Design { parse(lines.replace(";", "\n")) }

fn mistake(lines: Str) -> Text {
  _ = parsed(lines) catch e { return "{e.line}: {e.message}" }
  "none"
}

// The mistake in a block with these lines, which start at line 3.
fn block_mistake(lines: Str) -> Text { mistake("factor side: l r; block b \{; {lines}; }") }

test "a block crosses its factors with what it shows" {
  block = parsed(
    "block b \{; cross cue; show 0.50*2 0; copies 2; repeat 3; }; factor cue: on*3 off"
  ).blocks[0]
  expect block.conditions.map(it => "{conditions.describe(it.values)} x{it.count}") == [
    "cue=on stimulus=0.5 x12",
    "cue=on stimulus=0 x6",
    "cue=off stimulus=0.5 x4",
    "cue=off stimulus=0 x2",
  ]
  expect block.passes == 3
    and block.order == :shuffled
    and block.content is :trial(stimuli)
    and stimuli.get("0.5") == :constant(0.5)
}

test "mistakes in factors" {
  expect mistake("factor side l r") == "1: write this as in `factor side: left right`"
  expect mistake("factor side:") == "1: write this as in `factor side: left right`"
  expect mistake("factor side: l l*2") == "1: `l` is listed twice"
  expect mistake("factor side: l, r").starts_with("1: `l,` can't be a name")
  expect mistake("factor a: b; factor a: c") == "2: there's already a factor named `a`"
  expect mistake("factor stimulus: a") == "1: the name `stimulus` is kept for what a block shows"
  expect mistake("factor a: b \{; }") == "1: `factor` takes no \{"
}

test "mistakes in blocks" {
  expect mistake("") == "1: a design needs at least one block"
  expect mistake("block b") == "1: write this as in `block NAME \{`"
  expect mistake("block b \{; show 1; }; block b \{; }") == "4: there's already a block named `b`"
  expect block_mistake("cross side") == "2: this block needs a `show` line, or blocks inside it"
  expect block_mistake("show 1; show 2") == "4: `show` was already given, on line 3"
  expect block_mistake("show 1 1.0") == "3: `1` is listed twice"
  expect block_mistake("show 1; cross size") == "4: there's no factor named `size`"
  expect block_mistake("show 1; cross side side") == "4: `side` is listed twice"
  expect block_mistake("show 1; copies 0")
    == "4: expected a whole number of 1 or more, but found `0`"
  expect block_mistake("show 1; order any")
    == "4: write this as in `order fixed` or `order shuffled`"
  expect block_mistake("shew 1")
    .starts_with("3: `shew` means nothing here: expected one of cross, show")
  expect block_mistake("show 1*9999999999; copies 9999999999")
    == "2: one pass of this block has more than the limit of 1,000,000 entries"
}

// Counts on either side of the limit, of its square root, of a Size and of an Int.
const counts: List<Text> = [
  "1",
  "2",
  "999",
  "1000",
  "999999",
  "1000000",
  "1000001",
  "72057594037927936",
  "72057594037927937",
  "9223372036854775808",
]

// A float is exact near the limit, and has room for any product of those.
fn amount(count: Str) -> F64 { count.to_float() else panic("it's all digits") }

test "a block is refused just if its own weights and copies come to over 1,000,000" {
  (weight, shown, copies) = (each(counts), each(counts), each(counts))
  entries = (amount(weight) + 1.0) * amount(shown) * amount(copies)
  expect mistake(
    "factor cue: on*{weight} off; block outer \{; copies 1000000; repeat 9999999999; block b \{; cross cue; show 1*{shown}; copies {copies}; repeat 9999999999; }; }"
  )
    == if entries > 1e6 {
      "5: one pass of this block has more than the limit of 1,000,000 entries"
    } else {
      "none"
    }
}

const contrast: Str =
  "staircase contrast \{; start 0.5; range 0 1; steps 0.2 0.1; down 2; per side; }"

fn staircase_mistake(from: Str, to: Str) -> Text {
  mistake(
    "{contrast.replace(from, to)}; factor side: l r; block b \{; cross side; show contrast; }"
  )
}

test "a staircase has a track for each value of its factors" {
  design = parsed("{contrast}; factor side: l r; block b \{; cross side; show contrast; }")
  expect design.tracks.map(track => track.name()) == ["contrast[side=l]", "contrast[side=r]"]
  expect design.tracks[1].procedure == Procedure {
    start: 0.5,
    lowest: 0,
    highest: 1,
    steps: [0.2, 0.1],
    down: 2,
    up: 1,
    discard: 0,
  }
}

test "weights don't count toward a staircase's tracks" {
  design = parsed("{contrast}; factor side: l*{each(counts)} r; block b \{; show 1; }")
  expect design.tracks.size == 2
}

test "mistakes in staircases" {
  expect staircase_mistake("start 0.5", "start 2") == "2: the start is outside the range"
  expect staircase_mistake("0 1", "1 0") == "3: a range goes from a lower level to a higher one"
  expect staircase_mistake("0.1", "0") == "4: a step has to be more than 0"
  expect staircase_mistake("0.2 0.1", "") == "4: write this as in `steps 0.1 0.05`"
  expect staircase_mistake("down 2", "") == "1: this staircase needs a `down` line"
  expect staircase_mistake("per side", "discard -1") == "6: write this as in `discard 2`"
  expect staircase_mistake("contrast", "2nd") == "1: a staircase's name can't begin like a number"
  expect staircase_mistake("contrast", "other") == "11: there's no staircase named `contrast`"
  expect mistake("{contrast}; factor side: l r; block b \{; show contrast; }")
    == "10: `contrast` runs per `side`, which isn't crossed here"
}

// The staircase `fine` has these lines, which start at line 2, and `coarse` is written below it.
fn with_fine(lines: Str) -> Text {
  """
    staircase fine \{; {lines}; start 1; range 0 1; steps 1; down 1; }
    staircase coarse \{; per side eye; start 1; range 0 1; steps 1; down 1; }
    factor eye: l r; factor side: l r; factor size: s m; block b \{; show 1; }
    """
}

test "each track takes from the one whose values it shares, in whatever order they're listed" {
  (line, offset): (Str, Level) = each(("from coarse", 0), ("from coarse plus -1.5", -1.5))
  tracks = parsed(with_fine("{line}; per {each("eye size side", "side eye")}")).tracks
  for track in tracks {
    expect (track.procedure.origin is none) == (track.staircase == "coarse")
    origin = track.procedure.origin else continue
    expect origin.offset == offset
    expect tracks[origin.track].name()
      == "coarse[side={track.values["side"]} eye={track.values["eye"]}]"
  }
}

test "mistakes in `from`, even in a staircase that's never shown" {
  expect mistake(with_fine("from rough plus 0.1")) == "2: there's no staircase named `rough`"
  expect mistake(with_fine("from fine")) == "2: `fine` can't start from its own threshold"
  expect mistake(with_fine("from coarse; per size side"))
    == "2: `coarse` runs per `eye`, but `fine` doesn't"
  expect mistake(with_fine("from coarse; from coarse")) == "3: `from` was already given, on line 2"
  expect mistake(with_fine("from coarse plus 0.0000001"))
    == "2: expected a number of up to 12 digits and 6 decimals, but found `0.0000001`"
  expect mistake(
    with_fine("from {each("", "coarse 1", "coarse plus", "coarse minus 1", "coarse plus 1 2")}")
  ) == "2: write this as in `from coarse` or `from coarse plus 0.1`"
}

test "mistakes in nesting" {
  expect block_mistake("show 1; block c \{; show 1; }")
    == "4: a block that shows trials can't have blocks inside it too"
  expect block_mistake("cross side; block c \{; cross side; show 1; }")
    == "5: `side` is already crossed by an enclosing block"
  expect block_mistake("block b \{; show 1; }") == "3: there's already a block named `b`"
}

// The rule in a block whose conditions are l at 1, l at 2, r at 1 and r at 2.
fn rule(line: Str) -> Rule {
  parsed(
    "factor side: l r; block b \{; cross side; show 1 2; {line}; }"
  ).blocks[0].restrictions[0].rule
}

test "a restriction picks out its conditions" {
  expect rule("at most 3 in a row of side") == :run(3, [0, 0, 1, 1])
  expect rule("at most 1 in a row of stimulus side") == :run(1, [0, 1, 2, 3])
  expect rule("at most 1 in a row of stimulus=2.0") == :run(1, [none, 0, none, 0])
  expect rule("at most 1 in a row of stimulus side=r") == :run(1, [none, none, 0, 1])
  expect rule("never side=l stimulus=2 then side=r")
    == :ban([false, true, false, false], [false, false, true, true])
}

test "mistakes in restrictions" {
  expect block_mistake("show 1; at most 2") == "4: write this as in `at most 2 in a row of side`"
  expect block_mistake("show 1; at most 2 in a row of side")
    == "4: `side` isn't one of the factors here"
  expect block_mistake("show 1; at most 2 in a row of stimulus=2")
    == "4: `2` isn't a value of `stimulus`"
  expect block_mistake("show 1; at most 2 in a row of stimulus stimulus=1")
    == "4: `stimulus` is listed twice"
  expect block_mistake(
    "show 1; never {each("", "then stimulus=1", "stimulus=1 then", "stimulus then stimulus=1")}"
  ) == "4: write this as in `never side=left then size=small`"
}

test "mistakes in goals" {
  expect block_mistake("show 1; repeat until 8 reversals")
    .starts_with("4: write this as in `repeat 3`, ")
  expect block_mistake("show 1; repeat up to 3 until 101% correct")
    == "4: expected a share from 0% to 100%, but found `101%`"
  expect block_mistake("show 1; repeat up to 3 until 8 reversals")
    == "4: this block shows no staircase, so it has no reversals"
  expect block_mistake("repeat up to 3 until 80% correct; block c \{; show 1; }")
    == "3: only a block that shows trials can have `until`"
}

fn observer_mistake(from: Str, to: Str) -> Text {
  observer = "observer o \{; threshold 1; threshold 2 when side=l; spread 3; guess 50%; lapse 1%; spoil 5%; }"
  mistake("{observer.replace(from, to)}; {contrast}; factor side: l r; block b \{; show 1; }")
}

test "mistakes in observers" {
  expect observer_mistake("side=l", "stimulus=contrast") == "none"
  expect observer_mistake("threshold 1", "")
    == "1: this observer needs a `threshold` line without `when`"
  expect observer_mistake(" when side=l", "") == "3: only one `threshold` can go without `when`"
  expect observer_mistake("side=l", "side=up") == "3: `up` isn't a value of `side`"
  expect observer_mistake("spread 3", "spread 0") == "1: an observer's spread has to be more than 0"
  expect observer_mistake("50%", "0.5") == "5: expected a share from 0% to 100%, but found `0.5`"
  expect observer_mistake("50%", "99%") == "1: guess and lapse have to add up to less than 100%"
  expect observer_mistake("5%", "100%")
    == "1: an observer who spoils every trial would never finish"
  expect observer_mistake("}", "}; observer o \{; }") == "9: there's already an observer named `o`"
}

const example: Str = embed "../examples/contrast.trials"

// A thorough run damages this text, which has nearly every kind of statement, in search of panics.
test "the example is read" {
  design = parse(example)
  expect design.tracks.size == 4 and design.blocks.size == 2 and design.observers.has("typical")
}
