// Checks all that a generated session prints against a plain model, which is written from README.md
// and calls nothing of the program's. It takes only the shuffled order from the output.
import server/scenarios { run_command, write_file }
import ./main

type Few = Int where 1 <= it <= 3
type Answer = correct | wrong | spoiled

data Shape { weight: Few, copies: Few, passes: Few, down: Few, up: Few, limit: Few, is_fixed: Bool }

// Levels are multiples of 10, from 0 to 100.
fn Shape.design(self) -> Text {
  """
    factor size: small*{@weight} large
    staircase dim \{
      per size
      start 60
      range 0 100
      steps 30 20 10
      down {@down}
      up {@up}
      discard 1
    }
    block main \{
      cross size
      show dim*2 70
      copies {@copies}
      repeat {@passes}
      order {if @is_fixed { "fixed" } else { "shuffled" }}
      at most {@limit} in a row of size
      never stimulus=70 then size=large
    }
    """
}

type Track {
  level: Int = 60,
  since_move: List<Answer> = [],
  moves: List<Int> = [],
  turns: List<Int> = [],
}

// Returns the line that a reversal should print.
fn Track.answer(edit self, shape: Shape, size: Str, answer: Answer) -> Text? {
  if answer == :spoiled { return none }
  @since_move.push(answer)
  (needed, sign, turning) = if answer == :correct {
    (shape.down, -1, "fainter")
  } else {
    (shape.up, 1, "stronger")
  }

  if @since_move.last_items(needed).count(it => it == answer) < needed { return none }

  var line: Text? = none
  if @moves.last() == -sign {
    @turns.push(@level)
    line = "reversal {@turns.size} of dim[size={size}] at {@level}, turning {turning}"
  }

  @moves.push(sign)
  @since_move = []
  @level = (@level + sign * [30, 20, 10][min(@turns.size, 2)]).clamp(0, 100)
  line
}

fn Track.threshold(self) -> F64? {
  if @turns.size < 3 { return none }
  kept = @turns[if @turns.size % 2 == 1 { 1 } else { 2 }..]
  F64(kept.sum()) / F64(kept.size)
}

test "a session agrees with a plain model" (shape: Shape, answers: List<Answer>, seed: u64)
    with scenarios {
  // Repeating the answers makes long sessions, and the correct ones are enough to finish.
  script = answers + answers + answers + List.filled(108, Answer.correct)
  var output = "", exit_code = 0
  scenarios.run(main.main, autostart: false, () => {
    write_file("design", shape.design())
    outcome =
      run_command("design --responses - --seed {seed}", input: script.map(it => it.name).join(" "))
    output = outcome.stdout
    exit_code = Int(outcome.exit_code)
  })

  var tracks = Map<Text, Track>(), done = Map<Text, Int>(), sizes = List<Text>()
  var previous = "", remarks = List<Text>()
  for line in output.lines() {
    [number, pass, size, stimulus, level, response, ..] = line.words().list() else continue
    if number.to_int() is none { continue }
    answer = script[sizes.size]
    sizes.push(size)
    expect number == "{sizes.size}" and response == answer.name
    if answer != :spoiled { done.increment("{pass} {size} {stimulus}") }

    edit track = tracks.get_or_insert(size, Track {})
    expect level == if stimulus == "dim" { "{track.level}" } else { "70" }
    if stimulus == "dim" and track.answer(shape, size, answer) is some(reversal) {
      remarks.push(reversal)
    }

    if sizes.last_items(shape.limit + 1).count(it => it == size) > shape.limit {
      remarks.push("! trial {number} breaks `at most {shape.limit} in a row of size` (line 17)")
    }

    if previous == "70" and size == "large" {
      remarks.push("! trial {number} breaks `never stimulus=70 then size=large` (line 18)")
    }

    previous = stimulus
  }

  lines = output.lines().map(line => line.trim())
  printed = lines.filter(line => line.starts_with("reversal ") or line.starts_with("!"))
  expect printed.map(line => copy line.cut(':').0) == remarks
  expect exit_code == Int(remarks.any(remark => remark.starts_with("!")))

  expect done.size == shape.passes * 4
  for pass in 1..=shape.passes {
    expect done["{pass} small dim"] == shape.copies * shape.weight * 2
    expect done["{pass} small 70"] == shape.copies * shape.weight
    expect done["{pass} large dim"] == shape.copies * 2
    expect done["{pass} large 70"] == shape.copies
  }

  for size, track in tracks {
    row = lines.first_where(line => line.starts_with("dim[size={size}] "))
      else panic("a row is missing")
    estimate = row.words().list()[4]
    if track.threshold() is some(mean) {
      expect estimate.to_float() is some(number) and (number - mean).abs() < 0.000001
    } else {
      expect estimate == "too"
    }
  }
}
