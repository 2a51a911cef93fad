// Checks the true levels against the curve in README.md, tried on every trial of a drawn design.
import random
import ./language
import ./printer { Printer }
import ./response { Subject }
import ./script
import ./session as running { Transcript }
import ./sketch { Words }

data Exception { when: Words, amount: Int }

// The last exception is the usual amount, and the first that matches wins.
fn amount_for(exceptions: [Exception], trial: Words) -> Int {
  matching = exceptions.first_where(it => it.when.all(word => trial.has(word)))
  matching?.amount else panic("the usual amount matches every trial")
}

// With just two amounts, exceptions often agree with each other.
fn draw_exceptions(edit rng: random.Rng) -> List<Exception> {
  choices: List<Words> = [
    ["eye=left", "eye=right"],
    ["side=left", "side=right"],
    ["size=small"],
    ["stimulus=dim", "stimulus=fade"],
  ]

  var exceptions = List<Exception>()
  for _ in 0..rng.below(3) {
    var when = Words()
    for words in rng.sample(choices, rng.between(1, 2)) { when += rng.sample(words, 1) }
    exceptions.push(Exception { when, amount: rng.between(1, 2) })
  }

  exceptions + [Exception { when: [], amount: 1 }]
}

fn written(keyword: Str, exceptions: [Exception]) -> Text {
  exceptions.reversed()
    .map(it => if it.when.is_empty() {
      "{keyword} {it.amount}\n"
    } else {
      "{keyword} {it.amount} when {it.when.join(" ")}\n"
    })
    .join("")
}

fn trials_of(block: sketch.Block, outer: Words) -> List<Words> {
  var found: List<Words> = [outer]
  for factor in block.factors {
    found = found.flat_map(words => factor.choices.map(choice => words + [choice.0]))
  }

  if block.children.is_empty() { return found }
  found.flat_map(words => block.children.flat_map(child => trials_of(child, words)))
}

fn check_true_levels(seed: u64) {
  var rng = random.stream(seed, 1)
  drawn = sketch.draw(seed)
  middles = draw_exceptions(edit rng)
  spreads = draw_exceptions(edit rng)
  curve = written("threshold", middles) + written("spread", spreads)
  parsed = language.parse("{drawn.text}\nobserver model \{\n{curve}guess 0%\n}")
  unanswered = with Subject = script.parse(""), Transcript = Printer() { running.run(parsed, rng) }
  rows = text(parsed, unanswered, parsed.observers["model"])

  trials = drawn.blocks.flat_map(block => trials_of(block, []))
  for track in parsed.tracks {
    own = ["stimulus={track.staircase}"] + track.values.map((name, value) => "{name}={value}")
    aim = track.procedure.aim()
    levels = Set.of(trials.filter(trial => own.all(word => trial.has(word))).map(trial => {
      exact =
        F64(amount_for(middles, trial)) - F64(amount_for(spreads, trial)) * (1.0 / aim - 1.0).ln()
      "{(exact * 1_000_000.0).round() / 1_000_000.0}"
    }))

    expected = match levels.keys() {
      [] => "never shown"
      [only] => only
      else => "varies by condition"
    }

    row = rows.lines().first_where(line => line.starts_with("  {track.name()}  "))
    expect row?.split_text("  ").last()?.trim() == expected
  }
}

test "a true level is the one that all of the track's trials have" (seed: u64) {
  check_true_levels(seed)
}

// A quick run of the tests gives the one above just a few seeds.
test "in the first 100 designs, a true level is the one that all of the track's trials have" {
  check_true_levels(u64(each(0..100)))
}
