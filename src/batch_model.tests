// Checks a summary of many sessions against one that's scraped from the single rehearsal of each
// seed. It's written from README.md and NOTES.md, and calls nothing of the program's but main.
import random
import server/scenarios
import ./end_to_end/rehearsal { rehearsal }
import ./sketch

// What one rehearsal printed, with one space between the cells of a table.
data Single { seed: u64, exit_code: Int, lines: List<Text> }

fn squeezed(output: Str) -> List<Text> { output.lines().map(line => line.words().list().join(" ")) }

fn number(text: Str) -> Int {
  text.replace(",", "").to_int() else panic("`{text}` is no number")
}

fn between(line: Str, start: Str, end: Str) -> Str {
  (line.cut_text(start).1 else "").cut_text(end).0
}

// The lines from the one that starts like this to the next blank one.
fn Single.paragraph(self, start: Str) -> [Text] {
  rest = @lines[@lines.find_last_where(line => line.starts_with(start)) else panic("no {start}")..]
  rest[..rest.find("") else rest.size]
}

fn Single.trials(self) -> Int {
  number(between(@paragraph("The session")[0], ", in ", " trial"))
}

// Without how often a restriction was broken, or the path to a block.
fn Single.faults(self) -> List<Text> {
  @paragraph("The session")[1..].map(line => if line.starts_with("`") {
    line.cut_text(" was broken").0 + " was broken"
  } else {
    copy line.split_text(" > ").last() else ""
  })
}

// In millionths. The levels of a drawn design are small enough for a float to hold exactly.
fn level(text: Str) -> Int? { ((try text.to_float()) * 1e6).round().to_int() }

fn level_text(millionths: F64) -> Text { "{millionths.round() / 1e6 + 0.0}" }

data Row { name: Text, threshold: Int?, true_level: Text }

fn Single.tracks(self) -> List<Row> {
  @paragraph("Thresholds")[2..].filter(line => not line.starts_with("Take care")).map(line => {
    (start, rest) = line.replace("too few reversals", "none").cut_text("% ")
    cells = (rest else "").words().list()
    Row {
      name: start.cut_last(' ').0,
      threshold: level(cells[2]),
      true_level: cells[3..].join(" "),
    }
  })
}

fn sessions(count: Int) -> Text {
  if count == 1 { "1 session" } else { "{count} sessions" }
}

fn how_often(singles: [Single]) -> Text {
  "in {sessions(singles.size)}, first with seed {singles[0].seed}"
}

fn length(singles: [Single]) -> List<Text> {
  sorted = singles.map(it => it.trials()).sorted()
  var lines: List<Text> = ["", "Length", "session trials seed"]
  for (name, share) in [
    ("shortest", 0),
    ("median", 50),
    ("95th percentile", 95),
    ("longest", 100),
  ] {
    var place = 1
    while place * 100 < singles.size * share { place += 1 }
    trials = sorted[place - 1]
    lines.push("{name} {trials} {singles.filter(it => it.trials() == trials)[0].seed}")
  }

  lines
}

// `found` has each seed that gave a threshold, with that threshold.
fn figures(found: [(u64, Int)], true_level: Str) -> Text {
  if found.is_empty() { return "0 - - {true_level} - -" }

  count = found.size
  total = found.sum(it => it.1)
  mean = (F64(total) / F64(count)).round()
  squares = found.sum(it => F64(it.1 * count - total).powi(2))
  deviation = if count == 1 {
    "-"
  } else {
    level_text((squares / F64(count - 1)).sqrt() / F64(count))
  }

  start = "{count} {level_text(mean)} {deviation} {true_level}"
  truth = level(true_level) else return "{start} - -"
  worst = found.sorted_by(((seed, threshold)) => (-(threshold - truth).abs(), seed))[0].0
  "{start} {level_text(mean - F64(truth))} {worst}"
}

fn thresholds(singles: [Single]) -> List<Text> {
  var lines: List<Text> = [
    "",
    "Thresholds",
    "staircase estimates mean SD observer's true level bias worst seed",
  ]
  tables = singles.map(it => (it.seed, it.tracks()))
  tracks = tables[0].1
  for at, track in tracks {
    found = tables.filter_map(((seed, rows)) => rows[at].threshold.map(it => (seed, it)))
    lines.push("{track.name} {figures(found, track.true_level)}")
  }

  for track in tracks {
    caution = "Take care: {track.name} ran into the end of its range"
    cautioned =
      singles.filter(it => it.paragraph("Thresholds").any(line => line.starts_with(caution)))
    if not cautioned.is_empty() { lines.push("{caution} {how_often(cautioned)}.") }
  }

  lines
}

fn verdict(singles: [Single]) -> List<Text> {
  faulty = singles.count(it => it.exit_code == 1)
  if faulty == 0 { return ["", "Every session went as designed."] }

  // A drawn block is named for its line, so the names are in the design's order.
  faults = Set.of(singles.flat_map(it => it.faults())).keys()
  broken =
    faults.filter(it => it.starts_with("`")).sorted_by(it => number(between(it, "(line ", ")")))
  missed = faults.filter(it => not it.starts_with("`")).sorted()
  ["", "{faulty} of {sessions(singles.size)} didn't go as designed:"] + (broken + missed).map(
    fault => "{fault} {how_often(singles.filter(it => it.faults().has(fault)))}"
  )
}

fn draw_observer(edit rng: random.Rng) -> Text {
  """
    observer model \{
    threshold {rng.between(-10, 10)}
    {if rng.chance(0.2) { "threshold 11 when side=left" } else { "" }}
    spread {rng.between(1, 6)}
    guess {rng.below(3) * 25}%
    spoil {rng.below(3) * 5}%
    }
    """
}

fn check_summary(seed: u64) {
  var rng = random.stream(seed, 1)
  design = "{sketch.draw(seed).text}\n{draw_observer(edit rng)}"
  count = if rng.chance(0.1) { rng.between(19, 22) } else { rng.between(1, 6) }
  first = u64(rng.below(1000))
  last = first + u64(count - 1)

  summary = rehearsal(design, "--observer model --seed {first} --sessions {count}")
  var singles = List<Single>()
  for own in first..=last {
    alone = rehearsal(design, "--observer model --seed {own}")
    singles.push(Single { seed: own, exit_code: alone.exit_code, lines: squeezed(alone.stdout) })
  }

  seeds = if count == 1 { "seed {first}" } else { "seeds {first} to {last}" }
  title = "Rehearsal of {sessions(count)} with the observer model, {seeds}"
  expect squeezed(summary.stdout)
    == [title] + length(singles) + thresholds(singles) + verdict(singles)
  expect summary.exit_code == singles.map(it => it.exit_code).max() and summary.stderr == ""
}

test "a summary agrees with the single rehearsals of its seeds" (seed: u64) with scenarios {
  set_time_limit(120s)  // A few designs run to many thousands of trials.
  check_summary(seed)
}

// A quick run of the tests gives the one above just a few seeds.
test "summaries of the first 100 designs agree with their single rehearsals" with scenarios {
  set_time_limit(120s)
  check_summary(u64(each(0..100)))
}
