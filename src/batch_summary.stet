// What's printed for many sessions.
import unicode
import ./batch { Batch, Occurrences }
import ./design { Design }
import ./estimates { Estimates }
import ./faults
import ./lengths
import ./level
import ./observer { Observer }
import ./summary { TrueLevel, section }

pub fn text(design: Design, observer_name: Str, observer: Observer, batch: Batch) -> Text {
  title(observer_name, batch)
    + length(batch)
    + thresholds(design, observer, batch)
    + verdict(design, batch)
}

fn title(observer_name: Str, batch: Batch) -> Text {
  seeds = if batch.sessions() == 1 {
    "seed {batch.first_seed}"
  } else {
    "seeds {batch.first_seed} to {batch.seed_at(batch.sessions() - 1)}"
  }

  "Rehearsal of {sessions(batch.sessions())} with the observer {observer_name}, {seeds}\n"
}

const percentiles = [("shortest", 0), ("median", 50), ("95th percentile", 95), ("longest", 100)]

fn length(batch: Batch) -> Text {
  var rows: List<List<Text>> = [["session", "trials", "seed"]]
  for (name, percent) in percentiles {
    at = lengths.find_percentile(batch.lengths, percent)
    rows.push([name, "{batch.lengths[at]}", "{batch.seed_at(at)}"])
  }

  section("Length", unicode.format_table(rows, [:left, :right, :left]))
}

fn thresholds(design: Design, observer: Observer, batch: Batch) -> Text {
  if design.tracks.is_empty() { return "" }

  var rows: List<List<Text>> = [
    ["staircase", "estimates", "mean", "SD", "observer's true level", "bias", "worst seed"],
  ]
  var cautions = ""
  for at, track in design.tracks {
    rows.push(row(track.name(), batch.estimates[at], summary.true_level(observer, design, track)))
    if batch.cut_short.get(at) is some(occurrences) {
      cautions.add(faults.range_caution(track.name(), how_often(occurrences)))
    }
  }

  section("Thresholds", unicode.format_table(rows, [:left, :right]) + cautions)
}

fn row(name: Str, estimates: Estimates, true_level: TrueLevel) -> List<Text> {
  mean = estimates.mean()
  var bias: Text? = none, worst: Text? = none
  if true_level is :at(truth) {
    bias = mean.map(it => level.difference_text(it, truth))
    worst = estimates.furthest_from(truth).map(it => "{it.seed}")
  }

  [
    name,
    "{estimates.count}",
    mean.map(it => level.text(it)) else "-",
    estimates.deviation().map(it => level.text(it)) else "-",
    true_level.describe(),
    bias else "-",
    worst else "-",
  ]
}

fn verdict(design: Design, batch: Batch) -> Text {
  if batch.faulty_sessions == 0 { return "\nEvery session went as designed." }

  lines = faults.in_design_order(design, batch.faults.keys())
    .map(fault => "\n  {fault.describe()} {how_often(batch.faults[fault])}")
  "\n{batch.faulty_sessions.with_commas()} of {sessions(batch.sessions())} didn't go as designed:"
    + lines.join("")
}

fn how_often(occurrences: Occurrences) -> Text {
  "in {sessions(occurrences.sessions)}, first with seed {occurrences.first_seed}"
}

fn sessions(count: Int) -> Text { count.with_noun("session", "sessions") }
