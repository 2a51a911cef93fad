// What's printed for many sessions.
import unicode
import ./batch { Batch, Occurrences }
import ./design { Design }
import ./faults
import ./lengths
import ./summary { section }

pub fn text(design: Design, observer_name: Str, batch: Batch) -> Text {
  title(observer_name, batch) + length(batch) + verdict(design, batch)
}

fn title(observer_name: Str, batch: Batch) -> Text {
  seeds = if batch.sessions() == 1 {
    "seed {batch.first_seed}"
  } else {
    "seeds {batch.first_seed} to {batch.seed_at(batch.sessions() - 1)}"
  }

  "Rehearsal of {sessions(batch.sessions())} with the observer {observer_name}, {seeds}\n"
}

const percentiles = [("shortest", 0), ("median", 50), ("95th percentile", 95), ("longest", 100)]

fn length(batch: Batch) -> Text {
  var rows: List<List<Text>> = [["session", "trials", "seed"]]
  for (name, percent) in percentiles {
    at = lengths.find_percentile(batch.lengths, percent)
    rows.push([name, "{batch.lengths[at]}", "{batch.seed_at(at)}"])
  }

  section("Length", unicode.format_table(rows, [:left, :right, :left]))
}

fn verdict(design: Design, batch: Batch) -> Text {
  if batch.faulty_sessions == 0 { return "\nEvery session went as designed." }

  lines = faults.in_order(design, batch.faults.keys())
    .map(fault => "\n  {fault.describe()} {how_often(batch.faults[fault])}")
  "\n{batch.faulty_sessions.with_commas()} of {sessions(batch.sessions())} didn't go as designed:"
    + lines.join("")
}

fn how_often(occurrences: Occurrences) -> Text {
  "in {sessions(occurrences.sessions)}, first with seed {occurrences.first_seed}"
}

fn sessions(count: Int) -> Text { count.with_noun("session", "sessions") }
