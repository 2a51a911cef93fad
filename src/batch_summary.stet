// What's printed for many sessions.
import ./batch { Batch, Occurrences }
import ./design { Design }
import ./faults

pub fn text(design: Design, observer_name: Str, batch: Batch) -> Text {
  title(observer_name, batch) + verdict(design, batch)
}

fn title(observer_name: Str, batch: Batch) -> Text {
  seeds = if batch.sessions == 1 {
    "seed {batch.first_seed}"
  } else {
    "seeds {batch.first_seed} to {batch.seed_at(batch.sessions - 1)}"
  }

  "Rehearsal of {sessions(batch.sessions)} with the observer {observer_name}, {seeds}\n"
}

fn verdict(design: Design, batch: Batch) -> Text {
  if batch.faulty_sessions == 0 { return "\nEvery session went as designed." }

  lines = faults.in_order(design, batch.faults.keys())
    .map(fault => "\n  {fault.describe()} {how_often(batch.faults[fault])}")
  "\n{batch.faulty_sessions.with_commas()} of {sessions(batch.sessions)} didn't go as designed:"
    + lines.join("")
}

fn how_often(occurrences: Occurrences) -> Text {
  "in {sessions(occurrences.sessions)}, first with seed {occurrences.first_seed}"
}

fn sessions(count: Int) -> Text { count.with_noun("session", "sessions") }
