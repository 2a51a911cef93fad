// What's printed once the session is over.
import unicode
import ./design { Design }
import ./level
import ./session { Session }

// A table with a row for each track, or nothing if the design has no staircases.
pub fn thresholds(design: Design, session: Session) -> Text {
  if design.tracks.is_empty() { return "" }

  var rows: List<List<Text>> = [["staircase", "reversals", "averaged", "threshold"]]
  for at, staircase in session.staircases {
    estimate = if staircase.threshold() is some(threshold) { level.text(threshold) } else { "none" }
    rows.push([
      design.tracks[at].name(),
      "{staircase.reversals.size}",
      "{staircase.counted_reversals().size}",
      estimate,
    ])
  }

  section("Thresholds", unicode.format_table(rows, [:left, :right, :right, :left]).lines())
}

fn section(title: Str, lines: [Str]) -> Text {
  "\n{title}\n" + lines.map(line => "  {line.trim_end()}\n").join("")
}
