// What's printed once the session is over.
import unicode
import ./conditions
import ./design { Block, Design, Track }
import ./faults
import ./level { Millionths }
import ./observer { Observer }
import ./session { Session }

// With a model observer, each estimate is set beside the level that it should have found.
pub fn text(design: Design, session: Session, model: Observer?) -> Text {
  design.blocks.map(block => balance(block, session)).join("")
    + thresholds(design, session, model)
    + verdict(session)
}

// A table for this block and each one inside it, of how often the conditions came up.
fn balance(block: Block, session: Session) -> Text {
  tally = session.tallies.get(block.name) else return ""
  has_trials = block.content is :trial(_)
  var rows: List<List<Text>> = [["condition", "per pass", "done"]]
  if has_trials { rows[0] += ["correct", "spoiled"] }
  for at, condition in block.conditions {
    outcomes = tally.by_condition[at]
    name = if condition.values.is_empty() { "all" } else { conditions.describe(condition.values) }
    var row: List<Text> = [name, "{condition.count}", "{outcomes.done}"]
    if has_trials {
      row += [percent(outcomes.correct, outcomes.done), "{outcomes.spoiled}"]
    }

    rows.push(row)
  }

  passes = tally.complete_passes.with_noun("complete pass", "complete passes")
  own = section("Balance of {block.name}, after {passes}", unicode.format_table(rows, [
    :left,
    :right,
    :right,
    :right,
    :right,
  ]))
  match block.content {
    :trial(_) => own
    :blocks(children, _) => own + children.map(child => balance(child, session)).join("")
  }
}

fn percent(part: Int, whole: Int) -> Text {
  if whole == 0 { "-" } else { "{(part * 100 + whole / 2) / whole}%" }
}

fn thresholds(design: Design, session: Session, model: Observer?) -> Text {
  if design.tracks.is_empty() { return "" }

  var rows: List<List<Text>> = [["staircase", "aims at", "reversals", "averaged", "threshold"]]
  if model is not none { rows[0].push("observer's true level") }

  var cautions = ""
  for at, staircase in session.staircases {
    track = design.tracks[at]
    var row: List<Text> = [
      track.name(),
      "{(track.procedure.aim() * 100.0).to_fixed(1)}%",
      "{staircase.reversals.size}",
      "{staircase.counted_reversals().size}",
      staircase.threshold().map(threshold => level.text(threshold)) else "too few reversals",
    ]
    if model is some(observer) { row.push(true_level(observer, design, track).describe()) }
    rows.push(row)

    if session.steps_cut_short[at] > 0 {
      times = session.steps_cut_short[at].with_noun("time", "times")
      cautions.add(faults.range_caution(track.name(), times))
    }
  }

  section(
    "Thresholds",
    unicode.format_table(rows, [:left, :right, :right, :right, :left, :left]) + cautions,
  )
}

pub type TrueLevel = at(Millionths) | never_shown | varies | out_of_reach

pub fn true_level(observer: Observer, design: Design, track: Track) -> TrueLevel {
  aim = track.procedure.aim()
  levels = design.trials_of(track).map(values => observer.level_for(values, aim))
  first = levels.first() else return :never_shown
  if levels.any(it => it != first) { return :varies }
  if first is some(found) { :at(found) } else { :out_of_reach }
}

pub fn TrueLevel.describe(self) -> Text {
  match self {
    :at(found) => level.text(found)
    :never_shown => "never shown"
    :varies => "varies by condition"
    :out_of_reach => "no level gives that aim"
  }
}

fn verdict(session: Session) -> Text {
  trials = session.trials.with_noun("trial", "trials")
  if session.faults.is_empty() { return "\nThe session went as designed, in {trials}." }
  "\nThe session didn't go as designed, in {trials}:"
    + session.faults.describe().map(line => "\n  {line}").join("")
}

pub fn section(title: Str, body: Str) -> Text {
  "\n{title}\n" + body.lines().map(line => "  {line.trim_end()}\n").join("")
}
