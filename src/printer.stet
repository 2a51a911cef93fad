// Prints a session as it unfolds, with a table of trials for each block.
import unicode
import ./conditions { Factor }
import ./level
import ./ordering { Cause }
import ./session { Breach, Ending, Event, Presentation, Transcript }
import ./staircase { Start }
import ./trial { Trial }

data Column { factor: Text, width: Int }

pub type Printer { columns: List<Column> = [] }

pub fn Printer.new() -> Printer { Printer {} }

pub Printer is Transcript {
  fn add(edit self, _depth: Int, event: Event) {
    // Rules 4 and 6: every breach has a line that names it, and so does every reversal.
    claim if event is :breached(breach) {
      any Console.print(line) returned _ {
        line.contains("! {breach.culprit} breaks {breach.restriction}")
      }
    }

    claim if event is :presented(shown) {
      if shown.trial.move is some(move) and move.reversal is some(number) {
        shown.track is some(track)
          and any Console.print(line) returned _ {
            line.contains("reversal {number} of {track} at {level.text(shown.trial.level)}")
          }
      } else {
        Console.print.calls.size == if shown.trial.start is none { 1 } else { 2 }
      }
    }

    // Rule 12: so does every start.
    claim if event is :presented(shown) and shown.trial.start is some(start) {
      shown.track is some(track)
        and any Console.print(line) returned _ {
          line.contains("{track} starts at {level.text(start.level)}")
        }
    }

    match event {
      :began(title, factors) => {
        @columns = factors.map(column_for)
        Console.print("\n{title}")
        Console.print(@row("trial", "pass", factor => factor, "level", "response"))
      }
      :presented(presentation) => @print_trial(presentation)
      :entered(_, _) => {}  // The titles of the blocks inside say so.
      :breached(breach) => Console.print(breach_line(breach))
      :ended(ending) => Console.print(closing_line(ending))
    }
  }
}

// A remark on a trial goes below it, and starts where its factors do.
const remark_indent: Str = "               "

fn Printer.print_trial(self, shown: Presentation) {
  trial = shown.trial
  at = level.text(trial.level)
  Console.print(
    @row("{shown.number}", "{shown.pass}", factor => shown.values[factor], at, outcome(trial))
  )
  if trial.start is some(start) { Console.print(start_line(shown, start)) }
  if trial.move is some(move) and move.reversal is some(number) {
    track = shown.track else panic("only a staircase moves")
    Console.print(
      "{remark_indent}reversal {number} of {track} at {at}, turning {move.direction.name}"
    )
  }
}

fn start_line(shown: Presentation, start: Start) -> Text {
  track = shown.track else panic("only a staircase starts")
  origin = shown.origin else panic("only a track with an origin has a start")
  reason = match start.threshold {
    some(threshold) => "from the threshold of {origin}, {level.text(threshold)}"
    none => "since {origin} has no threshold yet"
  }

  "{remark_indent}{track} starts at {level.text(start.level)}, {reason}"
}

fn breach_line(breach: Breach) -> Text {
  claim result.contains("! {breach.culprit} breaks {breach.restriction}")

  lead = if breach.is_trial { remark_indent } else { "\n" }
  remark = "! {breach.culprit} breaks {breach.restriction}"
  "{lead}{remark}: {explanation(breach.cause)}"
}

fn outcome(trial: Trial) -> Text {
  if trial.response == :spoiled { return "spoiled   back in the queue" }
  move = trial.move else return trial.response.name
  change = if move.to == trial.level { "stays at" } else { "{move.direction.name}, to" }
  limit = if move.is_cut_short { ", the end of its range" } else { "" }
  "{trial.response.name.pad_end(8)}  {change} {level.text(move.to)}{limit}"
}

fn closing_line(ending: Ending) -> Text {
  passes = ending.passes.with_noun("pass", "passes")
  goal = ending.goal else return "{ending.block} is complete after {passes}"
  if ending.is_goal_met {
    return "{ending.block} is complete after {passes}, having reached {goal.describe()}"
  }

  "! {ending.block} stops after {passes}, short of {goal.describe()}"
}

table explanation(cause: Cause) -> Str {
  :fixed_order => "the order is fixed"
  :impossible  => "no order of the rest of the pass could meet every restriction"
  :not_found   => "no order was found that meets the restrictions together"
}

fn column_for(factor: Factor) -> Column {
  var width = unicode.display_width(factor.name)
  for option in factor.options { width = max(width, unicode.display_width(option.value)) }
  Column { factor: factor.name, width }
}

fn Printer.row(
  self,
  number: Str,
  pass: Str,
  cell: fn(Str) -> Text,
  level: Str,
  outcome: Str,
) -> Text {
  cells = @columns.map(column => unicode.pad_end(cell(column.factor), column.width))
  "{number.pad_start(7)}  {pass.pad_start(4)}  {cells.join("  ")}  {level.pad_end(6)}  {outcome}"
}
