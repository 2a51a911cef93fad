// Prints a session as it unfolds, with a table of trials for each block.
import unicode
import ./conditions { Factor }
import ./level
import ./session { Event, Presentation, Transcript }

data Column { factor: Text, width: Int }

pub type Printer { columns: List<Column> = [] }

pub fn Printer.new() -> Printer { Printer {} }

pub Printer is Transcript {
  fn add(edit self, event: Event) {
    match event {
      :began(title, factors) => {
        @columns = factors.map(column_for)
        Console.print("\n{title}")
        Console.print(@row("trial", "pass", factor => factor, "level", "response"))
      }
      :presented(presentation) => @print_trial(presentation)
      :ended(title, passes) => {
        Console.print("{title} is complete after {passes.with_noun("pass", "passes")}")
      }
    }
  }
}

fn Printer.print_trial(self, presentation: Presentation) {
  trial = presentation.trial
  outcome = if trial.response == :spoiled {
    "spoiled, back in the queue"
  } else {
    trial.response.name
  }

  value_of = presentation.values
  Console.print(
    @row(
      "{presentation.number}",
      "{presentation.pass}",
      factor => value_of[factor],
      level.text(trial.level),
      outcome,
    )
  )
}

fn column_for(factor: Factor) -> Column {
  var width = unicode.display_width(factor.name)
  for option in factor.options { width = max(width, unicode.display_width(option.value)) }
  Column { factor: factor.name, width }
}

fn Printer.row(
  self,
  number: Str,
  pass: Str,
  cell: fn(Str) -> Text,
  level: Str,
  outcome: Str,
) -> Text {
  cells = @columns.map(column => unicode.pad_end(cell(column.factor), column.width))
  "{number.pad_start(7)}  {pass.pad_start(4)}  {cells.join("  ")}  {level.pad_end(6)}  {outcome}"
}
