import cli
import io
import random
import system
import ./language
import ./outline { Mistake }
import ./printer { Printer }
import ./response { Subject }
import ./script
import ./session { Transcript }
import ./summary

// Rehearses an experiment, and prints how the session unfolds.
data Options {
  design: cli.File,
  responses: cli.FileOrDash,  // take the responses from a script, or with - from standard input
  seed: u64 = 1,              // the same seed gives the same session
}

Options is cli.Cli { design as "DESIGN", responses as "--responses FILE" }

// The rehearsal couldn't start.
data Refusal { message: Text }

fn main() -> u8 {
  options = cli.read<Options>("trials") catch e { return cli.report(e) }
  is_as_designed = rehearse(options) catch e {
    return io.report(2, "trials: {system.unquoted_line(e.message)}")
  }

  if is_as_designed { 0 } else { 1 }
}

// Returns whether the session went as designed.
fn rehearse(options: Options) -> Bool {
  design = load(options.design.path(), options.design.text(), language.parse)
  var responses = load(options.responses.path(), options.responses.text(), script.parse)

  Console.print("Rehearsal with scripted responses, seed {options.seed}")
  var printer = Printer()
  finished = with Subject = edit responses, Transcript = edit printer {
    session.run(design, random.new(options.seed))
  }

  Console.print(summary.text(design, finished))
  if responses.unused() > 0 {
    Console.print("Scripted responses left unused: {responses.unused()}.")
  }

  summary.problems(finished).is_empty()
}

// Reads and parses a file, or standard input if there's no path.
fn load<T: Owned>(path: Path?, name: Str, parse: fn(Str) -> T fails Mistake) -> T {
  bytes = io.reader_or_stdin(path).read_all() catch e { fail Refusal { message: "{e.unquoted()}" } }
  text = bytes.utf8() else fail Refusal { message: "{name} isn't UTF-8 text" }
  parse(text) catch e { fail Refusal { message: "{name}:{e.line}: {e.message}" } }
}
