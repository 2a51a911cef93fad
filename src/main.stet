import cli
import io
import system
import ./batch { SessionCount }
import ./batch_summary
import ./design { Design }
import ./language
import ./observer { Observer }
import ./outline { Mistake }
import ./printer { Printer }
import ./response { Subject }
import ./script { Script }
import ./seeded
import ./session { Session, Transcript }
import ./summary

// Rule 7: the time, the environment and the machine's random numbers can't affect a session.
claim never uses Clock
claim never uses Random
claim never uses Env.get

// No input can fill the memory: there's just one way to read it, and that stops at the limit.
claim never uses files except [io.reader_or_stdin, io.Reader.read_all]
claim never uses Stdin except [io.reader_or_stdin, io.Reader.read_all]
claim before io.Reader.read_all(_, max_bytes) { max_bytes <= 20_000_000 }

// Rehearses an experiment, and prints how the session unfolds.
data Options {
  design: cli.File,
  observer: Text?,             // take the responses from this model observer in the design
  responses: cli.FileOrDash?,  // take the responses from a script
  seed: u64 = 1,               // the same seed gives the same session
  sessions: SessionCount?,     // run this many from --seed on, and print only a summary
}
  where sessions is none or responses is none, "--sessions can't be used with --responses",
    (observer is none) != (responses is none), "give either --observer or --responses",
    sessions is not some(count) or batch.has_enough_seeds(seed, count),
    "--sessions would pass the last seed, which is 18446744073709551615"

Options is cli.Cli {
  design as "DESIGN", observer as "--observer NAME", responses as "--responses FILE"
}

// The rehearsal couldn't start.
data Refusal { message: Text }

fn main() -> u8 {
  options = cli.read<Options>("trials") catch e { return cli.report(e) }
  is_as_designed = rehearse(options) catch e {
    return io.report(2, "trials: {system.unquoted_line(e.message)}")
  }

  if is_as_designed { 0 } else { 1 }
}

// Returns whether every session went as designed.
fn rehearse(options: Options) -> Bool {
  design = load(options.design.path(), options.design.text(), language.parse)
  if options.responses is some(file) {
    advice = ": write a long run of responses as in `correct*1000`"
    responses = load(file.path(), file.text(), script.parse, advice)
    return rehearse_script(design, responses, options.seed)
  }

  name = options.observer else panic("the options have one of the two")
  observer = design.observers.get(name) else {
    known = if design.observers.is_empty() { "none" } else { design.observers.keys().join(", ") }
    fail Refusal { message: "the design has no observer named `{name}` (it has {known})" }
  }

  sessions = options.sessions else return rehearse_observer(design, name, observer, options.seed)
  finished = batch.run(design, observer, options.seed, sessions)
  Console.print(batch_summary.text(design, name, observer, finished))
  finished.faulty_sessions == 0
}

fn rehearse_script(design: Design, take responses: Script, seed: u64) -> Bool {
  Console.print("Rehearsal with scripted responses, seed {seed}")
  finished = with Subject = edit responses, Transcript = Printer() { seeded.run(design, seed) }
  is_as_designed = print_summary(design, finished, none)
  if responses.unused() > 0 {
    Console.print("Scripted responses left unused: {responses.unused()}.")
  }

  is_as_designed
}

fn rehearse_observer(design: Design, name: Str, observer: Observer, seed: u64) -> Bool {
  Console.print("Rehearsal with the observer {name}, seed {seed}")
  finished = with Transcript = Printer() { seeded.simulate(design, observer, seed) }
  print_summary(design, finished, observer)
}

fn print_summary(design: Design, finished: Session, model: Observer?) -> Bool {
  Console.print(summary.text(design, finished, model))
  finished.faults.is_empty()
}

const max_file_bytes = 20_000_000

// Reads and parses a file, or standard input if there's no path. `advice` ends the message for one
// that's too large.
fn load<T: Owned>(
  path: Path?,
  name: Str,
  parse: fn(Str) -> T fails Mistake,
  advice: Str = "",
) -> T {
  bytes = io.reader_or_stdin(path).read_all(max_file_bytes) catch e {
    if e.reason is not :too_large { fail Refusal { message: "{e.unquoted()}" } }
    limit = max_file_bytes.with_commas()
    fail Refusal { message: "{name} has more than the limit of {limit} bytes{advice}" }
  }

  text = bytes.utf8() else fail Refusal { message: "{name} isn't UTF-8 text" }
  parse(text) catch e { fail Refusal { message: "{name}:{e.line}: {e.message}" } }
}
