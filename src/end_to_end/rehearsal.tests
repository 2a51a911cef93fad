// Runs the real main on a simulated machine, and picks out parts of what it printed. The other
// files in this folder each test one subject in this way.
import server/scenarios { CommandResult, run_command, write_file }
import ../main

// Runs the command on a design, in which a semicolon stands for a line break.
pub fn rehearsal(design: Str, arguments: Str, input: Str = "") -> CommandResult {
  var outcome = CommandResult {}
  scenarios.run(main.main, autostart: false, () => {
    write_file("design", design.replace(";", "\n"))
    outcome = run_command("design {arguments}", input: input)
  })

  outcome
}

pub fn scripted(design: Str, responses: Str, seed: u64? = none) -> CommandResult {
  option = if seed is some(given) { " --seed {given}" } else { "" }
  rehearsal(design, "--responses -{option}", responses)
}

// The outcome for a design that has a mistake at this line.
pub fn refusal(line: Int, message: Str) -> CommandResult {
  CommandResult { exit_code: 2, stderr: "trials: design:{line}: {message}\n" }
}

// What's printed below the first line, which names the seed.
pub fn transcript(outcome: CommandResult) -> Text { outcome.stdout.lines()[1..].join("\n") }

// The lines of the output that contain `part`, without their indentation.
pub fn lines_with(outcome: CommandResult, part: Str) -> List<Text> {
  outcome.stdout.lines().filter(line => line.contains(part)).map(line => copy line.trim())
}

// The value of a factor on each trial, from the column that has its name.
pub fn column(outcome: CommandResult, factor: Str) -> List<Text> {
  var values = List<Text>(), position: Size? = none
  for line in outcome.stdout.lines() {
    cells = line.words().list()
    if cells is ["trial", "pass", ..] { position = cells.find(factor) }
    if cells.first()?.to_int() is not none {
      values.push(cells[position else panic("this table has no column for {factor}")])
    }
  }

  values
}

// The stimuli of all the trials, run together as in "1211".
pub fn stimuli(outcome: CommandResult) -> Text { column(outcome, "stimulus").join("") }
