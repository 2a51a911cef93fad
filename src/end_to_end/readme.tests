// A newcomer's first run has to go as README.md shows it.
import server/scenarios
import ./rehearsal { scripted }

const readme: Str = embed "../../README.md"
const quick: Str = embed "../../examples/quick.trials"

test "README.md shows the quick example, its command and just what that prints" with scenarios {
  responses = "c c s w w c c"
  outcome = scripted(quick, responses)
  expect readme.contains("```\n{quick}```")
  expect readme.contains("echo '{responses}' | out/trials examples/quick.trials --responses -\n")
  expect readme.contains("```\n{outcome.stdout}```") and outcome.exit_code == 0
}
