// A seed repeats its session. Labs have recorded seeds, so the orders here can't change (rule 7).
import server/scenarios
import ./designs { detection }
import ./rehearsal { lines_with, rehearsal, scripted, stimuli, transcript }

test "the seed decides the order" with scenarios {
  design = "block b \{; show 1 2 3 4 5 6; }"
  seed = each(7, 8)
  first = transcript(rehearsal(design, "--responses - --seed 7", "c*6"))
  expect (transcript(rehearsal(design, "--responses - --seed {seed}", "c*6")) == first)
    == (seed == 7)
}

test "a script of an observer's responses gives the same session" (seed: u64) with scenarios {
  simulated = rehearsal(detection, "--observer typical --seed {seed}")
  responses =
    lines_with(simulated, "  contrast  ").map(line => copy line.words().list()[5]).join(" ")
  expect rehearsal(detection, "--observer typical --seed {seed}") == simulated

  // Only a model has true levels, which come at the ends of the lines of thresholds.
  replayed = transcript(rehearsal(detection, "--responses - --seed {seed}", responses))
    .lines()
    .map(line => copy line)
  expect replayed.size == transcript(simulated).lines().size
  for at, line in transcript(simulated).lines() {
    is_threshold = line.starts_with("  staircase ") or line.starts_with("  contrast[")
    expect if is_threshold { line.starts_with(replayed[at] + " ") } else { line == replayed[at] }
  }
}

test "a recorded seed keeps its order in a pass that the bounded search orders" with scenarios {
  pairs = "at most 2 in a row of stimulus"
  ban = "never stimulus=1 then stimulus=2"
  (lines, order) = each(
    ("show 1*6 2*6 3*5; {pairs}; {ban}", "332211321132232211"),
    ("show 1 2 3 4 5 6 7 8 9; {pairs}; {ban}", "4952682713"),
    ("show 1*3 2*3 3*2; {pairs}", "213221231"),
    ("show 1*3 2*3; {ban}; never stimulus=2 then stimulus=1", "2221111"),
    ("show 1*3 2; copies 2", "121111211"),
  )
  expect stimuli(scripted("block b \{; {lines}; }", "c c c s c*20")) == order
}

test "a recorded seed keeps its order after a spoiled trial in a pass of 10,000" with scenarios {
  outcome = scripted("block b \{; show 1 2 3 4; copies 2500; }", "c s c*18")
  expect stimuli(outcome) == "12243434424332343224"
}
