import ./staircase { Origin, Procedure }

const one_down = Procedure {
  start: 5,
  lowest: 0,
  highest: 9,
  steps: [1],
  down: 1,
  up: 1,
  discard: 0,
}

test "each response reaches its own staircase, and a spoiled trial comes round again" {
  var pass = Pass([1, 1, 1])
  var staircases: List<Staircase> = [Staircase(one_down), Staircase(one_down)]
  sources: List<Source> = [:staircase(1), :constant(7), :staircase(0)]
  var seen = List<Text>()
  for response in [Response.spoiled, :correct, :wrong, :correct] {
    trial = run(edit pass, edit staircases, sources, (_, _) => response)
    seen.push(
      "{trial.condition} at {trial.level.units / 1_000_000}: {staircases.map(it => it.level.units / 1_000_000)}"
    )
  }

  expect seen == ["0 at 5: [5, 5]", "1 at 7: [5, 5]", "2 at 5: [6, 5]", "0 at 5: [6, 4]"]
  expect pass.next() is none
}

test "a staircase starts at its first trial, even a spoiled one, and ignores its origin after" {
  var pass = Pass([1, 1, 1, 1, 1, 1])
  follower = Procedure { ..one_down, origin: Origin { track: 0, offset: 2 } }
  var staircases: List<Staircase> = [Staircase(one_down), Staircase(follower)]
  sources = [0, 0, 0, 1, 0, 0].map(at => Source.staircase(at))
  var trials = List<Trial>()
  for response in [Response.correct, :wrong, :correct, :spoiled, :correct, :wrong, :correct] {
    trials.push(run(edit pass, edit staircases, sources, (_, _) => response))
  }

  expect trials[3].start == Start { level: 6.5, threshold: 4.5 } and trials[3].level == 6.5
  expect trials.count(it => it.start is not none) == 1
  expect staircases[0].threshold() == 4 and trials[6].level == 6.5 and staircases[1].level == 5.5
}
