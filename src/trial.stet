// One trial, from the queue to the response. Nothing else in a session moves a staircase.
import ./level { Level }
import ./pass { Pass }
import ./response { Response }
import ./staircase { Move, Staircase, Start }

// Where a condition's level comes from. A staircase is known by its position in the session's list.
pub type Source = constant(Level) | staircase(Size)

pub data Trial {
  condition: Size,
  start: Start?,  // Only the first trial of a staircase with an origin has this.
  level: Level,
  response: Response,
  move: Move?,
}

// Presents the next condition of the pass. `respond` is given that condition and its level, and may
// fail, as when a script runs out.
pub fn run<E>(
  edit pass: Pass,
  edit staircases: List<Staircase>,
  sources: [Source],
  respond: fn(Size, Level) -> Response fails E,
) -> Trial {
  require not pass.waiting().is_empty() and sources.size == pass.declared.size
  claim staircases.size == old staircases.size and pass.declared == old pass.declared
  claim if fails {
    identical(staircases, old staircases) and identical(pass, old pass)
  }

  claim if succeeds { result.condition == (old pass).next() }

  claim if succeeds and sources[result.condition] is :constant(constant) {
    result.level == constant and result.start is none and result.move is none
  }

  // A staircase starts if it's waiting to, sets its trial's level, and takes the response. No other
  // is touched.
  claim if succeeds {
    every at, before in old staircases {
      if sources[result.condition] == :staircase(at) {
        result.start == before.start_due(old staircases)
          and result.level == started(before, result.start).level
          and (staircases[at], result.move) == after(started(before, result.start), result.response)
      } else {
        identical(staircases[at], before)
      }
    }
  }

  // A spoiled trial moves no staircase, though it may start its own, and still has to be done.
  claim if succeeds {
    if result.response == :spoiled {
      result.move is none
        and (every at, before in old staircases {
          spec is_own = sources[result.condition] == :staircase(at)
          identical(staircases[at], if is_own { started(before, result.start) } else { before })
        })
        and pass.completed() == (old pass).completed()
        and pass.waiting().has(result.condition)
    } else {
      pass.completed() == (old pass).completed() + [result.condition]
    }
  }

  condition = pass.waiting()[0]
  start = match sources[condition] {
    :constant(_) => none
    :staircase(at) => staircases[at].start_due(staircases)
  }

  level = match sources[condition] {
    :constant(constant) => constant
    :staircase(at) => start?.level else staircases[at].level
  }

  response = respond(condition, level)
  move = match sources[condition] {
    :constant(_) => none
    :staircase(at) => {
      if start is some(due) { staircases[at].begin(due) }
      staircases[at].record(response)
    }
  }

  if response == :spoiled { pass.put_back_next() } else { pass.complete_next() }
  Trial { condition, start, level, response, move }
}

spec fn started(before: Staircase, start: Start?) -> Staircase {
  var staircase = before
  if start is some(due) { staircase.begin(due) }
  staircase
}

spec fn after(before: Staircase, response: Response) -> (Staircase, Move?) {
  var staircase = before
  move = staircase.record(response)
  (staircase, move)
}
