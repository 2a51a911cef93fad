// One up-down staircase, which closes in on the level that an observer can just see.
import ./level { Level, Millionths, is_rounded_mean }
import ./response { Response }

pub type Step = Level where it > 0

// What a `from` line says: the position in the session of the track whose threshold it takes, and
// what it adds to that.
pub data Origin { track: Size, offset: Level }

pub data Procedure {
  start: Level,
  lowest: Level,
  highest: Level,
  steps: List<Step>,  // Each reversal moves on to the next size, and the last one stays.
  down: Int,          // This many correct answers in a row make the stimulus fainter.
  up: Int,            // This many mistakes in a row make it stronger.
  discard: Int,       // The estimate leaves out this many reversals at the start.
  origin: Origin? = none,
} where lowest <= start <= highest, steps.size >= 1, down >= 1, up >= 1, discard >= 0

// The chance of a correct answer at which the staircase is as likely to go down as up.
pub fn Procedure.aim(self) -> F64 {
  var low = 0.0, high = 1.0
  for _ in 0..50 {
    chance = (low + high) / 2.0
    if log_streak_rate(chance, @down) < log_streak_rate(1.0 - chance, @up) {
      low = chance
    } else {
      high = chance
    }
  }

  (low + high) / 2.0
}

// How many streaks of this length are completed for each trial, in the long run. It's a logarithm,
// since the rate of a very long streak would round to 0.
fn log_streak_rate(chance: F64, length: Int) -> F64 {
  unbroken = chance.pow(F64(length))
  F64(length) * chance.ln() + ((1.0 - chance) / (1.0 - unbroken)).ln()
}

pub type Direction = fainter | stronger

pub data Move {
  direction: Direction,
  to: Level,
  reversal: Int?,      // If the direction changed, this is which reversal it was, counted from 1.
  is_cut_short: Bool,  // The end of the range left no room for a whole step.
}

// A trial that wasn't spoiled, as its staircase saw it.
pub data Answer { level: Level, response: Response, move: Move? }

// Where a staircase with an origin started, and the threshold that the origin had then.
pub data Start { level: Level, threshold: Level? }

pub type Staircase {
  pub readonly procedure: Procedure,
  pub readonly start: Start? = none,
  pub readonly level: Level,
  pub readonly direction: Direction? = none,
  pub readonly reversals: List<Level> = [],
  pub readonly correct_streak: Int = 0,
  pub readonly wrong_streak: Int = 0,
  pub readonly answers: ProofOnly<List<Answer>> = proof_only([]),  // All that it has recorded.
}
  claim @procedure.lowest <= @level <= @procedure.highest
  claim 0 <= @correct_streak < @procedure.down and 0 <= @wrong_streak < @procedure.up

  // Once it has started, only its answers change it, so nothing can reset it or nudge it between
  // trials.
  claim if @procedure.origin is not none and @start is none { @answers.is_empty() }
  claim @level == level_after(@start?.level else @procedure.start, @answers)
    and @direction == direction_after(@answers)
  claim @correct_streak == streak_of(:correct, @answers)
    and @wrong_streak == streak_of(:wrong, @answers)

spec fn level_after(start: Level, answers: [Answer]) -> Level {
  last = answers.last() else return start
  last.move?.to else level_after(start, answers[..answers.size - 1])
}

spec fn direction_after(answers: [Answer]) -> Direction? {
  last = answers.last() else return none
  last.move?.direction else direction_after(answers[..answers.size - 1])
}

// How many of the latest answers are this response, and haven't yet made a move.
spec fn streak_of(response: Response, answers: [Answer]) -> Int {
  last = answers.last() else return 0
  if last.response != response or last.move is not none { return 0 }
  streak_of(response, answers[..answers.size - 1]) + 1
}

pub fn Staircase.new(take procedure: Procedure) -> Staircase {
  claim result.level == old procedure.start and result.reversals.is_empty()
  claim result.procedure == old procedure and result.start is none and result.direction is none
  claim result.correct_streak == 0 and result.wrong_streak == 0 and result.answers.is_empty()

  Staircase { level: procedure.start, procedure }
}

// Whether it has an origin, and has yet to take its start from it.
pub fn Staircase.is_waiting(self) -> Bool { @procedure.origin is not none and @start is none }

// Where it would start now among these staircases, or none if it isn't waiting to.
pub fn Staircase.start_due(self, all: [Staircase]) -> Start? {
  claim (result is not none) == @is_waiting()
  claim if result is some(start) {
    @procedure.origin is some(origin)
      and all.get(origin.track) is some(other)
      and start.threshold == other.threshold()
      and is_start_for(@procedure, origin.offset, start)
  }

  // Rule 5: no threshold or offset can start it outside its range.
  claim if result is some(start) { @procedure.lowest <= start.level <= @procedure.highest }

  if @start is not none { return none }
  origin = try @procedure.origin
  threshold = all[origin.track].threshold()
    else return Start { level: @procedure.start, threshold: none }
  wanted = threshold + origin.offset
  Start { level: wanted.clamp(@procedure.lowest, @procedure.highest), threshold }
}

// Whether the level is the threshold plus the offset, or the end of the range that this is beyond.
// With no threshold, it's the procedure's own start.
spec fn is_start_for(procedure: Procedure, offset: Level, start: Start) -> Bool {
  threshold = start.threshold else return start.level == procedure.start
  wanted = threshold.units + offset.units
  if wanted < procedure.lowest.units { return start.level == procedure.lowest }
  if wanted > procedure.highest.units { return start.level == procedure.highest }
  start.level.units == wanted
}

pub fn Staircase.begin(edit self, start: Start) {
  require @is_waiting() and @procedure.lowest <= start.level <= @procedure.highest

  // Rule 12: it isn't a move or a reversal, so it uses up no step size.
  claim identical(self, Staircase { ..old self, start, level: start.level })

  @start = start
  @level = start.level
}

// Takes in the response to a trial at the current level, and returns the move that it caused.
pub fn Staircase.record(edit self, response: Response) -> Move? {
  require not @is_waiting()
  claim @procedure == old @procedure and @start == old @start
  claim if response == :spoiled { result is none and identical(self, old self) }
  claim if response != :spoiled {
    has_taken(old self, [Answer { level: old @level, response, move: result }], self)
  }

  // It moves just when a streak is complete, and any other answer ends the streak.
  claim if response == :correct {
    (result is not none) == (old @correct_streak + 1 == @procedure.down)
      and @correct_streak == (if result is none { old @correct_streak + 1 } else { 0 })
      and @wrong_streak == 0
  }

  claim if response == :wrong {
    (result is not none) == (old @wrong_streak + 1 == @procedure.up)
      and @wrong_streak == (if result is none { old @wrong_streak + 1 } else { 0 })
      and @correct_streak == 0
  }

  // A move goes the right way, and gets somewhere unless the range ends there.
  claim if result is none { @level == old @level and @direction == old @direction }
  claim if result is some(move) {
    move.to == @level
      and @direction == move.direction
      and if response == :correct {
        move.direction == :fainter and (@level < old @level or @level == @procedure.lowest)
      } else {
        move.direction == :stronger and (@level > old @level or @level == @procedure.highest)
      }
  }

  // It goes one whole step, of the size for its number of reversals, or else says that the range
  // ended first.
  claim if result is some(move) {
    spec step =
      (@procedure.steps.get(@reversals.size) else @procedure.steps[@procedure.steps.size - 1]).units
    spec distance = (@level.units - old @level.units).abs()
    if move.is_cut_short {
      distance < step
        and @level == if response == :correct { @procedure.lowest } else { @procedure.highest }
    } else {
      distance == step
    }
  }

  // Every change of direction is kept and returned, and nothing else counts as one.
  claim if old @direction is not none and @direction != old @direction {
    @reversals == old @reversals + [old @level]
      and result is some(move)
      and move.reversal == @reversals.size
  } else {
    @reversals == old @reversals and not (result is some(move) and move.reversal is not none)
  }

  if response == :spoiled { return none }

  shown = @level
  @correct_streak = if response == :correct { @correct_streak + 1 } else { 0 }
  @wrong_streak = if response == :wrong { @wrong_streak + 1 } else { 0 }

  var move: Move? = none
  if @correct_streak == @procedure.down or @wrong_streak == @procedure.up {
    direction: Direction = if response == :correct { :fainter } else { :stronger }
    is_reversal = @direction is some(last) and last != direction
    if is_reversal { @reversals.push(shown) }

    wanted = @procedure.step_from(shown, direction, @reversals.size)
    @level = wanted.clamp(@procedure.lowest, @procedure.highest)
    @direction = direction
    @correct_streak = 0
    @wrong_streak = 0
    reversal = if is_reversal { some(@reversals.size) } else { none }
    move = Move { direction, to: @level, reversal, is_cut_short: @level != wanted }
  }

  @answers = proof_only(@answers + [Answer { level: shown, response, move }])
  move
}

// Where a whole step leads after this many reversals, which may be outside the range.
fn Procedure.step_from(self, from: Level, direction: Direction, reversals: Size) -> Millionths {
  step = @steps[min(reversals, @steps.size - 1)]
  match direction {
    :fainter => from - step
    :stronger => from + step
  }
}

// The reversals that the estimate rests on. There's an even number of them, since one more peak
// than troughs would pull the mean up.
pub fn Staircase.counted_reversals(self) -> [Level] {
  claim result.size % 2 == 0 and result == @reversals[@reversals.size - result.size..]
  claim if @reversals.size < @procedure.discard {
    result.is_empty()
  } else {
    0 <= @reversals.size - @procedure.discard - result.size <= 1
  }

  kept = max(@reversals.size - @procedure.discard, 0)
  @reversals.last_items(kept - kept % 2)
}

// The mean of the counted reversals, or none if there are too few.
pub fn Staircase.threshold(self) -> Level? {
  claim (result is none) == (@reversals.size - @procedure.discard < 2)
  claim if result is some(mean) { is_rounded_mean(mean, @counted_reversals()) }

  // An estimate is never beyond all of the levels that it rests on.
  claim if result is some(mean) {
    @counted_reversals().any(level => level <= mean)
      and @counted_reversals().any(level => level >= mean)
  }

  counted = @counted_reversals()
  if counted.is_empty() { return none }

  var total: i128 = 0
  for reversal in counted { total += reversal.units }
  level.mean(total, counted.size)
}

// Whether a staircase took in just these answers, and kept just the reversals that they announced.
pub spec fn has_taken(before: Staircase, answers: [Answer], after: Staircase) -> Bool {
  after.procedure == before.procedure
    and after.answers == before.answers + answers
    and after.reversals == before.reversals + reversals_among(answers)
}

// Whether a staircase took its start as these trials say, each of which has a start or none. One
// that was waiting takes it at the first of them, and none ever takes a second.
pub spec fn has_started(before: Staircase, trials: [Start?], after: Staircase) -> Bool {
  is_due = before.is_waiting() and not trials.is_empty()
  trials.count(start => start is not none) == (if is_due { 1 } else { 0 })
    and if is_due {
      after.start is not none and after.start == trials[0]
    } else {
      after.start == before.start
    }
}

spec fn reversals_among(answers: [Answer]) -> [Level] {
  answers.flat_map(answer => if answer.move is some(move) and move.reversal is not none {
    [answer.level]
  } else {
    []
  })
}
