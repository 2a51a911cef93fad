// Checks every line that a session prints against a plain model, which is written from README.md
// and NOTES.md and calls nothing of the program's. It takes only the shuffled order from the
// output.
import random
import server/scenarios
import ./end_to_end/rehearsal { scripted }
import ./sketch { Block, Factor, Restriction, Shape, Sketch, Staircase, Words }

type Answer = correct | wrong | spoiled

// Every combination of the factors' values, each with the product of its weights.
fn combinations(factors: [Factor]) -> List<(Words, Int)> {
  first = factors.first() else return [([], 1)]
  var found = List<(Words, Int)>()
  for (word, weight) in first.choices {
    for (rest, others) in combinations(factors[1..]) {
      found.push(([word] + rest, weight * others))
    }
  }

  found
}

// One pass's conditions: a copy that's dealt out in rounds, as many times over as there are copies.
fn deal(block: Block) -> List<Words> {
  conditions = combinations(block.factors)
  var dealt = List<Words>()
  for round in 0..conditions.sum(it => it.1) {
    for (words, weight) in conditions {
      if round < weight { dealt.push(words) }
    }
  }

  List.filled(block.copies, dealt).flat_map(it => it)
}

fn values(words: Words) -> Words { words.map(word => copy word.cut('=').1 else "") }

fn has_all(words: Words, wanted: Words) -> Bool { wanted.all(word => words.has(word)) }

// Whether the last of these conditions breaks the restriction.
fn breaks(restriction: Restriction, seen: [Words]) -> Bool {
  latest = seen[seen.size - 1]
  match restriction.rule {
    :ban(first, second) =>
      seen.size >= 2 and has_all(seen[seen.size - 2], first) and has_all(latest, second)
    :run(limit, of) => {
      shared = of.map(word => latest.first_where(it => it.starts_with("{word}=")) else word)
      seen.last_items(limit + 1).count(it => has_all(it, shared)) > limit
    }
  }
}

// Where a pass stood when its order was last chosen: at its start, or after a spoiled trial.
data Planned { seen: List<Words>, waiting: List<Words> }

// Whether some order of what's waiting, and then of `later` whole passes, meets every restriction.
fn can_meet(block: Block, planned: Planned, later: Int) -> Bool {
  var dead_ends = Set<(Planned, Int)>()
  search(block, planned, later, edit dead_ends)
}

// Tries every order. No restriction that's drawn looks back past three conditions.
fn search(block: Block, from: Planned, later: Int, edit dead_ends: Set<(Planned, Int)>) -> Bool {
  if from.waiting.is_empty() {
    return later == 0
      or search(block, Planned { seen: from.seen, waiting: deal(block) }, later - 1, edit dead_ends)
  }

  if dead_ends.has((from, later)) { return false }

  for next in Set.of(from.waiting) {
    var rest = Planned { seen: from.seen.last_items(3) + [next], waiting: from.waiting }
    if block.restrictions.any(it => breaks(it, rest.seen)) { continue }
    _ = rest.waiting.remove(from.waiting.find(next) else panic("it came from there"))
    if search(block, rest, later, edit dead_ends) { return true }
  }

  dead_ends.add((from, later))
  false
}

// What has come up since the pass was planned leaves as many passes able to meet the restrictions
// as there were then.
fn check_look_ahead(block: Block, pass: Int, planned: Planned, now: Planned) {
  if block.is_fixed or block.restrictions.is_empty() or not is_small(block) { return }

  for later in 1..=block.passes - pass {
    if not can_meet(block, now, later) {
      expect not can_meet(block, planned, later)
      return
    }
  }
}

// The sizes within which restrictions are met together. A larger pass has too many orders to try.
fn is_small(block: Block) -> Bool {
  deal(block).size <= 16 and combinations(block.factors).size <= 8
}

fn check_reason(block: Block, planned: Planned, reason: Str) {
  if block.is_fixed {
    expect reason == "the order is fixed"
  } else if reason == "no order was found that meets the restrictions together" {
    expect block.restrictions.size > 1
    if is_small(block) { expect not can_meet(block, planned, 0) }
  } else {
    expect reason == "no order of the rest of the pass could meet every restriction"
    if is_small(block) or planned.waiting.size <= 8 { expect not can_meet(block, planned, 0) }
  }
}

// A track's levels are in millionths, since it may start at a threshold.
const million = 1_000_000

fn level_text(millionths: Int) -> Text { "{F64(millionths) / 1e6}" }

data Track {
  name: Text,
  staircase: Staircase,
  words: Words,  // Its trials are those that have all of these.
  level: Int,
  was_shown: Bool = false,
  since_move: List<Answer> = [],
  moves: List<Int> = [],
  turns: List<Int> = [],
  cut_short: Int = 0,
}

fn tracks_of(staircase: Staircase) -> List<Track> {
  combinations(staircase.per).map(((words, _)) => Track {
    name: if words.is_empty() { staircase.name } else { "{staircase.name}[{words.join(" ")}]" },
    staircase,
    words: words + ["stimulus={staircase.name}"],
    level: staircase.start * million,
  })
}

fn Track.within_range(self, level: Int) -> Int {
  level.clamp(@staircase.lowest * million, @staircase.highest * million)
}

// Returns the end of the trial's line, and the line for a reversal.
fn Track.answer(edit self, answer: Answer) -> (Text, Text?) {
  @since_move.push(answer)
  (needed, sign, turning) = if answer == :correct {
    (@staircase.down, -1, "fainter")
  } else {
    (@staircase.up, 1, "stronger")
  }

  if @since_move.last_items(needed).count(it => it == answer) < needed { return ("", none) }

  var reversal: Text? = none
  if @moves.last() == -sign {
    @turns.push(@level)
    reversal = "reversal {@turns.size} of {@name} at {level_text(@level)}, turning {turning}"
  }

  @moves.push(sign)
  @since_move = []
  before = @level
  wanted = before + sign * million * @staircase.steps[min(@turns.size, @staircase.steps.size - 1)]
  @level = @within_range(wanted)
  now = level_text(@level)
  change = if @level == before { " stays at {now}" } else { " {turning}, to {now}" }
  if @level == wanted { return (change, reversal) }
  @cut_short += 1
  ("{change}, the end of its range", reversal)
}

// By `down` and then `up`.
const aims: [[Str; 3]; 3] = [
  ["50.0%", "29.3%", "20.6%"],
  ["70.7%", "50.0%", "39.6%"],
  ["79.4%", "60.4%", "50.0%"],
]

fn Track.averaged(self) -> List<Int> {
  var kept = copy @turns[min(@staircase.discard, @turns.size)..]
  if kept.size % 2 == 1 { _ = kept.remove(0) }
  kept
}

fn Track.threshold(self) -> Int? {
  kept = @averaged()
  if kept.is_empty() { return none }
  (F64(kept.sum()) / F64(kept.size)).round().to_int()
}

fn Track.summary(self) -> Text {
  kept = @averaged()
  estimate = @threshold().map(level_text) else "too few reversals"
  "{@name} {aims[@staircase.down - 1][@staircase.up - 1]} {@turns.size} {kept.size} {estimate}"
}

fn plural(count: Int, one: Str, many: Str) -> Text {
  "{count.with_commas()} {if count == 1 { one } else { many }}"
}

data Model {
  unread: Deque<Text>,  // The program's lines, without their padding or the blank ones.
  script: List<Answer>,
  tracks: List<Track>,
  trials: Int = 0,
  complete_passes: Map<Text, Int> = Map(),  // For each block that was begun.
  // What came of each condition of a block. For an outer block, it's always `correct`.
  answers: Map<(Text, Words), List<Answer>> = Map(),
  breaches: Map<Text, Int> = Map(),
  missed_goals: List<Text> = [],
}

data ScriptRanOut {}

fn Model.peek(self) -> Text { @unread.first() else "" }

fn Model.prints(edit self, line: Str) { expect @unread.pop_front() == line }

// Whether the next line is the title of a block at or inside this path, or a breach on the way.
fn Model.heads_for(self, path: Str) -> Bool { @peek().trim_prefix("! ").starts_with(path) }

// Removes the condition whose turn it is. If they're shuffled, that's the one that was printed.
fn take_turn(block: Block, edit waiting: List<Words>, was_printed: fn(Words) -> Bool) -> Words {
  at = if block.is_fixed { some(0) } else { waiting.find_where(was_printed) }
  waiting.remove(at else panic("{block.name} printed none of the conditions left in its pass"))
}

// `lead` is the path to the block, and `outer` has the values that are crossed on the way.
fn Model.block(edit self, block: Block, lead: Str, outer: Words) {
  @complete_passes.get_or_insert(block.name, 0) += 0
  if block.children.is_empty() {
    @trial_block(block, lead, outer)
  } else {
    @outer_block(block, lead, outer)
  }
}

fn path_of(block: Block, lead: Str, pass: Int, words: Words) -> Text {
  var details = List<Text>()
  if block.passes > 1 { details.push("pass {pass}") }
  if not words.is_empty() { details.push(words.join(" ")) }
  if details.is_empty() {
    "{lead}{block.name}"
  } else {
    "{lead}{block.name} ({details.join(", ")})"
  }
}

fn Model.outer_block(edit self, block: Block, lead: Str, outer: Words) {
  var seen = List<Words>()
  for pass in 1..=block.passes {
    var waiting = deal(block)
    planned = Planned { seen, waiting }
    while not waiting.is_empty() {
      words = take_turn(block, edit waiting, it => @heads_for(path_of(block, lead, pass, it)))
      path = path_of(block, lead, pass, words)
      seen.push(words)
      @report_breaches(block, planned, seen, path)

      var children = copy block.children
      while not children.is_empty() {
        printed = children.find_where(child => @heads_for("{path} > {child.name}"))
        at = if block.shuffles_children { printed else panic("a block is missing") } else { 0 }
        @block(children.remove(at), "{path} > ", outer + words)
      }

      @answers.get_or_insert((block.name, words), []).push(:correct)
    }

    check_look_ahead(block, pass, planned, Planned { seen, waiting })
    @complete_passes.increment(block.name)
  }
}

fn Model.trial_block(edit self, block: Block, lead: Str, outer: Words) {
  @prints("{lead}{block.name}")
  @prints("trial pass {block.factors.map(it => it.name).join(" ")} level response")
  earlier = @tracks.map(track => track.turns.size)
  shown = deal(block).map(words => @track_for(outer + words)).filter_map(it => it)

  var seen = List<Words>(), pass = 0, is_met = false
  while pass < block.passes and not is_met {
    pass += 1
    var waiting = deal(block), correct = 0
    var planned = Planned { seen, waiting }
    size = waiting.size
    while not waiting.is_empty() {
      answer = @script.get(@trials) else fail ScriptRanOut {}
      @trials += 1
      words = take_turn(block, edit waiting, it => @peek().starts_with(@row_start(pass, it)))
      @trial(@row_start(pass, words), outer + words, answer)
      seen.push(words)
      @report_breaches(block, planned, seen, "trial {@trials}")

      @answers.get_or_insert((block.name, words), []).push(answer)
      if answer == :correct { correct += 1 }
      if answer == :spoiled {
        check_look_ahead(block, pass, planned, Planned { seen, waiting })
        waiting.push(words)
        planned = Planned { seen, waiting }
      }
    }

    check_look_ahead(block, pass, planned, Planned { seen, waiting })
    @complete_passes.increment(block.name)
    is_met = match block.goal {
      none => false
      some(:correct(share)) => correct * 100 >= size * share
      some(:reversals(count)) => shown.all(at => @tracks[at].turns.size - earlier[at] >= count)
    }
  }

  @close(block, lead, plural(pass, "pass", "passes"), is_met)
}

fn Model.close(edit self, block: Block, lead: Str, passes: Str, is_met: Bool) {
  goal = match block.goal {
    none => return @prints("{block.name} is complete after {passes}")
    some(:correct(share)) => "{share}% correct in a pass"
    some(:reversals(count)) => "{plural(count, "reversal", "reversals")} of every staircase"
  }

  if is_met {
    return @prints("{block.name} is complete after {passes}, having reached {goal}")
  }

  @prints("! {block.name} stops after {passes}, short of {goal}")
  @missed_goals.push("{lead}{block.name} never reached {goal}")
}

fn Model.track_for(self, words: Words) -> Size? {
  @tracks.find_where(track => has_all(words, track.words))
}

fn Model.row_start(self, pass: Int, words: Words) -> Text {
  "{@trials} {pass} {values(words).join(" ")} "
}

// Readies a track for a trial, and returns the line for its start if it takes one now.
fn Model.start(edit self, at: Size) -> Text? {
  if replace(edit @tracks[at].was_shown, true) { return none }
  own = copy @tracks[at]
  from = try own.staircase.from
  other = @tracks.first_where(
    it => it.staircase.name == from.staircase
      and has_all(own.words + ["stimulus={from.staircase}"], it.words)
  ) else panic("it has the other's factors")
  threshold = other.threshold()
    else return "{own.name} starts at {own.staircase.start}, since {other.name} has no threshold yet"
  level = own.within_range(threshold + from.plus * million)
  @tracks[at].level = level
  "{own.name} starts at {level_text(level)}, from the threshold of {other.name}, {level_text(threshold)}"
}

fn Model.trial(edit self, row_start: Str, words: Words, answer: Answer) {
  response = if answer == :spoiled { "spoiled back in the queue" } else { answer.name }
  at = @track_for(words)
    else return @prints("{row_start}{values(words)[words.size - 1]} {response}")

  start = @start(at)
  level = level_text(@tracks[at].level)
  (change, reversal) = if answer == :spoiled { ("", none) } else { @tracks[at].answer(answer) }
  @prints("{row_start}{level} {response}{change}")
  if start is some(line) { @prints(line) }
  if reversal is some(line) { @prints(line) }
}

fn Model.report_breaches(edit self, block: Block, planned: Planned, seen: [Words], culprit: Str) {
  for restriction in block.restrictions {
    if not breaks(restriction, seen) { continue }
    named = "`{restriction.text}` (line {restriction.line})"
    @breaches.increment(named)
    line = @unread.pop_front() else ""
    (breach, reason) = line.cut_text(": ")
    expect breach == "! {culprit} breaks {named}"
    check_reason(block, planned, reason else "")
  }
}

fn Model.balance(edit self, block: Block) {
  passes = @complete_passes.get(block.name) else return
  @prints("Balance of {block.name}, after {plural(passes, "complete pass", "complete passes")}")
  @prints(
    "condition per pass done{if block.children.is_empty() { " correct spoiled" } else { "" }}"
  )
  for (words, weight) in combinations(block.factors) {
    answers = @answers.get((block.name, words)) else []
    done = answers.count(it => it != :spoiled)
    var row =
      "{if words.is_empty() { "all" } else { words.join(" ") }} {weight * block.copies} {done}"
    if block.children.is_empty() {
      share = F64(answers.count(it => it == :correct) * 100) / F64(done)
      row.add(" {if done == 0 { "-" } else { "{share.round()}%" }} {answers.size - done}")
    }

    @prints(row)
  }

  for child in block.children { @balance(child) }
}

fn Model.thresholds(edit self) {
  @prints("Thresholds")
  @prints("staircase aims at reversals averaged threshold")
  tracks = copy @tracks
  for track in tracks { @prints(track.summary()) }
  for track in tracks.filter(it => it.cut_short > 0) {
    times = plural(track.cut_short, "time", "times")
    @prints("Take care: {track.name} ran into the end of its range {times}.")
  }
}

// Returns the exit code.
fn Model.session(edit self, blocks: [Block]) -> u8 {
  var ran_out = false
  {
    for block in blocks { @block(block, "", []) }
  } catch ScriptRanOut(_) {
    ran_out = true
  }

  for block in blocks { @balance(block) }
  @thresholds()

  var problems =
    @breaches.map((named, count) => "{named} was broken {plural(count, "time", "times")}")
  problems += @missed_goals
  if ran_out { problems.push("the responses ran out before its end") }

  trials = plural(@trials, "trial", "trials")
  @prints(
    if problems.is_empty() {
      "The session went as designed, in {trials}."
    } else {
      "The session didn't go as designed, in {trials}:"
    }
  )

  for problem in problems { @prints(problem) }
  if @trials < @script.size {
    @prints("Scripted responses left unused: {@script.size - @trials}.")
  }

  if problems.is_empty() { 0 } else { 1 }
}

fn check_session(drawn: Sketch, script: [Answer], seed: u64) {
  outcome = scripted(drawn.text, script.map(it => it.name).join(" "), seed)
  var model = Model { unread: Deque(), script, tracks: drawn.staircases.flat_map(tracks_of) }
  for line in outcome.stdout.lines() {
    if not line.is_blank() { model.unread.push_back(line.words().list().join(" ")) }
  }

  model.prints("Rehearsal with scripted responses, seed {seed}")
  expect outcome.exit_code == model.session(drawn.blocks)
  expect model.unread.is_empty() and outcome.stderr == ""
}

// A short script tends to run out, and a long one to have responses left over.
fn draw_script(seed: u64) -> List<Answer> {
  var rng = random.stream(seed, 1), script = List<Answer>()
  for _ in 0..if rng.chance(0.25) { rng.below(40) } else { 300 } {
    script.push(
      if rng.chance(0.1) { :spoiled } else if rng.chance(0.7) { :correct } else { :wrong }
    )
  }

  script
}

test "a session of any shape agrees with a plain model" (seed: u64) with scenarios {
  check_session(sketch.draw(seed), draw_script(seed), seed)
}

// A quick run of the tests gives the one above just a few seeds.
test "sessions of the first 150 shapes agree with the plain model" with scenarios {
  seed = u64(each(0..150))
  check_session(sketch.draw(seed), draw_script(seed), seed)
}

test "a block with one restriction on a lopsided factor agrees with the plain model"
    with scenarios {
  seed = u64(each(0..200))
  check_session(sketch.draw_lopsided(seed), draw_script(seed), seed)
}

test "a small block with several restrictions agrees with the plain model" with scenarios {
  seed = u64(each(0..200))
  script = draw_script(seed)
  check_session(sketch.draw_tangled(seed), each(script, script.filter(it => it != :spoiled)), seed)
}

test "staircases that start from each other agree with the plain model" with scenarios {
  seed = u64(each(0..200))
  check_session(sketch.draw_linked(seed), draw_script(seed), seed)
}

test "one tightly restricted block agrees with the plain model" (
  shape: Shape,
  answers: List<Answer>,
  seed: u64,
) with scenarios {
  // Repeating the answers makes long sessions, and the correct ones are enough to finish.
  check_session(
    shape.sketch(),
    answers + answers + answers + List.filled(108, Answer.correct),
    seed,
  )
}

test "a session of over a thousand trials agrees with the plain model" with scenarios {
  shape = Shape { weight: 3, copies: 3, passes: 3, down: 1, up: 1, limit: 1, is_fixed: true }
  check_session(shape.sketch(), List.filled(1000, Answer.spoiled) + draw_script(1), 1)
}
