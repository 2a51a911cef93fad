// Runs a design from its first trial to its last, and tells the transcript what happens. The
// orders are chosen in ordering.stet.
import random
import ./conditions { Condition, Factor, Values, has_values }
import ./design { Block, Design, Order, Stimulus, Track, stimulus_factor }
import ./faults { Fault, Faults }
import ./goal { Goal, Progress }
import ./ordering { Cause, Orderer }
import ./pass { Pass }
import ./response { Subject }
import ./restriction { History, Restriction, ends_in_breach }
import ./staircase { Answer, Staircase, Start, has_started, has_taken }
import ./trial { Source, Trial }

part session_rules

pub type Event =
  | began(title: Text, factors: List<Factor>)
  | presented(Presentation)
  | entered(pass: Int, condition: Size)  // This is a condition of a block with others inside it.
  | breached(Breach)
  | ended(Ending)

pub data Presentation {
  number: Int,
  pass: Int,
  values: Values,
  source: Source,
  track: Text?,   // The name of the track that set the level, unless it was constant.
  origin: Text?,  // If the trial has a start, the name of the track whose threshold it asked for.
  trial: Trial,
}

// The culprit is a trial, or a condition of a block that has others inside it.
pub data Breach { culprit: Text, is_trial: Bool, restriction: Text, cause: Cause }

pub data Ending { block: Text, passes: Int, goal: Goal?, is_goal_met: Bool }

pub port Transcript {
  // `depth` is how many blocks enclose the one that the event is about.
  add(depth: Int, event: Event)
}

// What came of one condition of a block, over the whole session.
pub data Outcomes { done: Int = 0, correct: Int = 0, spoiled: Int = 0 }

pub data Tally { complete_passes: Int = 0, by_condition: List<Outcomes> }

pub type Session {
  orderer: Orderer,
  tracks: List<Track>,
  pub readonly staircases: List<Staircase>,  // One for each track.
  pub readonly steps_cut_short: List<Int>,  // How often each track ran into the end of its range.
  pub readonly tallies: Map<Text, Tally> = Map(),  // For each block that was begun, by its name.
  pub readonly faults: Faults = Faults(),
  pub readonly trials: Int = 0,
}

data OutOfResponses {}

// Returns the session as it stands at its end, or where the responses ran out.
pub fn run(design: Design, take rng: random.Rng) -> Session {
  // Rules 1, 2 and 6, from the first trial to the last: a staircase has taken in its own track's
  // answers and no others, and its reversals are those in the transcript.
  claim result.staircases.size == design.tracks.size
  claim every at, track in design.tracks {
    has_taken(Staircase(track.procedure), answers_to(at), result.staircases[at])
  }

  // Rule 12: just a track with an origin has a start, which its first trial announces, and which
  // never changes. From there on, its level follows from its own answers.
  claim every at, track in design.tracks {
    has_started(Staircase(track.procedure), starts_of(at), result.staircases[at])
  }

  // Rules 4 and 11: its faults have each breach and missed goal in the transcript, and no other.
  claim every fault: Fault {
    if fault != :ran_out { result.faults.has(fault) == is_told(fault) }
  }

  staircases = design.tracks.map(track => Staircase(track.procedure))
  var session = Session {
    orderer: Orderer(rng),
    tracks: design.tracks,
    staircases,
    steps_cut_short: List.filled(staircases.size, 0),
  }

  spec fresh = session
  for block in design.blocks {
    invariant follows_transcript(fresh, session)

    session.run_block(block, Context {}) catch OutOfResponses(_) {
      session.faults.add_running_out()
      return session
    }
  }

  session
}

// Where a block is being run: inside which others, and with which values of their factors.
data Context { path: Text = "", values: Values = Map(), depth: Int = 0 }

fn Context.path_to(self, step: Str) -> Text {
  if @path.is_empty() { step } else { "{@path} > {step}" }
}

fn Context.values_for(self, condition: Condition) -> Values {
  claim are_values_of(result, condition, @values)

  var values = @values
  for factor, value in condition.values { values[factor] = value }
  values
}

// The context for what's inside `block`, when this condition comes up.
fn Context.enter(self, block: Block, pass: Int, condition: Condition) -> Context {
  claim are_values_of(result.values, condition, @values) and result.depth == @depth + 1

  var details = List<Text>()
  if block.passes > 1 { details.push("pass {pass}") }
  if not condition.values.is_empty() { details.push(conditions.describe(condition.values)) }
  step = if details.is_empty() { block.name } else { "{block.name} ({details.join(", ")})" }
  Context { path: @path_to(step), values: @values_for(condition), depth: @depth + 1 }
}

fn Session.run_block(edit self, block: Block, context: Context) {
  claim is_within(context.depth)
  claim follows_transcript(old self, self)

  // Rule 3.
  claim if succeeds { are_declared_passes(block, turns(context.depth)) }

  // Rule 4.
  claim marks(context.depth) == marks_due(block.restrictions, seen(context.depth))

  if not @tallies.has(block.name) {
    @tallies[block.name] = Tally { by_condition: List.filled(block.conditions.size, Outcomes {}) }
  }

  match block.content {
    :trial(stimuli) => @run_trials(block, stimuli, context)
    :blocks(children, order) => @run_children(block, children, order, context)
  }
}

fn Session.run_children(
  edit self,
  block: Block,
  children: [Block],
  order: Order,
  context: Context,
) {
  claim is_within(context.depth)
  claim follows_transcript(old self, self)
  claim if succeeds { are_declared_passes(block, turns(context.depth)) }
  claim marks(context.depth) == marks_due(block.restrictions, seen(context.depth))

  var history = History()
  for done in 0..block.passes {
    invariant is_within(context.depth)
    invariant follows_transcript(old self, self)
    invariant every turn in turns(context.depth) { 1 <= turn.pass <= done }
    invariant every pass in 1..=done { is_balanced(block, turns(context.depth), pass) }
    invariant history.seen == seen(context.depth)
      and marks(context.depth) == marks_due(block.restrictions, seen(context.depth))

    @run_outer_pass(block, children, order, context, done + 1, edit history)
  }
}

fn Session.run_outer_pass(
  edit self,
  block: Block,
  children: [Block],
  order: Order,
  context: Context,
  number: Int,
  edit history: History,
) {
  claim is_within(context.depth)
  claim follows_transcript(old self, self)
  claim every turn in turns(context.depth) { turn.pass == number }
  claim if succeeds { is_balanced(block, turns(context.depth), number) }
  claim continues_order(block, context.depth, old history, history)

  var ordered = @orderer.begin_pass(block, number, history.seen)
  while ordered.pass.next() is some(condition) {
    invariant is_within(context.depth)
    invariant follows_transcript(old self, self)
    invariant every turn in turns(context.depth) { turn.pass == number }
    invariant every at in 0..block.conditions.size {
      times_done(turns(context.depth), number, at) == ordered.pass.completed().count(it => it == at)
    }

    invariant continues_order(block, context.depth, old history, history)

    cause = ordered.cause_of_breach()
    @run_condition(block, children, order, context, number, condition, cause, edit history)
    ordered.pass.complete_next()
    @tallies[block.name].by_condition[condition].done += 1
  }

  @tallies[block.name].complete_passes += 1
}

// Runs all the blocks inside this one, for one of its conditions.
fn Session.run_condition(
  edit self,
  block: Block,
  children: [Block],
  order: Order,
  context: Context,
  number: Int,
  condition: Size,
  cause: Cause,
  edit history: History,
) {
  claim is_within(context.depth)
  claim follows_transcript(old self, self)
  claim turns(context.depth) == [Turn { pass: number, condition, is_spoiled: false }]
  claim continues_order(block, context.depth, old history, history)

  inner = context.enter(block, number, block.conditions[condition])
  Transcript.add(context.depth, :entered(number, condition))
  @note_order(block, context.depth, edit history, condition, inner.path, cause)
  @run_each(children, order, inner)
}

fn Session.run_each(edit self, blocks: [Block], order: Order, context: Context) {
  claim is_within(context.depth)
  claim follows_transcript(old self, self)
  claim turns(context.depth - 1).is_empty() and marks(context.depth - 1).is_empty()

  for at in @orderer.order_blocks(blocks.size, order) {
    invariant follows_transcript(old self, self)

    @run_block(blocks[at], context)
  }
}

// One run of a block that shows trials. Both lists have an item for each condition.
data Run { values: List<Values>, sources: List<Source>, history: History }

fn Session.run_trials(edit self, block: Block, stimuli: Map<Text, Stimulus>, context: Context) {
  claim is_within(context.depth)
  claim follows_transcript(old self, self)
  claim if succeeds { are_declared_passes(block, turns(context.depth)) }
  claim marks(context.depth) == marks_due(block.restrictions, seen(context.depth))

  // Rule 1: a trial has its condition's values, and takes its level from the source that they name.
  claim before Transcript.add(_, event) {
    if event is :presented(shown) {
      block.conditions.get(shown.trial.condition) is some(condition)
        and are_values_of(shown.values, condition, context.values)
        and is_source(shown.source, stimuli, old @tracks, shown.values)
        and if shown.source is :constant(level) { shown.trial.level == level }
    }
  }

  // The transcript has just what the subject was shown, and what they answered.
  claim before Transcript.add(_, event) {
    if event is :presented(shown) {
      last Subject.respond(values, level) returned response
        and identical(values, shown.values)
        and level == shown.trial.level
        and response == shown.trial.response
    }
  }

  claim if succeeds { Subject.respond.calls.size == turns(context.depth).size }

  title = context.path_to(block.name)
  Transcript.add(context.depth, :began(title, block.factors))
  values = block.conditions.map(condition => context.values_for(condition))
  sources = values.map(it => @source_of(stimuli, it))
  tracks =
    Set.of(sources.filter_map(source => if source is :staircase(at) { some(at) } else { none }))
  earlier_reversals = tracks.map(at => (at, @staircases[at].reversals.size))

  var run = Run { values, sources, history: History() }, passes = 0, is_goal_met = false
  while passes < block.passes and not is_goal_met {
    invariant is_within(context.depth)
    invariant follows_transcript(old self, self)
    invariant every turn in turns(context.depth) { 1 <= turn.pass <= passes }
    invariant every pass in 1..=passes { is_balanced(block, turns(context.depth), pass) }
    invariant if is_goal_met { block.goal is not none and passes >= 1 }
    invariant run.history.seen == seen(context.depth)
      and marks(context.depth) == marks_due(block.restrictions, seen(context.depth))
    invariant Subject.respond.calls.size == turns(context.depth).size

    passes += 1
    correct = @run_pass(block, context.depth, passes, edit run)
    is_goal_met = block.goal is some(goal) and goal.is_met(Progress {
      reversals: earlier_reversals.map(((at, earlier)) => @staircases[at].reversals.size - earlier),
      correct,
      answered: block.conditions.sum(condition => Int(condition.count)),
    })
  }

  if block.goal is some(goal) and not is_goal_met { @faults.add_miss(block.name, title, goal) }

  Transcript.add(context.depth, :ended(Ending {
    block: block.name,
    passes,
    goal: block.goal,
    is_goal_met,
  }))
}

// Returns how many answers were correct.
fn Session.run_pass(edit self, block: Block, depth: Int, number: Int, edit run: Run) -> Int {
  claim is_within(depth)
  claim follows_transcript(old self, self)
  claim every turn in turns(depth) { turn.pass == number }
  claim if succeeds { is_balanced(block, turns(depth), number) }
  claim continues_order(block, depth, old run.history, run.history)
  claim if succeeds { Subject.respond.calls.size == turns(depth).size }

  var ordered = @orderer.begin_pass(block, number, run.history.seen), correct = 0
  while ordered.pass.next() is not none {
    invariant is_within(depth)
    invariant follows_transcript(old self, self)
    invariant every turn in turns(depth) { turn.pass == number }
    invariant every at in 0..block.conditions.size {
      times_done(turns(depth), number, at) == ordered.pass.completed().count(it => it == at)
    }

    invariant continues_order(block, depth, old run.history, run.history)
    invariant Subject.respond.calls.size == turns(depth).size

    trial = @present(block, depth, number, ordered.cause_of_breach(), edit run, edit ordered.pass)
    if trial.response == :correct { correct += 1 }
    @orderer.follow(edit ordered, block, run.history.seen, trial)
  }

  @tallies[block.name].complete_passes += 1
  correct
}

// Runs the next trial of a pass. `cause` is reported with any breach.
fn Session.present(
  edit self,
  block: Block,
  depth: Int,
  number: Int,
  cause: Cause,
  edit run: Run,
  edit pass: Pass,
) -> Trial {
  claim follows_transcript(old self, self)
  claim is_within(depth)
  claim continues_order(block, depth, old run.history, run.history)
  claim if succeeds {
    turns(depth) == [
      Turn { pass: number, condition: result.condition, is_spoiled: result.response == :spoiled },
    ]
  } else {
    turns(depth).is_empty()
  }

  claim pass.declared == old pass.declared
  claim if succeeds {
    pass.completed()
      == (old pass).completed() + if result.response == :spoiled { [] } else { [result.condition] }
  }

  claim Subject.respond.calls.size == 1

  // Rule 12: a start is from the staircases as they stand just before its trial, which has its
  // level.
  claim before Transcript.add(_, event) {
    if event is :presented(shown) and shown.source is :staircase(at) {
      (old @staircases).get(at) is some(own)
        and shown.trial.start == own.start_due(old @staircases)
        and shown.trial.level == (shown.trial.start?.level else own.level)
    }
  }

  trial = trial.run(edit pass, edit @staircases, run.sources, (condition, level) => {
    Subject.respond(run.values[condition], level) else fail OutOfResponses {}
  })

  source = run.sources[trial.condition]
  @count(block, source, trial)
  track = if source is :staircase(at) { some(@tracks[at].name()) } else { none }
  origin = if trial.start is not none { @origin_name(source) } else { none }
  values = run.values[trial.condition]
  Transcript.add(depth, :presented(Presentation {
    number: @trials,
    pass: number,
    values,
    source,
    track,
    origin,
    trial,
  }))

  @note_order(block, depth, edit run.history, trial.condition, "trial {@trials}", cause)
  trial
}

fn Session.origin_name(self, source: Source) -> Text? {
  :staircase(at) = source else return none
  @tracks[at].procedure.origin.map(origin => @tracks[origin.track].name())
}

fn Session.count(edit self, block: Block, source: Source, trial: Trial) {
  @trials += 1
  edit outcomes = @tallies[block.name].by_condition[trial.condition]
  if trial.response == :spoiled { outcomes.spoiled += 1 } else { outcomes.done += 1 }
  if trial.response == :correct { outcomes.correct += 1 }
  if source is :staircase(at) and trial.move is some(move) and move.is_cut_short {
    @steps_cut_short[at] += 1
  }
}

// Adds a condition to the history, and reports each restriction that it breaks.
fn Session.note_order(
  edit self,
  block: Block,
  depth: Int,
  edit history: History,
  condition: Size,
  culprit: Str,
  cause: Cause,
) {
  claim is_within(depth)
  claim every track: Int { answers_to(track).is_empty() and starts_of(track).is_empty() }
  claim has_told_faults(old @faults, @faults)
  claim turns(depth).is_empty()
  claim history.seen == old history.seen + [condition]
  claim marks(depth) == breaches_due(block.restrictions, history.seen)

  broken = history.add(block.restrictions, condition)
  for done, at in broken {
    invariant marks(depth)
      == broken[..done].map(it => block.restrictions[it]).map(it => Mark.breach(it.describe()))
    invariant has_told_faults(old @faults, @faults)

    restriction = block.restrictions[at].describe()
    @faults.add_breach(restriction)
    Transcript.add(depth, :breached(Breach {
      culprit,
      is_trial: block.content is :trial(_),
      restriction,
      cause,
    }))
  }
}

fn Session.source_of(self, stimuli: Map<Text, Stimulus>, values: Values) -> Source {
  claim is_source(result, stimuli, @tracks, values)

  name = values[stimulus_factor]
  match stimuli[name] {
    :constant(level) => :constant(level)
    :staircase(positions) => {
      at = positions.first_where(
        it => @tracks[it].staircase == name and conditions.matches(values, @tracks[it].values)
      ) else panic("a staircase is only shown where its factors are crossed")
      :staircase(at)
    }
  }
}
