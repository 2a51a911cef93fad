// The terms in which the session's claims describe its transcript.
part of session

// One condition of a block coming up: as a trial, or for the blocks inside.
spec data Turn { pass: Int, condition: Size, is_spoiled: Bool }

// The turns of the block that's at this depth, leaving out those of the blocks inside it.
spec fn turns(depth: Int) -> [Turn] {
  Transcript.add.calls.flat_map(call => if call.args.depth == depth {
    turns_in(call.args.event)
  } else {
    []
  })
}

spec fn turns_in(event: Event) -> [Turn] {
  match event {
    :presented(shown) => [
      Turn {
        pass: shown.pass,
        condition: shown.trial.condition,
        is_spoiled: shown.trial.response == :spoiled,
      },
    ]
    :entered(pass, condition) => [Turn { pass, condition, is_spoiled: false }]
    :began(_, _) | :breached(_) | :ended(_) => []
  }
}

spec fn times_done(all: [Turn], pass: Int, condition: Int) -> Int {
  all.count(turn => turn.pass == pass and turn.condition == condition and not turn.is_spoiled)
}

spec fn is_balanced(block: Block, all: [Turn], pass: Int) -> Bool {
  every at, condition in block.conditions { times_done(all, pass, at) == condition.count }
}

// There are as many passes as were declared, and each is balanced. Only a goal can leave some out.
spec fn are_declared_passes(block: Block, all: [Turn]) -> Bool {
  (every turn in all { 1 <= turn.pass <= block.passes }) and every pass in 1..=block.passes {
    is_balanced(block, all, pass)
      or (block.goal is not none and pass > 1 and every turn in all { turn.pass < pass })
  }
}

// Nothing is told of a block that's further out.
spec fn is_within(depth: Int) -> Bool {
  every call in Transcript.add.calls { call.args.depth >= depth }
}

// What a block's transcript says about its order: a condition came up, or a restriction was broken.
spec type Mark = turn(Int) | breach(Text)

spec fn marks(depth: Int) -> [Mark] {
  Transcript.add.calls.flat_map(call => if call.args.depth == depth {
    marks_in(call.args.event)
  } else {
    []
  })
}

spec fn marks_in(event: Event) -> [Mark] {
  match event {
    :presented(shown) => [:turn(shown.trial.condition)]
    :entered(_, condition) => [:turn(condition)]
    :breached(breach) => [:breach(breach.restriction)]
    :began(_, _) | :ended(_) => []
  }
}

spec fn seen(depth: Int) -> [Size] { turns(depth).map(turn => turn.condition) }

// Each condition, followed by a breach of every restriction that it breaks.
spec fn marks_due(restrictions: [Restriction], order: [Size]) -> [Mark] {
  last = order.last() else return []
  marks_due(restrictions, order[..order.size - 1])
    + [Mark.turn(last)]
    + breaches_due(restrictions, order)
}

spec fn breaches_due(restrictions: [Restriction], order: [Size]) -> [Mark] {
  restrictions.filter(it => ends_in_breach(it.rule, order)).map(it => Mark.breach(it.describe()))
}

// The history has grown by the block's turns, and the transcript has their breaches.
spec fn continues_order(block: Block, depth: Int, before: History, after: History) -> Bool {
  after.seen == before.seen + seen(depth)
    and marks_due(block.restrictions, after.seen)
      == marks_due(block.restrictions, before.seen) + marks(depth)
}

// Whether a trial with these values is one of this track's.
spec fn belongs_to(track: Track, values: Values) -> Bool {
  values.get(stimulus_factor) == track.staircase and has_values(values, track.values)
}

// Whether this is where a trial with these values should get its level.
spec fn is_source(
  source: Source,
  stimuli: Map<Text, Stimulus>,
  tracks: [Track],
  values: Values,
) -> Bool {
  values.get(stimulus_factor) is some(name)
    and stimuli.get(name) is some(stimulus)
    and match stimulus {
      :constant(level) => source == :constant(level)
      :staircase(_) =>
        source is :staircase(at) and at < tracks.size and belongs_to(tracks[at], values)
    }
}

// Whether `values` has the condition's values, and otherwise those of the enclosing blocks.
spec fn are_values_of(values: Values, condition: Condition, outer: Values) -> Bool {
  every factor: Text {
    values.get(factor) == (condition.values.get(factor) else outer.get(factor))
  }
}

// The trials whose level came from this track, except those that were spoiled.
spec fn answers_to(track: Int) -> [Answer] {
  Transcript.add.calls.flat_map(call => answers_in(call.args.event, track))
}

spec fn answers_in(event: Event, track: Int) -> [Answer] {
  if event is :presented(shown)
      and shown.source is :staircase(at)
      and at == track
      and shown.trial.response != :spoiled {
    [Answer { level: shown.trial.level, response: shown.trial.response, move: shown.trial.move }]
  } else {
    []
  }
}

// For each trial whose level came from this track, even a spoiled one, the start that it announced.
spec fn starts_of(track: Int) -> [Start?] {
  Transcript.add.calls.flat_map(call => starts_in(call.args.event, track))
}

spec fn starts_in(event: Event, track: Int) -> [Start?] {
  if event is :presented(shown) and shown.source is :staircase(at) and at == track {
    [shown.trial.start]
  } else {
    []
  }
}

// Whether the transcript tells of this fault.
spec fn is_told(fault: Fault) -> Bool {
  any call in Transcript.add.calls { tells_of(call.args.event, fault) }
}

spec fn tells_of(event: Event, fault: Fault) -> Bool {
  match fault {
    :broken(restriction) => event is :breached(breach) and breach.restriction == restriction
    :missed(block, goal) => event is :ended(ending)
      and ending.block == block
      and ending.goal == goal
      and not ending.is_goal_met
    :ran_out => false
  }
}

// The account has gained each fault that the transcript tells of, and no other.
spec fn has_told_faults(before: Faults, after: Faults) -> Bool {
  every fault: Fault { after.has(fault) == (before.has(fault) or is_told(fault)) }
}

// Each staircase has taken in the start and the answers that the transcript has for its own track,
// and no others. The faults are the transcript's too.
spec fn follows_transcript(before: Session, after: Session) -> Bool {
  identical(after.tracks, before.tracks)
    and has_told_faults(before.faults, after.faults)
    and after.staircases.size == before.staircases.size
    and every at, staircase in after.staircases {
      has_taken(before.staircases[at], answers_to(at), staircase)
        and has_started(before.staircases[at], starts_of(at), staircase)
    }
}
