// Runs a design from its first trial to its last, and tells the transcript what happens.
import random
import ./conditions { Factor, Values }
import ./design { Block, Design, Track, stimulus_factor }
import ./pass { Pass }
import ./response { Subject }
import ./staircase { Staircase }
import ./trial { Source, Trial }

pub type Event =
  | began(title: Text, factors: List<Factor>)
  | presented(Presentation)
  | ended(title: Text, passes: Int)

pub data Presentation {
  number: Int,
  pass: Int,
  values: Values,
  track: Text?,  // The name of the track that set the level, unless it was constant.
  trial: Trial,
}

pub port Transcript {
  add(event: Event)
}

pub type Session {
  rng: random.Rng,
  tracks: List<Track>,
  pub readonly staircases: List<Staircase>,  // One for each track.
  pub readonly trials: Int = 0,
  pub readonly is_complete: Bool = false,
}

data OutOfResponses {}

// Returns the session as it stands at its end, or where the responses ran out.
pub fn run(design: Design, take rng: random.Rng) -> Session {
  staircases = design.tracks.map(track => Staircase(track.procedure))
  var session = Session { rng, tracks: design.tracks, staircases }
  for block in design.blocks {
    session.run_trials(block) catch OutOfResponses(_) { return session }
  }

  session.is_complete = true
  session
}

fn Session.run_trials(edit self, block: Block) {
  Transcript.add(:began(block.name, block.factors))
  sources = block.conditions.map(condition => @source_of(block, condition.values))
  for number in 1..=block.passes {
    var pass = Pass(block.conditions.map(condition => Size(condition.count)))
    @arrange(block, edit pass)
    while pass.next() is not none {
      trial = trial.run(edit pass, edit @staircases, sources, (condition, level) => {
        Subject.respond(block.conditions[condition].values, level) else fail OutOfResponses {}
      })

      @trials += 1
      values = block.conditions[trial.condition].values
      track = if sources[trial.condition] is :staircase(at) {
        some(@tracks[at].name())
      } else {
        none
      }

      Transcript.add(:presented(Presentation {
        number: @trials,
        pass: number,
        values,
        track,
        trial,
      }))

      if trial.response == :spoiled { @arrange(block, edit pass) }
    }
  }

  Transcript.add(:ended(block.name, block.passes))
}

fn Session.arrange(edit self, block: Block, edit pass: Pass) {
  if block.order == :shuffled { pass.shuffle_waiting(edit @rng) }
}

fn Session.source_of(self, block: Block, values: Values) -> Source {
  match block.stimuli[values[stimulus_factor]] {
    :constant(level) => :constant(level)
    :staircase(positions) => {
      at = positions.first_where(it => conditions.matches(values, @tracks[it].values))
        else panic("a staircase is only shown where its factors are crossed")
      :staircase(at)
    }
  }
}
