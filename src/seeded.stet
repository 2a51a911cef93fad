// The session that a seed gives. Every rehearsal starts here, so any seed can be replayed.
import random
import ./design { Design }
import ./observer { Observer, Simulated }
import ./response { Subject }
import ./session { Session }

// The observer has random numbers of its own, so a script of its responses gives the same session.
// Labs have recorded their seeds (rule 7), so these numbers can't change.
const order_stream = 0
const observer_stream = 1

// Takes its responses from the caller's Subject.
pub fn run(design: Design, seed: u64) -> Session {
  session.run(design, random.stream(seed, order_stream))
}

pub fn simulate(design: Design, observer: Observer, seed: u64) -> Session {
  with Subject = Simulated { observer, rng: random.stream(seed, observer_stream) } {
    run(design, seed)
  }
}
