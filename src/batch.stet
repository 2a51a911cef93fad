// Many sessions with consecutive seeds. Each is added to the figures and dropped before the next.
import ./design { Design }
import ./estimates { Estimate, Estimates }
import ./faults { Fault }
import ./observer { Observer }
import ./seeded
import ./session { Event, Session, Transcript }

part batch_rules

pub type SessionCount = Int where 1 <= it <= 1_000_000

pub fn has_enough_seeds(first_seed: u64, sessions: SessionCount) -> Bool {
  i128(first_seed) + sessions - 1 <= u64.max_value()
}

// The sessions in which something happened.
pub data Occurrences { sessions: Int, first_seed: u64 }

pub type Batch {
  pub readonly first_seed: u64,
  pub readonly lengths: List<Int> = [],  // The trials in each session, in the order of their seeds.
  pub readonly estimates: List<Estimates>,  // One for each track.
  pub readonly cut_short: Map<Size, Occurrences> = Map(),  // By the track's position.
  pub readonly faulty_sessions: Size = 0,
  pub readonly faults: Map<Fault, Occurrences> = Map(),
  added: ProofOnly<List<Added>> = proof_only([]),
}
  // Rules 10 and 11: each figure is of just the sessions that were added, once each.
  claim @lengths == @added.map(it => it.session.trials)
  claim every track, own in @estimates { own.all == estimates_in(@added, track) }
  claim every track: Size {
    are_counted(@cut_short.get(track), seeds_cut_short(@added, track))
  }
  claim @faulty_sessions == @added.count(it => not it.session.faults.is_empty())
  claim every fault: Fault { are_counted(@faults.get(fault), seeds_with(@added, fault)) }

pub fn run(design: Design, observer: Observer, first_seed: u64, sessions: SessionCount) -> Batch {
  require has_enough_seeds(first_seed, sessions)
  claim result.first_seed == first_seed and result.estimates.size == design.tracks.size

  // Rules 9 and 10: each seed is simulated once, with the same design and observer, and added.
  claim before seeded.simulate(its_design, its_observer, seed) {
    identical(its_design, design)
      and identical(its_observer, observer)
      and seed == first_seed + seeded.simulate.calls.size
  }

  claim result.added.size == sessions and seeded.simulate.calls.size == sessions
  claim every at, it in result.added {
    it.seed == first_seed + at and identical(seeded.simulate.calls[at].result, some(it.session))
  }

  var batch = Batch { first_seed, estimates: List.filled(design.tracks.size, Estimates()) }
  for at in 0..sessions {
    invariant batch.added.size == at and seeded.simulate.calls.size == at

    seed = batch.seed_at(at)
    finished = with Transcript = Unprinted {} { seeded.simulate(design, observer, seed) }
    batch.add(seed, finished)
  }

  batch
}

// The transcript of a session that's only summarized.
type Unprinted {}

Unprinted is Transcript {
  fn add(self, _depth: Int, _event: Event) {}
}

pub fn Batch.sessions(self) -> Size { @lengths.size }

// The seed of the session at this position, counted from 0.
pub fn Batch.seed_at(self, at: Size) -> u64 { @first_seed + u64(at) }

fn Batch.add(edit self, seed: u64, finished: Session) {
  require finished.staircases.size == @estimates.size
  claim identical(@added, old @added + [Added { seed, session: finished }])
  claim @first_seed == old @first_seed and @estimates.size == old @estimates.size

  @added = proof_only(@added + [Added { seed, session: finished }])
  @lengths.push(finished.trials)
  for at, staircase in finished.staircases {
    invariant @estimates.size == old @estimates.size
    invariant every track, own in @estimates {
      own.all == estimates_in(if track < at { @added } else { old @added }, track)
    }

    invariant every track: Size {
      are_counted(
        @cut_short.get(track),
        seeds_cut_short(if track < at { @added } else { old @added }, track),
      )
    }

    if staircase.threshold() is some(threshold) { @estimates[at].add(Estimate { threshold, seed }) }
    if finished.steps_cut_short[at] > 0 { note(edit @cut_short, at, seed) }
  }

  if not finished.faults.is_empty() { @faulty_sessions += 1 }
  for fault, _ in finished.faults.times {
    invariant every other: Fault {
      are_counted(
        @faults.get(other),
        seeds_with(if _rest.has(other) { old @added } else { @added }, other),
      )
    }

    note(edit @faults, fault, seed)
  }
}

fn note<K: Key + Copy + Owned>(edit counts: Map<K, Occurrences>, what: K, seed: u64) {
  counts.get_or_insert(what, Occurrences { sessions: 0, first_seed: seed }).sessions += 1
}
