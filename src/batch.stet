// Many sessions with consecutive seeds. Each is added to the figures and dropped before the next.
import ./design { Design }
import ./estimates { Estimate, Estimates }
import ./faults { Fault, Watcher }
import ./observer { Observer }
import ./seeded
import ./session { Session, Transcript }

pub type SessionCount = Int where 1 <= it <= 1_000_000

pub fn has_enough_seeds(first_seed: u64, sessions: SessionCount) -> Bool {
  i128(first_seed) + sessions - 1 <= u64.max_value()
}

// The sessions in which something happened.
pub data Occurrences { sessions: Int, first_seed: u64 }

pub type Batch {
  pub readonly first_seed: u64,
  pub readonly lengths: List<Int> = [],  // The trials in each session, in the order of their seeds.
  pub readonly estimates: List<Estimates>,  // One for each track.
  pub readonly cut_short: Map<Size, Occurrences> = Map(),  // By the track's position.
  pub readonly faulty_sessions: Size = 0,
  pub readonly faults: Map<Fault, Occurrences> = Map(),
}

pub fn run(design: Design, observer: Observer, first_seed: u64, sessions: SessionCount) -> Batch {
  require has_enough_seeds(first_seed, sessions)

  var batch = Batch { first_seed, estimates: List.filled(design.tracks.size, Estimates()) }
  for at in 0..sessions {
    seed = batch.seed_at(at)
    var watcher = Watcher()
    finished = with Transcript = edit watcher { seeded.simulate(design, observer, seed) }
    batch.add(seed, finished, watcher.faults)
  }

  batch
}

pub fn Batch.sessions(self) -> Size { @lengths.size }

// The seed of the session at this position, counted from 0.
pub fn Batch.seed_at(self, at: Size) -> u64 { @first_seed + u64(at) }

fn Batch.add(edit self, seed: u64, finished: Session, found: Set<Fault>) {
  @lengths.push(finished.trials)
  for at, staircase in finished.staircases {
    if staircase.threshold() is some(threshold) { @estimates[at].add(Estimate { threshold, seed }) }
    if finished.steps_cut_short[at] > 0 { note(edit @cut_short, at, seed) }
  }

  if not found.is_empty() { @faulty_sessions += 1 }
  for fault in found { note(edit @faults, fault, seed) }
}

fn note<K: Key + Copy + Owned>(edit counts: Map<K, Occurrences>, what: K, seed: u64) {
  counts.get_or_insert(what, Occurrences { sessions: 0, first_seed: seed }).sessions += 1
}
