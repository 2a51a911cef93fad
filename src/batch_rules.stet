// The terms in which a batch's claims describe its sessions.
part of batch

data Added { seed: u64, session: Session }

spec fn estimates_in(added: [Added], track: Int) -> [Estimate] {
  added.flat_map(it => if it.session.staircases.get(track)?.threshold() is some(threshold) {
    [Estimate { threshold, seed: it.seed }]
  } else {
    []
  })
}

spec fn seeds_cut_short(added: [Added], track: Int) -> [u64] {
  added
    .filter(
      it => track < it.session.staircases.size
        and it.session.steps_cut_short.get(track) is some(steps)
        and steps > 0
    )
    .map(it => it.seed)
}

spec fn seeds_with(added: [Added], fault: Fault) -> [u64] {
  added.filter(it => it.session.faults.has(fault)).map(it => it.seed)
}

// Whether it has the number of these seeds and the first of them, or is none if there are none.
spec fn are_counted(counted: Occurrences?, seeds: [u64]) -> Bool {
  occurrences = counted else return seeds.is_empty()
  occurrences.sessions == seeds.size and seeds.first() == occurrences.first_seed
}
