// Shuffles what's waiting into an order that breaks as few restrictions as it can. Of those, it
// takes one whose ending lets the most later passes meet them.
//
// One restriction is always met if it can be. Meeting several at once is as hard as finding a
// Hamiltonian path, so for those it makes a bounded number of attempts, and keeps the best.
//
// Seeds depend on every number in this file, since each decides how many random numbers are drawn.
import random
import ./outlook { Later, Outlook }
import ../restriction { Restriction }
import ./stir { stir }

pub data Plan {
  order: List<Size>,
  is_impossible: Bool,  // It's known that no order meets every restriction.
}

pub fn plan(
  restrictions: [Restriction],
  seen: [Size],
  waiting: [Size],
  edit rng: random.Rng,
  later: Later = Later {},
) -> Plan {
  claim is_permutation(result.order, waiting)

  var start = Outlook(restrictions, seen, waiting), order = copy waiting
  is_impossible = start.is_impossible()
  search(edit order, Int.max_value(), start, edit rng)

  // This comes second, so that aiming for a good ending can't lead the search into a breach.
  if start.look_ahead(later) {
    cost = reorder(edit order, order.size, 0, start, edit rng)
    search(edit order, cost, start, edit rng)
  }

  // Drawing in turn leaves whatever is hard to place for the end, where it would be predictable.
  if not restrictions.is_empty() { _ = stir(edit order, stirs_for(order.size), start, edit rng) }

  Plan { order, is_impossible }
}

// Replaces `best` with the cheapest order that it finds, unless that costs more than `to_beat`.
fn search(edit best: List<Size>, to_beat: Int, start: Outlook, edit rng: random.Rng) {
  claim is_permutation(best, old best)

  unavoidable = start.unavoidable()
  var drawn = copy best
  var least = reorder(edit drawn, 0, 0, start, edit rng)
  if least <= to_beat { best = drawn } else { least = to_beat }

  // Dead ends come late in an order, so it redoes ever longer ends of the best one.
  var length = 4
  for _ in 0..attempts_for(best.size) {
    if least == unavoidable { break }
    var order = copy best
    blind_draws = rng.below(3)
    cost = reorder(edit order, max(order.size - length, 0), blind_draws, start, edit rng)
    if cost <= least {
      best = order
      least = cost
    }

    length = if length < best.size { length * 2 } else { 4 }
  }

  // Stirring can mend a tight order a little at a time, where drawing it again rarely does.
  for _ in 0..mending_rounds_for(best.size) {
    if least == unavoidable { break }
    least -= stir(edit best, stirs_per_round, start, edit rng)
  }
}

// A count and not a time limit, so that a seed gives the same session on every machine.
fn attempts_for(size: Size) -> Int { (100_000 / (size + 1)).clamp(30, 1000) }

// A pass of up to 10,000 is planned again after every spoiled trial, and a longer restricted one
// after each deferral. The cap keeps that quick, but leaves a pass of thousands less evenly
// stirred.
fn stirs_for(size: Size) -> Int { min(40 * size, 10_000) }

// An order has about size^3 rotations, and in a tight one just a few of them may help.
fn mending_rounds_for(size: Size) -> Int { min(size, 30).pow(3) / 100 }

const stirs_per_round = 1000

// Keeps the first `kept` conditions, and draws the rest anew. Returns the cost of the whole.
// About `blind_draws` of them ignore the restrictions: where those conflict, the best order may
// take a step that looks worse at the time.
fn reorder(
  edit order: List<Size>,
  kept: Size,
  blind_draws: Int,
  start: Outlook,
  edit rng: random.Rng,
) -> Int {
  claim is_permutation(order, old order)

  var outlook = copy start, cost = 0
  for at in 0..order.size {
    if at >= kept {
      if rng.below(order.size - kept) < blind_draws {
        order.swap(at, rng.between(at, order.size - 1))
      } else {
        draw(edit order, at, edit outlook, edit rng)
      }
    }

    cost += outlook.place(order[at])
  }

  cost + outlook.unavoidable()  // With nothing left, that's the cost of the ending.
}

// Moves to `at` one of the conditions from there on: a random one of those that do the least harm.
// Each draw is new, so a trial that was passed over is no likelier to come next than any other.
fn draw(edit order: List<Size>, at: Size, edit outlook: Outlook, edit rng: random.Rng) {
  claim is_permutation(order, old order)

  unavoidable = outlook.unavoidable()
  var chosen = at, least = Int.max_value()
  for candidate in at..order.size {
    order.swap(candidate, rng.between(candidate, order.size - 1))
    cost = outlook.forecast(order[candidate])
    if cost < least {
      chosen = candidate
      least = cost
    }

    if least == unavoidable { break }
  }

  order.swap(at, chosen)
}
