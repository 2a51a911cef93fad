// Shuffles what's waiting into an order that breaks as few restrictions as it can.
//
// One restriction is always met if it can be. Meeting several at once is as hard as finding a
// Hamiltonian path, so for those it makes a bounded number of attempts, and keeps the best.
import random
import ./outlook { Outlook }
import ./restriction { Restriction }
import ./stir { stir }

pub data Plan {
  order: List<Size>,
  is_impossible: Bool,  // It's known that no order meets every restriction.
}

pub fn plan(
  restrictions: [Restriction],
  seen: [Size],
  waiting: [Size],
  edit rng: random.Rng,
) -> Plan {
  claim is_permutation(result.order, waiting)

  start = Outlook(restrictions, seen, waiting)
  unavoidable = start.unavoidable()
  var best = copy waiting
  var fewest = reorder(edit best, 0, 0, start, edit rng)

  // Dead ends come late in an order, so it redoes ever longer ends of the best one.
  var length = 4
  for _ in 0..attempts_for(waiting.size) {
    if fewest == unavoidable { break }
    var order = copy best
    blind_draws = rng.below(3)
    breaches = reorder(edit order, max(order.size - length, 0), blind_draws, start, edit rng)
    if breaches <= fewest {
      best = order
      fewest = breaches
    }

    length = if length < waiting.size { length * 2 } else { 4 }
  }

  // Stirring can mend a tight order a little at a time, where drawing it again rarely does.
  for _ in 0..mending_rounds_for(best.size) {
    if fewest == unavoidable { break }
    fewest -= stir(edit best, stirs_per_round, start, edit rng)
  }

  // Drawing in turn leaves whatever is hard to place for the end, where it would be predictable.
  if not restrictions.is_empty() { _ = stir(edit best, stirs_for(best.size), start, edit rng) }

  Plan { order: best, is_impossible: unavoidable > 0 }
}

// A count and not a time limit, so that a seed gives the same session on every machine.
fn attempts_for(size: Size) -> Int { (100_000 / (size + 1)).clamp(30, 1000) }

// Every spoiled trial has the rest planned again, so a pass of many thousands gets fewer for each.
fn stirs_for(size: Size) -> Int { min(40 * size, 10_000) }

// An order has about size^3 rotations, and in a tight one just a few of them may help.
fn mending_rounds_for(size: Size) -> Int { min(size, 30).pow(3) / 100 }

const stirs_per_round = 1000

// Keeps the first `kept` conditions, and draws the rest anew. Returns the breaches in the whole.
// About `blind_draws` of them ignore the restrictions: where those conflict, the best order may
// take a step that looks worse at the time.
fn reorder(
  edit order: List<Size>,
  kept: Size,
  blind_draws: Int,
  start: Outlook,
  edit rng: random.Rng,
) -> Int {
  claim is_permutation(order, old order)

  var outlook = copy start, breaches = 0
  for at in 0..order.size {
    if at >= kept {
      if rng.below(order.size - kept) < blind_draws {
        order.swap(at, rng.between(at, order.size - 1))
      } else {
        draw(edit order, at, edit outlook, edit rng)
      }
    }

    breaches += outlook.place(order[at])
  }

  breaches
}

// Moves to `at` one of the conditions from there on: a random one of those that do the least harm.
// Each draw is new, so a trial that was passed over is no likelier to come next than any other.
fn draw(edit order: List<Size>, at: Size, edit outlook: Outlook, edit rng: random.Rng) {
  claim is_permutation(order, old order)

  unavoidable = outlook.unavoidable()
  var chosen = at, fewest = Int.max_value()
  for candidate in at..order.size {
    order.swap(candidate, rng.between(candidate, order.size - 1))
    breaches = outlook.forecast(order[candidate])
    if breaches < fewest {
      chosen = candidate
      fewest = breaches
    }

    if fewest == unavoidable { break }
  }

  order.swap(at, chosen)
}
