// Makes random changes to an order, and keeps those that add nothing to its cost. Each change
// is as likely as the one that undoes it, so in time the orders that it reaches are equally likely.
import random
import ./outlook { Outlook }

// Moving a stretch takes time in proportion to its length. Seeds depend on this.
const longest_stretch = 300

// Returns how much less the order costs. `start` is the outlook before any of it.
pub fn stir(edit order: List<Size>, changes: Int, start: Outlook, edit rng: random.Rng) -> Int {
  claim is_permutation(order, old order)

  if order.size < 2 { return 0 }

  var saved = 0
  for _ in 0..changes {
    saved += if rng.below(2) == 0 {
      try_swap(edit order, start, edit rng)
    } else {
      try_rotation(edit order, start, edit rng)
    }
  }

  saved
}

// Swaps two conditions, however far apart they are.
fn try_swap(edit order: List<Size>, start: Outlook, edit rng: random.Rng) -> Int {
  claim is_permutation(order, old order)

  one = rng.below(order.size)
  other = rng.below(order.size)
  if order[one] == order[other] { return 0 }

  cuts = [min(one, other), min(one, other) + 1, max(one, other), max(one, other) + 1]
  before = start.cost_across(order, cuts)
  order.swap(one, other)
  saved = before - start.cost_across(order, cuts)
  if saved < 0 { order.swap(one, other) }
  max(saved, 0)
}

// Moves the start of a stretch to its end. That makes just three new pairs of neighbors, so it's
// often allowed where the restrictions are too tight for a swap.
fn try_rotation(edit order: List<Size>, start: Outlook, edit rng: random.Rng) -> Int {
  claim is_permutation(order, old order)

  length = rng.between(2, min(order.size, longest_stretch))
  from = rng.between(0, order.size - length)
  to = from + length
  moved = rng.between(1, length - 1)
  before = start.cost_across(order, [from, from + moved, to])
  order[from..to].rotate_left(moved)
  saved = before - start.cost_across(order, [from, to - moved, to])
  if saved < 0 { order[from..to].rotate_right(moved) }
  max(saved, 0)
}
