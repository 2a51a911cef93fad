import random
import ./orders { Midway, best_orders, breaches_in, crowded_rules, draw_midway, restricted }

test "whatever is spoiled, a deferral allows only what begins one of the best orders of the rest" {
  restrictions = restricted([crowded_rules[each(0..crowded_rules.size)]])
  var rng = random.new(1)
  for _ in 0..200 {
    var now = draw_midway(edit rng)
    var deferral = Deferral(restrictions, now.seen, now.waiting, now.later)
    deferral.trials_left = 100  // A pass that's small enough to search would have none.
    while now.waiting.first() is some(next) {
      best = best_orders(restrictions, now.seen, now.waiting, now.later)
      is_impossible = breaches_in(restrictions, now.seen, best[0]) > 0
      expect deferral.is_impossible() == is_impossible

      is_best = best.any(order => order[0] == next)
      if deferral.allows(next) { expect is_best } else { expect is_impossible or not is_best }

      is_spoiled = rng.chance(0.3)
      deferral.follow(next, is_spoiled)
      now.seen.push(next)
      _ = now.waiting.remove(0)
      if is_spoiled { now.waiting.push(next) }
    }
  }
}
