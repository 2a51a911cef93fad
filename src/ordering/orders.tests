// Finds the best orders of a small pass by trying them all, to check both searches.
import random
import ./outlook { Later }
import ../pass { Pass }
import ../restriction { History, Restriction, Rule }

pub fn restricted(rules: [Rule]) -> List<Restriction> {
  rules.map(rule => Restriction { line: 1, text: "", rule })
}

pub fn breaches_in(restrictions: [Restriction], seen: [Size], order: [Size]) -> Int {
  var history = History(), breaches = 0
  for condition in seen { _ = history.add(restrictions, condition) }
  for condition in order { breaches += history.add(restrictions, condition).size }
  breaches
}

pub fn fewest_breaches(restrictions: [Restriction], seen: [Size], waiting: [Size]) -> Int {
  orders_of(waiting).map(order => breaches_in(restrictions, seen, order)).min()
    else panic("there's always an order")
}

// Every different order of these conditions.
pub fn orders_of(left: [Size]) -> List<List<Size>> {
  if left.is_empty() { return [[]] }
  Set.of(left).keys().flat_map(condition => {
    var rest = copy left
    _ = rest.remove(left.find(condition) else panic("it came from there"))
    orders_of(rest).map(order => [condition] + order)
  })
}

// How many of the later passes can meet the restrictions, one after another. It tries every order,
// and keeps just the last three conditions, since no rule that it's given looks further back.
fn passes_met(restrictions: [Restriction], seen: [Size], later: Later) -> Int {
  orders = orders_of(Pass(later.counts).waiting())
  var endings = Set.of([copy seen.last_items(3)])
  for met in 0..later.passes {
    endings = Set.of(
      endings.keys().flat_map(
        ending => orders
          .filter(order => breaches_in(restrictions, ending, order) == 0)
          .map(order => copy (ending + order).last_items(3))
      )
    )
    if endings.is_empty() { return met }
  }

  later.passes
}

// The orders with the fewest breaches. If that's none, just those that let the most passes follow.
pub fn best_orders(
  restrictions: [Restriction],
  seen: [Size],
  waiting: [Size],
  later: Later,
) -> List<List<Size>> {
  fewest = fewest_breaches(restrictions, seen, waiting)
  orders = orders_of(waiting).filter(order => breaches_in(restrictions, seen, order) == fewest)
  if fewest > 0 { return orders }

  var met = Map<List<Size>, Int>()
  for order in orders {
    ending = copy (seen + order).last_items(3)
    if not met.has(ending) { met[ending] = passes_met(restrictions, ending, later) }
  }

  most = met.values().max()
  orders.filter(order => met[(seen + order).last_items(3)] == most)
}

// A pass that's mostly condition 0, part way through, as after a spoiled trial.
pub data Midway { seen: List<Size>, waiting: List<Size>, later: Later }

pub fn draw_midway(edit rng: random.Rng) -> Midway {
  var counts: List<Size> = [rng.between(1, 5), 1, 0, 0]
  if rng.chance(0.6) { counts[rng.between(1, 3)] += 1 }
  var waiting = copy Pass(counts).waiting(), seen = List<Size>()
  for _ in 0..rng.below(4) { seen.push(waiting[rng.below(waiting.size)]) }
  rng.shuffle(edit waiting)
  waiting.truncate(waiting.size - rng.below(min(waiting.size, 4)))
  Midway { seen, waiting, later: Later { passes: rng.below(5), counts } }
}

// Rules that condition 0 can be short of room in. The ban has all four kinds of condition.
pub const crowded_rules: List<Rule> = [
  :run(1, [0, 1, 2, 3]),
  :run(2, [0, 1, 1, none]),
  :run(3, [0, 1, 1, 1]),
  :run(3, [0, none, none, none]),
  :run(2, [none, 0, 0, 1]),
  :ban([true, false, true, false], [true, false, false, true]),
  :ban([true, true, false, false], [true, false, false, true]),
  :ban([true, false, false, false], [false, true, false, true]),
]
