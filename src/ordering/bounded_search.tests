import ./orders {
  Midway, best_orders, breaches_in, crowded_rules, draw_midway, fewest_breaches, orders_of,
  restricted,
}
import ../pass { Pass }
import ../restriction { Rule }

type OneOfFour = Size where it < 4
type SmallLimit = Size where 1 <= it <= 3
type SmallRule = run(SmallLimit, [OneOfFour?; 4]) | ban([Bool; 4], [Bool; 4])

fn SmallRule.rule(self) -> Rule {
  match self {
    :run(limit, groups) => :run(limit, groups.map(group => group.map(it => Size(it))))
    :ban(is_first, is_second) => :ban(is_first[..], is_second[..])
  }
}

test "a small plan is as good as the best of all orders" (
  rules: List<SmallRule>,
  before: List<OneOfFour>,
  left: List<OneOfFour>,
  seed: u8,
) {
  restrictions = restricted(rules.first_items(3).map(rule => rule.rule()))
  seen = before.map(it => Size(it))
  waiting = left.first_items(6).map(it => Size(it))
  var rng = random.new(seed)
  planned = plan(restrictions, seen, waiting, edit rng)
  fewest = fewest_breaches(restrictions, seen, waiting)

  expect breaches_in(restrictions, seen, planned.order) == fewest
  if planned.is_impossible { expect fewest > 0 }
  if restrictions.size == 1 {
    expect Outlook(restrictions, seen, waiting).unavoidable() == fewest
  }
}

test "a breach is taken early if that saves more of them later" {
  ban = Rule.ban([true, false], [false, true])
  restrictions = restricted([ban, ban, :run(3, [none, 0])])
  var rng = random.new(0)
  expect breaches_in(restrictions, [1], plan(restrictions, [1], [1, 0, 1, 1, 1, 1], edit rng).order)
    == 2
}

test "the only order that meets a restriction is found in a long pass" {
  var rng = random.new(1)
  waiting = List.filled_by(1001, at => Size(Int(at >= 501)))
  planned = plan(restricted([:run(1, [0, 1])]), [], waiting, edit rng)
  expect planned.order == List.filled_by(1001, at => Size(at % 2))
}

test "several tight restrictions are met together" {
  var rng = random.new(each(0..20))
  restrictions = restricted([
    :run(1, List.filled_by(9, at => some(Size(at / 3)))),
    :run(1, List.filled_by(9, at => some(Size(at % 3)))),
    :ban(List.filled_by(9, at => at == 0), List.filled_by(9, at => at == 4)),
  ])
  planned = plan(restrictions, [], List.filled_by(360, at => Size(at % 9)), edit rng)
  expect breaches_in(restrictions, [], planned.order) == 0
}

test "with no restrictions, every order is about as likely" {
  var rng = random.new(1), counts = Map<List<Size>, Int>()
  for _ in 0..6000 { counts.increment(plan([], [], [0, 1, 2], edit rng).order) }
  expect counts.size == 6 and counts.all((_, count) => 900 < count < 1100)
}

// Of all the orders of 40 valid and 20 invalid cues that keep the invalid ones apart, 20 in 41 end
// with an invalid one, and as many begin with one.
test "a restriction doesn't push the trials that it's about to the end of the pass" {
  apart = restricted([:ban([false, true], [false, true])])
  waiting = List.filled_by(60, at => Size(Int(at >= 40)))
  var rng = random.new(1)
  var orders = List<List<Size>>()
  for _ in 0..200 { orders.push(plan(apart, [], waiting, edit rng).order) }
  expect 75 < orders.count(order => order.last() == 1) < 120
  expect 75 < orders.count(order => order.first() == 1) < 120
}

fn share_with(orders: [List<Size>], at: Int, condition: Size) -> F64 {
  F64(orders.count(order => order[at] == condition)) / F64(orders.size)
}

test "each place has each condition as often as it does among all the orders that are allowed" {
  apart = Rule.ban([false, false, true], [false, false, true])
  not_after = Rule.ban([true, false, false], [false, true, false])
  short_runs = Rule.run(2, [0, 1, 1])
  no_repeats = Rule.run(1, [0, 1, 2])
  restrictions = restricted(
    each(
      [apart][..],
      [not_after],
      [short_runs],
      [no_repeats],
      [apart, not_after],
      [apart, short_runs],
    )
  )
  waiting = each([0, 0, 0, 1, 1, 2, 2, 2][..], [0, 0, 0, 0, 1, 2, 2]).map(it => Size(it))
  seen = List.filled(each(0, 1), Size(2))
  allowed = orders_of(waiting).filter(order => breaches_in(restrictions, seen, order) == 0)

  var rng = random.new(1), planned = List<List<Size>>()
  for _ in 0..400 {
    planned.push(plan(restrictions, seen, waiting, edit rng).order)
  }

  // The margin is four standard errors.
  for at in 0..waiting.size {
    for condition in 0..3 {
      expect (share_with(planned, at, condition) - share_with(allowed, at, condition)).abs() < 0.1
    }
  }
}

test "stirring counts just the breaches that it saves, and adds none" (
  rules: List<SmallRule>,
  before: List<OneOfFour>,
  left: List<OneOfFour>,
  seed: u8,
) {
  restrictions = restricted(rules.map(rule => rule.rule()))
  seen = before.map(it => Size(it))
  var order = left.map(it => Size(it)), rng = random.new(seed)
  start = Outlook(restrictions, seen, order)
  for _ in 0..20 {
    breaches = breaches_in(restrictions, seen, order)
    saved = stir(edit order, 1, start, edit rng)
    expect saved >= 0 and breaches_in(restrictions, seen, order) == breaches - saved
  }
}

// Searches all the orders, given how many of each condition are left. It needs just the last two
// that were placed, since no rule in the test below looks further back.
fn can_meet(
  restrictions: [Restriction],
  latest: [Size],
  left: [Int],
  edit dead_ends: Set<(List<Size>, List<Int>)>,
) -> Bool {
  if left.sum() == 0 { return true }
  if dead_ends.has((copy latest, copy left)) { return false }

  for next, count in left {
    if count == 0 or breaches_in(restrictions, latest, [next]) > 0 { continue }
    var rest = copy left
    rest[next] -= 1
    if can_meet(restrictions, latest.last_items(1) + [next], rest, edit dead_ends) { return true }
  }

  dead_ends.add((copy latest, copy left))
  false
}

// The runs and bans of single factors and values, where two factors of two values are crossed.
fn simple_rules() -> List<Rule> {
  var rules = List<Rule>(), values = List<List<Bool>>()
  for stride in [1, 2] {
    groups = List.filled_by(4, at => some(Size(at / stride % 2)))
    rules += [Rule.run(1, groups), :run(2, groups)]
    values += [groups.map(it => it == 0), groups.map(it => it == 1)]
  }

  rules + values.flat_map(first => values.map(second => Rule.ban(first, second)))
}

test "any two simple restrictions on 32 trials are met, unless a full search can't meet them" {
  set_time_limit(120s)
  rules = simple_rules()
  second = each(1..rules.size)
  restrictions = restricted([rules[each(0..second)], rules[second]])
  var rng = random.new(1), dead_ends = Set<(List<Size>, List<Int>)>()
  planned = plan(restrictions, [], List.filled_by(32, at => Size(at % 4)), edit rng)
  if breaches_in(restrictions, [], planned.order) > 0 {
    expect not can_meet(restrictions, [], [8, 8, 8, 8], edit dead_ends)
  }
}

test "with later passes, a lone restriction gets one of the best of all orders" {
  restrictions = restricted([crowded_rules[each(0..crowded_rules.size)]])
  var rng = random.new(1)
  for _ in 0..300 {
    Midway { seen, waiting, later } = draw_midway(edit rng)
    planned = plan(restrictions, seen, waiting, edit rng, later)
    expect best_orders(restrictions, seen, waiting, later).has(planned.order)
    expect planned.is_impossible == (breaches_in(restrictions, seen, planned.order) > 0)
  }
}

test "each of a lone restriction's best orders is about as likely" {
  restrictions = restricted([crowded_rules[each(0..crowded_rules.size)]])
  var rng = random.new(2)
  for _ in 0..30 {
    Midway { seen, waiting, later } = draw_midway(edit rng)
    best = best_orders(restrictions, seen, waiting, later)
    var counts = Map<List<Size>, Int>()
    for _ in 0..50 * best.size {
      counts.increment(plan(restrictions, seen, waiting, edit rng, later).order)
    }

    // The margin is over four standard errors.
    expect counts.size == best.size and counts.all((_, count) => 18 < count < 82)
  }
}

test "two restrictions each get their best ending if they can, and never by a breach" {
  second = each(1..crowded_rules.size)
  restrictions = restricted([crowded_rules[each(0..second)], crowded_rules[second]])
  var rng = random.new(3)
  for _ in 0..40 {
    Midway { seen, waiting, later } = draw_midway(edit rng)
    order = plan(restrictions, seen, waiting, edit rng, later).order
    expect breaches_in(restrictions, seen, order) == fewest_breaches(restrictions, seen, waiting)

    best = restrictions.map(it => Set.of(best_orders([it], seen, waiting, later)))
    best_for_both = best[0].intersection(best[1])
    expect best_for_both.is_empty() or best_for_both.has(order)
  }
}

test "a long pass leaves just the room that the later ones need" {
  // Each pass has one more of condition 0 than its 200 others can close off.
  restrictions = restricted([:run(3, [0, 1, 1])])
  counts: List<Size> = [601, 100, 100]
  var rng = random.new(1), seen = List<Size>()
  for passes in reverse 0..3 {
    seen += plan(restrictions, seen, Pass(counts).waiting(), edit rng, Later {
      passes,
      counts,
    }).order
  }

  expect breaches_in(restrictions, [], seen) == 0
}
