import ./orders {
  Midway, best_orders, breaches_in, crowded_rules, draw_midway, orders_of, restricted,
}

test "the full search gives one of the best of all orders, or none if they all have a breach" {
  second = each(1..crowded_rules.size)
  restrictions = restricted([crowded_rules[each(0..second)], crowded_rules[second]])
  var rng = random.new(1), searches = Map<List<Size>, FullSearch>()
  for _ in 0..60 {
    Midway { seen, waiting, later } = draw_midway(edit rng)
    edit search = searches.get_or_insert(later.counts, FullSearch(restrictions, later.counts))
    best = best_orders(restrictions, seen, waiting, later)
    match search.shuffle(seen, waiting, later.passes, edit rng) {
      some(order) => expect best.has(order) and breaches_in(restrictions, seen, order) == 0
      none => expect breaches_in(restrictions, seen, best[0]) > 0
    }
  }
}

// The margin is five standard errors.
fn expect_even(best: [List<Size>], draw: fn() -> List<Size>?) {
  var counts = Map<List<Size>?, Int>()
  for _ in 0..100 * best.size { counts.increment(draw()) }
  expect counts.size == best.size and best.all(order => 50 < (counts.get(order) else 0) < 150)
}

test "each of the best orders is about as likely, whatever the full search has done before" {
  second = each(1..crowded_rules.size)
  restrictions = restricted([crowded_rules[each(0..second)], crowded_rules[second]])
  is_counted = each(false, true)
  var rng = random.new(2), searches = Map<List<Size>, FullSearch>()
  for _ in 0..30 {
    Midway { seen, waiting, later } = draw_midway(edit rng)
    best = best_orders(restrictions, seen, waiting, later)
    if breaches_in(restrictions, seen, best[0]) > 0 { continue }

    // A pass this small would hardly ever run out of plain shuffles.
    edit search = searches.get_or_insert(later.counts, FullSearch(restrictions, later.counts))
    if is_counted { search.plain_shuffles = 0 }
    expect_even(best, () => search.shuffle(seen, waiting, later.passes, edit rng))
  }
}

test "a run that nothing ends leaves no passes to look ahead for beyond its limit" {
  // The more passes that follow, the later the rare condition has to come.
  (limit, earliest) = each((9, 1), (10, 2), (14, 2), (15, 3))
  best = orders_of([0, 0, 0, 0, 1]).filter(order => order[earliest..4].has(1))
  restrictions = restricted([:run(3, [0, 1]), :run(limit, [0, 0])])
  var search = FullSearch(restrictions, [4, 1]), rng = random.new(3)
  expect_even(best, () => search.shuffle([], best[0], 9, edit rng))
  expect search.shuffle(List.filled(limit, Size(1)), [0], 0, edit rng) is none
}

test "the largest pass is shuffled evenly where hardly any order will do" {
  // These leave just the rounds 0 to 7, which may begin anywhere.
  rules = List.filled_by(
    8,
    first => Rule.ban(
      List.filled_by(8, it => it == first),
      List.filled_by(8, it => it != (first + 1) % 8),
    ),
  )
  var search = FullSearch(restricted(rules), List.filled(8, Size(2))), rng = random.new(4)
  rounds = List.filled_by(8, first => List.filled_by(16, at => Size((first + at) % 8)))
  expect_even(rounds, () => search.shuffle([], rounds[0], 1_000_000_000, edit rng))
}
