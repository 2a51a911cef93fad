// Searches every order of a small pass, for those that meet all of its restrictions together and
// let the most later passes do so too. Each of those orders is equally likely. A FullSearch serves
// one block for a whole session, and remembers what it has worked out.
import random
import ../restriction { Restriction, Rule }

// Seeds depend on these, since they decide which search a pass gets.
const most_entries = 16
const most_conditions = 8

// Whether a pass that has each condition this often is small enough.
pub fn can_take(counts: [Size]) -> Bool {
  counts.size <= most_conditions and counts.sum() <= most_entries
}

// All that the rules need to know of what has come up: the last condition, and each rule's run.
data Tail { last: Size?, runs: List<Int> }

// How many there are of each condition.
type Counts = [u8; most_conditions]

// A point in a pass. `tail` is a position in the search's list of them.
data State { tail: Size, left: Counts }

// A state's *reach* is how many passes in a row can meet every rule, beginning with its own.
// A *target* is the reach that an order must have.
const endless = Int.max_value()

// For each state, how many orders of what's left have an ending that reaches a target.
data Table {
  orders: Map<State, Int> = Map(),
  best_refused: Int = 0,          // The highest reach of an ending that fell short of the target.
  worst_accepted: Int = endless,  // The lowest reach of one that didn't.
}

// Whether the table's counts are right for this target too. The target falls as a block's passes go
// by, but it only matters for which endings are accepted. Any target between these two reaches
// would have judged every ending in the table the same way, so there's no need to count again.
fn Table.suits(self, target: Int) -> Bool { @best_refused < target <= @worst_accepted }

pub type FullSearch {
  rules: List<Rule>,  // Those that an order can do something about.
  // The lowest limit on a run that every condition belongs to. No order can end such a run, so this
  // caps how many conditions can come up without a breach, counting all passes and spoiled trials.
  most_turns: Int,
  counts: List<Size>,          // How often each condition is in a pass.
  plain_shuffles: Int = 2000,  // How many to try before it counts the orders. Seeds depend on this.
  tails: List<Tail> = [],
  positions: Map<Tail, Size> = Map(),
  steps: List<List<Size?>> = [],  // Once it's needed, the tail that each condition makes of a tail.
  reaches: Map<State, Int> = Map(),
  tables: List<Table> = [],
}

pub fn FullSearch.new(restrictions: [Restriction], counts: [Size]) -> FullSearch {
  // A run that nothing ends, such as `at most 48 in a row of stimulus` with just one stimulus, is
  // left out of the rules. It would give each pass tails of its own, so that the search never came
  // back to a state.
  var rules = List<Rule>(), most_turns = endless
  for restriction in restrictions {
    if restriction.rule is :run(limit, groups)
        and groups.all(it => it is not none and it == groups[0]) {
      most_turns = min(most_turns, limit)
    } else {
      rules.push(restriction.rule)
    }
  }

  FullSearch { rules, most_turns, counts }
}

// Returns none, and leaves `rng` alone, if no order of what's waiting meets every restriction.
pub fn FullSearch.shuffle(
  edit self,
  seen: [Size],
  waiting: [Size],
  later_passes: Int,
  edit rng: random.Rng,
) -> List<Size>? {
  claim if result is some(order) { is_permutation(order, waiting) }

  room = @most_turns - seen.size - waiting.size
  if room < 0 { return none }

  tail = Tail { last: seen.last(), runs: @rules.map(rule => run_at_end(rule, seen)) }
  var start = State { tail: @position_of(tail), left: [0; most_conditions] }
  for condition in waiting { start.left[condition] += 1 }

  // There's no use in reaching past the last pass, or past the last that `most_turns` has room for.
  target = min(@reach(start), 1 + min(later_passes, room / @counts.sum()))
  if target == 0 { return none }

  // Loose restrictions leave the most states to count, but a plain shuffle soon meets them. If
  // the counts are there already, it draws from those, so seeds depend on which tables are kept.
  var order = copy waiting
  if not @tables.any(table => table.suits(target) and table.orders.has(start)) {
    for _ in 0..@plain_shuffles {
      if @try_shuffle(edit order, start, target, edit rng) { return order }
    }
  }

  @draw(edit order, start, target, edit rng)
  order
}

// Shuffles with no regard to the rules, and returns whether the order reaches the target.
fn FullSearch.try_shuffle(
  edit self,
  edit order: List<Size>,
  start: State,
  target: Int,
  edit rng: random.Rng,
) -> Bool {
  claim is_permutation(order, old order)

  var state = start
  for at in 0..order.size {
    order.swap(at, rng.between(at, order.size - 1))
    state = @after(state, order[at]) else return false
  }

  @reach(state) >= target
}

// Counts the orders that reach the target, draws a number below that, and finds the order with it.
fn FullSearch.draw(
  edit self,
  edit order: List<Size>,
  start: State,
  target: Int,
  edit rng: random.Rng,
) {
  claim is_permutation(order, old order)

  var table = match @tables.find_where(it => it.suits(target)) {
    some(at) => @tables.remove(at)
    none => Table {}
  }

  var state = start, number = rng.below(@count(start, target, edit table))
  for at in 0..order.size {
    for condition in 0..@counts.size {
      next = @after(state, condition) else continue
      orders = @count(next, target, edit table)
      if number < orders {
        order.swap(at, order.find_last_where(it => it == condition) else panic("one is left"))
        state = next
        break
      }

      number -= orders
    }
  }

  @tables.push(table)
}

fn FullSearch.count(edit self, state: State, target: Int, edit table: Table) -> Int {
  if table.orders.get(state) is some(known) { return known }

  if state.is_complete() {
    reach = @reach(state)
    if reach < target {
      table.best_refused = max(table.best_refused, reach)
      return 0
    }

    table.worst_accepted = min(table.worst_accepted, reach)
    return 1
  }

  var orders = 0
  for condition in 0..@counts.size {
    if @after(state, condition) is some(next) { orders += @count(next, target, edit table) }
  }

  table.orders[state] = orders
  orders
}

fn FullSearch.reach(edit self, state: State) -> Int {
  if @reaches.get(state) is some(known) { return known }

  // If the search comes back to this state before it's done, passes can go round for ever.
  @reaches[state] = endless
  var reach = 0
  if state.is_complete() {
    var next = state
    for condition, count in @counts { next.left[condition] = u8(count) }
    later = @reach(next)
    reach = if later == endless { endless } else { later + 1 }
  }

  for condition in 0..@counts.size {
    if reach == endless { break }
    if @after(state, condition) is some(next) { reach = max(reach, @reach(next)) }
  }

  @reaches[state] = reach
  reach
}

fn State.is_complete(self) -> Bool { @left == [0; most_conditions] }

// Returns none if there's none of this condition left, or it would break a rule.
fn FullSearch.after(edit self, state: State, condition: Size) -> State? {
  if state.left[condition] == 0 { return none }

  if @steps[state.tail].is_empty() {
    for next in 0..@counts.size {
      step = @tails[state.tail].then(@rules, next).map(tail => @position_of(tail))
      @steps[state.tail].push(step)
    }
  }

  var left = state.left
  left[condition] -= 1
  State { tail: try @steps[state.tail][condition], left }
}

fn FullSearch.position_of(edit self, tail: Tail) -> Size {
  if @positions.get(tail) is some(known) { return known }
  position = @tails.size
  @positions[tail] = position
  @tails.push(tail)
  @steps.push([])
  position
}

// Returns none if `next` would break a rule.
fn Tail.then(self, rules: [Rule], next: Size) -> Tail? {
  var runs = List.filled(rules.size, 0)
  for at, rule in rules {
    match rule {
      :run(limit, groups) => if groups[next] is not none {
        runs[at] = if @last is some(last) and groups[last] == groups[next] {
          @runs[at] + 1
        } else {
          1
        }

        if runs[at] > limit { return none }
      }
      :ban(is_first, is_second) => if @last is some(last) and is_first[last] and is_second[next] {
        return none
      }
    }
  }

  Tail { last: next, runs }
}

fn run_at_end(rule: Rule, seen: [Size]) -> Int {
  if rule is :run(limit, groups) and seen.last() is some(last) and groups[last] is not none {
    return restriction.run_length(groups, seen, limit)
  }

  0
}
