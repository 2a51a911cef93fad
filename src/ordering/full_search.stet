// Shuffles a small pass so that it meets all of its restrictions together, if any order does, and
// so that the most later passes can. Each of those orders is equally likely. A FullSearch serves
// one block for a whole session, and remembers what it has worked out.
import random
import ../restriction { Restriction, Rule }

const most_entries = 16
const most_conditions = 8

// Whether a pass that has each condition this often is small enough.
pub fn can_take(counts: [Size]) -> Bool {
  counts.size <= most_conditions and counts.sum() <= most_entries
}

// All that the rules need to know of what has come up: the last condition, and each rule's run.
data Tail { last: Size?, runs: List<Int> }

// How many there are of each condition.
type Counts = [u8; most_conditions]

// A point in a pass. `tail` is a position in the search's list of them.
data State { tail: Size, left: Counts }

// For each state, how many orders of what's left have a good enough reach. The table holds for any
// goal that draws the same line between the endings that it has judged.
data Table { orders: Map<State, Int> = Map(), best_refused: Int = 0, worst_accepted: Int = endless }

// A state's *reach* is how many passes in a row can meet every rule, beginning with its own.
const endless = Int.max_value()

pub type FullSearch {
  rules: List<Rule>,
  longest: Int,  // The most conditions that can come up without breaking a rule that isn't listed.
  counts: List<Size>,  // How often each condition is in a pass.
  plain_shuffles: Int = 2000,  // How many to try before it counts the orders.
  tails: List<Tail> = [],
  positions: Map<Tail, Size> = Map(),
  steps: List<List<Size?>> = [],  // Once it's needed, the tail that each condition makes of a tail.
  reaches: Map<State, Int> = Map(),
  tables: List<Table> = [],
}

pub fn FullSearch.new(restrictions: [Restriction], counts: [Size]) -> FullSearch {
  // A run that no condition can end is the same in every order. Following it would give each pass
  // tails of its own, so that the search never came back to a state.
  var rules = List<Rule>(), longest = endless
  for restriction in restrictions {
    if restriction.rule is :run(limit, groups)
        and groups.all(it => it is not none and it == groups[0]) {
      longest = min(longest, limit)
    } else {
      rules.push(restriction.rule)
    }
  }

  FullSearch { rules, longest, counts }
}

// Returns none, and leaves `rng` alone, if no order of what's waiting meets every restriction.
pub fn FullSearch.shuffle(
  edit self,
  seen: [Size],
  waiting: [Size],
  later_passes: Int,
  edit rng: random.Rng,
) -> List<Size>? {
  claim if result is some(order) { is_permutation(order, waiting) }

  room = @longest - seen.size - waiting.size
  if room < 0 { return none }

  tail = Tail { last: seen.last(), runs: @rules.map(rule => run_at_end(rule, seen)) }
  var start = State { tail: @position_of(tail), left: [0; most_conditions] }
  for condition in waiting { start.left[condition] += 1 }
  goal = min(@reach(start), 1 + min(later_passes, room / @counts.sum()))
  if goal == 0 { return none }

  // Loose restrictions leave the most states to count, but a plain shuffle soon meets them.
  var order = copy waiting
  if not @tables.any(table => table.suits(goal) and table.orders.has(start)) {
    for _ in 0..@plain_shuffles {
      if @try_shuffle(edit order, start, goal, edit rng) { return order }
    }
  }

  @draw(edit order, start, goal, edit rng)
  order
}

// Shuffles with no regard to the rules, and returns whether the order reaches the goal.
fn FullSearch.try_shuffle(
  edit self,
  edit order: List<Size>,
  start: State,
  goal: Int,
  edit rng: random.Rng,
) -> Bool {
  claim is_permutation(order, old order)

  var state = start
  for at in 0..order.size {
    order.swap(at, rng.between(at, order.size - 1))
    state = @after(state, order[at]) else return false
  }

  @reach(state) >= goal
}

// Counts the orders that reach the goal, draws a number below that, and finds the order with it.
fn FullSearch.draw(
  edit self,
  edit order: List<Size>,
  start: State,
  goal: Int,
  edit rng: random.Rng,
) {
  claim is_permutation(order, old order)

  var table = match @tables.find_where(it => it.suits(goal)) {
    some(at) => @tables.remove(at)
    none => Table {}
  }

  var state = start, number = rng.below(@count(start, goal, edit table))
  for at in 0..order.size {
    for condition in 0..@counts.size {
      next = @after(state, condition) else continue
      orders = @count(next, goal, edit table)
      if number < orders {
        order.swap(at, order.find_last_where(it => it == condition) else panic("one is left"))
        state = next
        break
      }

      number -= orders
    }
  }

  @tables.push(table)
}

fn Table.suits(self, goal: Int) -> Bool { @best_refused < goal <= @worst_accepted }

fn FullSearch.count(edit self, state: State, goal: Int, edit table: Table) -> Int {
  if table.orders.get(state) is some(known) { return known }

  if state.is_complete() {
    reach = @reach(state)
    if reach < goal {
      table.best_refused = max(table.best_refused, reach)
      return 0
    }

    table.worst_accepted = min(table.worst_accepted, reach)
    return 1
  }

  var orders = 0
  for condition in 0..@counts.size {
    if @after(state, condition) is some(next) { orders += @count(next, goal, edit table) }
  }

  table.orders[state] = orders
  orders
}

fn FullSearch.reach(edit self, state: State) -> Int {
  if @reaches.get(state) is some(known) { return known }

  // If the search comes back to this state before it's done, passes can go round for ever.
  @reaches[state] = endless
  var reach = 0
  if state.is_complete() {
    var next = state
    for condition, count in @counts { next.left[condition] = u8(count) }
    later = @reach(next)
    reach = if later == endless { endless } else { later + 1 }
  }

  for condition in 0..@counts.size {
    if reach == endless { break }
    if @after(state, condition) is some(next) { reach = max(reach, @reach(next)) }
  }

  @reaches[state] = reach
  reach
}

fn State.is_complete(self) -> Bool { @left == [0; most_conditions] }

// Returns none if there's none of this condition left, or it would break a rule.
fn FullSearch.after(edit self, state: State, condition: Size) -> State? {
  if state.left[condition] == 0 { return none }

  if @steps[state.tail].is_empty() {
    for next in 0..@counts.size {
      step = @tails[state.tail].then(@rules, next).map(tail => @position_of(tail))
      @steps[state.tail].push(step)
    }
  }

  var left = state.left
  left[condition] -= 1
  State { tail: try @steps[state.tail][condition], left }
}

fn FullSearch.position_of(edit self, tail: Tail) -> Size {
  if @positions.get(tail) is some(known) { return known }
  position = @tails.size
  @positions[tail] = position
  @tails.push(tail)
  @steps.push([])
  position
}

// Returns none if `next` would break a rule.
fn Tail.then(self, rules: [Rule], next: Size) -> Tail? {
  var runs = List.filled(rules.size, 0)
  for at, rule in rules {
    match rule {
      :run(limit, groups) => if groups[next] is not none {
        runs[at] = if @last is some(last) and groups[last] == groups[next] {
          @runs[at] + 1
        } else {
          1
        }

        if runs[at] > limit { return none }
      }
      :ban(is_first, is_second) => if @last is some(last) and is_first[last] and is_second[next] {
        return none
      }
    }
  }

  Tail { last: next, runs }
}

fn run_at_end(rule: Rule, seen: [Size]) -> Int {
  if rule is :run(limit, groups) and seen.last() is some(last) and groups[last] is not none {
    return restriction.run_length(groups, seen, limit)
  }

  0
}
