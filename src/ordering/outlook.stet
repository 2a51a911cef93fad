// Follows an order as it's built, and foresees the cost that can no longer be avoided: its
// breaches, and the later passes that its ending leaves unable to meet a rule. This only guides the
// bounded search and a deferral: what's reported comes from restriction.History.
import ../restriction { Restriction, Rule }

// A rule tells only a few kinds of condition apart. For a run, kind 0 is free and each group is
// another kind. A ban has these four.
const neither = 0
const only_second = 1
const only_first = 2
const both = 3

// The kind of the last condition, and how many of that kind there have been in a row.
data LastRun { kind: Size = 0, length: Int = 0 }

// The passes that a block still has to come, and how many of each condition is in one.
pub data Later { passes: Int = 0, counts: List<Size> = [] }

// A kind that a pass has more of than it can close off with other conditions. The pass ends with a
// *backlog* of that kind, which takes up room at the start of the next, and so grows with each.
data Crowding {
  kind: Size,
  growth: Int,
  passes: Int,  // How many later passes could meet the rule, if this one left no backlog.
}

type RuleOutlook {
  limit: Int?,  // This is none for a ban.
  kind_of: List<Size>,
  commonest: List<(Size, Int)>,  // Each kind and how many it began with, from most to fewest.
  left_of_kind: List<Int>,
  left: Int,
  last_run: LastRun,
  crowding: Crowding? = none,  // This is none unless the ending matters.
}

fn RuleOutlook.new(rule: Rule, seen: [Size], waiting: [Size]) -> RuleOutlook {
  var kind_of = List<Size>(), limit: Int? = none, length = 1
  match rule {
    :run(most, groups) => {
      for group in groups {
        kind_of.push(if group is some(number) { number + 1 } else { 0 })
      }

      limit = most
      length = restriction.run_length(groups, seen, most)
    }
    :ban(is_first, is_second) => for at, first in is_first {
      kind_of.push(Int(first) * only_first + Int(is_second[at]) * only_second)
    }
  }

  var left_of_kind = List.filled(max(kind_of.max() else 0, both) + 1, 0)
  for condition in waiting { left_of_kind[kind_of[condition]] += 1 }
  last_run = if seen.last() is some(last) {
    LastRun { kind: kind_of[last], length }
  } else {
    LastRun {}
  }

  commonest = List
    .filled_by(left_of_kind.size, kind => (Size(kind), left_of_kind[kind]))
    .sorted_by(((_, count)) => -count)
  RuleOutlook { limit, kind_of, commonest, left_of_kind, left: waiting.size, last_run }
}

// Returns whether the condition breaks the rule.
fn RuleOutlook.place(edit self, condition: Size) -> Bool {
  kind = @kind_of[condition]
  before = @last_run
  @left_of_kind[kind] -= 1
  @left -= 1
  @last_run = LastRun { kind, length: if kind == before.kind { before.length + 1 } else { 1 } }
  if @limit is some(limit) { return kind != 0 and @last_run.length > limit }
  is_banned(before.kind, kind)
}

fn is_banned(before: Size, kind: Size) -> Bool {
  before >= only_first and (kind == only_second or kind == both)
}

// How many of `order[cut..end]` break the rule together with something that's before the cut.
fn RuleOutlook.breaches_across(self, order: [Size], cut: Int, end: Int) -> Int {
  if cut == end { return 0 }

  kind = @kind_of[order[cut]]
  limit = @limit else return Int(
    is_banned(if cut == 0 { @last_run.kind } else { @kind_of[order[cut - 1]] }, kind)
  )

  if kind == 0 { return 0 }

  var from = cut, to = cut
  while from > max(cut - limit, 0) and @kind_of[order[from - 1]] == kind { from -= 1 }
  while to < min(cut + limit, end) and @kind_of[order[to]] == kind { to += 1 }
  carried = if from == 0 and kind == @last_run.kind { @last_run.length } else { 0 }
  max(min(carried + cut - from, limit) + to - cut - limit, 0)
}

// The fewest breaches that any order of what's left has, taking this rule alone.
fn RuleOutlook.unavoidable(self) -> Int {
  if @limit is some(limit) {
    // Only a kind that's most of what's left can be short of room, so there's no second one.
    for (kind, at_first) in @commonest {
      if 2 * at_first <= @left { break }
      if kind == 0 { continue }

      // The others split a kind into stretches of `limit`, and the first may be partly used up.
      own = @left_of_kind[kind]
      used = if kind == @last_run.kind { min(@last_run.length, limit) } else { 0 }
      if own + used <= limit { continue }
      room = limit * (@left - own + 1) - used
      if own > room { return own - room }
    }

    return 0
  }

  // Between two neutral conditions there's room for just one that's both first and second.
  neutral = @left_of_kind[neither]
  if @last_run.kind < only_first { return max(@left_of_kind[both] - neutral - 1, 0) }
  is_trapped = neutral == 0 and @left_of_kind[only_second] > 0
  max(@left_of_kind[both] - neutral, Int(is_trapped))
}

// Finds the kind that's crowded, if any. Without one, a later pass can meet the rule after every
// ending or after none.
fn RuleOutlook.crowding_in(self, later: Later) -> Crowding? {
  var counts = List.filled(@left_of_kind.size, 0)
  for condition, count in later.counts { counts[@kind_of[condition]] += count }

  // Each other condition closes off a stretch of a run. For a ban, only a neutral one does, and the
  // stretch is a single condition that's both first and second.
  (kind, growth) = if @limit is some(limit) {
    most = try counts.find_max_by(count => count)
    if most == 0 or counts[most] <= limit { return none }
    (most, counts[most] - limit * (counts.sum() - counts[most]))
  } else {
    (Size(both), counts[both] - counts[neither])
  }

  if growth <= 0 { return none }
  passes = min(later.passes, @stretch() / growth)
  if passes == 0 { none } else { Crowding { kind, growth, passes } }
}

fn RuleOutlook.stretch(self) -> Int { @limit else 1 }

// The smallest backlog that what's left can end with, if it's to meet the rule.
fn RuleOutlook.least_backlog(self, kind: Size) -> Int {
  own = @left_of_kind[kind]
  if @limit is some(limit) {
    used = if kind == @last_run.kind { min(@last_run.length, limit) } else { 0 }
    return max(used + own - limit * (@left - own), 0)
  }

  // Any condition that's first takes up the same room.
  neutral = @left_of_kind[neither]
  is_left_open = neutral == 0 and @left_of_kind[only_first] > 0
  max(Int(@last_run.kind >= only_first) + own - neutral, Int(is_left_open))
}

// The backlog if `order` came next.
fn RuleOutlook.backlog_after(self, kind: Size, order: [Size]) -> Int {
  limit = @limit else return Int(@kind_of[order[order.size - 1]] >= only_first)
  var length = 0
  while length < min(order.size, limit) and @kind_of[order[order.size - 1 - length]] == kind {
    length += 1
  }

  if length == order.size and kind == @last_run.kind { length + @last_run.length } else { length }
}

// How many later passes can't meet the rule for the backlog of its crowded kind.
fn RuleOutlook.passes_lost(self, backlog_of: fn(Size) -> Int) -> Int {
  crowding = @crowding else return 0
  room = max(@stretch() - backlog_of(crowding.kind), 0)
  max(crowding.passes - room / crowding.growth, 0)
}

fn RuleOutlook.least_cost(self, breach_cost: Int) -> Int {
  breach_cost * @unavoidable() + @passes_lost(kind => @least_backlog(kind))
}

fn RuleOutlook.forecast(edit self, condition: Size, breach_cost: Int) -> Int {
  before = @last_run
  cost = breach_cost * Int(@place(condition)) + @least_cost(breach_cost)
  @put_back(condition)
  @last_run = before
  cost
}

fn RuleOutlook.put_back(edit self, condition: Size) {
  @left_of_kind[@kind_of[condition]] += 1
  @left += 1
}

pub type Outlook {
  rules: List<RuleOutlook>,
  is_any_pass_at_stake: Bool = false,  // Whether an ending could lose a later pass.
  // A later pass that's lost costs 1, and a breach more than losing them all.
  breach_cost: Int = 1,
}

pub fn Outlook.new(restrictions: [Restriction], seen: [Size], waiting: [Size]) -> Outlook {
  Outlook { rules: restrictions.map(it => RuleOutlook(it.rule, seen, waiting)) }
}

// Begins to count lost passes, for each rule that what's left can meet, or else for every rule.
// Returns whether there are any to lose.
pub fn Outlook.look_ahead(edit self, later: Later, for_every_rule: Bool = false) -> Bool {
  for edit rule in @rules {
    if for_every_rule or rule.unavoidable() == 0 { rule.crowding = rule.crowding_in(later) }
  }

  at_stake = @rules.sum(rule => rule.crowding?.passes else 0)
  @breach_cost = at_stake + 1
  @is_any_pass_at_stake = at_stake > 0
  @is_any_pass_at_stake
}

// Puts a condition next in the order, and returns the cost of the rules that it breaks.
pub fn Outlook.place(edit self, condition: Size) -> Int {
  var breaches = 0
  for edit rule in @rules { breaches += Int(rule.place(condition)) }
  @breach_cost * breaches
}

// Has the condition that was just placed come up once more.
pub fn Outlook.put_back(edit self, condition: Size) {
  for edit rule in @rules { rule.put_back(condition) }
}

// Whether there's a rule that no order of what's left can meet.
pub fn Outlook.is_impossible(self) -> Bool { @rules.any(rule => rule.unavoidable() > 0) }

// No order of what's left costs less than this. With one rule, some order costs just as much.
pub fn Outlook.unavoidable(self) -> Int { @rules.sum(rule => rule.least_cost(@breach_cost)) }

// The same if `condition` came next, counting its own breaches. This leaves the outlook as it was.
pub fn Outlook.forecast(edit self, condition: Size) -> Int {
  var cost = 0
  for edit rule in @rules { cost += rule.forecast(condition, @breach_cost) }
  cost
}

// If `order` came next, the cost of its ending, and of the breaches that would span one of these
// cuts, which are ascending. Nothing else changes when the pieces between the cuts are rearranged.
pub fn Outlook.cost_across(self, order: [Size], cuts: [Int]) -> Int {
  var breaches = 0
  for at, cut in cuts {
    end = cuts.get(at + 1) else order.size
    for rule in @rules { breaches += rule.breaches_across(order, cut, end) }
  }

  if not @is_any_pass_at_stake { return breaches }
  @breach_cost * breaches
    + @rules.sum(rule => rule.passes_lost(kind => rule.backlog_after(kind, order)))
}
