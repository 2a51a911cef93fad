// Follows an order as it's built, and foresees how many breaches can no longer be avoided. This
// only guides the planner: what's reported comes from restriction.History.
import ./restriction { Restriction, Rule }

// A rule tells only a few kinds of condition apart. For a run, kind 0 is free and each group is
// another kind. A ban has these four.
const neither = 0
const only_second = 1
const only_first = 2
const both = 3

// The kind of the last condition, and how many of that kind there have been in a row.
data Tail { kind: Size = 0, length: Int = 0 }

type RuleOutlook {
  limit: Int?,  // This is none for a ban.
  kind_of: List<Size>,
  commonest: List<(Size, Int)>,  // Each kind and how many it began with, from most to fewest.
  left_of_kind: List<Int>,
  left: Int,
  tail: Tail,
}

fn RuleOutlook.new(rule: Rule, seen: [Size], waiting: [Size]) -> RuleOutlook {
  var kind_of = List<Size>(), limit: Int? = none, length = 1
  match rule {
    :run(most, groups) => {
      for group in groups {
        kind_of.push(if group is some(number) { number + 1 } else { 0 })
      }

      limit = most
      length = restriction.run_length(groups, seen, most)
    }
    :ban(is_first, is_second) => for at, first in is_first {
      kind_of.push(Int(first) * only_first + Int(is_second[at]) * only_second)
    }
  }

  var left_of_kind = List.filled(max(kind_of.max() else 0, both) + 1, 0)
  for condition in waiting { left_of_kind[kind_of[condition]] += 1 }
  tail = if seen.last() is some(last) { Tail { kind: kind_of[last], length } } else { Tail {} }
  commonest = List
    .filled_by(left_of_kind.size, kind => (Size(kind), left_of_kind[kind]))
    .sorted_by(((_, count)) => -count)
  RuleOutlook { limit, kind_of, commonest, left_of_kind, left: waiting.size, tail }
}

// Returns whether the condition breaks the rule.
fn RuleOutlook.place(edit self, condition: Size) -> Bool {
  kind = @kind_of[condition]
  before = @tail
  @left_of_kind[kind] -= 1
  @left -= 1
  @tail = Tail { kind, length: if kind == before.kind { before.length + 1 } else { 1 } }
  if @limit is some(limit) { return kind != 0 and @tail.length > limit }
  is_banned(before.kind, kind)
}

fn is_banned(before: Size, kind: Size) -> Bool {
  before >= only_first and (kind == only_second or kind == both)
}

// How many of `order[cut..end]` break the rule together with something that's before the cut.
fn RuleOutlook.breaches_across(self, order: [Size], cut: Int, end: Int) -> Int {
  if cut == end { return 0 }

  kind = @kind_of[order[cut]]
  limit = @limit
    else return Int(is_banned(if cut == 0 { @tail.kind } else { @kind_of[order[cut - 1]] }, kind))

  if kind == 0 { return 0 }

  var from = cut, to = cut
  while from > max(cut - limit, 0) and @kind_of[order[from - 1]] == kind { from -= 1 }
  while to < min(cut + limit, end) and @kind_of[order[to]] == kind { to += 1 }
  carried = if from == 0 and kind == @tail.kind { @tail.length } else { 0 }
  max(min(carried + cut - from, limit) + to - cut - limit, 0)
}

// The fewest breaches that any order of what's left has, taking this rule alone.
fn RuleOutlook.unavoidable(self) -> Int {
  if @limit is some(limit) {
    // Only a kind that's most of what's left can be short of room, so there's no second one.
    for (kind, at_first) in @commonest {
      if 2 * at_first <= @left { break }
      if kind == 0 { continue }

      // The others split a kind into stretches of `limit`, and the first may be partly used up.
      own = @left_of_kind[kind]
      used = if kind == @tail.kind { min(@tail.length, limit) } else { 0 }
      if own + used <= limit { continue }
      room = limit * (@left - own + 1) - used
      if own > room { return own - room }
    }

    return 0
  }

  // Between two neutral conditions there's room for just one that's both first and second.
  neutral = @left_of_kind[neither]
  if @tail.kind < only_first { return max(@left_of_kind[both] - neutral - 1, 0) }
  is_trapped = neutral == 0 and @left_of_kind[only_second] > 0
  max(@left_of_kind[both] - neutral, Int(is_trapped))
}

fn RuleOutlook.forecast(edit self, condition: Size) -> Int {
  tail = @tail
  breaches = Int(@place(condition)) + @unavoidable()
  @left_of_kind[@kind_of[condition]] += 1
  @left += 1
  @tail = tail
  breaches
}

pub type Outlook { rules: List<RuleOutlook> }

pub fn Outlook.new(restrictions: [Restriction], seen: [Size], waiting: [Size]) -> Outlook {
  Outlook { rules: restrictions.map(it => RuleOutlook(it.rule, seen, waiting)) }
}

// Puts a condition next in the order, and returns how many rules that breaks.
pub fn Outlook.place(edit self, condition: Size) -> Int {
  var breaches = 0
  for edit rule in @rules { breaches += Int(rule.place(condition)) }
  breaches
}

// No order of what's left has fewer breaches than this. With one rule, some order has just as many.
pub fn Outlook.unavoidable(self) -> Int { @rules.sum(rule => rule.unavoidable()) }

// The same if `condition` came next, counting its own breaches. This leaves the outlook as it was.
pub fn Outlook.forecast(edit self, condition: Size) -> Int {
  var breaches = 0
  for edit rule in @rules { breaches += rule.forecast(condition) }
  breaches
}

// If `order` came next, how many of its breaches would span one of these cuts, which are ascending.
// No others change when the pieces between the cuts are rearranged.
pub fn Outlook.breaches_across(self, order: [Size], cuts: [Int]) -> Int {
  var breaches = 0
  for at, cut in cuts {
    end = cuts.get(at + 1) else order.size
    for rule in @rules { breaches += rule.breaches_across(order, cut, end) }
  }

  breaches
}
