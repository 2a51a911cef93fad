// Restrictions on the order of a block's conditions, and the check that finds every breach.
// Each list in a rule has an item for each of the block's conditions.
import ./conditions { Count }

pub type Rule =
  // At most `limit` in a row from one group. A condition with no group is free.
  | run(limit: Count, groups: List<Size?>)
  // Never one of the second kind straight after one of the first.
  | ban(is_first: List<Bool>, is_second: List<Bool>)

pub data Restriction { line: Int, text: Text, rule: Rule }

pub fn Restriction.describe(self) -> Text { "`{@text}` (line {@line})" }

// The conditions that have come up in one run of a block, across its passes. Spoiled trials are
// among them, since the volunteer saw those too.
pub type History { pub readonly seen: List<Size> = [] }

pub fn History.new() -> History { History {} }

// Adds a condition, and returns the positions of the restrictions that it breaks.
pub fn History.add(edit self, restrictions: [Restriction], condition: Size) -> List<Size> {
  claim @seen == old @seen + [condition]
  claim every at in result { at < restrictions.size }
  claim every at, restriction in restrictions {
    result.count(it => it == at) == if ends_in_breach(restriction.rule, @seen) { 1 } else { 0 }
  }

  @seen.push(condition)
  var broken = List<Size>()
  for at, restriction in restrictions {
    if is_broken(restriction.rule, @seen) { broken.push(at) }
  }

  broken
}

fn is_broken(rule: Rule, seen: [Size]) -> Bool {
  claim result == ends_in_breach(rule, seen)

  [.., before, last] = seen else return false
  match rule {
    :run(limit, groups) => groups[last] is not none and run_length(groups, seen, limit + 1) > limit
    :ban(is_first, is_second) => is_first[before] and is_second[last]
  }
}

// How many conditions at the end of `seen` are in the same group as the last, up to `enough`.
pub fn run_length(groups: [Size?], seen: [Size], enough: Int) -> Size {
  var length = 0
  while length < min(seen.size, enough)
      and groups[seen[seen.size - 1 - length]] == groups[seen[seen.size - 1]] {
    length += 1
  }

  length
}

// What it means for the last condition of a sequence to break a rule.
spec fn ends_in_breach(rule: Rule, seen: [Size]) -> Bool {
  last = seen.size - 1
  match rule {
    :run(limit, groups) => seen.size > limit
      and groups.get(seen[last]) is some(some(group))
      and every at in last - limit..last { groups.get(seen[at]) == some(some(group)) }
    :ban(is_first, is_second) =>
      seen.size >= 2 and is_first.get(seen[last - 1]) == true and is_second.get(seen[last]) == true
  }
}
