// Restrictions on the order of a block's conditions, and the check that finds every breach.
// Each list in a rule has an item for each of the block's conditions.
import ./conditions { Condition, Count, Values, has_values }

pub type Rule =
  // At most `limit` in a row from one group. A condition with no group is free.
  | run(limit: Count, groups: List<Size?>)
  // Never one of the second kind straight after one of the first.
  | ban(is_first: List<Bool>, is_second: List<Bool>)

// Limits runs of the conditions that have the wanted values, and agree on the factors in `alike`.
pub fn limit_runs(limit: Count, alike: [Text], wanted: Values, crossed: [Condition]) -> Rule {
  claim result is :run(most, groups)
    and most == limit
    and are_groups(groups, alike, wanted, crossed)

  var numbers = Map<List<Text?>, Size>(), groups = List<Size?>()
  for at, condition in crossed {
    invariant groups.size == at
    invariant every _, number in numbers { number < numbers.size }
    invariant every a, m in numbers {
      every b, n in numbers { (m == n) == (a == b) }
    }

    invariant every done, group in groups {
      if has_values(crossed[done].values, wanted) {
        group is not none
          and group == numbers.get(alike.map(name => crossed[done].values.get(name)))
      } else {
        group is none
      }
    }

    if not conditions.matches(condition.values, wanted) {
      groups.push(none)
      continue
    }

    shared = alike.map(name => condition.values.get(name))
    unused = numbers.size
    groups.push(numbers.get_or_insert(shared, unused))
  }

  :run(limit, groups)
}

// Just the wanted conditions have a group, and two have the same one just if they're alike.
spec fn are_groups(groups: [Size?], alike: [Text], wanted: Values, crossed: [Condition]) -> Bool {
  groups.size == crossed.size
    and (every at, one in crossed { (groups[at] is not none) == has_values(one.values, wanted) })
    and every a, one in crossed {
      every b, other in crossed {
        if groups[a] is not none and groups[b] is not none {
          (groups[a] == groups[b])
            == every name in alike { one.values.get(name) == other.values.get(name) }
        }
      }
    }
}

// Bans a condition that has the second values straight after one that has the first.
pub fn ban(first: Values, second: Values, crossed: [Condition]) -> Rule {
  claim result is :ban(is_first, is_second)
    and is_first == crossed.map(it => has_values(it.values, first))
    and is_second == crossed.map(it => has_values(it.values, second))

  :ban(
    crossed.map(it => conditions.matches(it.values, first)),
    crossed.map(it => conditions.matches(it.values, second)),
  )
}

pub data Restriction { line: Int, text: Text, rule: Rule }

pub fn Restriction.describe(self) -> Text { "`{@text}` (line {@line})" }

// The conditions that have come up in one run of a block, across its passes. Spoiled trials are
// among them, since the volunteer saw those too.
pub type History { pub readonly seen: List<Size> = [] }

pub fn History.new() -> History { History {} }

// Adds a condition, and returns the positions of the restrictions that it breaks.
pub fn History.add(edit self, restrictions: [Restriction], condition: Size) -> List<Size> {
  claim @seen == old @seen + [condition]
  claim every at in result { at < restrictions.size }
  claim every at, restriction in restrictions {
    result.count(it => it == at) == if ends_in_breach(restriction.rule, @seen) { 1 } else { 0 }
  }

  claim result.map(at => restrictions[at])
    == restrictions.filter(it => ends_in_breach(it.rule, @seen))

  @seen.push(condition)
  var broken = List<Size>()
  for at, restriction in restrictions {
    if is_broken(restriction.rule, @seen) { broken.push(at) }
  }

  broken
}

fn is_broken(rule: Rule, seen: [Size]) -> Bool {
  claim result == ends_in_breach(rule, seen)

  [.., before, last] = seen else return false
  match rule {
    :run(limit, groups) => groups[last] is not none and run_length(groups, seen, limit + 1) > limit
    :ban(is_first, is_second) => is_first[before] and is_second[last]
  }
}

// How many conditions at the end of `seen` are in the same group as the last, up to `enough`.
pub fn run_length(groups: [Size?], seen: [Size], enough: Int) -> Size {
  var length = 0
  while length < min(seen.size, enough)
      and groups[seen[seen.size - 1 - length]] == groups[seen[seen.size - 1]] {
    length += 1
  }

  length
}

// What it means for the last condition of a sequence to break a rule.
pub spec fn ends_in_breach(rule: Rule, seen: [Size]) -> Bool {
  last = seen.size - 1
  match rule {
    :run(limit, groups) => seen.size > limit
      and groups.get(seen[last]) is some(some(group))
      and every at in last - limit..last { groups.get(seen[at]) == some(some(group)) }
    :ban(is_first, is_second) =>
      seen.size >= 2 and is_first.get(seen[last - 1]) == true and is_second.get(seen[last]) == true
  }
}
