// Factors, and the conditions that come from crossing them.

pub type Count = Size where it >= 1

// One value of a factor. A value of weight 3 comes up three times as often as one of weight 1.
pub data Option { value: Text, weight: Count = 1 }

pub data Factor { name: Text, options: List<Option> }

// A value for each of some factors, by the factor's name.
pub type Values = Map<Text, Text>

pub data Condition { values: Values, count: Count }

// The most entries that a pass may have, and the most tracks that a staircase may.
pub const max_total = 1_000_000

pub data TooMany {}

// Returns every combination of the factors' values, with the last factor changing fastest. Each has
// `copies` times the product of its weights for its count.
pub fn cross(factors: [Factor], copies: Count) -> List<Condition> {
  // Every combination comes up as often as it was declared, and one that wasn't declared never
  // does.
  claim if succeeds and are_distinct(factors) {
    every values: Values {
      times_of(result, factors, values) == copies * weight_of(factors, values)
    }
  }

  // It refuses just what's over the limit, and so never makes more than that.
  claim fails == (copies * total_weight(factors) > 1_000_000)
  claim if succeeds {
    result.sum(it => it.count) == copies * total_weight(factors) <= 1_000_000
  }

  if is_too_many(factors, copies) { fail TooMany {} }

  var conditions: List<Condition> = [Condition { values: Map(), count: copies }]
  for at, factor in factors {
    invariant if are_distinct(factors) {
      every values: Values {
        times_of(conditions, factors[..at], values) == copies * weight_of(factors[..at], values)
      }
    }

    conditions = split(conditions, factor, proof_only(factors[..at]))
  }

  conditions
}

// This counts no further than one over the limit, so no number is too large for it.
fn is_too_many(factors: [Factor], copies: Count) -> Bool {
  claim result == (copies * total_weight(factors) > max_total)

  var total: i128 = min(copies, max_total + 1)
  for at, factor in factors {
    invariant total == min(copies * total_weight(factors[..at]), max_total + 1)

    total = min(total * factor.options.sum(option => i128(option.weight)), max_total + 1)
  }

  total > max_total
}

// Replaces each condition with one for each of the factor's values. The conditions have the values
// of the `earlier` factors.
fn split(
  conditions: [Condition],
  factor: Factor,
  earlier: ProofOnly<List<Factor>>,
) -> List<Condition> {
  claim if every other in earlier { other.name != factor.name } {
    every values: Values {
      times_of(result, earlier + [factor], values)
        == times_of(conditions, earlier, values)
          * weight_in(factor.options, values.get(factor.name))
    }
  }

  claim result.sum(it => it.count)
    == conditions.sum(it => it.count) * factor.options.sum(option => option.weight)

  var parts = List<Condition>()
  for at, condition in conditions {
    for done, option in factor.options {
      invariant parts.sum(it => it.count)
        == conditions[..at].sum(it => it.count) * factor.options.sum(it => it.weight)
          + condition.count * factor.options[..done].sum(it => it.weight)
      invariant if every other in earlier { other.name != factor.name } {
        every values: Values {
          times_of(parts, earlier + [factor], values)
            == times_of(conditions[..at], earlier, values) * weight_in(
              factor.options,
              values.get(factor.name),
            )
              + times_of([condition], earlier, values) * weight_in(
                factor.options[..done],
                values.get(factor.name),
              )
        }
      }

      var values = condition.values
      values[factor.name] = option.value
      parts.push(Condition { values, count: condition.count * option.weight })
    }
  }

  parts
}

spec fn are_distinct(factors: [Factor]) -> Bool {
  every at, factor in factors {
    every other in factors[..at] { other.name != factor.name }
  }
}

// How often the conditions have just what `values` has for each of these factors.
spec fn times_of(conditions: [Condition], factors: [Factor], values: Values) -> Int {
  conditions.sum(condition => if agree(factors, condition.values, values) {
    condition.count
  } else {
    0
  })
}

spec fn agree(factors: [Factor], one: Values, other: Values) -> Bool {
  every factor in factors { one.get(factor.name) == other.get(factor.name) }
}

// The product of the values' weights, which is 0 if a factor has no such value.
spec fn weight_of(factors: [Factor], values: Values) -> Int {
  last = factors.last() else return 1
  weight_of(factors[..factors.size - 1], values) * weight_in(last.options, values.get(last.name))
}

// The sum of that over every combination.
spec fn total_weight(factors: [Factor]) -> Int {
  claim result >= 0

  last = factors.last() else return 1
  total_weight(factors[..factors.size - 1]) * last.options.sum(option => option.weight)
}

spec fn weight_in(options: [Option], value: Text?) -> Int {
  options.sum(option => if value == option.value { option.weight } else { 0 })
}

// Gives values as a design spells them, as in "eye=left size=small".
pub fn describe(values: Values) -> Text {
  values.map((factor, value) => "{factor}={value}").join(" ")
}

// Whether `values` has every one of the wanted values.
pub fn matches(values: Values, wanted: Values) -> Bool {
  claim result == has_values(values, wanted)

  wanted.all((factor, value) => values.get(factor) == value)
}

pub spec fn has_values(values: Values, wanted: Values) -> Bool {
  every factor, value in wanted { values.has(factor) and values[factor] == value }
}
