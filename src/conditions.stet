// Factors, and the conditions that come from crossing them.

pub type Count = Size where it >= 1

// One value of a factor. A value of weight 3 comes up three times as often as one of weight 1.
pub data Option { value: Text, weight: Count = 1 }

pub data Factor { name: Text, options: List<Option> }

// A value for each of some factors, by the factor's name.
pub type Values = Map<Text, Text>

pub data Condition { values: Values, count: Count }

pub data TooMany {}

// Returns every combination of the factors' values, with the last factor changing fastest. Each has
// `copies` times the product of its weights for its count.
pub fn cross(factors: [Factor], copies: Count) -> List<Condition> {
  var total = copies
  for factor in factors {
    var weights = 0
    for option in factor.options {
      weights = Size.of(weights + option.weight) else fail TooMany {}
    }

    total = Count.of(total.checked_mul(weights) else fail TooMany {}) else fail TooMany {}
  }

  var conditions: List<Condition> = [Condition { values: Map(), count: copies }]
  for factor in factors {
    conditions = conditions.flat_map(condition => factor.options.map(option => {
      var values = condition.values
      values[factor.name] = option.value
      Condition { values, count: condition.count * option.weight }
    }))
  }

  conditions
}

// Gives values as a design spells them, as in "eye=left size=small".
pub fn describe(values: Values) -> Text {
  values.map((factor, value) => "{factor}={value}").join(" ")
}

// Whether `values` has every one of the wanted values.
pub fn matches(values: Values, wanted: Values) -> Bool {
  wanted.all((factor, value) => values.get(factor) == value)
}
