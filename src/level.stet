// How strong a stimulus is, in the lab's own unit. Levels are exact decimals, so a staircase that
// steps down and up again returns to the very same level.

pub type Millionths = Decimal(6)

// The bounds leave room to add or subtract any two levels.
pub type Level = Millionths where -1_000_000_000_000 < it < 1_000_000_000_000

pub type Percent = Millionths where 0 <= it <= 100

pub const whole: Percent = 100

pub fn read(text: Str) -> Level? { Level.of(try Millionths.read(text)) }

pub fn text(level: Millionths) -> Text { level.text().without_trailing_zeros() }

// The mean of `count` levels that add up to `total` millionths, with halves away from zero.
pub fn mean(total: i128, count: Size) -> Level {
  require count >= 1

  half = if total < 0 { -count / 2 } else { count / 2 }
  Level.units(Int((total + half) / count))
}

// Whether no level is nearer to the exact mean. Of two that are as near, it's the one further
// from 0.
pub spec fn is_rounded_mean(mean: Level, levels: [Level]) -> Bool {
  total = levels.sum(level => level.units)
  twice_the_error = 2 * (mean.units * levels.size - total)
  if total < 0 {
    -levels.size <= twice_the_error < levels.size
  } else {
    -levels.size < twice_the_error <= levels.size
  }
}

// Writes `one - other`, which may be too large for a Millionths.
pub fn difference_text(one: Millionths, other: Millionths) -> Text {
  sign = if one < other { "-" } else { "" }
  units = (i128(one.units) - other.units).abs()
  "{sign}{units / 1_000_000}.{Int(units % 1_000_000).zero_pad(6)}".without_trailing_zeros()
}

test "a level is written without needless zeros" {
  expect text(0.25) == "0.25" and text(-30) == "-30" and text(0) == "0"
}

test "a level that's written reads back" (level: Level) { expect read(text(level)) == level }

test "a level that would be rounded or doesn't fit is refused" {
  expect read(each("0.0000001", "1000000000000", "-1000000000000", "faint", "")) is none
}

test "a difference is written like a level" (one: Level, other: Level) {
  expect difference_text(one, other) == text(one - other) and difference_text(one, one) == "0"
}

test "a difference that's too large for a Millionths is written in full" {
  expect difference_text(-900_000_000_000.05, 9_000_000_000_000) == "-9900000000000.05"
}
