// The thresholds that many sessions gave one track. It keeps exact running totals, and not the
// thresholds, so its size doesn't grow with their number.
import big { Integer }
import ./level { Level, Millionths }

pub data Estimate { threshold: Level, seed: u64 }

pub type Estimates {
  pub readonly count: Size = 0,
  total: i128 = 0,                         // In millionths.
  squares: Integer = Integer.from_int(0),  // The sum of their squares can outgrow an i128.
  lowest: Estimate? = none,                // Of those that tie, these have the lowest seed.
  highest: Estimate? = none,
}

pub fn Estimates.new() -> Estimates { Estimates {} }

pub fn Estimates.add(edit self, estimate: Estimate) {
  units = estimate.threshold.units
  @count += 1
  @total += units
  @squares = @squares.add(Integer.from_int(units).mul_int(units))
  if @lowest is not some(low) or (units, estimate.seed) < (low.threshold.units, low.seed) {
    @lowest = estimate
  }

  if @highest is not some(high) or (-units, estimate.seed) < (-high.threshold.units, high.seed) {
    @highest = estimate
  }
}

pub fn Estimates.mean(self) -> Level? {
  if @count == 0 { return none }
  Level.units(Int(@total.div_round(@count, :half_up) else panic("the count isn't 0")))
}

// The standard deviation, which divides by one less than the count.
pub fn Estimates.deviation(self) -> Millionths? {
  if @count < 2 { return none }

  total = Integer.from_i128(@total)
  scatter = @squares.mul_int(@count).sub(total.mul(total))
  Millionths.units(rounded_root(scatter, Integer.from_int(@count).mul_int(@count - 1)))
}

// The whole number that's nearest to the square root of a fraction, with halves going up.
fn rounded_root(numerator: Integer, denominator: Integer) -> Int {
  var low = 0, high = 1
  while rounds_to_at_least(high, numerator, denominator) {
    low = high
    high *= 2
  }

  while high - low > 1 {
    middle = low + (high - low) / 2
    if rounds_to_at_least(middle, numerator, denominator) { low = middle } else { high = middle }
  }

  low
}

// Whether (root - 1/2)^2 is at most the fraction.
fn rounds_to_at_least(root: Int, numerator: Integer, denominator: Integer) -> Bool {
  denominator.mul_int(2 * root - 1).mul_int(2 * root - 1).compare(numerator.mul_int(4)) <= 0
}

// The estimate that's furthest from this level. Of several, it's the one with the lowest seed.
pub fn Estimates.furthest_from(self, truth: Millionths) -> Estimate? {
  low = try @lowest
  high = try @highest
  below = i128(truth.units) - low.threshold.units
  above = i128(high.threshold.units) - truth.units
  if below > above or (below == above and low.seed < high.seed) { low } else { high }
}
