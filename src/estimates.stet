// The thresholds that many sessions gave one track. It keeps exact running totals, and not the
// thresholds, so its size doesn't grow with their number.
import big { Integer }
import ./level { Level, Millionths, is_rounded_mean }

pub data Estimate { threshold: Level, seed: u64 }

pub type Estimates {
  pub readonly count: Size = 0,
  total: i128 = 0,                         // In millionths.
  squares: Integer = Integer.from_int(0),  // The sum of their squares can outgrow an i128.
  lowest: Estimate? = none,                // Of those that tie, these have the lowest seed.
  highest: Estimate? = none,
  pub readonly all: ProofOnly<List<Estimate>> = proof_only([]),  // All that were added.
}
  claim @count == @all.size and @total == total_of(@all) and @squares.value() == squares_of(@all)
  claim (@lowest is none) == @all.is_empty() and (@highest is none) == @all.is_empty()
  claim if @lowest is some(low) {
    @all.has(low) and every it in @all {
      low.threshold < it.threshold or (low.threshold == it.threshold and low.seed <= it.seed)
    }
  }

  claim if @highest is some(high) {
    @all.has(high) and every it in @all {
      high.threshold > it.threshold or (high.threshold == it.threshold and high.seed <= it.seed)
    }
  }

spec fn total_of(all: [Estimate]) -> Int { all.sum(it => it.threshold.units) }

spec fn squares_of(all: [Estimate]) -> Int {
  all.sum(it => it.threshold.units * it.threshold.units)
}

pub fn Estimates.new() -> Estimates {
  claim result.all.is_empty()

  Estimates {}
}

pub fn Estimates.add(edit self, estimate: Estimate) {
  claim @all == old @all + [estimate]

  @all = proof_only(@all + [estimate])
  units = estimate.threshold.units
  @count += 1
  @total += units
  @squares = @squares.add(Integer.from_int(units).mul_int(units))
  if @lowest is not some(low) or (units, estimate.seed) < (low.threshold.units, low.seed) {
    @lowest = estimate
  }

  if @highest is not some(high) or (-units, estimate.seed) < (-high.threshold.units, high.seed) {
    @highest = estimate
  }
}

pub fn Estimates.mean(self) -> Level? {
  claim (result is none) == @all.is_empty()
  claim if result is some(mean) { is_rounded_mean(mean, @all.map(it => it.threshold)) }

  if @count == 0 { return none }
  level.mean(@total, @count)
}

// The standard deviation, which divides by one less than the count.
pub fn Estimates.deviation(self) -> Millionths? {
  claim (result is none) == (@all.size < 2)

  // The mean needn't be whole, so each distance from it is multiplied by the count.
  claim if result is some(deviation) {
    spec n = @all.size
    is_rounded_root(deviation.units, squared_distances(@all, n, total_of(@all)), n * n * (n - 1))
  }

  if @count < 2 { return none }

  proof expand_squares(@all, @count, @total)
  total = Integer.from_i128(@total)
  scatter = @squares.mul_int(@count).sub(total.mul(total))
  pairs = Integer.from_int(@count).mul_int(@count - 1)
  root = rounded_root(scatter, pairs)

  // The claim's fraction is this one with both parts multiplied by the count.
  prove squared_distances(@all, @count, @total) == @count * scatter.value()
  prove @count * @count * (@count - 1) == @count * pairs.value()
  proof scale_fraction(root, scatter.value(), pairs.value(), @count)

  // The root is rounded by its bound from above too, which scales in the same way.
  proof scale_fraction(root + 1, scatter.value(), pairs.value(), @count)
  Millionths.units(root)
}

spec fn squared_distances(all: [Estimate], scale: Int, center: Int) -> Int {
  claim result >= 0

  all.sum(it => (scale * it.threshold.units - center) * (scale * it.threshold.units - center))
}

proof fn expand_squares(all: [Estimate], scale: Int, center: Int) {
  claim squared_distances(all, scale, center)
    == scale * scale * squares_of(all)
      - 2 * scale * center * total_of(all)
      + all.size * center * center

  if not all.is_empty() { expand_squares(all[..all.size - 1], scale, center) }
}

// Whether root - 1/2 <= sqrt(numerator / denominator) < root + 1/2.
spec fn is_rounded_root(root: Int, numerator: Int, denominator: Int) -> Bool {
  root >= 0
    and (root == 0 or is_reached(root, numerator, denominator))
    and not is_reached(root + 1, numerator, denominator)
}

// Whether (root - 1/2)^2 is at most the fraction.
spec fn is_reached(root: Int, numerator: Int, denominator: Int) -> Bool {
  denominator * (2 * root - 1) * (2 * root - 1) <= 4 * numerator
}

proof fn scale_fraction(root: Int, numerator: Int, denominator: Int, scale: Int) {
  require scale >= 1
  claim is_reached(root, scale * numerator, scale * denominator)
    == is_reached(root, numerator, denominator)
}

// The whole number that's nearest to the square root of a fraction, with halves going up.
fn rounded_root(numerator: Integer, denominator: Integer) -> Int {
  claim is_rounded_root(result, numerator.value(), denominator.value())

  var low = 0, high = 1
  while rounds_to_at_least(high, numerator, denominator) {
    invariant 0 <= low < high
      and (low == 0 or is_reached(low, numerator.value(), denominator.value()))

    low = high
    high *= 2
  }

  while high - low > 1 {
    invariant 0 <= low < high
      and (low == 0 or is_reached(low, numerator.value(), denominator.value()))
    invariant not is_reached(high, numerator.value(), denominator.value())

    middle = low + (high - low) / 2
    if rounds_to_at_least(middle, numerator, denominator) { low = middle } else { high = middle }
  }

  low
}

fn rounds_to_at_least(root: Int, numerator: Integer, denominator: Integer) -> Bool {
  claim result == is_reached(root, numerator.value(), denominator.value())

  denominator.mul_int(2 * root - 1).mul_int(2 * root - 1).compare(numerator.mul_int(4)) <= 0
}

// The estimate that's furthest from this level. Of several, it's the one with the lowest seed.
pub fn Estimates.furthest_from(self, truth: Millionths) -> Estimate? {
  claim (result is none) == @all.is_empty()
  claim if result is some(worst) {
    @all.has(worst) and every it in @all {
      spec lead =
        (worst.threshold.units - truth.units).abs() - (it.threshold.units - truth.units).abs()
      lead > 0 or (lead == 0 and worst.seed <= it.seed)
    }
  }

  low = try @lowest
  high = try @highest
  below = i128(truth.units) - low.threshold.units
  above = i128(high.threshold.units) - truth.units
  if below > above or (below == above and low.seed < high.seed) { low } else { high }
}
