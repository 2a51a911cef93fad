// A made-up observer, whose chance of a correct answer is a logistic curve over the level.
import random
import ./conditions { Values }
import ./level { Level, Millionths, Percent }
import ./response { Response, Subject }

// A number that can depend on the trial's values. The last exception that matches wins.
pub data Varying { usual: Level, exceptions: List<Exception> = [] }

pub data Exception { when: Values, amount: Level }

pub data Observer {
  threshold: Varying,  // The level halfway up the curve.
  spread: Varying,     // The curve's width, which is more than 0.
  guess: Percent,      // How often it's right when it sees nothing.
  lapse: Percent,      // How often it's wrong when it sees plainly.
  spoil: Percent,
} where guess + lapse < 100, spoil < 100

fn Varying.at(self, values: Values) -> Level {
  @exceptions.last_where(it => conditions.matches(values, it.when))?.amount else @usual
}

// The amount on all trials that have these values, or none if it may depend on other factors.
fn Varying.throughout(self, values: Values) -> Level? {
  possible = @exceptions.last_where(
    it => it.when.all((factor, value) => not values.has(factor) or values[factor] == value)
  ) else return @usual
  if conditions.matches(values, possible.when) { possible.amount } else { none }
}

pub type TrueLevel = at(Millionths) | varies | off_the_curve

// The level at which it has this chance of being correct, on trials that have these values.
pub fn Observer.level_for(self, values: Values, wanted: F64) -> TrueLevel {
  // A staircase's aim is found by bisection, so one that equals the guess rate may be a hair above
  // it.
  margin = 1e-9
  share = (wanted - chance(@guess)) / @height()
  if not (margin < share < 1.0 - margin) { return :off_the_curve }

  threshold = @threshold.throughout(values) else return :varies
  spread = @spread.throughout(values) else return :varies
  offset =
    (F64(spread.units) * (share / (1.0 - share)).ln()).round().to_int() else return :off_the_curve
  :at(threshold.checked_add(Millionths.units(offset)) else return :off_the_curve)
}

fn Observer.chance_correct(self, values: Values, shown: Level) -> F64 {
  distance = F64((shown - @threshold.at(values)).units) / F64(@spread.at(values).units)
  chance(@guess) + @height() / (1.0 + (-distance).exp())
}

// How far the curve rises, from guessing to seeing plainly.
fn Observer.height(self) -> F64 { 1.0 - chance(@guess) - chance(@lapse) }

fn chance(share: Percent) -> F64 { F64(share.units) / F64(level.whole.units) }

pub data Simulated { observer: Observer, rng: random.Rng }

pub Simulated is Subject {
  fn respond(edit self, values: Values, shown: Level) -> Response? {
    if @rng.chance(chance(@observer.spoil)) { return :spoiled }
    if @rng.chance(@observer.chance_correct(values, shown)) { :correct } else { :wrong }
  }
}
