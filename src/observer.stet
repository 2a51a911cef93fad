// A made-up observer, whose chance of a correct answer is a logistic curve over the level.
import random
import ./conditions { Values }
import ./level { Level, Millionths, Percent }
import ./response { Response, Subject }

// A number that can depend on the trial's values. The last exception that matches wins.
pub data Varying { usual: Level, exceptions: List<Exception> = [] }

pub data Exception { when: Values, amount: Level }

pub data Observer {
  threshold: Varying,  // The level halfway up the curve.
  spread: Varying,     // The curve's width, which is more than 0.
  guess: Percent,      // How often it's right when it sees nothing.
  lapse: Percent,      // How often it's wrong when it sees plainly.
  spoil: Percent,
} where guess + lapse < 100, spoil < 100

fn Varying.at(self, values: Values) -> Level {
  @exceptions.last_where(it => conditions.matches(values, it.when))?.amount else @usual
}

// The level at which it has this chance of being correct on a trial with these values, or none if
// its curve never gets there.
pub fn Observer.level_for(self, values: Values, wanted: F64) -> Millionths? {
  // A staircase's aim is found by bisection, so one that equals the guess rate may be a hair above
  // it.
  margin = 1e-9
  share = (wanted - chance(@guess)) / @height()
  if not (margin < share < 1.0 - margin) { return none }

  offset = try (F64(@spread.at(values).units) * (share / (1.0 - share)).ln()).round().to_int()
  @threshold.at(values).checked_add(Millionths.units(offset))
}

fn Observer.chance_correct(self, values: Values, shown: Level) -> F64 {
  distance = F64((shown - @threshold.at(values)).units) / F64(@spread.at(values).units)
  chance(@guess) + @height() / (1.0 + (-distance).exp())
}

// How far the curve rises, from guessing to seeing plainly.
fn Observer.height(self) -> F64 { 1.0 - chance(@guess) - chance(@lapse) }

fn chance(share: Percent) -> F64 { F64(share.units) / F64(level.whole.units) }

pub data Simulated { observer: Observer, rng: random.Rng }

pub Simulated is Subject {
  fn respond(edit self, values: Values, shown: Level) -> Response? {
    if @rng.chance(chance(@observer.spoil)) { return :spoiled }
    if @rng.chance(@observer.chance_correct(values, shown)) { :correct } else { :wrong }
  }
}
