// An experiment as the researcher declared it, with every name checked.
import ./conditions { Condition, Count, Factor, Values }
import ./goal { Goal }
import ./level { Level }
import ./observer { Observer }
import ./restriction { Restriction }
import ./staircase { Procedure }

// What a block shows is crossed with its other factors, as a factor of this name.
pub const stimulus_factor: Str = "stimulus"

pub type Order = fixed | shuffled

// A staircase that's declared `per` some factors runs a separate track for each combination of
// their values. A track lasts the whole session, whichever blocks show it.
pub data Track { staircase: Text, values: Values, procedure: Procedure }

pub fn Track.name(self) -> Text {
  if @values.is_empty() { @staircase } else { "{@staircase}[{conditions.describe(@values)}]" }
}

// The values that all of its trials have.
fn Track.shared_values(self) -> Values {
  var values = @values
  values[stimulus_factor] = @staircase
  values
}

// A staircase is given by the positions of its tracks in the design.
pub type Stimulus = constant(Level) | staircase(List<Size>)

pub data Block {
  name: Text,
  factors: List<Factor>,
  conditions: List<Condition>,
  copies: Count,  // Each condition's count already includes these.
  order: Order,
  restrictions: List<Restriction>,
  passes: Count,  // With a goal, this is the most that it may take.
  goal: Goal?,
  content: Content,
}

// What a block does each time one of its conditions comes up.
pub type Content =
  | trial(stimuli: Map<Text, Stimulus>)  // These are what the stimulus factor's values stand for.
  | blocks(children: List<Block>, order: Order)

pub data Design { tracks: List<Track>, blocks: List<Block>, observers: Map<Text, Observer> }

// The values of each kind of trial that takes its level from this track.
pub fn Design.trials_of(self, track: Track) -> List<Values> {
  wanted = track.shared_values()
  @blocks.flat_map(block => block.trials_with(wanted, Map()))
}

// The trials that contradict none of the wanted values. A staircase is only shown where its factors
// are crossed, so those have all of a track's. `outer` has the values of the enclosing blocks.
fn Block.trials_with(self, wanted: Values, outer: Values) -> List<Values> {
  var found = List<Values>()
  for condition in @conditions {
    if condition.values.any((factor, value) => wanted.has(factor) and wanted[factor] != value) {
      continue
    }

    var values = outer
    for factor, value in condition.values { values[factor] = value }
    match @content {
      :trial(_) => found.push(values)
      :blocks(children, _) => for child in children { found += child.trials_with(wanted, values) }
    }
  }

  found
}
