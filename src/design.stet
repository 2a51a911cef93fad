// An experiment as the researcher declared it, with every name checked.
import ./conditions { Condition, Count, Factor, Values }
import ./goal { Goal }
import ./level { Level }
import ./observer { Observer }
import ./restriction { Restriction }
import ./staircase { Procedure }

// What a block shows is crossed with its other factors, as a factor of this name.
pub const stimulus_factor: Str = "stimulus"

pub type Order = fixed | shuffled

// A staircase that's declared `per` some factors runs a separate track for each combination of
// their values. A track lasts the whole session, whichever blocks show it.
pub data Track { staircase: Text, values: Values, procedure: Procedure }

pub fn Track.name(self) -> Text {
  if @values.is_empty() { @staircase } else { "{@staircase}[{conditions.describe(@values)}]" }
}

// The values that all of its trials have.
pub fn Track.shared_values(self) -> Values {
  var values = @values
  values[stimulus_factor] = @staircase
  values
}

// A staircase is given by the positions of its tracks in the design.
pub type Stimulus = constant(Level) | staircase(List<Size>)

pub data Block {
  name: Text,
  factors: List<Factor>,
  conditions: List<Condition>,
  order: Order,
  restrictions: List<Restriction>,
  passes: Count,  // With a goal, this is the most that it may take.
  goal: Goal?,
  content: Content,
}

// What a block does each time one of its conditions comes up.
pub type Content =
  | trial(stimuli: Map<Text, Stimulus>)  // These are what the stimulus factor's values stand for.
  | blocks(children: List<Block>, order: Order)

pub data Design { tracks: List<Track>, blocks: List<Block>, observers: Map<Text, Observer> }
