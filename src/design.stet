// An experiment as the researcher declared it, with every name checked.
import ./conditions { Condition, Count, Factor }
import ./level { Level }

// What a block shows is crossed with its other factors, as a factor of this name.
pub const stimulus_factor: Str = "stimulus"

pub type Order = fixed | shuffled

pub data Block {
  name: Text,
  factors: List<Factor>,
  conditions: List<Condition>,
  order: Order,
  passes: Count,
  stimuli: Map<Text, Level>,  // What each value of the stimulus factor stands for.
}

pub data Design { blocks: List<Block> }
