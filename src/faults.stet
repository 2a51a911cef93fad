// The ways in which a session can depart from its design, and the words for them. A session keeps
// one account of its faults, and both its own verdict and the verdict on many are made from that.
import ./design { Block, Design }
import ./goal { Goal }

pub type Fault = broken(restriction: Text) | missed(block: Text, goal: Goal) | ran_out

pub fn Fault.describe(self) -> Text {
  match self {
    :broken(restriction) => "{restriction} was broken"
    :missed(block, goal) => "{block} never reached {goal.describe()}"
    :ran_out => "the responses ran out before its end"
  }
}

// The line for a track whose steps were cut short. That isn't a fault, so it's in no verdict.
pub fn range_caution(track: Str, how_often: Str) -> Text {
  "Take care: {track} ran into the end of its range {how_often}.\n"
}

// What went wrong in one session.
pub type Faults {
  pub readonly times: Map<Fault, Int> = Map(),  // How often each happened, from the earliest on.
  missed_runs: List<Fault> = [],  // Each miss in turn, with its path in place of the block's name.
}

pub fn Faults.new() -> Faults { Faults {} }

pub fn Faults.is_empty(self) -> Bool {
  claim result == every fault: Fault { not @has(fault) }

  prove if not @times.is_empty() { @has(@times.keys()[0]) }
  @times.is_empty()
}

pub fn Faults.has(self, fault: Fault) -> Bool { @times.has(fault) }

pub fn Faults.add_breach(edit self, restriction: Str) { @times.increment(:broken(restriction)) }

// `path` says which run of the block it was, as in "eyes (eye=left) > look".
pub fn Faults.add_miss(edit self, block: Str, path: Str, goal: Goal) {
  @times.increment(:missed(block, goal))
  @missed_runs.push(:missed(path, goal))
}

pub fn Faults.add_running_out(edit self) { @times.increment(:ran_out) }

// The lines of a single session's verdict. Broken restrictions come first, with how often, and then
// each run that missed its goal. Both are in the order in which they happened.
pub fn Faults.describe(self) -> List<Text> {
  var lines = List<Text>()
  for fault, times in @times {
    if fault is :broken(_) {
      lines.push("{fault.describe()} {times.with_noun("time", "times")}")
    }
  }

  for fault in @missed_runs { lines.push(fault.describe()) }
  if @has(:ran_out) { lines.push(Fault.ran_out.describe()) }
  lines
}

// The order for a verdict on many sessions: broken restrictions first and then missed goals, each
// in the order of the design's lines.
pub fn in_design_order(design: Design, faults: [Fault]) -> List<Fault> {
  claim is_permutation(result, faults)

  blocks = design.blocks.flat_map(with_inner_blocks)
  restrictions = blocks.flat_map(block => block.restrictions).sorted_by(it => it.line)
  possible = restrictions.map(it => Fault.broken(it.describe()))
    + blocks.filter_map(block => block.goal.map(goal => Fault.missed(block.name, goal)))
    + [Fault.ran_out]

  var places = Map<Fault, Size>()
  for at, fault in possible { places[fault] = at }
  faults.sorted_by(fault => places[fault])
}

fn with_inner_blocks(block: Block) -> List<read Block> {
  match block.content {
    :trial(_) => [block]
    :blocks(children, _) => [block] + children.flat_map(with_inner_blocks)
  }
}
