// The ways in which a session can depart from its design, however often and wherever they happen.
import ./design { Block, Design }
import ./goal { Goal }
import ./session { Event, Transcript }

pub type Fault = broken(restriction: Text) | missed(block: Text, goal: Goal)

pub fn Fault.describe(self) -> Text {
  match self {
    :broken(restriction) => "{restriction} was broken"
    :missed(block, goal) => "{block} never reached {goal.describe()}"
  }
}

// A transcript that prints nothing, and keeps only the faults.
pub type Watcher { pub readonly faults: Set<Fault> = Set() }

pub fn Watcher.new() -> Watcher {
  claim result.faults.is_empty()

  Watcher {}
}

pub Watcher is Transcript {
  fn add(edit self, _depth: Int, event: Event) {
    // Rule 11: it has each fault that an event has told of, and no other.
    claim every fault: Fault {
      @faults.has(fault) == ((old @faults).has(fault) or tells_of(event, fault))
    }

    match event {
      :breached(breach) => @faults.add(:broken(breach.restriction))
      :ended(ending) => if ending.goal is some(goal) and not ending.is_goal_met {
        @faults.add(:missed(ending.block, goal))
      }
      :began(_, _) | :presented(_) | :entered(_, _) => {}
    }
  }
}

spec fn tells_of(event: Event, fault: Fault) -> Bool {
  match fault {
    :broken(restriction) => event is :breached(breach) and breach.restriction == restriction
    :missed(block, goal) => event is :ended(ending)
      and ending.block == block
      and ending.goal == goal
      and not ending.is_goal_met
  }
}

// Puts broken restrictions first and then missed goals, each in the order of the design's lines.
pub fn in_order(design: Design, faults: [Fault]) -> List<Fault> {
  claim is_permutation(result, faults)

  blocks = design.blocks.flat_map(with_inner_blocks)
  restrictions = blocks.flat_map(block => block.restrictions).sorted_by(it => it.line)
  possible = restrictions.map(it => Fault.broken(it.describe()))
    + blocks.filter_map(block => block.goal.map(goal => Fault.missed(block.name, goal)))

  var places = Map<Fault, Size>()
  for at, fault in possible { places[fault] = at }
  faults.sorted_by(fault => places[fault])
}

fn with_inner_blocks(block: Block) -> List<read Block> {
  match block.content {
    :trial(_) => [block]
    :blocks(children, _) => [block] + children.flat_map(with_inner_blocks)
  }
}
