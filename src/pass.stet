// One pass through a balanced block: a queue that holds each condition as often as it was declared.
// A condition is known here only by its position in the block's list of conditions.
import ./conditions { Count }

pub type Pass {
  pub readonly declared: List<Size>,  // How often each condition should come up.
  done: List<Size> = [],
  queue: List<Size>,  // What's been taken from the front stays here, so that the rest needn't move.
  taken: Size = 0,
}
  claim @taken <= @queue.size
  claim every condition in @queue { condition < @declared.size }
  claim every condition, count in @declared {
    @done.count(it => it == condition) + @queue[@taken..].count(it => it == condition) == count
  }

// Starts with this many equal copies, one after another.
pub fn Pass.new(declared: [Size], copies: Count = 1) -> Pass {
  require every count in declared { count % copies == 0 }
  claim result.declared == declared and result.completed().is_empty()

  // Rule 3, for each copy.
  claim every number in 0..copies {
    every condition, count in declared {
      stretch(result.waiting(), result.waiting().size / copies, number).count(it => it == condition)
        == count / copies
    }
  }

  one_copy = deal(declared.map(count => count / copies))
  var queue = List<Size>()
  for dealt in 0..copies {
    invariant every condition, count in declared {
      queue.count(it => it == condition) == dealt * (count / copies)
    }

    invariant queue.size == dealt * one_copy.size
    invariant every number in 0..dealt { stretch(queue, one_copy.size, number) == one_copy }

    queue.extend(one_copy)
  }

  Pass { declared, queue }
}

spec fn stretch(order: [Size], size: Int, number: Int) -> [Size] {
  order[number * size..(number + 1) * size]
}

// Deals the conditions out in rounds, in the order they were declared, as in ABCABCA.
fn deal(declared: [Size]) -> List<Size> {
  claim every condition in result { condition < declared.size }
  claim every condition, count in declared { result.count(it => it == condition) == count }

  var queue = List<Size>()
  for round in 0..(declared.max() else 0) {
    invariant every condition in queue { condition < declared.size }

    for next, weight in declared {
      invariant every condition, count in declared {
        queue.count(it => it == condition)
          == min(count, if condition < next { round + 1 } else { round })
      }

      if round < weight { queue.push(next) }
    }
  }

  queue
}

pub fn Pass.size(self) -> Int { @done.size + @waiting().size }

pub fn Pass.completed(self) -> [Size] { @done }

pub fn Pass.waiting(self) -> [Size] { @queue[@taken..] }

// Returns the condition whose turn it is, or none once the pass is complete.
pub fn Pass.next(self) -> Size? {
  claim (result is none) == @waiting().is_empty()
  claim if result is none {
    every condition, count in @declared { @completed().count(it => it == condition) == count }
  }

  @queue.get(@taken)
}

pub fn Pass.complete_next(edit self) {
  require not @waiting().is_empty()
  claim @declared == old @declared
    and @completed() == (old self).completed() + [(old self).waiting()[0]]

  @done.push(@queue[@taken])
  @taken += 1
}

// Sends the next condition to the back of the queue.
pub fn Pass.put_back_next(edit self) {
  require not @waiting().is_empty()
  claim @declared == old @declared and @completed() == (old self).completed()
  claim @waiting() == (old self).waiting()[1..] + [(old self).waiting()[0]]

  condition = @queue[@taken]
  @queue.push(condition)
  @taken += 1
}

// Swaps the condition at the back of the queue with the one at this place among those waiting.
pub fn Pass.swap_last(edit self, at: Size) {
  require at < @waiting().size
  claim @declared == old @declared and @completed() == (old self).completed()

  @queue.swap(@taken + at, @queue.size - 1)
}

pub fn Pass.reorder_waiting(edit self, order: [Size]) {
  proved require is_permutation(order, @waiting())
  claim @declared == old @declared and @completed() == (old self).completed()
  claim @waiting() == order

  @queue = order
  @taken = 0
}
