// One pass through a balanced block: a queue that holds each condition as often as it was declared.
// A condition is known here only by its position in the block's list of conditions.

pub type Pass {
  pub readonly declared: List<Size>,  // How often each condition should come up.
  pub readonly queue: List<Size>,     // What's been completed, and then what's waiting.
  pub readonly done: Size = 0,
}
  claim @done <= @queue.size
  claim every condition in @queue { condition < @declared.size }
  claim every condition, count in @declared { @queue.count(it => it == condition) == count }

// Starts with the conditions in the order they were declared. If some have several copies, it deals
// them out in rounds, as in ABCABCA.
pub fn Pass.new(declared: [Size]) -> Pass {
  claim result.declared == declared and result.done == 0

  var queue = List<Size>()
  for round in 0..(declared.max() else 0) {
    invariant every condition in queue { condition < declared.size }

    for next, copies in declared {
      invariant every condition, count in declared {
        queue.count(it => it == condition)
          == min(count, if condition < next { round + 1 } else { round })
      }

      if round < copies { queue.push(next) }
    }
  }

  Pass { declared, queue }
}

pub fn Pass.completed(self) -> [Size] { @queue[..@done] }

pub fn Pass.waiting(self) -> [Size] { @queue[@done..] }

// Returns the condition whose turn it is, or none once the pass is complete.
pub fn Pass.next(self) -> Size? {
  claim (result is none) == @waiting().is_empty()
  claim if result is none {
    every condition, count in @declared { @completed().count(it => it == condition) == count }
  }

  @queue.get(@done)
}

pub fn Pass.complete_next(edit self) {
  require @done < @queue.size
  claim @declared == old @declared and @completed() == (old self).completed() + [old @queue[@done]]

  @done += 1
}

// Sends the next condition to the back of the queue.
pub fn Pass.put_back_next(edit self) {
  require @done < @queue.size
  claim @declared == old @declared and @completed() == (old self).completed()
  claim @waiting() == (old self).waiting()[1..] + [old @queue[@done]]

  condition = @queue.remove(@done)
  @queue.push(condition)
}

pub fn Pass.reorder_waiting(edit self, order: [Size]) {
  proved require is_permutation(order, @waiting())
  claim @declared == old @declared and @completed() == (old self).completed()
  claim @waiting() == order

  @queue.truncate(@done)
  @queue.extend(order)
}
