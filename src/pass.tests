import random
import ./ordering/bounded_search

test "weights are dealt out in rounds" { expect Pass([3, 1, 2]).waiting() == [0, 1, 2, 0, 2, 0] }

test "each copy is dealt out by itself" {
  expect Pass([6, 2], 2).waiting() == [0, 1, 0, 0, 0, 1, 0, 0]
}

test "a trial that's put back goes behind the others" {
  var pass = Pass([1, 1, 1])
  pass.complete_next()
  pass.put_back_next()
  expect pass.completed() == [0] and pass.waiting() == [2, 1]
}

type Copies = Size where it <= 4
type Action = complete | put_back | swap_last | shuffle

test "whatever happens on the way, a complete pass is balanced" (
  declared: List<Copies>,
  actions: List<Action>,
  seed: u8,
) {
  var pass = Pass(declared.map(copies => Size(copies))), rng = random.new(seed)
  var seen = List.filled(declared.size, 0)
  for action in actions + List.filled(declared.sum(), Action.complete) {
    condition = pass.next() else break
    match action {
      :complete => {
        seen[condition] += 1
        pass.complete_next()
      }
      :put_back => pass.put_back_next()
      :swap_last => pass.swap_last(rng.below(pass.waiting().size))
      :shuffle => pass.reorder_waiting(bounded_search.plan([], [], pass.waiting(), edit rng).order)
    }
  }

  expect pass.next() is none
  expect seen == declared.map(copies => Int(copies))
}
