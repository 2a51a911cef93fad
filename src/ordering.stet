// Chooses every order in a session: that of each pass, where a spoiled trial comes back, and that
// of inner blocks. The two tables say which method applies when, and the methods are in ordering/.
// They only propose orders, and restriction.History finds the breaches independently.
//
// Labs have recorded their seeds (rule 7), and all of a session's blocks draw on one stream of
// random numbers. So no edit here or in ordering/ may change which numbers are drawn or how they're
// used, even for an order that's just as good. Where a comment says that seeds depend on a number,
// it can't be tuned.
import random
import ./design { Block, Order }
import ./ordering/bounded_search
import ./ordering/deferral { Deferral }
import ./ordering/full_search { FullSearch }
import ./ordering/outlook { Later }
import ./pass { Pass }
import ./trial { Trial }

// How to order what's waiting in a pass.
type Method = as_written | full_search | bounded_search

// `is_small` says whether the full search can take a whole pass.
table method_for(order: Order, restrictions: Size, is_small: Bool) -> Method {
  :fixed    | _     | _     => :as_written
  // The bounded search misses nothing for a lone restriction, and with none it's a plain shuffle.
  :shuffled | 0..=1 | _     => :bounded_search
  // Only trying every order is sure to meet several together, and only a small pass allows that.
  :shuffled | _     | true  => :full_search
  :shuffled | _     | false => :bounded_search
}

// What's done about a spoiled trial, which the pass has sent to the back of its queue.
type Recovery = leave_at_back | reorder | swap_at_random | defer

// In a longer pass, it would take minutes to order all the rest after each spoiled trial. Seeds
// depend on this.
const longest_to_reorder = 10_000

table recovery_for(order: Order, is_long: Bool, is_restricted: Bool) -> Recovery {
  :fixed    | _     | _     => :leave_at_back
  :shuffled | false | _     => :reorder
  // The others are in a random order already, so a swap is as fair as shuffling them all.
  :shuffled | true  | false => :swap_at_random
  // A swap could break a restriction, so several spoiled trials wait to share one new order.
  :shuffled | true  | true  => :defer
}

// A pass, with what's needed to keep it in order.
pub type OrderedPass {
  pub pass: Pass,
  later_passes: Int,  // How many the block may still run after this one.
  method: Method,
  recovery: Recovery,
  is_impossible: Bool = false,  // It's known that no order of the rest meets every restriction.
  deferral: Deferral? = none,   // This is there while a new order is being put off.
}

// Why an order broke a restriction.
pub type Cause = fixed_order | impossible | not_found

// The cause to give if the condition that has just come up broke a restriction.
pub fn OrderedPass.cause_of_breach(self) -> Cause {
  if @method == :as_written { return :fixed_order }
  if @is_impossible { :impossible } else { :not_found }
}

fn OrderedPass.later(self) -> Later { Later { passes: @later_passes, counts: @pass.declared } }

// One of these serves a whole session. Its methods take `seen`, the conditions that have come up
// since the block was entered.
pub type Orderer {
  rng: random.Rng,
  searches: Map<Text, FullSearch> = Map(),  // For each block that has needed one, by its name.
}

pub fn Orderer.new(take rng: random.Rng) -> Orderer { Orderer { rng } }

// The positions of this many inner blocks, in the order to run them.
pub fn Orderer.order_blocks(edit self, count: Size, order: Order) -> List<Int> {
  var positions = List.filled_by(count, at => at)
  if order == :shuffled { @rng.shuffle(edit positions) }
  positions
}

// Deals and orders the block's pass of this number, counted from 1.
pub fn Orderer.begin_pass(edit self, block: Block, number: Int, seen: [Size]) -> OrderedPass {
  // What a shuffle gives depends on the order that it starts from, so a shuffled pass is dealt as a
  // single copy. Seeds depend on this.
  copies = if block.order == :fixed { block.copies } else { 1 }
  pass = Pass(block.conditions.map(condition => Size(condition.count)), copies)
  restrictions = block.restrictions.size
  var ordered = OrderedPass {
    later_passes: block.passes - number,
    method: method_for(block.order, restrictions, full_search.can_take(pass.declared)),
    recovery: recovery_for(block.order, pass.size() > longest_to_reorder, restrictions > 0),
    pass,
  }

  @order_waiting(edit ordered, block, seen)
  ordered
}

// Keeps what's waiting in order after each trial.
pub fn Orderer.follow(
  edit self,
  edit ordered: OrderedPass,
  block: Block,
  seen: [Size],
  trial: Trial,
) {
  is_spoiled = trial.response == :spoiled
  match ordered.recovery {
    :leave_at_back => {}
    :reorder => if is_spoiled { @order_waiting(edit ordered, block, seen) }
    :swap_at_random => if is_spoiled {
      ordered.pass.swap_last(@rng.below(ordered.pass.waiting().size))
    }
    :defer => if not ordered.can_go_on(block, seen, trial.condition, is_spoiled) {
      @order_waiting(edit ordered, block, seen)
    }
  }
}

// Follows a trial with the deferral, which a spoiled one begins if there's none. Returns whether
// the next trial may go ahead without a new order.
fn OrderedPass.can_go_on(
  edit self,
  block: Block,
  seen: [Size],
  condition: Size,
  is_spoiled: Bool,
) -> Bool {
  if edit @deferral is some(ongoing) {
    ongoing.follow(condition, is_spoiled)
  } else if is_spoiled {
    @deferral = Deferral(block.restrictions, seen, @pass.waiting(), @later())
  }

  edit ongoing = @deferral else return true
  if is_spoiled { @is_impossible = ongoing.is_impossible() }
  ongoing.allows(@pass.waiting()[0])
}

fn Orderer.order_waiting(edit self, edit ordered: OrderedPass, block: Block, seen: [Size]) {
  ordered.deferral = none
  match ordered.method {
    :as_written => {}
    // If every order has a breach, it's the bounded search that keeps them few.
    :full_search => if not @search_fully(edit ordered, block, seen) {
      @search_within_bounds(edit ordered, block, seen)
    }
    :bounded_search => @search_within_bounds(edit ordered, block, seen)
  }
}

// Returns false, and leaves the pass as it was, if no order meets every restriction.
fn Orderer.search_fully(edit self, edit ordered: OrderedPass, block: Block, seen: [Size]) -> Bool {
  edit search = @searches.get_or_insert_by(
    block.name,
    () => FullSearch(block.restrictions, ordered.pass.declared),
  )
  order =
    search.shuffle(seen, ordered.pass.waiting(), ordered.later_passes, edit @rng) else return false
  ordered.pass.reorder_waiting(order)
  ordered.is_impossible = false
  true
}

fn Orderer.search_within_bounds(edit self, edit ordered: OrderedPass, block: Block, seen: [Size]) {
  plan = bounded_search.plan(
    block.restrictions,
    seen,
    ordered.pass.waiting(),
    edit @rng,
    ordered.later(),
  )
  ordered.pass.reorder_waiting(plan.order)
  ordered.is_impossible = plan.is_impossible
}
