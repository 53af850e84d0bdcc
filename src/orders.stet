// Finds the order of a step's changes that strains the hull least on the way.
part proofs/orders

import ./changes { Count, Done, all_done, is_done, with_done }
import ./strain { Strain, is_no_worse }

// The worst point of each solved stage of one step.
pub type Solved = Map<Done, Strain>

// `peak` has the largest share of the stages that this order goes through.
pub data Order { changes: List<Int>, peak: Strain }

// Returns none if every order goes through an unsolved stage.
pub fn best_order(count: Count, solved: Solved) -> Order? {
  require count >= 2
  claim if result is some(best) {
    is_order(best.changes, count) and stays_within(best.changes, solved, best.peak)
  }

  // No order that stays solved peaks lower, and of those that peak as low, this one is the first.
  claim every other: [Int], ceiling: Strain {
    if is_order(other, count) and stays_within(other, solved, ceiling) {
      result is some(best)
        and is_no_worse(best.peak, ceiling)
        and if is_no_worse(ceiling, best.peak) { comes_first(best.changes, other) }
    }
  }

  // Any order peaks at one of the stages, so this tries each as a ceiling.
  var best: Order? = none
  for _, peak in solved {
    invariant if best is some(order) {
      is_order(order.changes, count)
        and stays_within(order.changes, solved, order.peak)
        and every other: [Int] {
          if is_order(other, count) and stays_within(other, solved, order.peak) {
            comes_first(order.changes, other)
          }
        }
    }

    invariant every stage: Done, other: [Int] {
      if solved.get(stage) is some(tried)
          and not _rest.has(stage)
          and is_order(other, count)
          and stays_within(other, solved, tried) {
        best is some(order) and is_no_worse(order.peak, tried)
      }
    }

    if best is some(order) and not order.peak.exceeds(peak) { continue }
    if first_order(count, solved, peak) is some(changes) { best = Order { changes, peak } }
  }

  prove every other: [Int], ceiling: Strain {
    if is_order(other, count) and stays_within(other, solved, ceiling) {
      best is some(order)
        and is_no_worse(order.peak, ceiling)
        and if is_no_worse(ceiling, order.peak) { comes_first(order.changes, other) }
    }
  } by {
    // The other order's own peak was one of the ceilings that were tried.
    spec stage = hardest_stage(other, solved, ceiling, other.size - 1)
    spec worst = solved[stage]
    prove stays_within(other, solved, worst)
  }

  best
}

// Of the orders that stay within the ceiling, returns the one whose first differing change is
// earliest.
fn first_order(count: Count, solved: Solved, ceiling: Strain) -> List<Int>? {
  require count >= 2
  claim if result is some(order) {
    is_order(order, count) and stays_within(order, solved, ceiling)
  }

  claim every other: [Int] {
    if is_order(other, count) and stays_within(other, solved, ceiling) {
      result is some(order) and comes_first(order, other)
    }
  }

  open = open_stages(count, solved, ceiling)
  prove every other: [Int] {
    if is_order(other, count) and stays_within(other, solved, ceiling) {
      any change in 0..count { leads_on(change, open, 0) }
    }
  } by {
    stays_open(other, count, solved, ceiling, open, 0)
  }

  var order = List<Int>(), done: Done = 0
  while done != all_done(count) {
    invariant follows(order, count, open) and done == done_after(order, order.size)
    invariant done == 0 or open.get(done) == true

    change = next_change(count, open, done) else return none
    proof one_more(order, change, count, open)
    order.push(change)
    done = with_done(done, change)
  }

  prove every other: [Int] {
    if is_order(other, count) and stays_within(other, solved, ceiling) { comes_first(order, other) }
  } by {
    none_comes_sooner(order, other, count, solved, ceiling, open)
  }

  order
}

// Says of each stage whether it's within the ceiling, and has a way on to the end that is too.
fn open_stages(count: Count, solved: Solved, ceiling: Strain) -> List<Bool> {
  claim are_open(result, count, solved, ceiling, 1)

  end = all_done(count)
  var open = List.filled(end + 1, false)
  open[end] = true
  for done in reverse 1..end {
    // Doing a change gives a larger number, so the stages that follow this one are settled.
    invariant are_open(open, count, solved, ceiling, done)

    open[done] = solved.get(done) is some(worst)
      and not worst.exceeds(ceiling)
      and next_change(count, open, done) is not none
  }

  open
}

// The earliest change that's still to do, and leads to an open stage.
fn next_change(count: Count, open: [Bool], done: Done) -> Int? {
  claim if result is some(change) { is_next(change, count, open, done) }
  claim (result is none) == every change in 0..count { not leads_on(change, open, done) }

  for change in 0..count {
    if not is_done(done, change) and open[with_done(done, change)] { return change }
  }

  none
}

// The rest says what an order is, for the claims above.

// It does each of the step's changes once, and nothing else.
pub spec fn is_order(order: [Int], count: Count) -> Bool {
  has_no_repeats(order, count) and every change in 0..count { order.has(change) }
}

spec fn has_no_repeats(order: [Int], count: Count) -> Bool {
  every i, change in order { 0 <= change < count and not order[..i].has(change) }
}

// Each stage on the way is solved, and has no larger a share than the ceiling.
pub spec fn stays_within(order: [Int], solved: Solved, ceiling: Strain) -> Bool {
  every size in 1..order.size { is_under_ceiling(done_after(order, size), solved, ceiling) }
}

spec fn is_under_ceiling(done: Done, solved: Solved, ceiling: Strain) -> Bool {
  solved.get(done) is some(worst) and is_no_worse(worst, ceiling)
}

// The stage that the first `size` changes of an order reach.
pub spec fn done_after(order: [Int], size: Int) -> Done {
  require 0 <= size <= order.size
  claim every change in 0..changes.max_changes {
    is_done(result, change) == order[..size].has(change)
  }

  if size == 0 { return 0 }
  (done, change) = (done_after(order, size - 1), order[size - 1])
  if 0 <= change < changes.max_changes { with_done(done, change) } else { done }
}

// Where the two first differ, `order` has the earlier change.
pub spec fn comes_first(order: [Int], other: [Int]) -> Bool {
  every i in 0..min(order.size, other.size) {
    if order[..i] == other[..i] { order[i] <= other[i] }
  }
}
