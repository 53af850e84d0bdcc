// Finds the order of a step's changes that strains the hull least on the way.
import ./changes { Count, Done, all_done, is_done, with_done }
import ./strain { Strain }

// The worst point of each solved stage of one step.
pub type Solved = Map<Done, Strain>

// `peak` has the largest share of the stages that this order goes through.
pub data Order { changes: List<Int>, peak: Strain }

// Returns none if every order goes through an unsolved stage.
pub fn best_order(count: Count, solved: Solved) -> Order? {
  require count >= 2

  // Any order peaks at one of the stages, so this tries each as a ceiling.
  var best: Order? = none
  for _, peak in solved {
    if best is some(order) and not order.peak.exceeds(peak) { continue }
    if first_order(count, solved, peak) is some(changes) { best = Order { changes, peak } }
  }

  best
}

// Of the orders that stay within the ceiling, returns the one whose first differing change is
// earliest.
fn first_order(count: Count, solved: Solved, ceiling: Strain) -> List<Int>? {
  open = open_stages(count, solved, ceiling)
  var order = List<Int>(), done: Done = 0
  for _ in 0..count {
    change = try next_change(count, open, done)
    order.push(change)
    done = with_done(done, change)
  }

  order
}

// Says of each stage whether it's within the ceiling, and has a way on to the end that is too.
fn open_stages(count: Count, solved: Solved, ceiling: Strain) -> List<Bool> {
  end = all_done(count)
  var open = List.filled(end + 1, false)
  open[end] = true
  for done in reverse 1..end {
    open[done] = solved.get(done) is some(worst)
      and not worst.exceeds(ceiling)
      and next_change(count, open, done) is not none
  }

  open
}

// The earliest change that's still to do, and leads to an open stage.
fn next_change(count: Count, open: [Bool], done: Done) -> Int? {
  for change in 0..count {
    if not is_done(done, change) and open[with_done(done, change)] { return change }
  }

  none
}
