// The proof that the search finds the best of all the orders.
part of orders

spec fn leads_on(change: Int, open: [Bool], done: Done) -> Bool {
  0 <= change < changes.max_changes
    and not is_done(done, change)
    and open.get(with_done(done, change)) == true
}

spec fn is_next(change: Int, count: Count, open: [Bool], done: Done) -> Bool {
  change < count
    and leads_on(change, open, done)
    and every earlier in 0..change { not leads_on(earlier, open, done) }
}

// `open` is right for the stages from `first` on.
spec fn are_open(open: [Bool], count: Count, solved: Solved, ceiling: Strain, first: Int) -> Bool {
  end = all_done(count)
  open.size == end + 1 and open[end] and every done in max(first, 1)..end {
    open[done]
      == (is_under_ceiling(done, solved, ceiling)
        and any change in 0..count { leads_on(change, open, done) })
  }
}

// At each stage so far, the order has taken the earliest change that leads on.
spec fn follows(order: [Int], count: Count, open: [Bool]) -> Bool {
  every i, change in order { is_next(change, count, open, done_after(order, i)) }
}

// Of the stages that an order's first changes reach, up to the `last`, this has the largest share.
spec fn hardest_stage(order: [Int], solved: Solved, ceiling: Strain, last: Int) -> Done {
  require 1 <= last < order.size and stays_within(order, solved, ceiling)
  claim is_under_ceiling(result, solved, ceiling)
  claim every size in 1..last + 1 {
    is_under_ceiling(done_after(order, size), solved, solved[result])
  }

  stage = done_after(order, last)
  if last == 1 { return stage }
  earlier = hardest_stage(order, solved, ceiling, last - 1)
  if is_no_worse(solved[stage], solved[earlier]) { earlier } else { stage }
}

// An order that stays within the ceiling only goes through open stages.
proof fn stays_open(
  order: [Int],
  count: Count,
  solved: Solved,
  ceiling: Strain,
  open: [Bool],
  from: Int,
) {
  require are_open(open, count, solved, ceiling, 1)
  require is_order(order, count) and stays_within(order, solved, ceiling) and 0 <= from < order.size
  claim leads_on(order[from], open, done_after(order, from))
  decreases order.size - from

  changes.bits_decide(done_after(order, from + 1), count)
  if from + 1 < order.size { stays_open(order, count, solved, ceiling, open, from + 1) }
}

proof fn none_comes_sooner(
  order: [Int],
  other: [Int],
  count: Count,
  solved: Solved,
  ceiling: Strain,
  open: [Bool],
) {
  require are_open(open, count, solved, ceiling, 1) and follows(order, count, open)
  require is_order(other, count) and stays_within(other, solved, ceiling)
  claim comes_first(order, other)

  prove every i in 0..min(order.size, other.size) {
    if order[..i] == other[..i] { order[i] <= other[i] }
  } by {
    stays_open(other, count, solved, ceiling, open, i)
    same_start(order, other, i)
  }
}

proof fn one_more(order: [Int], change: Int, count: Count, open: [Bool]) {
  require follows(order, count, open)
    and is_next(change, count, open, done_after(order, order.size))
  claim follows(order + [change], count, open)
  claim done_after(order + [change], order.size + 1)
    == with_done(done_after(order, order.size), change)

  prove every size in 0..order.size + 1 {
    done_after(order + [change], size) == done_after(order, size)
  }
}

proof fn same_start(order: [Int], other: [Int], size: Int) {
  require 0 <= size <= min(order.size, other.size) and order[..size] == other[..size]
  claim done_after(order, size) == done_after(other, size)

  if size > 0 { same_start(order, other, size - 1) }
}
