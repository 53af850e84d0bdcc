// What a step changes, and the loads that the ship may pass through on the way.
import ./input/reading { Invalid, step_at }
import ./plan { Plan, Step }
import ./ship { Hold, Name }

// Each change doubles the number of stages to judge.
pub const max_changes = 10

pub type Count = Int where 0 <= it <= max_changes

// Which of a step's changes are done, with a bit for each. A change is its place in
// `changed_holds`.
pub type Done = Int where 0 <= it < 1 << max_changes

pub fn all_done(count: Count) -> Done {
  claim every change in 0..max_changes { is_done(result, change) == (change < count) }

  (1 << count) - 1
}

pub fn is_done(done: Done, change: Int) -> Bool {
  require 0 <= change < max_changes

  (done & (1 << change)) != 0
}

pub fn with_done(done: Done, change: Int) -> Done {
  require 0 <= change < max_changes
  claim every other in 0..max_changes {
    is_done(result, other) == (is_done(done, other) or other == change)
  }

  claim if not is_done(done, change) { result > done }

  done | (1 << change)
}

// The numbers from 0 to `all_done` are just the ways to have done some of `count` changes.
pub proof fn bits_decide(done: Done, count: Count) {
  claim (done <= all_done(count)) == every change in 0..max_changes {
    if is_done(done, change) { change < count }
  }

  claim (done == all_done(count))
    == every change in 0..max_changes { is_done(done, change) == (change < count) }
  claim (done == 0) == every change in 0..max_changes { not is_done(done, change) }
}

// The holds whose tonnes differ from the step before, in the ship's order.
pub fn changed_holds(holds: [Hold], before: Step, after: Step) -> List<Name> {
  claim every name: Name {
    result.has(name)
      == (holds.any(hold => hold.name == name) and before.tonnes_in(name) != after.tonnes_in(name))
  }

  holds.map(hold => hold.name).filter(name => before.tonnes_in(name) != after.tonnes_in(name))
}

// Refuses a plan that has a step with too many changes.
pub fn check_counts(holds: [Hold], plan: Plan) {
  for index, step in plan.steps {
    count = changed_holds(holds, plan.step_before(index), step).size
    if count > max_changes {
      message = "{step_at(index)} changes {count} holds, so split it"
      fail Invalid { file: :plan, message }
    }
  }
}

// Every way to have done some changes, but not none or all. Those with the fewest done come first,
// and then those whose first differing change is earlier.
pub fn stages(count: Count) -> List<Done> {
  claim every done: Done { result.has(done) == (0 < done < all_done(count)) }

  all = List.filled_by(max(all_done(count) - 1, 0), i => Done(i + 1))
  prove every done in 1..all_done(count) { all[done - 1] == done }
  all.sorted_by(done => {
    changes = list_done(done, count)
    (changes.size, changes)
  })
}

fn list_done(done: Done, count: Count) -> List<Int> {
  List.filled_by(count, change => change).filter(change => is_done(done, change))
}

// `changed` has all of the step's changes.
pub fn done_holds(changed: [Name], done: Done) -> List<Name> {
  require changed.size <= max_changes
  claim every name: Name {
    result.has(name) == any change, hold in changed { hold == name and is_done(done, change) }
  }

  list_done(done, changed.size).map(change => changed[change])
}

// The load with the `done` holds as they'll be after the step, and the rest as they were before.
pub fn part_way(before: Step, after: Step, done: [Name]) -> Step {
  claim every hold: Name {
    result.tonnes_in(hold)
      == if done.has(hold) { after.tonnes_in(hold) } else { before.tonnes_in(hold) }
  }

  waiting = before.cargo.filter(block => not done.has(block.name))
  Step { name: after.name, cargo: waiting + after.cargo.filter(block => done.has(block.name)) }
}

// The bits miss no stage. Any choice of some changes, but not none or all, is between 0 and
// `all_done`.
pub proof fn every_choice_is_a_stage(chosen: [Name], changed: List<Name>) {
  require changed.size <= max_changes and chosen.all(hold => changed.has(hold))
  require chosen.size > 0 and changed.any(hold => not chosen.has(hold))

  spec done = bits_of(chosen, changed, changed.size)
  claim 0 < done < all_done(changed.size)
  claim every name: Name { done_holds(changed, done).has(name) == chosen.has(name) }

  bits_decide(done, changed.size)
  prove changed.has(chosen[0])
}

// The bits for those of the first `count` changes that are chosen.
spec fn bits_of(chosen: [Name], changed: [Name], count: Int) -> Done {
  require 0 <= count <= changed.size <= max_changes
  claim every change in 0..max_changes {
    is_done(result, change) == (change < count and chosen.has(changed[change]))
  }

  if count == 0 { return 0 }
  earlier = bits_of(chosen, changed, count - 1)
  if chosen.has(changed[count - 1]) { with_done(earlier, count - 1) } else { earlier }
}
