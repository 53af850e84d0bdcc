// Judges the ship part-way through each step, as well as at its end.
import parallel
import ./changes { Done, all_done, done_holds }
import ./condition { BestOrder, Condition, find_closest }
import ./orders { Solved }
import ./plan { Plan, Step }
import ./ship { Name, Ship }
import ./strain { is_no_worse }
import ./study { Study }

// Above each step's end, the study has its worst solved stage and its first unsolved one. The other
// stages are judged but not kept. Fails if a step has too many changes.
pub fn study_stages(ship: Ship, plan: Plan) -> Study {
  // The harm that must never happen: a plan is called safe, and a step's end or any stage isn't.
  claim if succeeds and result.is_safe() {
    study.study_plan(ship, plan).is_safe() and every index in 0..plan.steps.size {
      changed = changes_of(ship, plan, index)
      changed.size <= 10 and every done in 1..all_done(changed.size) {
        passes(judge_stage(ship, plan, index, done_holds(changed, done)))
      }
    }
  }

  // Each condition has the figures of its step's end, or those that its load gets as a step of its
  // own.
  claim if succeeds {
    every condition in result.conditions {
      1 <= condition.number <= plan.steps.size and match condition.progress {
        :part_way(done) => condition == judge_stage(ship, plan, condition.number - 1, done)
        :finished(_) => condition.step == plan.steps[condition.number - 1]
          and condition.outcome
            == study.study_plan(ship, plan).conditions[condition.number - 1].outcome
      }
    }
  }

  changes.check_counts(ship.holds, plan)
  ends = study.study_plan(ship, plan)

  by_step = List.filled_by(plan.steps.size, index => step_conditions(ship, plan, ends, index))
  conditions = by_step.flat_map(of_step => of_step)

  // Joining the steps' conditions loses none.
  prove every of_step in by_step {
    every condition in of_step { conditions.has(condition) }
  }

  // Nor has any other condition got in. This makes the proof about their figures quick.
  prove every condition in conditions {
    1 <= condition.number <= plan.steps.size and by_step[condition.number - 1].has(condition)
  }

  prove if conditions.all(condition => passes(condition)) {
    every index in 0..plan.steps.size {
      by_step[index].all(condition => passes(condition)) and passes(ends.conditions[index])
    }
  }

  Study { ..ends, conditions }
}

// The stages of one step that are worth showing, and then its end.
fn step_conditions(ship: Ship, plan: Plan, ends: Study, index: Size) -> List<Condition> {
  require index < plan.steps.size and index < ends.conditions.size
  require ends.conditions[index].progress is :finished(_)
  claim changes_of(ship, plan, index).size <= changes.max_changes
  claim if result.all(condition => passes(condition)) {
    holds = changes_of(ship, plan, index)
    passes(ends.conditions[index]) and every done in 1..all_done(holds.size) {
      passes(judge_stage(ship, plan, index, done_holds(holds, done)))
    }
  }

  claim every condition in result {
    match condition.progress {
      :part_way(done) =>
        condition.number == index + 1 and condition == judge_stage(ship, plan, index, done)
      :finished(_) => condition
        == Condition { ..ends.conditions[index], progress: condition.progress }
    }
  }

  end = ends.conditions[index]
  changed = changes_of(ship, plan, index)
  if changed.size < 2 { return [end] }

  stages = changes.stages(changed.size)
  judged = parallel.map(stages, done => judge_stage(ship, plan, index, done_holds(changed, done)))
  prove every done in 1..all_done(changed.size) {
    if judge_stage(ship, plan, index, done_holds(changed, done)) returns stage { judged.has(stage) }
  } by {
    // Every such number is one of the stages that were judged.
    prove stages.has(done)
  }

  order = best_order(changed, solved_stages(stages, judged))
  var kept = worth_showing(judged)
  kept.push(Condition { ..end, progress: :finished(order) })
  prove if kept.all(condition => passes(condition)) {
    every done in 1..all_done(changed.size) {
      if judge_stage(ship, plan, index, done_holds(changed, done)) returns stage { passes(stage) }
    }
  }

  kept
}

fn changes_of(ship: Ship, plan: Plan, index: Size) -> List<Name> {
  changes.changed_holds(ship.holds, plan.step_before(index), plan.steps[index])
}

// A stage is studied as a plan of one step, so that it can't be judged differently from a step.
fn judge_stage(ship: Ship, plan: Plan, index: Size, done: [Name]) -> Condition {
  claim result.number == index + 1 and result.progress is :part_way(holds) and holds == done
  claim result.step == changes.part_way(plan.step_before(index), plan.steps[index], done)
  claim result.outcome == study.study_plan(ship, alone(plan, result.step)).conditions[0].outcome

  load = changes.part_way(plan.step_before(index), plan.steps[index], done)
  judged = study.study_plan(ship, alone(plan, load)).conditions[0]
  Condition { ..judged, number: index + 1, progress: :part_way(copy done) }
}

fn alone(plan: Plan, step: Step) -> Plan {
  claim result.steps == [step] and identical(result.water_density, plan.water_density)

  Plan { name: plan.name, water_density: plan.water_density, steps: [step] }
}

// Picks the worst solved stage and the first unsolved one. `stages` has all of one step's, in
// order.
fn worth_showing(stages: [Condition]) -> List<Condition> {
  claim every condition in result { stages.has(condition) }
  claim if result.all(condition => passes(condition)) { stages.all(stage => passes(stage)) }

  // If any stage is over a limit, or unsolved, then so is one that's shown.
  claim every stage in stages {
    stage.verdict() == :within_limits
      or result.any(condition => condition.verdict() == stage.verdict())
  }

  // No solved stage has a larger share than the first that's shown.
  claim every stage in stages {
    if stage.outcome is :solved(solution) {
      result.first()?.outcome is some(:solved(first))
        and is_no_worse(solution.worst(), first.worst())
    }
  }

  var kept = List<Condition>()
  if find_closest(stages.map(stage => stage)) is some(worst) {
    // If any stage is over a limit, then so is the worst.
    prove every stage in stages {
      if stage.verdict() == :over_limit { worst.condition.verdict() == :over_limit }
    }

    kept.push(worst.condition)
  }

  if stages.first_where(stage => stage.verdict() == :unsolved) is some(unsolved) {
    kept.push(unsolved)
  }

  kept
}

// `conditions` has one for each of the `stages`.
fn solved_stages(stages: [Done], conditions: [Condition]) -> Solved {
  require stages.size == conditions.size
  claim every i, condition in conditions {
    if condition.outcome is :solved(_) { result.has(stages[i]) }
  }

  claim every done, worst in result {
    any i, condition in conditions {
      stages[i] == done and condition.outcome is :solved(solution) and worst == solution.worst()
    }
  }

  var solved = Solved()
  for i, condition in conditions {
    if condition.outcome is :solved(solution) { solved[stages[i]] = solution.worst() }
  }

  solved
}

fn best_order(changed: [Name], solved: Solved) -> BestOrder {
  order = orders.best_order(changed.size, solved) else return :none_stays_solved
  :found(holds: order.changes.map(change => changed[change]), peak: order.peak)
}

// It's solved, and neither of its worst points is over its limit.
spec fn passes(condition: Condition) -> Bool {
  condition.outcome is :solved(solution)
    and solution.worst_shear.load <= solution.worst_shear.limit
    and solution.worst_bending.load <= solution.worst_bending.limit
}
