// Judges the ship part-way through each step, as well as at its end.
import parallel
import ./changes { Done }
import ./orders { Solved }
import ./plan { Plan, Step }
import ./ship { Name, Ship }
import ./study { BestOrder, Condition, Study }

// Above each step's end, the study has its worst solved stage and its first unsolved one. The other
// stages are judged but not kept. Fails if a step has too many changes.
pub fn study_stages(ship: Ship, plan: Plan) -> Study {
  changes.check_counts(ship.holds, plan)
  ends = study.study_plan(ship, plan)

  var conditions = List<Condition>()
  for index in 0..plan.steps.size { conditions.append(step_rows(ship, plan, ends, index)) }
  Study { ..ends, conditions }
}

fn step_rows(ship: Ship, plan: Plan, ends: Study, index: Size) -> List<Condition> {
  end = ends.conditions[index]
  changed = changes.changed_holds(ship.holds, plan.step_before(index), plan.steps[index])
  if changed.size < 2 { return [end] }

  stages = changes.stages(changed.size)
  conditions =
    parallel.map(stages, done => judge_stage(ship, plan, index, changes.done_holds(changed, done)))
  order = best_order(changed, stages, conditions)
  shown(Study { ..ends, conditions }) + [Condition { ..end, progress: :finished(order) }]
}

fn judge_stage(ship: Ship, plan: Plan, index: Size, done: [Name]) -> Condition {
  load = changes.part_way(plan.step_before(index), plan.steps[index], done)
  Condition { ..judge_alone(ship, plan, load), number: index + 1, progress: :part_way(copy done) }
}

// A stage is studied as a plan of one step, so that it can't be judged differently from a step.
fn judge_alone(ship: Ship, plan: Plan, load: Step) -> Condition {
  alone = Plan { name: plan.name, water_density: plan.water_density, steps: [load] }
  study.study_plan(ship, alone).conditions[0]
}

// `stages` has all of one step's stages, in their order.
fn shown(stages: Study) -> List<Condition> {
  var rows = List<Condition>()
  if stages.closest() is some(worst) { rows.push(stages.conditions[worst.index]) }
  if stages.conditions.first_where(stage => stage.verdict() == :unsolved) is some(unsolved) {
    rows.push(unsolved)
  }

  rows
}

// `conditions` has one for each of the `stages`.
fn best_order(changed: [Name], stages: [Done], conditions: [Condition]) -> BestOrder {
  var solved = Solved()
  for i, condition in conditions {
    if condition.outcome is :solved(solution) { solved[stages[i]] = solution.worst() }
  }

  order = orders.best_order(changed.size, solved) else return :none_stays_solved
  :found(holds: order.changes.map(change => changed[change]), peak: order.peak)
}
