// Judges the ship at the end of every step of a plan.
import ./condition { Condition, StepNumber, Verdict }
import ./displacement { matches_table }
import ./flotation { Hull }
import ./girder
import ./peaks
import ./plan { Density, Plan }
import ./safety
import ./ship { Limit, Ship }
import ./solution { Solution, solve }
import ./strain
import ./strips { Cuts }
import ./units { Tonnes }

// A whole plan, judged. `limits` has a row for each cut.
pub data Study { cuts: Cuts, limits: List<Limit>, conditions: List<Condition> }

// The rules that the claims keep are numbered as in NOTES.md.
pub fn study_plan(ship: Ship, plan: Plan) -> Study {
  // The hull is cut closely, and each cut has the table's limits.
  claim strips.follows_ship(result.cuts, ship)
  claim result.limits == result.cuts.map(cut => strain.limit_at(ship.limits, cut))

  // Every step gets a condition, with its own cargo (rule 1).
  claim result.conditions.size == plan.steps.size
  claim every i, condition in result.conditions {
    is_end_of_step(condition, plan, i) and carries_its_cargo(condition, ship, result.cuts)
  }

  // A step's figures depend on its own weight, and not on the other steps (rule 8).
  claim every condition in result.conditions {
    condition.outcome == solve(
      Hull(ship, result.cuts, plan.water_density),
      result.cuts,
      result.limits,
      condition.weight,
    )
  }

  // A solved step's figures are right (rules 2, 3, 4 and 5, in that order).
  claim every condition in result.conditions {
    if condition.outcome is :solved(solution) {
      obeys_statics(solution, condition.weight, result.cuts)
        and girder.returns_to_zero(solution.curves, result.cuts)
        and floats_on_the_table(solution, ship, result.cuts, plan.water_density)
        and has_its_worst_points(solution, result.cuts, result.limits)
    }
  }

  // A plan is safe just when every step is solved and within the limits (rule 6).
  claim result.is_safe() == every condition in result.conditions {
    condition.outcome is :solved(solution) and has_no_excess(solution, result.cuts, result.limits)
  }

  // The harm that must never happen: a plan is called safe, and a step overloads the hull.
  claim if result.is_safe() {
    every condition in result.conditions {
      condition.outcome is :solved(solution)
        and safety.bears(ship.limits, result.cuts, condition.weight, solution.afloat.buoyancy)
    }
  }

  cuts = strips.cut_hull(ship)
  limits = cuts.map(cut => strain.limit_at(ship.limits, cut))
  prove strain.are_read_off(limits, ship.limits, cuts)
  hull = Hull(ship, cuts, plan.water_density)

  var conditions = List<Condition>()
  for index, step in plan.steps {
    weight = strips.spread(copy ship.lightship + step.cargo, cuts)
    outcome = solve(hull, cuts, limits, weight)
    if outcome is :solved(solution) {
      if not matches_table(solution.afloat, ship, cuts, plan.water_density) {
        panic("the buoyancy that was found isn't what the table gives at its draughts")
      }

      proof peaks.worst_points_decide(
        ship.limits, cuts, limits, weight, solution.afloat.buoyancy, solution.curves,
        solution.worst_shear, solution.worst_bending,
      )
    }

    conditions.push(Condition {
      number: index + 1,
      progress: :finished(none),
      step,
      weight,
      outcome,
    })
  }

  Study { cuts, limits, conditions }
}

pub fn Study.is_safe(self) -> Bool {
  @conditions.all(condition => condition.verdict() == :within_limits)
}

// The steps that the plan's verdict counts. Each is there once, however many of its conditions have
// this verdict.
pub fn Study.steps_with(self, verdict: Verdict) -> List<StepNumber> {
  claim every i in 1..result.size { result[i - 1] < result[i] }
  claim every step: StepNumber {
    result.has(step)
      == @conditions.any(condition => condition.number == step and condition.verdict() == verdict)
  }

  var steps = List<StepNumber>()
  for condition in @conditions {
    if condition.verdict() == verdict { steps.push(condition.number) }
  }

  steps.sort()
  steps.dedup()
  steps
}

// The rest says what each rule asks of a step, for the claims of `study_plan`.

spec fn is_end_of_step(condition: Condition, plan: Plan, index: Int) -> Bool {
  plan.steps.get(index) == condition.step
    and condition.number == index + 1
    and condition.progress == :finished(none)
}

// The weight on the strips adds up to the empty ship and the cargo, and each lies in its own place.
spec fn carries_its_cargo(condition: Condition, ship: Ship, cuts: Cuts) -> Bool {
  cargo = condition.step.cargo
  condition.weight.sum()
      == ship.lightship.sum(block => block.tonnes) + cargo.sum(block => block.tonnes)
    and strips.lies_evenly(condition.weight, ship.lightship + cargo, cuts)
}

// At every cut, shear and bending are the force and the moment of all that's aft.
spec fn obeys_statics(solution: Solution, weight: [Tonnes], cuts: Cuts) -> Bool {
  girder.describes(solution.curves, cuts, weight, solution.afloat.buoyancy, cuts.size)
}

// Neither end is deeper than the table goes, and the buoyancy is what the table gives.
spec fn floats_on_the_table(solution: Solution, ship: Ship, cuts: Cuts, density: Density) -> Bool {
  waterline = solution.afloat.waterline
  max(waterline.aft, waterline.fore) <= ship.draughts[ship.draughts.size - 1]
    and matches_table(solution.afloat, ship, cuts, density)
}

// The worst points come from the step's own curves, and nothing is worse between the cuts. Nor is
// a step faulted for what the sums leave over, since nothing can bend a hull at its very ends.
spec fn has_its_worst_points(solution: Solution, cuts: Cuts, limits: [Limit]) -> Bool {
  loads = solution.curves.without_residue(cuts)
  solution.worst_shear == strain.worst_shear(limits, loads.shear)
    and solution.worst_bending == peaks.worst_bending(limits, loads)
    and peaks.bounds_shear(solution.worst_shear, limits, loads)
    and peaks.bounds_bending(solution.worst_bending, limits, loads)
    and peaks.spares_the_ends(solution.worst_bending, limits)
}

// No load at a cut is over its limit, and nor is the worst bending, which may be between two cuts.
spec fn has_no_excess(solution: Solution, cuts: Cuts, limits: [Limit]) -> Bool {
  loads = solution.curves.without_residue(cuts)
  loads.shear.size == limits.size
    and loads.bending.size == limits.size
    and not solution.worst_bending.is_over_limit()
    and every i, limit in limits {
      -limit.shear <= loads.shear[i] <= limit.shear
        and -limit.sagging <= loads.bending[i] <= limit.hogging
    }
}
