// Judges the ship at the end of every step of a plan.
import ./condition { Condition, StepNumber, Verdict }
import ./displacement { matches_table }
import ./flotation { Hull }
import ./girder { Curves }
import ./peaks
import ./plan { Plan }
import ./safety
import ./ship { Limit, Ship }
import ./solution { solve }
import ./strain
import ./strips { Cuts }

// A whole plan, judged. `limits` has a row for each cut.
pub data Study { cuts: Cuts, limits: List<Limit>, conditions: List<Condition> }

pub fn study_plan(ship: Ship, plan: Plan) -> Study {
  claim strips.follows_ship(result.cuts, ship)
  claim result.conditions.size == plan.steps.size
  claim every i, condition in result.conditions {
    condition.weight.sum()
      == ship.lightship.sum(block => block.tonnes) + plan.steps[i].cargo.sum(block => block.tonnes)
  }

  claim every condition in result.conditions {
    if condition.outcome is :solved(solution) {
      girder.describes(
        solution.curves, result.cuts, condition.weight, solution.afloat.buoyancy, result.cuts.size,
      ) and girder.returns_to_zero(solution.curves, result.cuts)
    }
  }

  // Each step's own cargo is what's spread, and the ship floats on sections that the table gives.
  claim every i, condition in result.conditions {
    condition.step == plan.steps[i]
      and condition.number == i + 1
      and condition.progress == :finished(none)
      and strips.lies_evenly(condition.weight, ship.lightship + plan.steps[i].cargo, result.cuts)
  }

  claim every condition in result.conditions {
    if condition.outcome is :solved(solution) {
      max(solution.afloat.waterline.aft, solution.afloat.waterline.fore)
          <= ship.draughts[ship.draughts.size - 1]
        and matches_table(solution.afloat, ship, result.cuts, plan.water_density)
    }
  }

  // A step's figures depend on its own weight, and not on the other steps.
  claim every condition in result.conditions {
    condition.outcome == solve(
      Hull(ship, result.cuts, plan.water_density),
      result.cuts,
      result.limits,
      condition.weight,
    )
  }

  // A step's worst points come from its own curves, and from the limits at the same cuts.
  claim result.limits == result.cuts.map(cut => strain.limit_at(ship.limits, cut))
  claim every condition in result.conditions {
    if condition.outcome is :solved(solution) {
      loads = solution.curves.without_residue(result.cuts)
      solution.worst_shear == strain.worst_shear(result.limits, loads.shear)
        and solution.worst_bending == peaks.worst_bending(result.limits, loads)
    }
  }

  // They're the worst between the cuts too.
  claim every condition in result.conditions {
    if condition.outcome is :solved(solution) {
      loads = solution.curves.without_residue(result.cuts)
      peaks.bounds_shear(solution.worst_shear, result.limits, loads)
        and peaks.bounds_bending(solution.worst_bending, result.limits, loads)
    }
  }

  // A plan is safe just when every step is solved and nothing is over a limit, at a cut or between.
  claim result.is_safe() == every condition in result.conditions {
    condition.outcome is :solved(solution)
      and is_within_at_cuts(solution.curves.without_residue(result.cuts), result.limits)
      and not solution.worst_bending.is_over_limit()
  }

  // The harm that must never happen: a plan is called safe, and a step overloads the hull.
  claim if result.is_safe() {
    every condition in result.conditions {
      condition.outcome is :solved(solution)
        and safety.bears(ship.limits, result.cuts, condition.weight, solution.afloat.buoyancy)
    }
  }

  // Nor is a plan faulted for what the sums leave over: nothing can bend a hull at its very ends.
  claim every condition in result.conditions {
    if condition.outcome is :solved(solution) {
      peaks.spares_the_ends(solution.worst_bending, result.limits)
    }
  }

  cuts = strips.cut_hull(ship)
  limits = cuts.map(cut => strain.limit_at(ship.limits, cut))
  prove strain.are_read_off(limits, ship.limits, cuts)
  hull = Hull(ship, cuts, plan.water_density)

  var conditions = List<Condition>()
  for index, step in plan.steps {
    weight = strips.spread(copy ship.lightship + step.cargo, cuts)
    outcome = solve(hull, cuts, limits, weight)
    if outcome is :solved(solution) {
      if not matches_table(solution.afloat, ship, cuts, plan.water_density) {
        panic("the buoyancy that was found isn't what the table gives at its draughts")
      }

      proof peaks.worst_points_decide(
        ship.limits, cuts, limits, weight, solution.afloat.buoyancy, solution.curves,
        solution.worst_shear, solution.worst_bending,
      )
    }

    conditions.push(Condition {
      number: index + 1,
      progress: :finished(none),
      step,
      weight,
      outcome,
    })
  }

  Study { cuts, limits, conditions }
}

spec fn is_within_at_cuts(curves: Curves, limits: [Limit]) -> Bool {
  curves.shear.size == limits.size
    and curves.bending.size == limits.size
    and every i, limit in limits {
      -limit.shear <= curves.shear[i] <= limit.shear
        and -limit.sagging <= curves.bending[i] <= limit.hogging
    }
}

pub fn Study.is_safe(self) -> Bool {
  @conditions.all(condition => condition.verdict() == :within_limits)
}

// The steps that the plan's verdict counts. Each is there once, however many of its conditions have
// this verdict.
pub fn Study.steps_with(self, verdict: Verdict) -> List<StepNumber> {
  claim every i in 1..result.size { result[i - 1] < result[i] }
  claim every step: StepNumber {
    result.has(step)
      == @conditions.any(condition => condition.number == step and condition.verdict() == verdict)
  }

  var steps = List<StepNumber>()
  for condition in @conditions {
    if condition.verdict() == verdict { steps.push(condition.number) }
  }

  steps.sort()
  steps.dedup()
  steps
}
