// A loading condition, the verdict on it, and which of several comes closest to the ship's limits.
import ./plan { Step }
import ./ship { Name }
import ./solution { Outcome }
import ./strain { Strain, is_no_worse }
import ./units { Tonnes }

pub type StepNumber = Int where it >= 1

// The ship after the step with this `number`, or part-way through it. `step` has what's aboard
// then, and `weight` is the lightship and that cargo together, on each strip.
pub data Condition {
  number: StepNumber,
  progress: Progress,
  step: Step,
  weight: List<Tonnes>,
  outcome: Outcome,
}

// A step has a best order only if it has stages, and they were judged.
pub type Progress = part_way(done: List<Name>) | finished(BestOrder?)
pub type BestOrder = found(holds: List<Name>, peak: Strain) | none_stays_solved

pub type Verdict = within_limits | over_limit | unsolved

pub fn Condition.verdict(self) -> Verdict {
  claim result == match @outcome {
    :unsolved(_) => Verdict.unsolved
    :solved(solution) => if solution.worst_shear.is_over_limit()
        or solution.worst_bending.is_over_limit() {
      :over_limit
    } else {
      :within_limits
    }
  }

  :solved(solution) = @outcome else return :unsolved
  if solution.worst().is_over_limit() { :over_limit } else { :within_limits }
}

// The worst point of several conditions, and the one that it's in.
pub data Closest { condition: read Condition, strain: Strain }

// Returns none if none of the conditions is solved.
pub fn find_closest(conditions: [read Condition]) -> Closest? {
  claim (result is none) == conditions.all(condition => condition.outcome is :unsolved(_))
  claim if result is some(closest) {
    closest.condition.outcome is :solved(solution) and closest.strain == solution.worst()
  }

  claim if result is some(closest) {
    every condition in conditions {
      if condition.outcome is :solved(solution) { is_no_worse(solution.worst(), closest.strain) }
    }
  }

  // It's one of the conditions, and of equal shares, the earliest.
  claim if result is some(closest) {
    any index, condition in conditions {
      condition == closest.condition and every earlier in conditions[..index] {
        if earlier.outcome is :solved(solution) {
          not is_no_worse(closest.strain, solution.worst())
        }
      }
    }
  }

  var closest: Closest? = none
  for condition in conditions {
    :solved(solution) = condition.outcome else continue
    strain = solution.worst()
    if closest is some(best) and not strain.exceeds(best.strain) { continue }
    closest = Closest { condition, strain }
  }

  closest
}
