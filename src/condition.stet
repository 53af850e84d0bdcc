// One loading condition, and the verdict on it.
import ./plan { Step }
import ./ship { Name }
import ./solution { Outcome }
import ./strain { Strain }
import ./units { Tonnes }

pub type StepNumber = Int where it >= 1

// The ship after the step with this `number`, or part-way through it. `step` has what's aboard
// then, and `weight` is the lightship and that cargo together, on each strip.
pub data Condition {
  number: StepNumber,
  progress: Progress,
  step: Step,
  weight: List<Tonnes>,
  outcome: Outcome,
}

// A step has a best order only if it has stages, and they were judged.
pub type Progress = part_way(done: List<Name>) | finished(BestOrder?)
pub type BestOrder = found(holds: List<Name>, peak: Strain) | none_stays_solved

pub type Verdict = within_limits | over_limit | unsolved

pub fn Condition.verdict(self) -> Verdict {
  claim result == match @outcome {
    :unsolved(_) => Verdict.unsolved
    :solved(solution) => if solution.worst_shear.is_over_limit()
        or solution.worst_bending.is_over_limit() {
      :over_limit
    } else {
      :within_limits
    }
  }

  :solved(solution) = @outcome else return :unsolved
  if solution.worst().is_over_limit() { :over_limit } else { :within_limits }
}
