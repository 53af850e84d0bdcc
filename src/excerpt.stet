// Selects the part of a judged plan that the report and the chart are about.
import ./condition { Closest, Condition, StepNumber, Verdict, find_closest }
import ./study { Study }

// The steps from `first_step` on. The verdict isn't an excerpt's to give, so ask `whole` for that.
pub data Excerpt { whole: read Study, first_step: StepNumber }

pub fn Excerpt.includes(self, condition: Condition) -> Bool { condition.number >= @first_step }

pub fn Excerpt.conditions(self) -> List<read Condition> {
  claim result == @whole.conditions.filter(condition => condition.number >= @first_step)

  var included = List<read Condition>()
  for condition in @whole.conditions {
    if @includes(condition) { included.push(condition) }
  }

  included
}

// The worst point that the report names, and that the chart marks.
pub fn Excerpt.closest(self) -> Closest? {
  claim result == find_closest(@conditions())

  find_closest(@conditions())
}

// The steps that the plan's verdict counts, but that come before the excerpt.
pub fn Excerpt.earlier_steps_with(self, verdict: Verdict) -> List<StepNumber> {
  claim every i in 1..result.size { result[i - 1] < result[i] }
  claim every step in result { step < @first_step }

  // The harm that must never happen: the verdict counts a step that the report doesn't point to,
  // or the report blames one that it doesn't count.
  claim every step: StepNumber {
    @whole.steps_with(verdict).has(step)
      == (result.has(step)
        or @conditions().any(shown => shown.number == step and shown.verdict() == verdict))
  }

  @whole.steps_with(verdict).filter(step => step < @first_step)
}
