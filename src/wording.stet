// The figures and sentences that the printed report and the chart share.
import ./condition { BestOrder, Condition, Verdict }
import ./excerpt { Excerpt }
import ./girder
import ./plan { Plan }
import ./ship { Name, Ship }
import ./solution { Unsolved }
import ./strain { Strain }
import ./study { Study }
import ./units { Metres }

// Rounds a result to the places that mean something at its size.
pub fn figure(value: F64) -> Text {
  places = if value.abs() >= 1000 { 0 } else if value.abs() >= 10 { 1 } else { 3 }
  fixed(value, places).without_trailing_zeros().with_commas()
}

// Unlike `figure`, this drops no digits, so that it can be checked against a manifest.
pub fn exact<D: Decimal>(amount: D) -> Text { amount.text().without_trailing_zeros().with_commas() }

pub fn percent(strain: Strain) -> Text {
  per_mille = strain.per_mille()
  "{per_mille / 10}.{per_mille % 10}%"
}

pub fn position(strain: Strain) -> Text { fixed(F64(strain.x), 1) }
pub fn draught(depth: Metres) -> Text { fixed(F64(depth), 2) }

// Rounding first keeps a tiny negative number from printing as -0.0.
fn fixed(value: F64, places: Int) -> Text { value.round_to(places).to_fixed(places) }

// A title is these names and then its ending. They're apart because the chart may cut the names.
pub fn title_names(ship: Ship, plan: Plan) -> Text { "{ship.name}: {plan.name}" }

pub fn title_ending(excerpt: Excerpt) -> Text {
  if excerpt.first_step == 1 { "" } else { ", from step {excerpt.first_step}" }
}

// What marks a condition in the report's table, and on its bars and its card.
pub table flag(verdict: Verdict) -> Str {
  :within_limits => ""
  :over_limit    => "OVER LIMIT"
  :unsolved      => "UNSOLVED"
}

// The verdicts that fail a plan, in the order that they're listed, and what a step then is.
pub const faults: List<(Verdict, Text)> = [(:over_limit, "over a limit"), (:unsolved, "unsolved")]

pub fn describe_worst_point(strain: Strain) -> Text {
  kind = strain.kind
  load = "{figure(F64(strain.load) / F64(kind.scale))} {kind.unit}"
  limit = "{figure(F64(strain.limit) / F64(kind.scale))} {kind.unit}"
  "Worst point: {kind.name} of {load} at {position(strain)} m"
    + " is {percent(strain)} of the limit there, {limit}."
}

pub fn describe_unsolved(reason: Unsolved, ship: Ship) -> Text {
  deepest = "the table's last draught, {exact(ship.deepest_draught())} m"
  match reason {
    :cannot_float(:too_heavy(capacity)) =>
      "ship and load outweigh the {exact(capacity)} t displaced at {deepest}"
    :cannot_float(:off_the_table(end)) => "the {end.name} would sink below {deepest}"
    :unbalanced(residue) =>
      "no tilt was found to balance it, leaving {describe_residue(residue)} at the bow"
  }
}

fn describe_residue(residue: girder.Residue) -> Text {
  "{figure(F64(residue.shear))} t and {figure(F64(residue.bending))} t·m"
}

pub fn describe_tolerance(ship: Ship) -> Text {
  allowed = girder.tolerance(ship.length())
  "In each solved step, shear and bending return to zero at both ends"
    + " within {exact(allowed.shear)} t and {exact(allowed.bending)} t·m."
}

// This speaks of the whole plan, wherever the report starts, so that no fault is passed as safe.
pub fn describe_verdict(study: Study) -> Text {
  claim (result == "Every step is within the limits.") == study.is_safe()

  if study.is_safe() { return "Every step is within the limits." }

  var counts = List<Text>()
  for (verdict, fault) in faults {
    count = study.steps_with(verdict).size
    if count > 0 {
      counts.push("{count.with_noun("step is", "steps are")} {fault}")
    }
  }

  "The plan fails: {counts.join(", and ")}."
}

// An unsolved step may well be worse than any that was solved, so this says when there are some.
pub fn describe_closest_step(excerpt: Excerpt, closest: Condition) -> Text {
  has_unsolved = excerpt.conditions().any(condition => condition.verdict() == :unsolved)
  worst = if has_unsolved { "Worst solved step" } else { "Worst step" }
  stage = if closest.progress is :part_way(done) { ", {part_way_with(done)}" } else { "" }
  "{worst}: {closest.number}, {closest.step.name}{stage}"
}

// A sentence for each of the excerpt's stages, and for each of its best orders.
pub fn describe_stages(ship: Ship, excerpt: Excerpt) -> List<Text> {
  excerpt.conditions().filter_map(condition => match condition.progress {
    :part_way(done) => some(describe_stage(condition, done, ship))
    :finished(order) => order.map(best => describe_order(condition.number, best))
  })
}

fn describe_stage(stage: Condition, done: [Name], ship: Ship) -> Text {
  match stage.outcome {
    :solved(_) => "Step {stage.number} is worst {part_way_with(done)}."
    :unsolved(reason) =>
      "Step {stage.number} is unsolved {part_way_with(done)}: {describe_unsolved(reason, ship)}."
  }
}

fn part_way_with(done: [Name]) -> Text { "part-way with {done.join(", ")} done" }

fn describe_order(number: Int, order: BestOrder) -> Text {
  match order {
    :found(holds, peak) =>
      "Step {number}'s best order peaks part-way at {percent(peak)}: {holds.join(", ")}."
    :none_stays_solved => "Step {number} has no order that stays solved."
  }
}
