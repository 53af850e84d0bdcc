// The printed report: a line for each step and stage that's shown, then the worst point of those,
// any earlier steps that are at fault, and the verdict on the whole plan.
import printf
import unicode { Align }
import ./condition { Condition }
import ./excerpt { Excerpt }
import ./plan { Plan }
import ./ship { Ship, total_mass }
import ./wording { exact, percent, position }

table Column | heading: Str | align: Align {
  number     | "Step"       | :right
  step_name  | ""           | :left
  cargo      | "Aboard t"   | :right
  aft        | "Aft m"      | :right
  fore       | "Fore m"     | :right
  shear      | "Shear"      | :right
  shear_at   | "at m"       | :right
  bending    | "Bending"    | :right
  bending_at | "at m"       | :right
  direction  | ""           | :left
  verdict    | ""           | :left
}

pub fn report(ship: Ship, plan: Plan, excerpt: Excerpt) -> Text {
  var rows: List<List<Text>> = [Column.all.map(column => Text(column.heading))]
  for condition in excerpt.conditions() { rows.push(row(condition)) }

  title =
    printf.replace_control_chars(wording.title_names(ship, plan) + wording.title_ending(excerpt))
  steps = unicode.format_table(rows, Column.all.map(column => column.align))
  findings = findings(ship, excerpt).map(line => printf.replace_control_chars(line))
  "{title}\n\n{steps}\n{findings.join("\n")}\n"
}

fn row(condition: Condition) -> List<Text> {
  step = condition.step
  aboard = exact(total_mass(step.cargo))
  start: List<Text> = match condition.progress {
    :part_way(_) => ["", "(part-way)", aboard]
    :finished(_) => ["{condition.number}", step.name, aboard]
  }

  flag = wording.flag(condition.verdict())
  :solved(solution) = condition.outcome else return start + ["-", "-", "-", "-", "-", "-", "", flag]

  waterline = solution.afloat.waterline
  shear = solution.worst_shear
  bending = solution.worst_bending
  direction = if bending.load == 0 { "" } else { bending.kind.name }
  start + [
    wording.draught(waterline.aft),
    wording.draught(waterline.fore),
    percent(shear),
    position(shear),
    percent(bending),
    position(bending),
    direction,
    flag,
  ]
}

fn findings(ship: Ship, excerpt: Excerpt) -> List<Text> {
  var lines = wording.describe_stages(ship, excerpt)
  for condition in excerpt.conditions() {
    if condition.progress is :finished(_) and condition.outcome is :unsolved(reason) {
      lines.push("Step {condition.number} is unsolved: {wording.describe_unsolved(reason, ship)}.")
    }
  }

  if excerpt.closest() is some(closest) {
    lines.push("{wording.describe_closest_step(excerpt, closest.condition)}.")
    lines.push(wording.describe_worst_point(closest.strain))
  }

  lines.push(wording.describe_tolerance(ship))
  for (verdict, fault) in wording.faults {
    steps = excerpt.earlier_steps_with(verdict).map(step => "{step}")
    if not steps.is_empty() { lines.push("Earlier steps {fault}: {steps.join(", ")}.") }
  }

  lines.push(wording.describe_verdict(excerpt.whole))
  lines
}
