import ./plans { plan_json, read_and_study }
import ./samples { barge }

// Between them, these have ends and stages that are within, over a limit, unsolved, or both.
table Load | manifest: Str {
  empty    | ""
  sagging  | `"Middle": 7000`
  sunk     | `"Middle": 19000`
  balanced | `"Aft": 1500, "Middle": 7000, "Fore": 2000`
  full     | `"Aft": 5000, "Middle": 7000, "Fore": 5000`
}

// The steps that have a row with this flag. A part-way row belongs to the numbered one below it.
fn flagged_steps(printed: Str, flag: Str) -> List<Int> {
  var steps = List<Int>(), is_flagged = false
  for line in printed.split_text("\n\n").list()[1].lines() {
    is_flagged = is_flagged or line.ends_with(flag)
    number = line.words().first()?.to_int() else continue
    if is_flagged { steps.push(number) }
    is_flagged = false
  }

  steps
}

type Loads = List<Load> where 1 <= it.size <= 5

test "every step that the verdict counts is flagged or listed as earlier, and no other is" (
  loads: Loads,
  with_stages: Bool,
) {
  source = plan_json(loads.map(load => load.manifest))
  (loading, judged) = read_and_study(barge(), source, with_stages)
  whole = report(barge(), loading, Excerpt { whole: judged, first_step: 1 })

  for first_step in 1..=loads.size {
    printed = report(barge(), loading, Excerpt { whole: judged, first_step })
    var ending = List<Text>(), counts = List<Text>()
    for (flag, fault) in [("OVER LIMIT", "over a limit"), ("UNSOLVED", "unsolved")] {
      steps = flagged_steps(whole, flag)
      earlier = steps.filter(step => step < first_step).map(step => "{step}")
      expect flagged_steps(printed, flag) == steps[earlier.size..]
      if not earlier.is_empty() { ending.push("Earlier steps {fault}: {earlier.join(", ")}.") }
      if not steps.is_empty() {
        counts.push("{steps.size.with_noun("step is", "steps are")} {fault}")
      }
    }

    ending.push(
      if counts.is_empty() {
        "Every step is within the limits."
      } else {
        "The plan fails: {counts.join(", and ")}."
      }
    )
    expect printed.ends_with(" and 1 t·m.\n{ending.join("\n")}\n")
  }
}
