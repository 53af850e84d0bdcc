import ./input/plan_file { parse_plan }
import ./plans { bays_plan_json, plan_json }
import ./samples { barge, barge_with_bays }

fn steps_of(manifests: [Str]) -> List<Step> {
  parse_plan(plan_json(manifests), barge().holds).steps
}

test "the changes are in the ship's order, and a hold that's left out has 0" {
  steps = steps_of([`"Fore": 5, "Middle": 0`, `"Fore": 5.001, "Aft": 1`, `"Fore": 5.001`])
  expect changed_holds(barge().holds, steps[0], steps[1]) == ["Aft", "Fore"]
  expect changed_holds(barge().holds, steps[1], steps[2]) == ["Aft"]
  expect changed_holds(barge().holds, steps[2], steps[2]).is_empty()
}

test "a step needs two changes to have stages" {
  expect stages(0).is_empty() and stages(1).is_empty()
  expect stages(2).size == 2 and stages(10).size == 1022
}

test "stages come in order of fewest done, and then hold by hold" {
  changed: List<Name> = ["d", "c", "b", "a"]
  expect stages(4).map(done => done_holds(changed, done).join("")).join(" ")
    == "d c b a dc db da cb ca ba dcb dca dba cba"
}

test "a stage has the done holds as they'll be, and the rest as they were" {
  steps = steps_of([`"Aft": 1, "Middle": 2`, `"Middle": 20, "Fore": 30`])
  cases: List<(List<Name>, List<Int>)> = [
    (["Aft"], [0, 2, 0]),
    (["Middle"], [1, 20, 0]),
    (["Aft", "Fore"], [0, 2, 30]),
  ]
  for (done, expected) in cases {
    load = part_way(steps[0], steps[1], done)
    expect barge().holds.map(hold => load.tonnes_in(hold.name).units / 1000) == expected
  }
}

fn refusal(counts: [Int]) -> Text {
  holds = barge_with_bays().holds
  loading = parse_plan(bays_plan_json(counts), holds)
  check_counts(holds, loading) catch e { return e.message }
  "accepted"
}

test "a step may change ten holds and no more, and step 1 changes none" {
  expect refusal([0, 10]) == "accepted"
  expect refusal([11, 1, 11]) == "accepted"
  expect refusal([11, 11, 0, 11]) == "step 3 changes 11 holds, so split it"
}
