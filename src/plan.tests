import ./samples { barge, barge_plan_json, plan_json }

// Returns why the barge's plan is refused after an edit.
fn refusal(before: Str, after: Str) -> Text {
  _ = parse_plan(barge_plan_json.replace(before, after), barge().holds) catch e { return e.message }
  "accepted"
}

test "each line of a manifest goes in its hold" {
  plan = parse_plan(barge_plan_json, barge().holds)
  expect plan.water_density == 1.025
  expect plan.steps.map(step => step.cargo.size) == [0, 1, 2, 3]
  expect plan.steps[2].cargo == [
    Block { name: "Aft", from: 0, to: 25, tonnes: 2000 },
    Block { name: "Middle", from: 25, to: 75, tonnes: 6000 },
  ]
}

test "every step is kept, even one that repeats the last or has an empty hold" {
  steps = parse_plan(plan_json([`"Aft": 0.001`, `"Aft": 0.001`, `"Fore": 0`]), barge().holds).steps
  expect steps.map(step => total_mass(step.cargo)) == [0.001, 0.001, 0]
}

test "cargo is never dropped for a hold that's unknown or named twice" {
  expect refusal(`"Fore"`, `"Bow"`) == "step 4: the ship has no hold named 'Bow'"
  expect refusal(`"Fore"`, `"Aft"`).contains("twice")
}

test "refuses numbers that are out of range" {
  expect refusal("6000", "-1").ends_with("must be from 0 to 10,000,000 t")
  expect refusal("6000", "10000000") == "step 3: the cargo must weigh at most 10,000,000 t"
  expect refusal(`"steps"`, `"water_density": 1025, "steps"`)
    == `"water_density": must be above 0 and at most 2 tonnes per cubic metre`
}

test "water may be as dense as 2 t/m³, but has to weigh something" {
  expect refusal(`"steps"`, `"water_density": 2, "steps"`) == "accepted"
  for density in ["0", "2.001"] {
    expect refusal(`"steps"`, "\"water_density\": {density}, \"steps\"")
      == `"water_density": must be above 0 and at most 2 tonnes per cubic metre`
  }
}

test "refuses a misspelled name, and a weight that it would have to round" {
  expect refusal(`"steps"`, `"water_densty": 1, "steps"`).contains("water_densty isn't allowed")
  expect refusal("6000", "6000.0001").ends_with("must have at most 3 digits after the point")
}

test "refuses a plan with no steps" {
  expect parse_plan(`{"name": "None", "steps": []}`, []) fails Invalid {
    message: `"steps": needs one or more`,
  }
}
