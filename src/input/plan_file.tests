import ../plans { plan_json }
import ../samples { barge, barge_plan_json }

// Returns why the barge's plan is refused after an edit.
fn refusal(before: Str, after: Str) -> Text {
  _ = parse_plan(barge_plan_json.replace(before, after), barge().holds) catch e { return e.message }
  "accepted"
}

test "each line of a manifest goes in its hold" {
  plan = parse_plan(barge_plan_json, barge().holds)
  expect plan.water_density == 1.025
  expect plan.steps.map(step => step.cargo.size) == [0, 1, 2, 3]
  expect plan.steps[2].cargo == [
    Block { name: "Aft", from: 0, to: 25, tonnes: 2000 },
    Block { name: "Middle", from: 25, to: 75, tonnes: 6000 },
  ]
}

test "every step is kept, even one that repeats the last or has an empty hold" {
  steps = parse_plan(plan_json([`"Aft": 0.001`, `"Aft": 0.001`, `"Fore": 0`]), barge().holds).steps
  expect steps.map(step => total_mass(step.cargo)) == [0.001, 0.001, 0]
}

test "cargo is never dropped for a hold that's unknown or named twice" {
  expect refusal(`"Fore"`, `"Bow"`) == "step 4: the ship has no hold named 'Bow'"
  expect refusal(`"Fore"`, `"Aft"`).contains("twice")
}

test "refuses numbers that are out of range" {
  expect refusal("6000", "-1").ends_with("must be from 0 to 10,000,000 t")
  expect refusal("6000", "10000000") == "step 3: the cargo must weigh at most 10,000,000 t"
  expect refusal(`"steps"`, `"water_density": 1025, "steps"`)
    == `"water_density": must be above 0 and at most 2 tonnes per cubic metre`
}

test "water may be as dense as 2 t/m³, but has to weigh something" {
  expect refusal(`"steps"`, `"water_density": 2, "steps"`) == "accepted"
  for density in ["0", "2.001"] {
    expect refusal(`"steps"`, "\"water_density\": {density}, \"steps\"")
      == `"water_density": must be above 0 and at most 2 tonnes per cubic metre`
  }
}

test "refuses a misspelled name, and a weight that it would have to round" {
  expect refusal(`"steps"`, `"water_densty": 1, "steps"`).contains("water_densty isn't allowed")
  expect refusal("6000", "6000.0001").ends_with("must have at most 3 digits after the point")
}

test "refuses a plan with no steps" {
  expect parse_plan(`{"name": "None", "steps": []}`, []) fails Invalid {
    file: :plan,
    message: `"steps": needs one or more`,
  }
}

type StepIndex = Int where 0 <= it < 12

// Returns why a plan of twelve steps is refused, when the one at `index` is written like this.
fn step_refusal(index: StepIndex, step: Str, holds: [Hold], before: Str = "") -> Text {
  var steps = List.filled(12, Text(`{"name": "Fine", "manifest": {"Aft": 1}}`))
  steps[index] = step
  source = before + `{"name": "Trial", "steps": [` + steps.join(", ") + "]}"
  _ = parse_plan(source, holds) catch e { return e.message }
  "accepted"
}

test "whatever is wrong with a step, the message begins with its number, counting from 1" {
  index: StepIndex = each(0, 1, 11)
  for step in [
    "null",
    "3",
    "[]",
    `{"name": "A"}`,
    `{"manifest": {}}`,
    `{"name": " ", "manifest": {}}`,
    `{"name": null, "manifest": {}}`,
    `{"name": "\ud800", "manifest": {}}`,
    `{"name": "A", "name": "B", "manifest": {}}`,
    `{"name": "A", "manifest": null}`,
    `{"name": "A", "manifest": []}`,
    `{"name": "A", "manifets": {}}`,
    `{"name": "A", "manifest": {}, "manifest": {}}`,
    `{"name": "A", "manifest": {}, "manifest.Aft": 1}`,
    `{"name": "A", "manifest": {"\ud800": 1}}`,
    `{"name": "A", "manifest": {"Deck": 1}}`,
    `{"name": "A", "manifest": {"Aft": 10000000, "Fore": 1}}`,
  ] {
    message = step_refusal(index, step, barge().holds)
    expect message.starts_with("step {index + 1}:") or message.starts_with("step {index + 1},")
    expect not message.contains("steps[")
      and not message.contains("*")
      and not message.contains("hold 'm")
  }
}

table BadTonnes | written: Str {
  negative      | "-1"
  too_fine      | "0.0001"
  too_heavy     | "1e999"
  nothing       | "null"
  words         | `"some"`
  nested        | `{"Aft": [1]}`
  given_twice   | "1"
}

// As some programs write JSON, with every character escaped.
fn escaped(name: Str) -> Text {
  name.char_list()
    .map(char => if Int(char) > 0xffff { "{char}" } else { "\\u{Int(char).hex(4)}" })
    .join("")
}

test "whatever is wrong with a line of a manifest, the message has its step and its whole hold" (
  index: StepIndex,
  name: Text,
  is_long: Bool,
  is_escaped: Bool,
  has_byte_order_mark: Bool,
  tonnes: BadTonnes,
) {
  hold = Hold { name: "No. {name}{if is_long { "ø".repeat(100) } else { "" }}", from: 0, to: 1 }
  key = if is_escaped { "\"{escaped(hold.name)}\"" } else { json.quote(hold.name) }
  first = if tonnes == :given_twice { "{key}: 1, " } else { "" }
  manifest = "\{{first}\"Aft\": 1, {key} :\n {tonnes.written}, \"Fore\": 1}"
  message = step_refusal(
    index,
    "\{\"name\": \"A\", \"manifest\": {manifest}}",
    barge().holds + [hold],
    before: if has_byte_order_mark { "\u{feff}" } else { "" },
  )
  expect message.starts_with("step {index + 1}, hold '{hold.name}', line 2: ")
}

test "a field outside the steps isn't taken for one" {
  expect refusal(`"steps"`, `"steps[1]": 1, "steps"`).starts_with("line 3: ")
}
