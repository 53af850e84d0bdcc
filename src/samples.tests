// Inputs that several modules' tests share.
import ./ship { Ship }

// A box 100 m long, 20 m wide and 10 m deep, whose answers can be worked out by hand.
pub const barge_json: Str = embed "../examples/barge.json"

pub fn barge() -> Ship { ship.parse_ship(barge_json) }

pub const barge_plan_json: Str = embed "../examples/barge-plan.json"

// A plan in fresh water, with a step for each manifest, such as `"Aft": 500, "Fore": 100`.
pub fn plan_json(manifests: [Str]) -> Text {
  steps = manifests.map(manifest => `{"name": "Load", "manifest": {` + manifest + "}}")
  `{"name": "Trial", "water_density": 1, "steps": [` + steps.join(", ") + "]}"
}

// A made-up bulk carrier of 180 m, with a shaped hull and ballast tanks under its holds.
pub const bulker_json: Str = embed "../examples/bulker.json"
pub const bulker_plan_json: Str = embed "../examples/bulker-plan.json"
