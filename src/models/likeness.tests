// Compares a ship's study with that of its mirror image, or of its scale model.
import json
import ../input/plan_file { parse_plan }
import ../input/ship_file { parse_ship }
import ../plan { Plan, Step }
import ../plans { solution_of, study_of }
import ../samples { barge, bulker, bulker_plan_json }
import ../ship { Block, Hold, Limit, Section, Ship }
import ../study { study_plan }
import ../units { Metres }

// The same ship, with its stern where its bow was.
fn turned_round(ship: Ship) -> Ship {
  Ship {
    ..ship,
    sections: ship.sections.reversed().map(section => Section { ..section, x: -section.x }),
    lightship: ship.lightship.map(block => Block { ..block, from: -block.to, to: -block.from }),
    holds: ship.holds.map(hold => Hold { ..hold, from: -hold.to, to: -hold.from }),
    limits: ship.limits.reversed().map(limit => Limit { ..limit, x: -limit.x }),
  }
}

type Load = Int where 0 <= it <= 3000
type Overhang = Metres where 0.001 <= it <= 5
type Taper = Metres where 1 <= it <= 40

// The sums start from the stern, but the sea can't tell one end from the other. This barge ends in
// an overhang that has no weight and no buoyancy, and its limits taper to nothing there.
test "a ship that's turned end for end has the same shares of its limits" (
  aft: Load,
  middle: Load,
  fore: Load,
  overhang: Overhang,
  taper: Taper,
) {
  end = 100 - overhang
  var ship = barge()
  (box, ample) = (ship.sections[0], ship.limits[0])
  ship.sections = [
    box,
    Section { ..box, x: end - 1 },
    Section { x: end, areas: [0, 0] },
    Section { x: 100, areas: [0, 0] },
  ]
  ship.lightship[0].to = end
  ship.holds[2].to = end
  least = Limit { x: end, shear: 1, hogging: 0.001, sagging: 0.001 }
  ship.limits = [ample, Limit { ..ample, x: end - taper }, least, Limit { ..least, x: 100 }]

  manifest = "\"Aft\": {aft}, \"Middle\": {middle}, \"Fore\": {fore}"
  ahead = solution_of(study_of(ship, [manifest]))
  astern = solution_of(study_of(turned_round(ship), [manifest]))

  // Shares are rounded up to a tenth of a percent, so two that are very close may differ by that.
  expect (ahead.worst_shear.per_mille() - astern.worst_shear.per_mille()).abs() <= 1
  expect (ahead.worst_bending.per_mille() - astern.worst_bending.per_mille()).abs() <= 1
}

type PerMille = Int where 10 <= it <= 120
type BulkerStep = Int where 0 <= it < 9

// The bulker weighs 8,250 t empty, so its model passes 1 t between 49 and 50 thousandths.
test "a model of any size is refused as too light, or has the real ship's shares to a point" (
  scale: PerMille,
  index: BulkerStep,
) {
  model = parse_ship(json.encode(samples.scaled_bulker(scale))) catch _ {
    expect scale < 50
    return
  }

  real = bulker()
  loading = parse_plan(bulker_plan_json, real.holds)
  step = loading.steps[index]
  scaled = Step { ..step, cargo: step.cargo.map(block => samples.scaled_block(block, scale)) }
  full = solution_of(study_plan(real, Plan { ..loading, steps: [step] }))
  small = solution_of(study_plan(model, Plan { ..loading, steps: [scaled] }))
  expect (full.worst_shear.per_mille() - small.worst_shear.per_mille()).abs() <= 10
  expect (full.worst_bending.per_mille() - small.worst_bending.per_mille()).abs() <= 10
}
