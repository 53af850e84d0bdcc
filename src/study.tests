import ./samples { barge, barge_json, plan_json }

fn study_of(ship: Ship, manifests: [Str]) -> Study {
  study_plan(ship, plan.parse_plan(plan_json(manifests), ship.holds))
}

fn Study.verdicts(self) -> List<Verdict> { @conditions.map(condition => condition.verdict()) }

// 6,000 t over the middle half leaves 60 t/m unsupported, so the shear at its bulkheads is 1,500 t
// and the bending amidships is 37,500 t·m.
test "the closest step needn't be the heaviest or the last" {
  study = study_of(barge(), ["", `"Middle": 6000`, `"Aft": 2000, "Middle": 6000, "Fore": 2000`])
  expect study.is_safe()
  expect study.closest() == Closest {
    index: 1,
    strain: Strain { kind: :sagging, x: 50, load: 37_500 * 10_000_000, limit: 40_000 * 10_000_000 },
  }
}

test "a step that's just over a limit makes the plan unsafe" {
  study = study_of(barge(), [`"Middle": 6400`, `"Middle": 6400.1`])
  expect study.verdicts() == [:within_limits, :over_limit]
  expect not study.is_safe()
}

test "an unsolved step makes the plan unsafe, and the others are still studied" {
  study = study_of(barge(), [`"Middle": 19000`, `"Middle": 100`])
  expect study.verdicts() == [:unsolved, :within_limits]
  expect not study.is_safe() and study.closest()?.index == 1
  expect study_of(barge(), [`"Middle": 19000`]).closest() is none
}

test "a weight that no tilt can balance is unsolved" {
  ship = ship.parse_ship(barge_json.replace(`100, "tonnes": 2000`, `1, "tonnes": 40`))
  expect study_of(ship, [""]).conditions[0].outcome is :unsolved(:unbalanced(_))
}

type Load = Int where 0 <= it <= 3000

// While both ends are in the water, a box's buoyancy is a straight line, and shear and bending have
// formulas. These use no strips and no search.
test "a box matches the formulas" (aft: Load, middle: Load, fore: Load) {
  cargo = [(0.0, 25.0, aft + 2000), (25.0, 75.0, middle + 2000), (75.0, 100.0, fore + 2000)]
  blocks = cargo.map(((from, to, tonnes)) => (from, to, F64(tonnes))) + [(0.0, 100.0, 2000.0)]
  total = blocks.map(block => block.2).sum()
  slope = 12 * blocks.map(((from, to, tonnes)) => tonnes * ((from + to) / 2 - 50)).sum() / 1e6
  at_stern = total / 100 - 50 * slope

  manifest = "\"Aft\": {cargo[0].2}, \"Middle\": {cargo[1].2}, \"Fore\": {cargo[2].2}"
  study = study_of(barge(), [manifest])
  :solved(solution) = study.conditions[0].outcome else panic("these loads all float")
  expect (F64(solution.afloat.waterline.aft) - at_stern / 20).abs() < 0.001
  expect (F64(solution.afloat.waterline.fore) - (at_stern + 100 * slope) / 20).abs() < 0.001

  for i, cut in study.cuts {
    x = F64(cut)
    var shear = -at_stern * x - slope * x * x / 2
    var bending = -at_stern * x * x / 2 - slope * x * x * x / 6
    for (from, to, tonnes) in blocks {
      end = x.clamp(from, to)
      part = tonnes * (end - from) / (to - from)
      shear += part
      bending += part * (x - (from + end) / 2)
    }

    expect (F64(solution.curves.shear[i]) - shear).abs() < 0.02
    expect (F64(solution.curves.bending[i]) - bending).abs() < 1
  }
}
