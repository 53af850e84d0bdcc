// Cases that can be worked out by hand. The comparisons with slower models are in models/.
import ./condition { Closest }
import ./input/ship_file { parse_ship }
import ./plans { closest_in, read_and_study, solution_of, study_of }
import ./samples { barge, barge_json, bulker, bulker_json, bulker_plan_json }
import ./ship { Block, Hold }
import ./strain { Strain }
import ./units { Position, Tonnes }

fn Study.verdicts(self) -> List<Verdict> { @conditions.map(condition => condition.verdict()) }

// 6,000 t over the middle half leaves 60 t/m unsupported, so the shear at its bulkheads is 1,500 t
// and the bending amidships is 37,500 t·m.
test "the closest step needn't be the heaviest or the last" {
  study = study_of(barge(), ["", `"Middle": 6000`, `"Aft": 2000, "Middle": 6000, "Fore": 2000`])
  expect study.is_safe()
  expect closest_in(study) == Closest {
    condition: study.conditions[1],
    strain: Strain { kind: :sagging, x: 50, load: 37_500 * 10_000_000, limit: 40_000 * 10_000_000 },
  }
}

// These limits make the shear at both bulkheads and the bending amidships all 75%.
test "of equal shares, the worst is the earliest step, then shear, then the furthest aft" {
  even = parse_ship(barge_json.replace("40000", "50000"))
  study = study_of(even, [`"Middle": 19000`, "", `"Middle": 6000`, `"Middle": 6000`])
  :solved(solution) = study.conditions[2].outcome else panic("the barge floats")
  expect 4 * solution.worst_bending.load == 3 * solution.worst_bending.limit
  expect closest_in(study) == Closest {
    condition: study.conditions[2],
    strain: Strain { kind: :shear, x: 25, load: 1_500_000, limit: 2_000_000 },
  }
}

test "a step that's just over a limit makes the plan unsafe" {
  study = study_of(barge(), [`"Middle": 6400`, `"Middle": 6400.1`])
  expect study.verdicts() == [:within_limits, :over_limit]
  expect not study.is_safe()
}

test "an unsolved step makes the plan unsafe, and the others are still studied" {
  study = study_of(barge(), [`"Middle": 19000`, `"Middle": 100`])
  expect study.verdicts() == [:unsolved, :within_limits]
  expect not study.is_safe() and closest_in(study)?.condition.number == 2
  expect closest_in(study_of(barge(), [`"Middle": 19000`])) is none
}

test "a weight that no tilt can balance is unsolved" {
  ship = parse_ship(barge_json.replace(`100, "tonnes": 2000`, `1, "tonnes": 40`))
  expect study_of(ship, [""]).conditions[0].outcome is :unsolved(:unbalanced(_))
}

// With its centre 1 m from an end, the barge floats on a wedge 3 m long. At 45 degrees that's 90 t.
test "a step is solved up to a tilt of 45 degrees, either way" {
  from: Position = each(0, 98)
  var tipped = barge()
  tipped.lightship = [Block { name: "Hull", from, to: from + 2, tonnes: 85 }]
  tipped.holds = [Hold { name: "End", from, to: from + 2 }]
  expect study_of(tipped, ["", `"End": 10`]).verdicts() == [:within_limits, :unsolved]
}

// The shear at the notch is 60 t/m over 10.123 m, or 607.38 t.
test "a weak spot that falls between the even cuts is found" {
  var notched = barge()
  full = notched.limits[0]
  notched.limits = [
    full,
    Limit { ..full, x: 10.1 },
    Limit { ..full, x: 10.123, shear: 600 },
    Limit { ..full, x: 10.2 },
    Limit { ..full, x: 100 },
  ]
  study = study_of(notched, [`"Middle": 6000`])
  expect not study.is_safe()
  expect closest_in(study)?.strain
    == Strain { kind: :shear, x: 10.123, load: 607_380, limit: 600_000 }
}

// The engine adds 30 t/m of buoyancy, so the shear at its ends is that over 49.9 m, or 1,497 t.
test "shear peaks at the end of one of the empty ship's weights, between the even cuts" {
  var heavy = barge()
  heavy.lightship.push(Block { name: "Engine", from: 49.9, to: 50.1, tonnes: 3000 })
  solution = solution_of(study_of(heavy, [""]))
  expect solution.worst_shear == Strain { kind: :shear, x: 49.9, load: 1_497_000, limit: 2_000_000 }
}

// The skid is one strip long. The bending is 12,437.6 t·m at its ends and 12,468.75 at its middle.
test "a plan isn't safe if bending is over its limit only between two cuts" {
  var narrow = parse_ship(barge_json.replace("40000", "12450"))
  narrow.holds = [Hold { name: "Skid", from: 49.875, to: 50.125 }]
  study = study_of(narrow, [`"Skid": 1000`])
  expect not study.cuts.has(50) and study.verdicts() == [:over_limit]
  closest = closest_in(study) else panic("the barge floats")
  expect closest.strain.x == 50 and (F64(closest.strain.load) / 1e7 - 12_468.75).abs() < 0.05
}

// A ship's bending limits often taper to nothing at its ends, and the file can't give 0.
test "what's left over at the bow isn't taken for a load" {
  ship = parse_ship(bulker_json.replace(": 10000", ": 0.001"))
  (_, study) = read_and_study(ship, bulker_plan_json)
  closest = closest_in(study) else panic("the bulker floats")
  expect study.is_safe() and closest.condition.number == 4 and closest.strain.per_mille() == 816
}

// An end weighs 20 t/m and has almost no buoyancy, so the shear 12 mm from it is 0.239 t. A limit
// that rises to 475 t is 0.229 t there, and one that rises to 520 t is 0.251 t.
test "a shear that peaks just inside a tapered limit's tip is found, at either end" {
  (stern, bow): (Tonnes, Tonnes) = each((0.001, 0.001), (0.001, 475), (475, 0.001))
  (full, true_per_mille): (Tonnes, Int) = each((475, 1043), (520, 953))
  var pointed = samples.pointed_barge(5)
  row = Limit { ..pointed.limits[0], shear: full }
  pointed.limits = [
    Limit { ..row, shear: stern },
    Limit { ..row, x: 25 },
    Limit { ..row, x: 75 },
    Limit { ..row, x: 100, shear: bow },
  ]

  study = study_of(pointed, [`"Hold": 5000`])
  closest = closest_in(study) else panic("the barge floats")
  expect (closest.strain.per_mille() - true_per_mille).abs() <= 20
  expect study.is_safe() == (true_per_mille <= 1000)
}
