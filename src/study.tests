import json
import ./plans { read_and_study, solution_of, study_of }
import ./samples { barge, barge_json, bulker, bulker_json, bulker_plan_json }
import ./ship { Block, Hold, Section }
import ./units { Metres, Position }

fn Study.verdicts(self) -> List<Verdict> { @conditions.map(condition => condition.verdict()) }

// 6,000 t over the middle half leaves 60 t/m unsupported, so the shear at its bulkheads is 1,500 t
// and the bending amidships is 37,500 t·m.
test "the closest step needn't be the heaviest or the last" {
  study = study_of(barge(), ["", `"Middle": 6000`, `"Aft": 2000, "Middle": 6000, "Fore": 2000`])
  expect study.is_safe()
  expect study.closest() == Closest {
    index: 1,
    strain: Strain { kind: :sagging, x: 50, load: 37_500 * 10_000_000, limit: 40_000 * 10_000_000 },
  }
}

// These limits make the shear at both bulkheads and the bending amidships all 75%.
test "of equal shares, the worst is the earliest step, then shear, then the furthest aft" {
  even = ship.parse_ship(barge_json.replace("40000", "50000"))
  study = study_of(even, [`"Middle": 19000`, "", `"Middle": 6000`, `"Middle": 6000`])
  :solved(solution) = study.conditions[2].outcome else panic("the barge floats")
  expect 4 * solution.worst_bending.load == 3 * solution.worst_bending.limit
  expect study.closest() == Closest {
    index: 2,
    strain: Strain { kind: :shear, x: 25, load: 1_500_000, limit: 2_000_000 },
  }
}

test "a step that's just over a limit makes the plan unsafe" {
  study = study_of(barge(), [`"Middle": 6400`, `"Middle": 6400.1`])
  expect study.verdicts() == [:within_limits, :over_limit]
  expect not study.is_safe()
}

test "an unsolved step makes the plan unsafe, and the others are still studied" {
  study = study_of(barge(), [`"Middle": 19000`, `"Middle": 100`])
  expect study.verdicts() == [:unsolved, :within_limits]
  expect not study.is_safe() and study.closest()?.index == 1
  expect study_of(barge(), [`"Middle": 19000`]).closest() is none
}

test "from a later step, the worst point is the worst that's left, and earlier faults still count" {
  tonnes = [7000, 6000, 3000, 6000, 19_000]
  manifests = tonnes.map(mass => "\"Middle\": {mass}")
  whole = study_of(barge(), manifests.map(manifest => manifest[..]))
  worst: List<Int?> = [0, 1, 3, 3, none]
  for index, expected in worst {
    study = Study { ..whole, first_step: index + 1 }
    expect study.closest()?.index == expected
    expect study.reported_rows().map(row => row.number) == [1, 2, 3, 4, 5][index..]
  }

  expect not Study { ..study_of(barge(), [`"Middle": 7000`, ""]), first_step: 2 }.is_safe()
}

test "a weight that no tilt can balance is unsolved" {
  ship = ship.parse_ship(barge_json.replace(`100, "tonnes": 2000`, `1, "tonnes": 40`))
  expect study_of(ship, [""]).conditions[0].outcome is :unsolved(:unbalanced(_))
}

// With its centre 1 m from an end, the barge floats on a wedge 3 m long. At 45 degrees that's 90 t.
test "a step is solved up to a tilt of 45 degrees, either way" {
  from: Position = each(0, 98)
  var tipped = barge()
  tipped.lightship = [Block { name: "Hull", from, to: from + 2, tonnes: 85 }]
  tipped.holds = [Hold { name: "End", from, to: from + 2 }]
  expect study_of(tipped, ["", `"End": 10`]).verdicts() == [:within_limits, :unsolved]
}

// The shear at the notch is 60 t/m over 10.123 m, or 607.38 t.
test "a weak spot that falls between the even cuts is found" {
  var notched = barge()
  full = notched.limits[0]
  notched.limits = [
    full,
    Limit { ..full, x: 10.1 },
    Limit { ..full, x: 10.123, shear: 600 },
    Limit { ..full, x: 10.2 },
    Limit { ..full, x: 100 },
  ]
  study = study_of(notched, [`"Middle": 6000`])
  expect not study.is_safe()
  expect study.closest()?.strain
    == Strain { kind: :shear, x: 10.123, load: 607_380, limit: 600_000 }
}

// The engine adds 30 t/m of buoyancy, so the shear at its ends is that over 49.9 m, or 1,497 t.
test "shear peaks at the end of one of the empty ship's weights, between the even cuts" {
  var heavy = barge()
  heavy.lightship.push(Block { name: "Engine", from: 49.9, to: 50.1, tonnes: 3000 })
  solution = solution_of(study_of(heavy, [""]))
  expect solution.worst_shear == Strain { kind: :shear, x: 49.9, load: 1_497_000, limit: 2_000_000 }
}

// The skid is one strip long. The bending is 12,437.6 t·m at its ends and 12,468.75 at its middle.
test "a plan isn't safe if bending is over its limit only between two cuts" {
  var narrow = ship.parse_ship(barge_json.replace("40000", "12450"))
  narrow.holds = [Hold { name: "Skid", from: 49.875, to: 50.125 }]
  study = study_of(narrow, [`"Skid": 1000`])
  expect not study.cuts.has(50) and study.verdicts() == [:over_limit]
  closest = study.closest() else panic("the barge floats")
  expect closest.strain.x == 50 and (F64(closest.strain.load) / 1e7 - 12_468.75).abs() < 0.05
}

// A ship's bending limits often taper to nothing at its ends, and the file can't give 0.
test "what's left over at the bow isn't taken for a load" {
  ship = ship.parse_ship(bulker_json.replace(": 10000", ": 0.001"))
  (_, study) = read_and_study(ship, bulker_plan_json)
  closest = study.closest() else panic("the bulker floats")
  expect study.is_safe() and closest.index == 3 and closest.strain.per_mille() == 816
}

// An end weighs 20 t/m and has almost no buoyancy, so the shear 12 mm from it is 0.239 t. A limit
// that rises to 475 t is 0.229 t there, and one that rises to 520 t is 0.251 t.
test "a shear that peaks just inside a tapered limit's tip is found, at either end" {
  (stern, bow): (Tonnes, Tonnes) = each((0.001, 0.001), (0.001, 475), (475, 0.001))
  (full, true_per_mille): (Tonnes, Int) = each((475, 1043), (520, 953))
  var pointed = samples.pointed_barge(5)
  row = Limit { ..pointed.limits[0], shear: full }
  pointed.limits = [
    Limit { ..row, shear: stern },
    Limit { ..row, x: 25 },
    Limit { ..row, x: 75 },
    Limit { ..row, x: 100, shear: bow },
  ]

  study = study_of(pointed, [`"Hold": 5000`])
  closest = study.closest() else panic("the barge floats")
  expect (closest.strain.per_mille() - true_per_mille).abs() <= 20
  expect study.is_safe() == (true_per_mille <= 1000)
}

type Load = Int where 0 <= it <= 3000

// The same ship, with its stern where its bow was.
fn turned_round(ship: Ship) -> Ship {
  Ship {
    ..ship,
    sections: ship.sections.reversed().map(section => Section { ..section, x: -section.x }),
    lightship: ship.lightship.map(block => Block { ..block, from: -block.to, to: -block.from }),
    holds: ship.holds.map(hold => Hold { ..hold, from: -hold.to, to: -hold.from }),
    limits: ship.limits.reversed().map(limit => Limit { ..limit, x: -limit.x }),
  }
}

type Overhang = Metres where 0.001 <= it <= 5
type Taper = Metres where 1 <= it <= 40

// The sums start from the stern, but the sea can't tell one end from the other. This barge ends in
// an overhang that has no weight and no buoyancy, and its limits taper to nothing there.
test "a ship that's turned end for end has the same shares of its limits" (
  aft: Load,
  middle: Load,
  fore: Load,
  overhang: Overhang,
  taper: Taper,
) {
  end = 100 - overhang
  var ship = barge()
  (box, ample) = (ship.sections[0], ship.limits[0])
  ship.sections = [
    box,
    Section { ..box, x: end - 1 },
    Section { x: end, areas: [0, 0] },
    Section { x: 100, areas: [0, 0] },
  ]
  ship.lightship[0].to = end
  ship.holds[2].to = end
  least = Limit { x: end, shear: 1, hogging: 0.001, sagging: 0.001 }
  ship.limits = [ample, Limit { ..ample, x: end - taper }, least, Limit { ..least, x: 100 }]

  manifest = "\"Aft\": {aft}, \"Middle\": {middle}, \"Fore\": {fore}"
  ahead = solution_of(study_of(ship, [manifest]))
  astern = solution_of(study_of(turned_round(ship), [manifest]))

  // Shares are rounded up to a tenth of a percent, so two that are very close may differ by that.
  expect (ahead.worst_shear.per_mille() - astern.worst_shear.per_mille()).abs() <= 1
  expect (ahead.worst_bending.per_mille() - astern.worst_bending.per_mille()).abs() <= 1
}

// While both ends are in the water, a box's buoyancy is a straight line, and shear and bending have
// formulas. These use no strips and no search.
fn check_box(aft: Load, middle: Load, fore: Load) {
  cargo = [(0.0, 25.0, aft + 2000), (25.0, 75.0, middle + 2000), (75.0, 100.0, fore + 2000)]
  blocks = cargo.map(((from, to, tonnes)) => (from, to, F64(tonnes))) + [(0.0, 100.0, 2000.0)]
  total = blocks.map(block => block.2).sum()
  slope = 12 * blocks.map(((from, to, tonnes)) => tonnes * ((from + to) / 2 - 50)).sum() / 1e6
  at_stern = total / 100 - 50 * slope

  manifest = "\"Aft\": {cargo[0].2}, \"Middle\": {cargo[1].2}, \"Fore\": {cargo[2].2}"
  study = study_of(barge(), [manifest])
  outcome = study.conditions[0].outcome
  (aft_draught, fore_draught) = (at_stern / 20, (at_stern + 100 * slope) / 20)
  :solved(solution) = outcome else {
    // The table ends at 10 m, and draughts are rounded to a millimetre.
    expect max(aft_draught, fore_draught) > 10.0004
    expect outcome is :unsolved(:cannot_float(:off_the_table(end)))
      and (end == :stern) == (aft_draught > fore_draught)
    return
  }

  expect (F64(solution.afloat.waterline.aft) - aft_draught).abs() < 0.001
  expect (F64(solution.afloat.waterline.fore) - fore_draught).abs() < 0.001

  for i, cut in study.cuts {
    x = F64(cut)
    var shear = -at_stern * x - slope * x * x / 2
    var bending = -at_stern * x * x / 2 - slope * x * x * x / 6
    for (from, to, tonnes) in blocks {
      end = x.clamp(from, to)
      part = tonnes * (end - from) / (to - from)
      shear += part
      bending += part * (x - (from + end) / 2)
    }

    expect (F64(solution.curves.shear[i]) - shear).abs() < 0.02
    expect (F64(solution.curves.bending[i]) - bending).abs() < 1
  }
}

test "a box matches the formulas" (aft: Load, middle: Load, fore: Load) {
  check_box(aft, middle, fore)
}

// These put an end at 9.999 m and at 10.001 m.
test "a box matches the formulas on either side of the table's last draught" {
  heavy: Load = each(2770, 2771)
  check_box(heavy, 2996, 0)
  check_box(0, 2996, heavy)
}

type Length = Int where 20 <= it <= 400
type HoldEnd = Metres where 0.001 <= it <= 19
type Salt = Int where 0 <= it <= 35  // kilograms in a cubic metre
type Spare = Int where 0 <= it <= 2  // kilograms

// A box of 200 m² carries a whole number of kilograms at its last draught. Its two holds are alike
// and lie at its ends, so it's level. Any load up to that has to be solved, and no more.
test "a level ship is solved right up to the table's last draught" (
  length: Length,
  hold_end: HoldEnd,
  salt: Salt,
  spare: Spare,
) {
  bow = Metres.units(1000 * length)
  var ship = barge()
  ship.sections = [ship.sections[0], Section { ..ship.sections[1], x: bow }]
  ship.limits = [ship.limits[0], Limit { ..ship.limits[1], x: bow }]
  ship.lightship[0].to = bow

  full = 200 * length * (1000 + salt) - 2_000_000
  steps = [full - 2 * spare, full + 2].map(kilograms => {
    tonnes = Tonnes.units(kilograms / 2)
    Step {
      name: "Load",
      cargo: [
        Block { name: "Aft", from: 0, to: hold_end, tonnes },
        Block { name: "Fore", from: bow - hold_end, to: bow, tonnes },
      ],
    }
  })

  ship.holds =
    steps[0].cargo.map(block => Hold { name: block.name, from: block.from, to: block.to })
  study = study_plan(ship, Plan { name: "Full", water_density: F64(1000 + salt) / 1000, steps })
  expect study.conditions[0].outcome is :solved(solution)
    and solution.afloat.waterline == flotation.Waterline { aft: 10, fore: 10 }
  expect study.conditions[1].outcome is :unsolved(:cannot_float(:too_heavy(_)))
}

// Reads a value off straight lines through the points.
fn read_off(points: [(F64, F64)], x: F64) -> F64 {
  for i in 1..points.size {
    (x0, y0) = points[i - 1]
    (x1, y1) = points[i]
    if x0 <= x <= x1 { return y0 + (y1 - y0) * (x - x0) / (x1 - x0) }
  }

  panic("{x} is outside the table")
}

fn area_at(ship: Ship, x: F64, draught: F64) -> F64 {
  along = ship.sections.map(section => {
    up = List.filled_by(ship.draughts.size, i => (F64(ship.draughts[i]), F64(section.areas[i])))
    (F64(section.x), read_off(up, draught))
  })

  read_off(along, x)
}

// This walks the hull 5 cm at a time, at the reported waterline. That's rounded to a millimetre, or
// 5 t of this ship, which sets how closely the two can agree.
test "a shaped hull matches a plain integration of its table" {
  ship = bulker()
  (_, study) = read_and_study(ship, bulker_plan_json)
  for condition in study.conditions {
    :solved(solution) = condition.outcome else panic("every step of the example is solved")
    waterline = solution.afloat.waterline
    blocks = copy ship.lightship + condition.step.cargo

    var shear = 0.0, bending = 0.0, worst_share = 0.0
    for slice in 0..3600 {
      x = (F64(slice) + 0.5) * 0.05
      draught = read_off([(0, F64(waterline.aft)), (180, F64(waterline.fore))], x)
      var load = -1.025 * area_at(ship, x, draught)
      for block in blocks {
        if F64(block.from) < x < F64(block.to) {
          load += F64(block.tonnes) / F64(block.to - block.from)
        }
      }

      bending += (shear + load * 0.025) * 0.05
      shear += load * 0.05
      end = x + 0.025 - 1e-9
      for share in [
        shear.abs() / read_off(ship.limits.map(row => (F64(row.x), F64(row.shear))), end),
        bending / read_off(ship.limits.map(row => (F64(row.x), F64(row.hogging))), end),
        -bending / read_off(ship.limits.map(row => (F64(row.x), F64(row.sagging))), end),
      ] {
        worst_share = max(worst_share, share)
      }
    }

    expect shear.abs() < 3 and bending.abs() < 270
    expect (worst_share - F64(solution.worst().load) / F64(solution.worst().limit)).abs() < 0.002
  }
}

type Stern = Position where it <= 1800
type Breadth = Int where 5 <= it <= 30
type DeepEnd = Metres where 1 <= it <= 9.9
type OtherEnd = Metres where -2 <= it <= 9.9

// A hull of 200 m. Each section has one breadth below a draught of 3 m, and another above.
fn shaped_hull(stern: Stern, breadths: [(Breadth, Breadth); 4]) -> Ship {
  places: List<Metres> = [0, 31.7, 140.003, 200]
  bow = stern + 200
  Ship {
    name: "Shaped",
    draughts: [0, 3, 10],
    sections: List.filled_by(4, i => {
      (lower, upper) = breadths[i]
      Section { x: stern + places[i], areas: [0, F64(3 * lower), F64(3 * lower + 7 * upper)] }
    }),
    lightship: [Block { name: "Hull", from: stern, to: bow, tonnes: 10 }],
    holds: [
      Hold { name: "Aft", from: stern, to: stern + 10 },
      Hold { name: "Fore", from: bow - 10, to: bow },
    ],
    limits: [Limit { ..barge().limits[0], x: stern }, Limit { ..barge().limits[0], x: bow }],
  }
}

// The fresh water that's displaced between two places, and its moment about the second.
fn displaced(ship: Ship, aft: F64, fore: F64, from: F64, to: F64, slices: Int) -> (F64, F64) {
  width = (to - from) / F64(slices)
  var tonnes = 0.0, moment = 0.0
  for slice in 0..slices {
    x = from + (F64(slice) + 0.5) * width
    draught = read_off([(F64(ship.stern()), aft), (F64(ship.bow()), fore)], x)
    lift = width * area_at(ship, x, max(draught, 0))
    tonnes += lift
    moment += lift * (to - x)
  }

  (tonnes, moment)
}

// This starts from the answer. It picks a waterline, and loads the two holds to balance what the
// hull displaces there. So the study has to solve the step, and no rounded draught comes into it.
test "any shaped hull floats where it should, with the curves of a plain integration" (
  stern: Stern,
  breadths: [(Breadth, Breadth); 4],
  deep: DeepEnd,
  other: OtherEnd,
  is_deep_aft: Bool,
) {
  ship = shaped_hull(stern, breadths)
  (aft, fore) = if is_deep_aft { (F64(deep), F64(other)) } else { (F64(other), F64(deep)) }
  (total, moment) = displaced(ship, aft, fore, F64(stern), F64(stern) + 200, 2000)
  in_aft = (moment - 10 * 100 - (total - 10) * 5) / 190
  in_fore = total - 10 - in_aft

  study = study_of(ship, ["\"Aft\": {in_aft.to_fixed(3)}, \"Fore\": {in_fore.to_fixed(3)}"])
  solution = solution_of(study)
  expect (F64(solution.afloat.waterline.aft) - aft).abs() < 0.002
  expect (F64(solution.afloat.waterline.fore) - fore).abs() < 0.002

  var lift = 0.0, lift_moment = 0.0
  for i in 1..study.cuts.size {
    (from, x) = (F64(study.cuts[i - 1]), F64(study.cuts[i]))
    (tonnes, strip_moment) = displaced(ship, aft, fore, from, x, 3)
    lift_moment += lift * (x - from) + strip_moment
    lift += tonnes

    var shear = -lift, bending = -lift_moment
    for block in copy ship.lightship + study.conditions[0].step.cargo {
      end = x.clamp(F64(block.from), F64(block.to))
      part = F64(block.tonnes) * (end - F64(block.from)) / F64(block.to - block.from)
      shear += part
      bending += part * (x - (F64(block.from) + end) / 2)
    }

    expect (F64(solution.curves.shear[i]) - shear).abs() < 0.2
    expect (F64(solution.curves.bending[i]) - bending).abs() < 10
  }
}

// The largest share of a limit, summed from each end in slices of a millimetre at first and then a
// centimetre. It uses no strips and no whole kilograms.
fn true_share(ship: Ship, cargo: [Block], waterline: flotation.Waterline) -> F64 {
  (stern, bow) = (F64(ship.stern()), F64(ship.bow()))
  draughts = [(stern, F64(waterline.aft)), (bow, F64(waterline.fore))]
  blocks = copy ship.lightship + cargo
  shear_limits = ship.limits.map(row => (F64(row.x), F64(row.shear)))
  hogging_limits = ship.limits.map(row => (F64(row.x), F64(row.hogging)))
  sagging_limits = ship.limits.map(row => (F64(row.x), F64(row.sagging)))

  var worst = 0.0
  for (end, inward) in [(stern, 1.0), (bow, -1.0)] {
    var shear = 0.0, bending = 0.0, millimetres = 0
    while 2 * millimetres < ship.length().units {
      slice = if millimetres < 1000 { 1 } else { 10 }
      millimetres += slice
      (width, x) = (F64(slice) / 1000, end + inward * F64(millimetres) / 1000)
      middle = x - inward * width / 2
      var load = -area_at(ship, middle, max(read_off(draughts, middle), 0))
      for block in blocks {
        if F64(block.from) < middle < F64(block.to) {
          load += F64(block.tonnes) / F64(block.to - block.from)
        }
      }

      bending += (shear + load * width / 2) * width
      shear += load * width
      worst = max(worst, shear.abs() / read_off(shear_limits, x))
      worst = max(worst, bending / read_off(hogging_limits, x))
      worst = max(worst, -bending / read_off(sagging_limits, x))
    }
  }

  worst
}

type Entry = Int where 1 <= it <= 10  // metres
type Lightship = Tonnes where 1000 <= it <= 4000
type Tip = Tonnes where 0.001 <= it <= 5
type Percent = Int where 90 <= it <= 110
type Offset = Int where -5 <= it <= 5  // metres

// A tip of none is an end that doesn't taper. The shear limit rises about as fast as the weight of
// an end adds up, so the share near a tip is about 100%. The cargo is off centre, for some trim.
test "wherever limits taper almost to nothing, the worst share is within 2 points of the true one" (
  entry: Entry,
  lightship: Lightship,
  tips: (Tip?, Tip?),
  taper: Taper,
  steepness: Percent,
  offset: Offset,
) {
  var ship = samples.pointed_barge(Metres.units(1000 * entry))
  ship.lightship[0].tonnes = lightship
  shift = Metres.units(1000 * offset)
  ship.holds = [Hold { name: "Hold", from: 10 + shift, to: 90 + shift }]

  rise = Tonnes.units(lightship.units * taper.units * steepness / 10_000_000)
  ample = Limit { x: 0, shear: 2000, hogging: 50_000, sagging: 50_000 }
  (aft, fore) = (Limit { ..ample, x: taper }, Limit { ..ample, x: 100 - taper })
  ship.limits = [ample, aft, Limit { ..ample, x: 50 }, fore, Limit { ..ample, x: 100 }]
  for (end, next, tip) in [(0, 1, tips.0), (4, 3, tips.1)] {
    if tip is some(shear) {
      ship.limits[end] = Limit { x: ship.limits[end].x, shear, hogging: 0.001, sagging: 0.001 }
      ship.limits[next].shear = shear + rise
    }
  }

  condition = study_of(ship, ["\"Hold\": {lightship}"]).conditions[0]
  :solved(solution) = condition.outcome else panic("this load floats")
  share = F64(solution.worst().load) / F64(solution.worst().limit)
  expect (share - true_share(ship, condition.step.cargo, solution.afloat.waterline)).abs() <= 0.02
}

type PerMille = Int where 10 <= it <= 120
type BulkerStep = Int where 0 <= it < 9

// The bulker weighs 8,250 t empty, so its model passes 1 t between 49 and 50 thousandths.
test "a model of any size is refused as too light, or has the real ship's shares to a point" (
  scale: PerMille,
  index: BulkerStep,
) {
  model = ship.parse_ship(json.encode(samples.scaled_bulker(scale))) catch _ {
    expect scale < 50
    return
  }

  real = bulker()
  loading = plan.parse_plan(bulker_plan_json, real.holds)
  step = loading.steps[index]
  scaled = Step { ..step, cargo: step.cargo.map(block => samples.scaled_block(block, scale)) }
  full = solution_of(study_plan(real, Plan { ..loading, steps: [step] }))
  small = solution_of(study_plan(model, Plan { ..loading, steps: [scaled] }))
  expect (full.worst_shear.per_mille() - small.worst_shear.per_mille()).abs() <= 10
  expect (full.worst_bending.per_mille() - small.worst_bending.per_mille()).abs() <= 10
}
