// Compares a study with plain integrations of the ship's table. They read the table for themselves,
// and must share no code with the program.
import ../flotation
import ../plans { read_and_study, solution_of, study_of }
import ../samples { barge, bulker, bulker_plan_json }
import ../ship { Block, Hold, Limit, Section, Ship }
import ../units { Metres, Position, Tonnes }

// Reads a value off straight lines through the points.
fn read_off(points: [(F64, F64)], x: F64) -> F64 {
  for i in 1..points.size {
    (x0, y0) = points[i - 1]
    (x1, y1) = points[i]
    if x0 <= x <= x1 { return y0 + (y1 - y0) * (x - x0) / (x1 - x0) }
  }

  panic("{x} is outside the table")
}

fn area_at(ship: Ship, x: F64, draught: F64) -> F64 {
  along = ship.sections.map(section => {
    up = List.filled_by(ship.draughts.size, i => (F64(ship.draughts[i]), F64(section.areas[i])))
    (F64(section.x), read_off(up, draught))
  })

  read_off(along, x)
}

// This walks the hull 5 cm at a time, at the reported waterline. That's rounded to a millimetre, or
// 5 t of this ship, which sets how closely the two can agree.
test "a shaped hull matches a plain integration of its table" {
  ship = bulker()
  (_, study) = read_and_study(ship, bulker_plan_json)
  for condition in study.conditions {
    :solved(solution) = condition.outcome else panic("every step of the example is solved")
    waterline = solution.afloat.waterline
    blocks = copy ship.lightship + condition.step.cargo

    var shear = 0.0, bending = 0.0, worst_share = 0.0
    for slice in 0..3600 {
      x = (F64(slice) + 0.5) * 0.05
      draught = read_off([(0, F64(waterline.aft)), (180, F64(waterline.fore))], x)
      var load = -1.025 * area_at(ship, x, draught)
      for block in blocks {
        if F64(block.from) < x < F64(block.to) {
          load += F64(block.tonnes) / F64(block.to - block.from)
        }
      }

      bending += (shear + load * 0.025) * 0.05
      shear += load * 0.05
      end = x + 0.025 - 1e-9
      for share in [
        shear.abs() / read_off(ship.limits.map(row => (F64(row.x), F64(row.shear))), end),
        bending / read_off(ship.limits.map(row => (F64(row.x), F64(row.hogging))), end),
        -bending / read_off(ship.limits.map(row => (F64(row.x), F64(row.sagging))), end),
      ] {
        worst_share = max(worst_share, share)
      }
    }

    expect shear.abs() < 3 and bending.abs() < 270
    expect (worst_share - F64(solution.worst().load) / F64(solution.worst().limit)).abs() < 0.002
  }
}

type Stern = Position where it <= 1800
type Breadth = Int where 5 <= it <= 30
type DeepEnd = Metres where 1 <= it <= 9.9
type OtherEnd = Metres where -2 <= it <= 9.9

// A hull of 200 m. Each section has one breadth below a draught of 3 m, and another above.
fn shaped_hull(stern: Stern, breadths: [(Breadth, Breadth); 4]) -> Ship {
  places: List<Metres> = [0, 31.7, 140.003, 200]
  bow = stern + 200
  Ship {
    name: "Shaped",
    draughts: [0, 3, 10],
    sections: List.filled_by(4, i => {
      (lower, upper) = breadths[i]
      Section { x: stern + places[i], areas: [0, F64(3 * lower), F64(3 * lower + 7 * upper)] }
    }),
    lightship: [Block { name: "Hull", from: stern, to: bow, tonnes: 10 }],
    holds: [
      Hold { name: "Aft", from: stern, to: stern + 10 },
      Hold { name: "Fore", from: bow - 10, to: bow },
    ],
    limits: [Limit { ..barge().limits[0], x: stern }, Limit { ..barge().limits[0], x: bow }],
  }
}

// The fresh water that's displaced between two places, and its moment about the second.
fn displaced(ship: Ship, aft: F64, fore: F64, from: F64, to: F64, slices: Int) -> (F64, F64) {
  width = (to - from) / F64(slices)
  var tonnes = 0.0, moment = 0.0
  for slice in 0..slices {
    x = from + (F64(slice) + 0.5) * width
    draught = read_off([(F64(ship.stern()), aft), (F64(ship.bow()), fore)], x)
    lift = width * area_at(ship, x, max(draught, 0))
    tonnes += lift
    moment += lift * (to - x)
  }

  (tonnes, moment)
}

// This starts from the answer. It picks a waterline, and loads the two holds to balance what the
// hull displaces there. So the study has to solve the step, and no rounded draught comes into it.
test "any shaped hull floats where it should, with the curves of a plain integration" (
  stern: Stern,
  breadths: [(Breadth, Breadth); 4],
  deep: DeepEnd,
  other: OtherEnd,
  is_deep_aft: Bool,
) {
  ship = shaped_hull(stern, breadths)
  (aft, fore) = if is_deep_aft { (F64(deep), F64(other)) } else { (F64(other), F64(deep)) }
  (total, moment) = displaced(ship, aft, fore, F64(stern), F64(stern) + 200, 2000)
  in_aft = (moment - 10 * 100 - (total - 10) * 5) / 190
  in_fore = total - 10 - in_aft

  study = study_of(ship, ["\"Aft\": {in_aft.to_fixed(3)}, \"Fore\": {in_fore.to_fixed(3)}"])
  solution = solution_of(study)
  expect (F64(solution.afloat.waterline.aft) - aft).abs() < 0.002
  expect (F64(solution.afloat.waterline.fore) - fore).abs() < 0.002

  var lift = 0.0, lift_moment = 0.0
  for i in 1..study.cuts.size {
    (from, x) = (F64(study.cuts[i - 1]), F64(study.cuts[i]))
    (tonnes, strip_moment) = displaced(ship, aft, fore, from, x, 3)
    lift_moment += lift * (x - from) + strip_moment
    lift += tonnes

    var shear = -lift, bending = -lift_moment
    for block in copy ship.lightship + study.conditions[0].step.cargo {
      end = x.clamp(F64(block.from), F64(block.to))
      part = F64(block.tonnes) * (end - F64(block.from)) / F64(block.to - block.from)
      shear += part
      bending += part * (x - (F64(block.from) + end) / 2)
    }

    expect (F64(solution.curves.shear[i]) - shear).abs() < 0.2
    expect (F64(solution.curves.bending[i]) - bending).abs() < 10
  }
}

// The largest share of a limit, summed from each end in slices of a millimetre at first and then a
// centimetre. It uses no strips and no whole kilograms.
fn true_share(ship: Ship, cargo: [Block], waterline: flotation.Waterline) -> F64 {
  (stern, bow) = (F64(ship.stern()), F64(ship.bow()))
  draughts = [(stern, F64(waterline.aft)), (bow, F64(waterline.fore))]
  blocks = copy ship.lightship + cargo
  shear_limits = ship.limits.map(row => (F64(row.x), F64(row.shear)))
  hogging_limits = ship.limits.map(row => (F64(row.x), F64(row.hogging)))
  sagging_limits = ship.limits.map(row => (F64(row.x), F64(row.sagging)))

  var worst = 0.0
  for (end, inward) in [(stern, 1.0), (bow, -1.0)] {
    var shear = 0.0, bending = 0.0, millimetres = 0
    while 2 * millimetres < ship.length().units {
      slice = if millimetres < 1000 { 1 } else { 10 }
      millimetres += slice
      (width, x) = (F64(slice) / 1000, end + inward * F64(millimetres) / 1000)
      middle = x - inward * width / 2
      var load = -area_at(ship, middle, max(read_off(draughts, middle), 0))
      for block in blocks {
        if F64(block.from) < middle < F64(block.to) {
          load += F64(block.tonnes) / F64(block.to - block.from)
        }
      }

      bending += (shear + load * width / 2) * width
      shear += load * width
      worst = max(worst, shear.abs() / read_off(shear_limits, x))
      worst = max(worst, bending / read_off(hogging_limits, x))
      worst = max(worst, -bending / read_off(sagging_limits, x))
    }
  }

  worst
}

type Taper = Metres where 1 <= it <= 40
type Entry = Int where 1 <= it <= 10  // metres
type Lightship = Tonnes where 1000 <= it <= 4000
type Tip = Tonnes where 0.001 <= it <= 5
type Percent = Int where 90 <= it <= 110
type Offset = Int where -5 <= it <= 5  // metres

// A tip of none is an end that doesn't taper. The shear limit rises about as fast as the weight of
// an end adds up, so the share near a tip is about 100%. The cargo is off centre, for some trim.
test "wherever limits taper almost to nothing, the worst share is within 2 points of the true one" (
  entry: Entry,
  lightship: Lightship,
  tips: (Tip?, Tip?),
  taper: Taper,
  steepness: Percent,
  offset: Offset,
) {
  var ship = samples.pointed_barge(Metres.units(1000 * entry))
  ship.lightship[0].tonnes = lightship
  shift = Metres.units(1000 * offset)
  ship.holds = [Hold { name: "Hold", from: 10 + shift, to: 90 + shift }]

  rise = Tonnes.units(lightship.units * taper.units * steepness / 10_000_000)
  ample = Limit { x: 0, shear: 2000, hogging: 50_000, sagging: 50_000 }
  (aft, fore) = (Limit { ..ample, x: taper }, Limit { ..ample, x: 100 - taper })
  ship.limits = [ample, aft, Limit { ..ample, x: 50 }, fore, Limit { ..ample, x: 100 }]
  for (end, next, tip) in [(0, 1, tips.0), (4, 3, tips.1)] {
    if tip is some(shear) {
      ship.limits[end] = Limit { x: ship.limits[end].x, shear, hogging: 0.001, sagging: 0.001 }
      ship.limits[next].shear = shear + rise
    }
  }

  condition = study_of(ship, ["\"Hold\": {lightship}"]).conditions[0]
  :solved(solution) = condition.outcome else panic("this load floats")
  share = F64(solution.worst().load) / F64(solution.worst().limit)
  expect (share - true_share(ship, condition.step.cargo, solution.afloat.waterline)).abs() <= 0.02
}
