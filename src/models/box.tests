// Compares a study with the textbook's formulas for a box.
import ../flotation
import ../plan { Plan, Step }
import ../plans { study_of }
import ../samples { barge }
import ../ship { Block, Hold, Limit, Section }
import ../study { study_plan }
import ../units { Metres, Tonnes }

type Load = Int where 0 <= it <= 3000

// While both ends are in the water, a box's buoyancy is a straight line, and shear and bending have
// formulas. These use no strips and no search.
fn check_box(aft: Load, middle: Load, fore: Load) {
  cargo = [(0.0, 25.0, aft + 2000), (25.0, 75.0, middle + 2000), (75.0, 100.0, fore + 2000)]
  blocks = cargo.map(((from, to, tonnes)) => (from, to, F64(tonnes))) + [(0.0, 100.0, 2000.0)]
  total = blocks.map(block => block.2).sum()
  slope = 12 * blocks.map(((from, to, tonnes)) => tonnes * ((from + to) / 2 - 50)).sum() / 1e6
  at_stern = total / 100 - 50 * slope

  manifest = "\"Aft\": {cargo[0].2}, \"Middle\": {cargo[1].2}, \"Fore\": {cargo[2].2}"
  study = study_of(barge(), [manifest])
  outcome = study.conditions[0].outcome
  (aft_draught, fore_draught) = (at_stern / 20, (at_stern + 100 * slope) / 20)
  :solved(solution) = outcome else {
    // The table ends at 10 m, and draughts are rounded to a millimetre.
    expect max(aft_draught, fore_draught) > 10.0004
    expect outcome is :unsolved(:cannot_float(:off_the_table(end)))
      and (end == :stern) == (aft_draught > fore_draught)
    return
  }

  expect (F64(solution.afloat.waterline.aft) - aft_draught).abs() < 0.001
  expect (F64(solution.afloat.waterline.fore) - fore_draught).abs() < 0.001

  for i, cut in study.cuts {
    x = F64(cut)
    var shear = -at_stern * x - slope * x * x / 2
    var bending = -at_stern * x * x / 2 - slope * x * x * x / 6
    for (from, to, tonnes) in blocks {
      end = x.clamp(from, to)
      part = tonnes * (end - from) / (to - from)
      shear += part
      bending += part * (x - (from + end) / 2)
    }

    expect (F64(solution.curves.shear[i]) - shear).abs() < 0.02
    expect (F64(solution.curves.bending[i]) - bending).abs() < 1
  }
}

test "a box matches the formulas" (aft: Load, middle: Load, fore: Load) {
  check_box(aft, middle, fore)
}

// These put an end at 9.999 m and at 10.001 m.
test "a box matches the formulas on either side of the table's last draught" {
  heavy: Load = each(2770, 2771)
  check_box(heavy, 2996, 0)
  check_box(0, 2996, heavy)
}

type Length = Int where 20 <= it <= 400
type HoldEnd = Metres where 0.001 <= it <= 19
type Salt = Int where 0 <= it <= 35  // kilograms in a cubic metre
type Spare = Int where 0 <= it <= 2  // kilograms

// A box of 200 m² carries a whole number of kilograms at its last draught. Its two holds are alike
// and lie at its ends, so it's level. Any load up to that has to be solved, and no more.
test "a level ship is solved right up to the table's last draught" (
  length: Length,
  hold_end: HoldEnd,
  salt: Salt,
  spare: Spare,
) {
  bow = Metres.units(1000 * length)
  var ship = barge()
  ship.sections = [ship.sections[0], Section { ..ship.sections[1], x: bow }]
  ship.limits = [ship.limits[0], Limit { ..ship.limits[1], x: bow }]
  ship.lightship[0].to = bow

  full = 200 * length * (1000 + salt) - 2_000_000
  steps = [full - 2 * spare, full + 2].map(kilograms => {
    tonnes = Tonnes.units(kilograms / 2)
    Step {
      name: "Load",
      cargo: [
        Block { name: "Aft", from: 0, to: hold_end, tonnes },
        Block { name: "Fore", from: bow - hold_end, to: bow, tonnes },
      ],
    }
  })

  ship.holds =
    steps[0].cargo.map(block => Hold { name: block.name, from: block.from, to: block.to })
  study = study_plan(ship, Plan { name: "Full", water_density: F64(1000 + salt) / 1000, steps })
  expect study.conditions[0].outcome is :solved(solution)
    and solution.afloat.waterline == flotation.Waterline { aft: 10, fore: 10 }
  expect study.conditions[1].outcome is :unsolved(:cannot_float(:too_heavy(_)))
}
