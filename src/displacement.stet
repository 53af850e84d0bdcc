// Checks a buoyancy against the draughts that are reported with it, and the ship's table.
//
// Any buoyancy that balances the weight would satisfy the girder, so this is what ties it to the
// hull's shape. It reads the table for itself, and must share no code with the flotation module.
import ./flotation { Afloat }
import ./plan { Density }
import ./ship { Section, Ship }
import ./strips { Cuts }

// Draughts are rounded to a millimetre, and the buoyancy aft of each cut to a kilogram.
const draught_slack = 0.001
const tonnes_slack = 0.002

// Each strip displaces its length times the table's area at its middle, at the waterline there.
pub fn matches_table(afloat: Afloat, ship: Ship, cuts: Cuts, density: Density) -> Bool {
  if afloat.buoyancy.size != cuts.size - 1 { return false }
  (aft, fore) = (F64(afloat.waterline.aft), F64(afloat.waterline.fore))

  for i, tonnes in afloat.buoyancy {
    x = (F64(cuts[i]) + F64(cuts[i + 1])) / 2
    draught = on_line((F64(ship.stern()), aft), (F64(ship.bow()), fore), x)
    tonnes_per_area = F64(cuts[i + 1] - cuts[i]) * density
    least = tonnes_per_area * area_at(ship, x, draught - draught_slack) - tonnes_slack
    most = tonnes_per_area * area_at(ship, x, draught + draught_slack) + tonnes_slack
    if not (least <= F64(tonnes) <= most) { return false }
  }

  true
}

// `x` is between the hull's ends.
fn area_at(ship: Ship, x: F64, draught: F64) -> F64 {
  next = ship.sections.partition_point(section => F64(section.x) < x)
  aft = ship.sections[next - 1]
  fore = ship.sections[next]
  on_line((F64(aft.x), area_of(aft, ship, draught)), (F64(fore.x), area_of(fore, ship, draught)), x)
}

// The hull starts at the keel, and ends at the table's last draught.
fn area_of(section: Section, ship: Ship, draught: F64) -> F64 {
  if draught <= 0 { return 0 }
  if draught >= F64(ship.deepest_draught()) { return section.areas[section.areas.size - 1] }

  above = ship.draughts.partition_point(level => F64(level) < draught)
  on_line(
    (F64(ship.draughts[above - 1]), section.areas[above - 1]),
    (F64(ship.draughts[above]), section.areas[above]),
    draught,
  )
}

// Reads the value at x off the straight line through two points.
fn on_line(from: (F64, F64), to: (F64, F64), x: F64) -> F64 {
  from.1 + (to.1 - from.1) * (x - from.0) / (to.0 - from.0)
}
