// Reads the ship's file. Ship's types check each value, and this checks that they fit together.
import ../ship { Ship, total_mass }
import ../units { Position, Tonnes, max_mass }
import ./reading { Invalid, decode }

// Weights are spread in whole kilograms, which are too coarse for a lighter hull.
const min_lightship: Tonnes = 1

pub fn parse_ship(source: [u8]) -> Ship {
  ship = decode<Ship>(:ship, source, e => "{e}")
  check_sections(ship)
  check_lightship(ship)
  check_holds(ship)
  check_limits(ship)
  ship
}

fn check_sections(ship: Ship) {
  count = ship.draughts.size
  for section in ship.sections {
    if section.areas.size != count {
      fail invalid("the section at {section.x} m needs an area for each of {count} draughts")
    }
  }
}

fn check_lightship(ship: Ship) {
  for block in ship.lightship { check_inside(ship, block.name, block.from, block.to) }
  if not (min_lightship <= total_mass(ship.lightship) <= max_mass) {
    fail invalid("the lightship must weigh at least 1 t and at most 10,000,000 t")
  }
}

fn check_holds(ship: Ship) {
  var names = Set<Text>()
  for hold in ship.holds {
    check_inside(ship, hold.name, hold.from, hold.to)
    if names.has(hold.name) { fail invalid("two holds are named '{hold.name}'") }

    names.add(hold.name)
  }
}

fn check_inside(ship: Ship, name: Str, from: Position, to: Position) {
  if from < ship.stern() or to > ship.bow() {
    fail invalid("'{name}' isn't inside the hull, {ship.stern()} to {ship.bow()} m")
  }
}

// A limit is never guessed for a part of the hull that the table leaves out.
fn check_limits(ship: Ship) {
  if ship.limits[0].x != ship.stern() or ship.limits[ship.limits.size - 1].x != ship.bow() {
    fail invalid("the limits must run from end to end, {ship.stern()} to {ship.bow()} m")
  }
}

fn invalid(message: Str) -> Invalid { Invalid { file: :ship, message } }
