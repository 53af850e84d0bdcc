// The ship from the side, with what's in each hold, and the water at the depth and tilt it floats.
import markup
import ./flotation { Waterline }
import ./lettering { Lettering }
import ./panels { Panel }
import ./plan { Step }
import ./ship { Hold, Section, Ship }
import ./svg { Point, Rect }
import ./units { Tonnes }
import ./wording

// How much sea shows beyond each end of the hull.
const sea_room = 16.0

// From one line of a hold's label to the next.
const line_height = 12.0

// `previous` is the step before, so that the holds that have changed since then can stand out.
pub fn profile(area: Rect, ship: Ship, step: Step, previous: Step, waterline: Waterline?) -> Html {
  deck = F64(ship.deepest_draught())
  panel = Panel(Rect { ..area, left: sea_room, top: 0 }, ship, -0.12 * deck, 1.02 * deck)

  // The sea is drawn behind the hull, and again faintly over it, since a line would cross out
  // labels.
  var drawing = svg.line("hull", outline(panel, ship))
  drawing.add(holds(panel, ship, step, previous))
  if waterline is some(water) {
    shape = sea(panel, ship, water)
    drawing = Html.join([svg.line("sea", shape), drawing, svg.line("submerged", shape)])
  }

  // A steep waterline runs out of the picture, and the window cuts it off.
  svg.window(Rect { ..area, left: area.left - sea_room, width: area.width + 2 * sea_room }, drawing)
}

fn sea(panel: Panel, ship: Ship, water: Waterline) -> List<Point> {
  aft = panel.point(ship.stern(), F64(water.aft))
  fore = panel.point(ship.bow(), F64(water.fore))
  drop = (fore.y - aft.y) * sea_room / panel.area.width
  left = Point { x: aft.x - sea_room, y: aft.y - drop }
  right = Point { x: fore.x + sea_room, y: fore.y + drop }
  bed = max(panel.area.bottom(), max(left.y, right.y))
  [left, right, Point { ..right, y: bed }, Point { ..left, y: bed }]
}

// The table's last draught stands in for the deck.
fn outline(panel: Panel, ship: Ship) -> List<Point> {
  deck = F64(ship.deepest_draught())
  var points: List<Point> = [panel.point(ship.bow(), deck), panel.point(ship.stern(), deck)]
  for section in ship.sections {
    points.push(panel.point(section.x, bottom_of(section, ship)))
  }

  points.push(panel.point(ship.bow(), deck))
  points
}

// The highest draught at which a section is still dry.
fn bottom_of(section: Section, ship: Ship) -> F64 {
  F64(ship.draughts[section.areas.count(area => area == 0) - 1])
}

fn holds(panel: Panel, ship: Ship, step: Step, previous: Step) -> Html {
  tiers = stack(ship.holds)
  lower_tiers = tiers.max() else return ""
  deck = F64(ship.deepest_draught())
  (ceiling, floor) = (panel.up.at(0.96 * deck), panel.up.at(0.04 * deck))
  divide = if lower_tiers == 0 { floor } else { panel.up.at(0.32 * deck) }

  // Changed holds are drawn last, so that their neighbours don't cover their outlines.
  var drawing: Html = "", changed: Html = ""
  for i, hold in ship.holds {
    (top, height) = if tiers[i] == 0 {
      (ceiling, divide - ceiling)
    } else {
      each_tier = (floor - divide) / F64(lower_tiers)
      (divide + each_tier * F64(tiers[i] - 1), each_tier)
    }

    left = panel.along.at(F64(hold.from))
    area = Rect { left, top, width: panel.along.at(F64(hold.to)) - left, height }
    tonnes = step.tonnes_in(hold.name)
    if tonnes == previous.tonnes_in(hold.name) {
      drawing.add(compartment(area, hold.name, tonnes, "hold"))
    } else {
      changed.add(compartment(area, hold.name, tonnes, "changed"))
    }
  }

  Html.join([drawing, changed])
}

// Gives each hold the highest tier in which it overlaps no earlier one. Tier 0 is under the deck.
fn stack(holds: [Hold]) -> List<Int> {
  var tiers = List<Int>()
  for i, hold in holds {
    var taken = Set<Int>()
    for j, other in holds[..i] {
      if other.from < hold.to and hold.from < other.to { taken.add(tiers[j]) }
    }

    var tier = 0
    while taken.has(tier) { tier += 1 }
    tiers.push(tier)
  }

  tiers
}

// It shows as much as fits, and the rest when the pointer rests on it.
fn compartment(area: Rect, name: Str, tonnes: Tonnes, edge: Str) -> Html {
  fill = if tonnes == 0 { "empty" } else { "cargo" }
  amount = "{wording.exact(tonnes)} t"
  var drawing = svg.rect("{fill} {edge}", area)

  labels = labels_that_fit(area, name, amount)
  first_line = area.top + area.height / 2 + 9.5 - line_height / 2 * F64(labels.size)
  for row, label in labels {
    y = first_line + line_height * F64(row)
    drawing.add(Lettering.small.draw(area.left + area.width / 2, y, label, "middle"))
  }

  "<g><title>{name}: {amount}</title>{drawing}</g>\n"
}

fn labels_that_fit(area: Rect, name: Str, amount: Str) -> List<Text> {
  choices: List<List<Text>> = [[name, amount], ["{name} {amount}"], [amount]]
  choices.first_where(lines => {
    line_height * F64(lines.size) <= area.height
      and lines.all(line => lettering.hold_label_width(line) <= area.width)
  }) else []
}
