// The three plots of one step: weight and buoyancy, shear, and bending.
import markup
import ./condition { Condition }
import ./lettering { Lettering }
import ./scale { Scale }
import ./ship { Ship }
import ./solution { Solution }
import ./strain { Strain }
import ./study { Study }
import ./svg { Point, Rect }
import ./units { Position, Tonnes }
import ./wording

// The largest values of the solved steps, which are all drawn to them so that they compare by eye.
// An unsolved step is left out, since one mistyped weight would flatten every other step's plot.
pub data Extents { per_metre: F64, shear: F64, bending: F64 }

pub fn Extents.of(study: Study) -> Extents {
  var most = Extents { per_metre: 0, shear: 0, bending: 0 }
  for limit in study.limits {
    most.shear = max(most.shear, F64(limit.shear))
    most.bending = max(most.bending, F64(max(limit.hogging, limit.sagging)))
  }

  for condition in study.conditions {
    :solved(solution) = condition.outcome else continue
    most.per_metre = max(most.per_metre, peak_per_metre(study.cuts, condition.weight))
    most.per_metre = max(most.per_metre, peak_per_metre(study.cuts, solution.afloat.buoyancy))
    for value in solution.curves.shear { most.shear = max(most.shear, F64(value).abs()) }
    for value in solution.curves.bending { most.bending = max(most.bending, F64(value).abs()) }
  }

  most
}

pub fn peak_per_metre(cuts: [Position], masses: [Tonnes]) -> F64 {
  per_metre(cuts, masses).max() else panic("a hull has at least one strip")
}

fn per_metre(cuts: [Position], masses: [Tonnes]) -> List<F64> {
  List.filled_by(masses.size, i => F64(masses[i]) / F64(cuts[i + 1] - cuts[i]))
}

// A plot of something along the hull, with the stern at the left.
pub data Panel { area: Rect, along: Scale, up: Scale }

pub fn Panel.new(area: Rect, ship: Ship, low: F64, high: F64) -> Panel {
  Panel {
    area,
    along: Scale {
      low: F64(ship.stern()),
      high: F64(ship.bow()),
      start: area.left,
      end: area.right(),
    },
    up: Scale { low, high, start: area.bottom(), end: area.top },
  }
}

pub fn Panel.point(self, x: Position, value: F64) -> Point {
  Point { x: @along.at(F64(x)), y: @up.at(value) }
}

pub fn Panel.weights(self, study: Study, lightship: [Tonnes], condition: Condition) -> Html {
  var drawing = @staircase("cargo", study.cuts, condition.weight)
  drawing.add(@staircase("lightship", study.cuts, lightship))
  if condition.outcome is :solved(solution) {
    drawing.add(@staircase("buoyancy", study.cuts, solution.afloat.buoyancy))
  }

  drawing.add(@grid("Weight and buoyancy, t/m"))
  drawing
}

pub fn Panel.shear(self, ship: Ship, study: Study, solution: Solution) -> Html {
  Html.join([
    @envelope(ship.limits.map(row => (row.x, -F64(row.shear), F64(row.shear)))),
    @grid("Shear, t"),
    @curve(
      "shear",
      study.cuts,
      solution.curves.shear.map(value => F64(value)),
      solution.worst_shear,
    ),
  ])
}

pub fn Panel.bending(self, ship: Ship, study: Study, solution: Solution) -> Html {
  values = solution.curves.bending.map(value => F64(value))
  Html.join([
    @envelope(ship.limits.map(row => (row.x, -F64(row.sagging), F64(row.hogging)))),
    @grid("Bending, t·m (+ hogging, − sagging)"),
    @curve("bending", study.cuts, values, solution.worst_bending),
  ])
}

// The distances along the hull, below the panel.
pub fn Panel.ruler(self) -> Html {
  y = @area.bottom() + 15
  Html.join(@along.ticks(60).map(x => {
    Lettering.small.draw(@along.at(x), y, "{wording.figure(x)} m", "quiet middle")
  }))
}

fn Panel.grid(self, caption: Str) -> Html {
  var drawing = Lettering.small.draw(@area.left, @area.top - 6, caption, "quiet strong")
  for value in @up.ticks(16) {
    y = @up.at(value)
    across = [Point { x: @area.left, y }, Point { x: @area.right(), y }]
    drawing.add(svg.line(if value == 0 { "zero" } else { "grid" }, across))
    drawing.add(Lettering.small.draw(@area.left - 6, y + 3.5, wording.figure(value), "quiet end"))
  }

  for distance in @along.ticks(60) {
    x = @along.at(distance)
    drawing.add(svg.line("grid", [Point { x, y: @area.top }, Point { x, y: @area.bottom() }]))
  }

  drawing
}

fn Panel.staircase(self, style: Str, cuts: [Position], masses: [Tonnes]) -> Html {
  var points: List<Point> = [@point(cuts[0], 0)]
  for i, value in per_metre(cuts, masses) {
    points.extend([@point(cuts[i], value), @point(cuts[i + 1], value)])
  }

  points.push(@point(cuts[masses.size], 0))
  svg.line(style, points)
}

// Shades all that's beyond the limits. Each row has a position, and the lowest and highest values.
fn Panel.envelope(self, rows: [(Position, F64, F64)]) -> Html {
  upper = rows.map(((x, _, high)) => @point(x, high))
  lower = rows.map(((x, low, _)) => @point(x, low))
  Html.join([
    svg.rect("forbidden", @area),
    svg.line("allowed", copy upper + lower.reversed()),
    svg.line("limit", upper),
    svg.line("limit", lower),
  ])
}

// Draws a curve, and marks its worst point with a line from there to the limit.
fn Panel.curve(self, style: Str, cuts: [Position], values: [F64], worst: Strain) -> Html {
  var drawing =
    svg.line("curve {style}", List.filled_by(cuts.size, i => @point(cuts[i], values[i])))
  if worst.load == 0 { return drawing }

  // Only bending is ever worst between two cuts, and its kind says which way it goes.
  is_negative = match worst.kind {
    :shear => values[cuts.find(worst.x) else panic("the worst shear is at a cut")] < 0
    :hogging => false
    :sagging => true
  }

  side = if is_negative { -1.0 } else { 1.0 }
  mark = @point(worst.x, side * F64(worst.load) / F64(worst.kind.scale))
  limit = @point(worst.x, side * F64(worst.limit) / F64(worst.kind.scale))
  color = if worst.is_over_limit() { "alarm" } else { style }
  drawing.add(svg.line("gap", [mark, limit]))
  drawing.add(svg.dot("marker {color}", mark.x, mark.y))

  // The label goes above the panel, where it can't hide the curve.
  label = "{wording.percent(worst)} at {wording.position(worst)} m"
  drawing.add(Lettering.plain.draw(@area.right(), @area.top - 6, label, "strong end {color}"))
  drawing
}
