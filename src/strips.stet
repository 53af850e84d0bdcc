// The hull is cut across into thin strips. Within a strip, weight and buoyancy are taken as even.
import ./ship { Block, Limit, Limits, Ship }
import ./units { Metres, Position, Tonnes }

// No strip is longer than the hull divided by this, rounded up to a millimetre.
const strips_per_length = 400

// A shear limit is almost nothing where it's under the ship's largest divided by this.
const taper_ratio = 100

// A taper gets no cut of its own where its limit is under this. Rounding a weight, the buoyancy and
// the limit to kilograms can add 2.5 kg to a shear, which is 2 points of this limit.
const least_taper_limit: Tonnes = 0.125

// The strips' edges, from stern to bow. Strip i lies between cuts i and i + 1.
pub type Cuts = List<Position> where it.size >= 2 and every i in 1..it.size { it[i - 1] < it[i] }

// Cuts wherever anything in the ship's file begins, ends or bends, since shear peaks at such
// places, and closely along a tapered limit. The other cuts are spaced evenly between those.
pub fn cut_hull(ship: Ship) -> Cuts {
  claim follows_ship(result, ship)

  subdivide(landmarks(ship), ship.length().units.ceil_div(strips_per_length))
}

fn landmarks(ship: Ship) -> Cuts {
  claim has_landmarks(result, ship)

  var marks: List<Position> = ship.sections.map(section => section.x)
  for limit in ship.limits { marks.push(limit.x) }
  for block in ship.lightship { marks.extend([block.from, block.to]) }
  for hold in ship.holds { marks.extend([hold.from, hold.to]) }
  marks.append(taper_marks(ship.limits))

  // Every landmark is in the list by now, and putting it in order loses none.
  prove ship.sections.all(section => marks.has(section.x))
  prove ship.limits.all(row => marks.has(row.x))
  prove ship.lightship.all(block => marks.has(block.from) and marks.has(block.to))
  prove ship.holds.all(hold => marks.has(hold.from) and marks.has(hold.to))
  marks.sort()
  marks.dedup()
  marks
}

// Shear really curves a little across a strip. That's lost in an ordinary limit, but where one is
// almost nothing, it can put the worst share well inside a strip.
fn taper_marks(limits: Limits) -> List<Position> {
  largest = limits.map(row => row.shear).max() else panic("there are two or more rows")
  var marks = List<Position>()
  for i in 1..limits.size {
    (aft, fore) = (limits[i - 1], limits[i])
    (tip, root) = if aft.shear < fore.shear { (aft, fore) } else { (fore, aft) }
    if i128(tip.shear.units) * taper_ratio < largest.units { marks.append(grade(tip, root)) }
  }

  marks
}

// Returns a place each time that the shear limit has risen by a quarter, from `tip` toward `root`.
fn grade(tip: Limit, root: Limit) -> List<Position> {
  (low, high) = (i128(tip.shear.units), i128(root.shear.units))
  length = (root.x - tip.x).units.abs()
  var marks = List<Position>(), level = max(low + low / 4, i128(least_taper_limit.units))
  while level < high {
    // This rounds away from the tip, so that the limit there has reached the level.
    distance = Metres.units(Int(((level - low) * length + high - low - 1) / (high - low)))
    marks.push(if tip.x < root.x { tip.x + distance } else { tip.x - distance })
    level += level / 4
  }

  marks
}

// Adds cuts evenly between the marks, so that no strip is longer than `longest` millimetres.
fn subdivide(marks: Cuts, longest: Int) -> Cuts {
  require longest > 0
  claim every mark in marks { result.has(mark) }
  claim every i in 1..result.size { result[i].units - result[i - 1].units <= longest }

  var cuts: List<Position> = [marks[0]]
  for i in 1..marks.size {
    // Each gap is filled from the mark where the last one ended.
    invariant cuts.size > 0 and cuts[cuts.size - 1] == marks[i - 1]
    invariant every j in 1..cuts.size { cuts[j].units - cuts[j - 1].units <= longest }

    gap = (marks[i] - marks[i - 1]).units
    pieces = gap.ceil_div(longest)
    for piece in 0..pieces {
      invariant cuts.size > 0
        and cuts[cuts.size - 1].units == marks[i - 1].units + gap * piece / pieces

      // Every mark so far is still a cut.
      invariant every j in 0..i { cuts.has(marks[j]) }

      prove gap * (piece + 1) / pieces - gap * piece / pieces <= longest
      cuts.push(marks[i - 1] + Metres.units(gap * (piece + 1) / pieces))
    }
  }

  cuts
}

// No landmark is inside a strip, and no strip is longer than a 400th of the hull, rounded up to a
// millimetre.
pub spec fn follows_ship(cuts: Cuts, ship: Ship) -> Bool {
  length = ship.sections[ship.sections.size - 1].x.units - ship.sections[0].x.units
  has_landmarks(cuts, ship)
    and every i in 1..cuts.size { 400 * (cuts[i].units - cuts[i - 1].units - 1) < length }
}

// There's a cut at every section, at every row of limits, and at both ends of each weight and hold.
spec fn has_landmarks(cuts: Cuts, ship: Ship) -> Bool {
  ship.sections.all(section => cuts.has(section.x))
    and ship.limits.all(row => cuts.has(row.x))
    and ship.lightship.all(block => cuts.has(block.from) and cuts.has(block.to))
    and ship.holds.all(hold => cuts.has(hold.from) and cuts.has(hold.to))
}

// Returns the weight on each strip.
//
// Each is a difference of two running totals, so rounding never adds up along the hull.
pub fn spread(blocks: [Block], cuts: Cuts) -> List<Tonnes> {
  require blocks.all(block => cuts[0] <= block.from and block.to <= cuts[cuts.size - 1])
  claim result.size == cuts.size - 1
  claim result.sum() == blocks.sum(block => block.tonnes)
  claim lies_evenly(result, blocks, cuts)

  // No strip weighs less than nothing, and no weight strays outside its block.
  claim every weight in result { weight >= 0 }
  claim every i, weight in result {
    if blocks.all(block => block.to <= cuts[i] or cuts[i + 1] <= block.from) { weight == 0 }
  }

  totals = cuts.map(cut => blocks.sum(block => weight_aft_of(block, cut)))
  List.filled_by(cuts.size - 1, i => totals[i + 1] - totals[i])
}

// The strips aft of each cut carry just the part of each block that's aft of it.
pub spec fn lies_evenly(weights: [Tonnes], blocks: [Block], cuts: Cuts) -> Bool {
  weights.size == cuts.size - 1 and every i, cut in cuts {
    weights[..i].sum() == blocks.sum(block => weight_aft_of(block, cut))
  }
}

fn weight_aft_of(block: Block, x: Position) -> Tonnes {
  // It's in proportion to the part of the block that's aft of x, to within a kilogram.
  spec whole = (block.to - block.from).units
  spec part = (min(max(x, block.from), block.to) - block.from).units
  claim result.units * whole <= block.tonnes.units * part < (result.units + 1) * whole

  if x <= block.from { return 0 }
  if x >= block.to { return block.tonnes }
  Tonnes.units(block.tonnes.units * (x - block.from).units / (block.to - block.from).units)
}
