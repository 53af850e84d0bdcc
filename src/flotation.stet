// Finds the depth and tilt at which the hull carries a given weight.
//
// This search is the only part that's done in floating point. It only proposes a buoyancy, and the
// girder module then tests in exact arithmetic whether that balances the weight.
import ./girder
import ./plan { Density }
import ./ship { Ship }
import ./strips { Cuts }
import ./units { Metres, Position, Tonnes }

// The draughts at the first and last sections. One is negative if that end is out of the water.
pub data Waterline { aft: Metres, fore: Metres }

// `buoyancy` is the weight of the water that each strip displaces.
pub data Afloat { waterline: Waterline, buoyancy: List<Tonnes> }

pub type End = stern | bow
pub type CannotFloat = too_heavy(capacity: Tonnes) | off_the_table(End)

// The ship's table, worked out for the middle of each strip.
pub type Hull {
  pub readonly deepest: Metres,
  length: F64,
  tolerance: F64,  // the moment that counts as zero, in a Resultant's units
  draughts: List<F64>,
  strips: List<Strip>,
}

// `place` runs from -0.5 at the stern to 0.5 at the bow. `displaced` has tonnes for each draught.
data Strip { place: F64, displaced: List<F64> }

// A waterline during the search. `trim` is the forward draught less the aft one.
data Attitude { midships: F64, trim: F64 }

// A total in tonnes, and its moment about midships in tonnes times the hull's length.
data Resultant { force: F64 = 0, moment: F64 = 0 }

pub fn Hull.new(ship: Ship, cuts: Cuts, density: Density) -> Hull {
  length = F64(ship.length())
  strips = List.filled_by(cuts.size - 1, i => {
    tonnes_per_area = F64(cuts[i + 1] - cuts[i]) * density
    Strip {
      place: (middle(cuts[i], cuts[i + 1]) - F64(ship.stern())) / length - 0.5,
      displaced: areas_between(ship, cuts[i], cuts[i + 1]).map(area => area * tonnes_per_area),
    }
  })

  draughts = ship.draughts.map(draught => F64(draught))
  tolerance = F64(girder.tolerance(ship.length()).bending) / length
  Hull { deepest: ship.deepest_draught(), length, tolerance, draughts, strips }
}

fn middle(from: Position, to: Position) -> F64 { F64(from + to) / 2 }

// Returns a strip's mean area at each of the table's draughts.
fn areas_between(ship: Ship, from: Position, to: Position) -> List<F64> {
  next = ship.sections.partition_point(section => section.x <= from)
  aft = ship.sections[next - 1]
  fore = ship.sections[next]
  fraction = (middle(from, to) - F64(aft.x)) / F64(fore.x - aft.x)
  List.filled_by(aft.areas.size, i => blend(aft.areas[i], fore.areas[i], fraction))
}

fn blend(from: F64, to: F64, fraction: F64) -> F64 { from + (to - from) * fraction }

// `weights` has the weight on each strip.
pub fn Hull.float(self, weights: [Tonnes]) -> Afloat fails CannotFloat {
  claim if succeeds {
    result.waterline.aft <= @deepest and result.waterline.fore <= @deepest
  }

  capacity = to_tonnes(@lift(Attitude { midships: F64(@deepest), trim: 0 }).force)
  if weights.sum() > capacity { fail CannotFloat.too_heavy(capacity) }

  var load = Resultant {}
  for i, strip in @strips { load.add(F64(weights[i]), strip.place) }

  attitude = @find_attitude(load)
  waterline = attitude.waterline()
  if waterline.aft > @deepest { fail CannotFloat.off_the_table(:stern) }
  if waterline.fore > @deepest { fail CannotFloat.off_the_table(:bow) }

  Afloat { waterline, buoyancy: @buoyancy(attitude) }
}

fn Hull.find_attitude(self, load: Resultant) -> Attitude {
  // With the displacement held, trimming by the bow can only move the buoyancy forward. So the
  // search can halve its way to the answer, from 45 degrees each way.
  trim = bisect(-@length, @length, trim => @lift(@settle(load.force, trim)).moment < load.moment)
  found = @settle(load.force, trim)
  waterline = found.waterline()
  if max(waterline.aft, waterline.fore) <= @deepest { return found }

  // A hull that's down to its last draught has no buoyancy left to move, so mere rounding sends the
  // search off the table. It floats level if that balances it.
  level = @settle(load.force, 0)
  if (@lift(level).moment - load.moment).abs() <= @tolerance { level } else { found }
}

// Returns the attitude with this trim at which the hull displaces `weight`.
fn Hull.settle(self, weight: F64, trim: F64) -> Attitude {
  rise = trim.abs() / 2
  midships = bisect(
    -rise,
    F64(@deepest) + rise,
    midships => @lift(Attitude { midships, trim }).force < weight,
  )
  Attitude { midships, trim }
}

// Returns where `is_too_low` turns from true to false, or the nearer end if it doesn't.
fn bisect(from: F64, to: F64, is_too_low: fn(F64) -> Bool) -> F64 {
  var low = from, high = to
  for _ in 0..52 {  // An F64 has this many bits after the point.
    guess = (low + high) / 2
    if is_too_low(guess) { low = guess } else { high = guess }
  }

  (low + high) / 2
}

fn Hull.lift(self, attitude: Attitude) -> Resultant {
  var lift = Resultant {}
  for strip in @strips { lift.add(@displaced(strip, attitude), strip.place) }
  lift
}

// This rounds the running total and not each strip, so that rounding doesn't add up.
fn Hull.buoyancy(self, attitude: Attitude) -> List<Tonnes> {
  var buoyancy = List<Tonnes>(), total = 0.0
  for strip in @strips {
    before = to_tonnes(total)
    total += @displaced(strip, attitude)
    buoyancy.push(to_tonnes(total) - before)
  }

  buoyancy
}

// The search may try draughts past the table, where the hull is taken to end. `float` refuses an
// answer that's there.
fn Hull.displaced(self, strip: Strip, attitude: Attitude) -> F64 {
  draught = attitude.draught_at(strip.place)
  above = @draughts.partition_point(level => level < draught)
  if above == 0 { return 0 }
  if above == @draughts.size { return strip.displaced[above - 1] }
  fraction = (draught - @draughts[above - 1]) / (@draughts[above] - @draughts[above - 1])
  blend(strip.displaced[above - 1], strip.displaced[above], fraction)
}

fn Attitude.draught_at(self, place: F64) -> F64 { @midships + @trim * place }

fn Attitude.waterline(self) -> Waterline {
  Waterline { aft: to_metres(@draught_at(-0.5)), fore: to_metres(@draught_at(0.5)) }
}

fn Resultant.add(edit self, tonnes: F64, place: F64) {
  @force += tonnes
  @moment += tonnes * place
}

fn to_tonnes(tonnes: F64) -> Tonnes {
  Tonnes.from_float(tonnes, :half_even) else panic("the table's ranges keep a displacement small")
}

fn to_metres(metres: F64) -> Metres {
  Metres.from_float(metres, :half_even) else panic("the search stays near the hull")
}
