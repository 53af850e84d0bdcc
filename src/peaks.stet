// Looks between the cuts. Shear and the limits run straight across a strip, so shear's share is
// largest at a cut. But bending is a parabola, which can peak inside a strip.
import ./girder { Curves }
import ./ship { Limit }
import ./strain { Strain, bending_strain, interpolate }
import ./units { Metres, Position, TonneMetres, Tonnes }

// The limits and the loads at one cut.
data Station { limit: Limit, shear: Tonnes, bending: TonneMetres }

// The two ends of a strip. An `offset` is a place in it, in millimetres from its aft end.
data Span { aft: Station, fore: Station }

// Returns the worst bending at any millimetre of the hull. `limits` has a row for each cut.
pub fn worst_bending(limits: [Limit], curves: Curves) -> Strain {
  require lines_up(limits, curves)

  // Starting from the worst of the cuts leaves only a few strips to search.
  var worst = strain.worst_bending(limits, curves.bending)
  for i in 1..limits.size {
    span = Span { aft: station(limits, curves, i - 1), fore: station(limits, curves, i) }
    if span.may_outrank(worst) { worst = span.search(worst) }
  }

  worst
}

fn lines_up(limits: [Limit], curves: Curves) -> Bool {
  limits.size >= 2
    and curves.shear.size == limits.size
    and curves.bending.size == limits.size
    and every i in 1..limits.size { limits[i - 1].x < limits[i].x }
}

fn station(limits: [Limit], curves: Curves, i: Size) -> Station {
  Station { limit: limits[i], shear: curves.shear[i], bending: curves.bending[i] }
}

fn Span.length(self) -> Int { @fore.limit.x.units - @aft.limit.x.units }

// Bending strays from the straight line between a strip's ends by at most an eighth of its net load
// times its length. This allows a fifth, which is a whole number of units.
fn Span.may_outrank(self, worst: Strain) -> Bool {
  bulge = TonneMetres.units(2 * (@fore.shear - @aft.shear).units.abs() * @length())
  start = @aft.limit.x
  @aft.may_outrank(worst, bulge, start) or @fore.may_outrank(worst, bulge, start)
}

// A tie goes to the point further aft, so this counts as if it were at the strip's `start`.
fn Station.may_outrank(self, worst: Strain, bulge: TonneMetres, start: Position) -> Bool {
  limit = Limit { ..@limit, x: start }
  bending_strain(limit, @bending + bulge).outranks(worst)
    or bending_strain(limit, @bending - bulge).outranks(worst)
}

// Returns `rival`, unless there's a worse point in this strip.
fn Span.search(self, rival: Strain) -> Strain {
  var worst = rival
  for offset in 0..@length() + 1 {
    here = @strain_at(offset)
    if here.outranks(worst) { worst = here }
  }

  worst
}

// The load is rounded up and the limit down, so that rounding never hides an excess.
fn Span.strain_at(self, offset: Int) -> Strain {
  length = @length()
  (behind, ahead) = (i128(offset), i128(length - offset))
  net_load = (@fore.shear - @aft.shear).units
  scaled = @aft.bending.units * ahead + @fore.bending.units * behind - 5 * behind * ahead * net_load

  x = @aft.limit.x + Metres.units(offset)
  load = Int((scaled.abs() + length - 1) / length)
  if scaled >= 0 {
    limit = interpolate(@aft.limit.hogging.units, @fore.limit.hogging.units, offset, length)
    Strain { kind: :hogging, x, load, limit }
  } else {
    limit = interpolate(@aft.limit.sagging.units, @fore.limit.sagging.units, offset, length)
    Strain { kind: :sagging, x, load, limit }
  }
}
