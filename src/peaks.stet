// Looks between the cuts. Shear and the limits run straight across a strip, so shear's share is
// largest at a cut. But bending is a parabola, which can peak inside a strip.
part proofs/bearing, proofs/peaks

import ./girder { Curves }
import ./safety
import ./ship { Limit, Limits }
import ./strain { Strain, bending_strain, interpolate }
import ./strips { Cuts }
import ./units { Metres, Position, TonneMetres, Tonnes }

// The limits and the loads at one cut.
data Station { limit: Limit, shear: Tonnes, bending: TonneMetres }

// The two ends of a strip. An `offset` is a place in it, in millimetres from its aft end.
data Span { aft: Station, fore: Station }

// Returns the worst bending at any millimetre of the hull. `limits` has a row for each cut.
pub fn worst_bending(limits: [Limit], curves: Curves) -> Strain {
  require lines_up(limits, curves)
  claim bounds_bending(result, limits, curves)
  claim strain.is_no_worse(strain.worst_bending_at_cuts(limits, curves.bending), result)
  claim if not result.is_over_limit() {
    every i, limit in limits { -limit.sagging <= curves.bending[i] <= limit.hogging }
  }

  claim result == strain.worst_bending_at_cuts(limits, curves.bending)
    or any i in 1..limits.size { span_before(limits, curves, i).has_bending(result) }

  // Starting from the worst of the cuts leaves only a few strips to search.
  at_cuts = strain.worst_bending_at_cuts(limits, curves.bending)
  var worst = at_cuts
  for i in 1..limits.size {
    invariant every j in 1..i { span_before(limits, curves, j).has_bending_within(worst) }
    invariant worst == at_cuts or ranks_above(worst, at_cuts)
    invariant worst == at_cuts
      or any j in 1..i { span_before(limits, curves, j).has_bending(worst) }

    span = span_before(limits, curves, i)
    if span.may_outrank(worst) {
      spec rival = worst
      worst = span.search(worst)
      prove every j in 1..i { span_before(limits, curves, j).has_bending_within(worst) } by {
        bounds_pass_on(span_before(limits, curves, j), rival, worst)
      }
    }
  }

  worst
}

fn lines_up(limits: [Limit], curves: Curves) -> Bool {
  limits.size >= 2
    and curves.shear.size == limits.size
    and curves.bending.size == limits.size
    and every i in 1..limits.size { limits[i - 1].x < limits[i].x }
}

// The strip that ends at cut i.
fn span_before(limits: [Limit], curves: Curves, i: Size) -> Span {
  Span {
    aft: Station {
      limit: limits[i - 1],
      shear: curves.shear[i - 1],
      bending: curves.bending[i - 1],
    },
    fore: Station { limit: limits[i], shear: curves.shear[i], bending: curves.bending[i] },
  }
}

fn Span.length(self) -> Int { @fore.limit.x.units - @aft.limit.x.units }

// Bending strays from the straight line between a strip's ends by at most an eighth of its net load
// times its length. This allows a fifth, which is a whole number of units.
fn Span.may_outrank(self, worst: Strain) -> Bool {
  require @length() > 0
  claim result or @has_bending_within(worst)

  bulge = TonneMetres.units(2 * (@fore.shear - @aft.shear).units.abs() * @length())
  start = @aft.limit.x
  proof ends_bound_the_strip(self, bulge.units, worst)
  @aft.may_outrank(worst, bulge, start) or @fore.may_outrank(worst, bulge, start)
}

// A tie goes to the point further aft, so this counts as if it were at the strip's `start`.
fn Station.may_outrank(self, worst: Strain, bulge: TonneMetres, start: Position) -> Bool {
  require bulge >= 0
  claim result or @has_room(worst, bulge.units, start.units)

  limit = Limit { ..@limit, x: start }
  bending_strain(limit, @bending + bulge).outranks(worst)
    or bending_strain(limit, @bending - bulge).outranks(worst)
}

// Returns `rival`, unless there's a worse point in this strip.
fn Span.search(self, rival: Strain) -> Strain {
  require @length() > 0
  claim @has_bending_within(result)
  claim result == rival or (ranks_above(result, rival) and @has_bending(result))

  var worst = rival
  for offset in 0..@length() + 1 {
    invariant every done in 0..offset { @is_bending_within(worst, done) }

    // The rival only ever gives way to a worse point of this strip.
    invariant worst == rival or (ranks_above(worst, rival) and @has_bending(worst))

    here = @strain_at(offset)
    proof rounding_is_safe(self, here, offset)
    if here.outranks(worst) {
      prove every done in 0..offset { @is_bending_within(here, done) }
      worst = here
    } else {
      proof bound_passes_on(self, offset, here, worst)
    }
  }

  worst
}

// The load is rounded up and the limit down, so that rounding never hides an excess.
fn Span.strain_at(self, offset: Int) -> Strain {
  require @length() > 0 and 0 <= offset <= @length()
  claim result.x.units == @aft.limit.x.units + offset
  claim @has_bending(result)

  length = @length()
  (behind, ahead) = (i128(offset), i128(length - offset))
  net_load = (@fore.shear - @aft.shear).units
  scaled = @aft.bending.units * ahead + @fore.bending.units * behind - 5 * behind * ahead * net_load

  x = @aft.limit.x + Metres.units(offset)
  load = Int((scaled.abs() + length - 1) / length)
  if scaled >= 0 {
    limit = interpolate(@aft.limit.hogging.units, @fore.limit.hogging.units, offset, length)
    Strain { kind: :hogging, x, load, limit }
  } else {
    limit = interpolate(@aft.limit.sagging.units, @fore.limit.sagging.units, offset, length)
    Strain { kind: :sagging, x, load, limit }
  }
}

// The rest says what holds between the cuts, for the claims above. So that nothing is rounded, each
// load and limit is multiplied by its strip's length in millimetres.

// No millimetre of the hull has a larger share of its limit, and none further aft has an equal one.
pub spec fn bounds_bending(worst: Strain, limits: [Limit], curves: Curves) -> Bool {
  lines_up(limits, curves)
    and every i in 1..limits.size { span_before(limits, curves, i).has_bending_within(worst) }
}

// The same, for shear in either direction.
pub spec fn bounds_shear(worst: Strain, limits: [Limit], curves: Curves) -> Bool {
  lines_up(limits, curves)
    and every i in 1..limits.size { span_before(limits, curves, i).has_shear_within(worst) }
}

// The point is between the hull's ends, unless there's no load at it.
pub spec fn spares_the_ends(strain: Strain, limits: [Limit]) -> Bool {
  strain.load == 0 or (limits.size > 0 and limits[0].x < strain.x < limits[limits.size - 1].x)
}

spec fn Span.has_shear_within(self, worst: Strain) -> Bool {
  every offset in 0..@length() + 1 { @is_shear_within(worst, offset) }
}

spec fn Span.is_shear_within(self, worst: Strain, offset: Int) -> Bool {
  x = @aft.limit.x.units + offset
  leads(worst, x, @shear(offset), @shear_limit(offset))
    and leads(worst, x, -@shear(offset), @shear_limit(offset))
}

spec fn Span.has_bending_within(self, worst: Strain) -> Bool {
  every offset in 0..@length() + 1 { @is_bending_within(worst, offset) }
}

spec fn Span.is_bending_within(self, worst: Strain, offset: Int) -> Bool {
  x = @aft.limit.x.units + offset
  leads(worst, x, @bending(offset), @hogging(offset))
    and leads(worst, x, -@bending(offset), @sagging(offset))
}

// Whether `worst` has at least the share that a load at x has, and more if x is further aft.
spec fn leads(worst: Strain, x: Int, load: Int, limit: Int) -> Bool {
  if x < worst.x.units {
    load * worst.limit < worst.load * limit
  } else {
    load * worst.limit <= worst.load * limit
  }
}

spec fn ranks_above(strain: Strain, other: Strain) -> Bool {
  leads(strain, other.x.units, other.load, other.limit)
}

// The strain is at a place in this strip, with the load there rounded up and the limit down.
spec fn Span.has_bending(self, strain: Strain) -> Bool {
  offset = strain.x.units - @aft.limit.x.units
  is_hogging = @bending(offset) >= 0
  load = if is_hogging { @bending(offset) } else { -@bending(offset) }
  limit = if is_hogging { @hogging(offset) } else { @sagging(offset) }
  0 <= offset <= @length()
    and strain.kind == (if is_hogging { :hogging } else { :sagging })
    and (strain.load - 1) * @length() < load <= strain.load * @length()
    and strain.limit * @length() <= limit < (strain.limit + 1) * @length()
}

spec fn Span.shear(self, offset: Int) -> Int {
  @across(@aft.shear.units, @fore.shear.units, offset)
}

spec fn Span.shear_limit(self, offset: Int) -> Int {
  @across(@aft.limit.shear.units, @fore.limit.shear.units, offset)
}

spec fn Span.bending(self, offset: Int) -> Int {
  @across(@aft.bending.units, @fore.bending.units, offset)
    - 5 * offset * (@length() - offset) * (@fore.shear.units - @aft.shear.units)
}

spec fn Span.hogging(self, offset: Int) -> Int {
  @across(@aft.limit.hogging.units, @fore.limit.hogging.units, offset)
}

spec fn Span.sagging(self, offset: Int) -> Int {
  @across(@aft.limit.sagging.units, @fore.limit.sagging.units, offset)
}

// A straight line from one end's value to the other's.
spec fn Span.across(self, from: Int, to: Int, offset: Int) -> Int {
  from * (@length() - offset) + to * offset
}

spec fn Station.has_room(self, worst: Strain, bulge: Int, start: Int) -> Bool {
  leads(worst, start, @bending.units + bulge, @limit.hogging.units)
    and leads(worst, start, bulge - @bending.units, @limit.sagging.units)
}
