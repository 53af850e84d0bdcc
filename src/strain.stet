// Sets shear and bending against the ship's limits, and picks the worst point.
import ./ship { Limit, Limits }
import ./units { Position, TonneMetres, Tonnes }

// `scale` is how many of a Strain's counts make one `unit`.
pub table Kind | unit: Str | scale: Int {
  shear        | "t"       | 1000
  hogging      | "t·m"     | 10_000_000
  sagging      | "t·m"     | 10_000_000
}

// The size of a load at one place, and the limit there. Both are exact counts, so that shares of
// different limits compare with no rounding.
pub data Strain { kind: Kind, x: Position, load: Int, limit: Int } where load >= 0 and limit > 0

pub fn Strain.is_over_limit(self) -> Bool { @load > @limit }

// The share of the limit, in tenths of a percent. It's rounded up, so that a load that's over its
// limit never shows as 100.0%.
pub fn Strain.per_mille(self) -> i128 {
  claim (result - 1) * @limit < 1000 * @load <= result * @limit
  claim (result > 1000) == @is_over_limit()

  (i128(@load) * 1000 + @limit - 1) / @limit
}

// The claims compare shares with this, so that they don't rely on `exceeds`.
pub spec fn is_no_worse(strain: Strain, than: Strain) -> Bool {
  strain.load * than.limit <= than.load * strain.limit
}

// Whether this has a larger share than `other`. The program compares shares only through this.
pub fn Strain.exceeds(self, other: Strain) -> Bool {
  claim result == not is_no_worse(self, other)

  i128(@load) * other.limit > i128(other.load) * @limit
}

// Whether this has a larger share than `other`, or an equal one further aft.
pub fn Strain.outranks(self, other: Strain) -> Bool {
  @exceeds(other) or (not other.exceeds(self) and @x < other.x)
}

// Returns the position of the largest share, or of the first of several that tie.
pub fn find_worst(strains: [Strain]) -> Size {
  require strains.size > 0
  claim result < strains.size
  claim every strain in strains { is_no_worse(strain, strains[result]) }
  claim every i in 0..result { not is_no_worse(strains[result], strains[i]) }
  claim strains[result].is_over_limit() == strains.any(strain => strain.is_over_limit())

  var worst: Size = 0
  for i, strain in strains {
    if strain.exceeds(strains[worst]) { worst = i }
  }

  worst
}

// `limits` and `shear` have a value for each cut. Of equal shares, it takes the furthest aft.
pub fn worst_shear(limits: [Limit], shear: [Tonnes]) -> Strain {
  require limits.size == shear.size and shear.size > 0
  claim any i in 0..shear.size {
    result == shear_strain(limits[i], shear[i]) and every aft in 0..i {
      not is_no_worse(result, shear_strain(limits[aft], shear[aft]))
    }
  }

  claim every i in 0..shear.size { is_no_worse(shear_strain(limits[i], shear[i]), result) }
  claim (not result.is_over_limit())
    == every i in 0..shear.size { -limits[i].shear <= shear[i] <= limits[i].shear }

  strains = List.filled_by(shear.size, i => shear_strain(limits[i], shear[i]))
  strains[find_worst(strains)]
}

// `limits` and `bending` have a value for each cut. Of equal shares, it takes the furthest aft.
// Bending can be worse between the cuts, where `peaks.worst_bending` looks too.
pub fn worst_bending_at_cuts(limits: [Limit], bending: [TonneMetres]) -> Strain {
  require limits.size == bending.size and bending.size > 0
  claim any i in 0..bending.size {
    result == bending_strain(limits[i], bending[i]) and every aft in 0..i {
      not is_no_worse(result, bending_strain(limits[aft], bending[aft]))
    }
  }

  claim every i in 0..bending.size { is_no_worse(bending_strain(limits[i], bending[i]), result) }
  claim (not result.is_over_limit())
    == every i in 0..bending.size { -limits[i].sagging <= bending[i] <= limits[i].hogging }

  strains = List.filled_by(bending.size, i => bending_strain(limits[i], bending[i]))
  strains[find_worst(strains)]
}

fn shear_strain(limit: Limit, shear: Tonnes) -> Strain {
  Strain { kind: :shear, x: limit.x, load: shear.units.abs(), limit: limit.shear.units }
}

pub fn bending_strain(limit: Limit, bending: TonneMetres) -> Strain {
  if bending >= 0 {
    Strain { kind: :hogging, x: limit.x, load: bending.units, limit: limit.hogging.units }
  } else {
    Strain { kind: :sagging, x: limit.x, load: -bending.units, limit: limit.sagging.units }
  }
}

// Reads the limits at x off the straight line between the rows on either side.
pub fn limit_at(limits: Limits, x: Position) -> Limit {
  require limits[0].x <= x <= limits[limits.size - 1].x
  claim is_read_off(result, limits, x)

  next = max(limits.partition_point(limit => limit.x < x), 1)
  aft = limits[next - 1]
  fore = limits[next]
  part = (x - aft.x).units
  whole = (fore.x - aft.x).units
  limit = Limit {
    x,
    shear: Tonnes.units(interpolate(aft.shear.units, fore.shear.units, part, whole)),
    hogging: TonneMetres.units(interpolate(aft.hogging.units, fore.hogging.units, part, whole)),
    sagging: TonneMetres.units(interpolate(aft.sagging.units, fore.sagging.units, part, whole)),
  }

  // On a row, the lines on either side of it both give the row itself.
  prove is_between(limit, aft, fore)
  prove if x == fore.x { limit == fore }
  prove every row in 1..limits.size {
    if limits[row - 1].x <= x <= limits[row].x { row == next or (row == next + 1 and x == fore.x) }
  }

  limit
}

// `limits` has a row for each cut, which is on the table's line through it, rounded down.
pub spec fn are_read_off(limits: [Limit], table: Limits, cuts: [Position]) -> Bool {
  limits.size == cuts.size and every i, cut in cuts { is_read_off(limits[i], table, cut) }
}

spec fn is_read_off(limit: Limit, table: Limits, x: Position) -> Bool {
  limit.x == x and table[0].x <= x <= table[table.size - 1].x and every row in 1..table.size {
    if table[row - 1].x <= x <= table[row].x { is_between(limit, table[row - 1], table[row]) }
  }
}

pub spec fn is_between(limit: Limit, aft: Limit, fore: Limit) -> Bool {
  part = (limit.x - aft.x).units
  whole = (fore.x - aft.x).units
  0 <= part <= whole
    and is_on_line(limit.shear.units, aft.shear.units, fore.shear.units, part, whole)
    and is_on_line(limit.hogging.units, aft.hogging.units, fore.hogging.units, part, whole)
    and is_on_line(limit.sagging.units, aft.sagging.units, fore.sagging.units, part, whole)
}

spec fn is_on_line(value: Int, from: Int, to: Int, part: Int, whole: Int) -> Bool {
  value * whole <= from * whole + (to - from) * part < (value + 1) * whole
}

// This rounds down, which is the safe side for a limit.
pub fn interpolate(from: Int, to: Int, part: Int, whole: Int) -> Int {
  require from > 0 and to > 0 and 0 <= part <= whole and whole > 0
  claim is_on_line(result, from, to, part, whole)

  Int((i128(from) * (whole - part) + i128(to) * part) / whole)
}
