// The proof that a step whose worst points are within their limits doesn't overload the hull.
part of peaks

pub proof fn worst_points_decide(
  table: Limits,
  cuts: Cuts,
  limits: [Limit],
  weight: [Tonnes],
  buoyancy: [Tonnes],
  curves: Curves,
  shear: Strain,
  bending: Strain,
) {
  require weight.size == cuts.size - 1 and buoyancy.size == weight.size
  require girder.describes(curves, cuts, weight, buoyancy, cuts.size)
  require strain.are_read_off(limits, table, cuts) and table.all(row => cuts.has(row.x))

  spec loads = curves.without_residue(cuts)

  require bounds_shear(shear, limits, loads) and bounds_bending(bending, limits, loads)

  claim if shear.load <= shear.limit and bending.load <= bending.limit {
    safety.bears(table, cuts, weight, buoyancy)
  }

  if shear.load <= shear.limit and bending.load <= bending.limit {
    prove every strip in 0..weight.size {
      any row in 1..table.size {
        safety.strip_bears(table[row - 1], table[row], cuts, weight, buoyancy, strip)
      }
    } by {
      spec row = row_after(table, cuts, strip, table.size - 1)
      spec summed = span_before(limits, curves, strip + 1)
      spec span = span_before(limits, loads, strip + 1)
      spec (aft, fore) = (table[row - 1], table[row])
      prove every x in cuts[strip].units..cuts[strip + 1].units + 1 {
        safety.point_bears(
          aft,
          fore,
          x,
          safety.shear_at(cuts, weight, buoyancy, strip, x),
          safety.bending_at(cuts, weight, buoyancy, strip, x)
            - safety.residue_at(cuts, weight, buoyancy, strip, x),
          cuts[strip + 1].units - cuts[strip].units,
        )
      } by {
        follows_statics(summed, cuts, weight, buoyancy, curves, strip, x - cuts[strip].units)
        residue_comes_off(cuts, limits, weight, buoyancy, curves, strip, x - cuts[strip].units)
        stays_within_rows(span, aft, fore, shear, bending, x - cuts[strip].units)
      }
    }
  }
}

// With a cut at every row, no strip straddles one. This finds the first row that's past a strip.
spec fn row_after(table: Limits, cuts: Cuts, strip: Int, last: Int) -> Int {
  require 0 <= strip < cuts.size - 1 and 1 <= last < table.size
  require table[0].x <= cuts[strip] and cuts[strip + 1] <= table[last].x
  require table.all(row => cuts.has(row.x))
  claim 1 <= result <= last
  claim table[result - 1].x <= cuts[strip] and cuts[strip + 1] <= table[result].x

  if table[last - 1].x <= cuts[strip] { last } else { row_after(table, cuts, strip, last - 1) }
}

// The line and the parabola across a strip are the force and the moment of all that's aft.
proof fn follows_statics(
  span: Span,
  cuts: Cuts,
  weight: [Tonnes],
  buoyancy: [Tonnes],
  curves: Curves,
  strip: Int,
  offset: Int,
) {
  require weight.size == cuts.size - 1 and buoyancy.size == weight.size and 0 <= strip < weight.size
  require girder.describes(curves, cuts, weight, buoyancy, cuts.size)
  require span.aft.limit.x == cuts[strip] and span.fore.limit.x == cuts[strip + 1]
  require span.aft.shear == curves.shear[strip] and span.fore.shear == curves.shear[strip + 1]
  require span.aft.bending == curves.bending[strip]
    and span.fore.bending == curves.bending[strip + 1]

  spec x = cuts[strip].units + offset
  claim span.shear(offset) == safety.shear_at(cuts, weight, buoyancy, strip, x)
  claim span.bending(offset) == safety.bending_at(cuts, weight, buoyancy, strip, x)

  girder.moving_the_pivot(cuts, weight, buoyancy, strip, cuts[strip].units, x)
  girder.moving_the_pivot(cuts, weight, buoyancy, strip, cuts[strip].units, cuts[strip + 1].units)
  net_load = weight[strip].units - buoyancy[strip].units
  prove span.fore.shear.units == span.aft.shear.units + net_load
  prove span.fore.bending.units
    == span.aft.bending.units + (10 * span.aft.shear.units + 5 * net_load) * span.length()
}

// Taking the residue off at the cuts takes off just `residue_at` between them.
proof fn residue_comes_off(
  cuts: Cuts,
  limits: [Limit],
  weight: [Tonnes],
  buoyancy: [Tonnes],
  curves: Curves,
  strip: Int,
  offset: Int,
) {
  require weight.size == cuts.size - 1 and buoyancy.size == weight.size and 0 <= strip < weight.size
  require girder.describes(curves, cuts, weight, buoyancy, cuts.size) and limits.size == cuts.size
  require limits[strip].x == cuts[strip] and limits[strip + 1].x == cuts[strip + 1]

  spec summed = span_before(limits, curves, strip + 1)
  spec span = span_before(limits, curves.without_residue(cuts), strip + 1)
  claim span.shear(offset) == summed.shear(offset)
  claim span.bending(offset)
    == summed.bending(offset)
      - safety.residue_at(cuts, weight, buoyancy, strip, cuts[strip].units + offset)
}

// Limits at the cuts are rounded down, so what's within them is within the table.
proof fn stays_within_rows(
  span: Span,
  aft: Limit,
  fore: Limit,
  shear: Strain,
  bending: Strain,
  offset: Int,
) {
  require span.length() > 0 and 0 <= offset <= span.length()
  require strain.is_between(span.aft.limit, aft, fore)
    and strain.is_between(span.fore.limit, aft, fore)
  require span.is_shear_within(shear, offset) and shear.load <= shear.limit
  require span.is_bending_within(bending, offset) and bending.load <= bending.limit

  spec x = span.aft.limit.x.units + offset
  claim safety.point_bears(aft, fore, x, span.shear(offset), span.bending(offset), span.length())

  (first, second) = (span.aft.limit, span.fore.limit)
  (start, gap) = (first.x.units - aft.x.units, fore.x.units - aft.x.units)
  stays_under_line(
    shear,
    x,
    span.shear(offset).abs(),
    first.shear.units,
    second.shear.units,
    aft.shear.units,
    fore.shear.units,
    start,
    gap,
    offset,
    span.length(),
  )
  stays_under_line(
    bending,
    x,
    span.bending(offset),
    first.hogging.units,
    second.hogging.units,
    aft.hogging.units,
    fore.hogging.units,
    start,
    gap,
    offset,
    span.length(),
  )
  stays_under_line(
    bending,
    x,
    -span.bending(offset),
    first.sagging.units,
    second.sagging.units,
    aft.sagging.units,
    fore.sagging.units,
    start,
    gap,
    offset,
    span.length(),
  )
}

// A strip's limit runs from `first` to `second`, which are rounded down from the table's line.
// That runs from `from` to `to` over `gap`, and the strip begins `start` along it.
proof fn stays_under_line(
  worst: Strain,
  x: Int,
  load: Int,
  first: Int,
  second: Int,
  from: Int,
  to: Int,
  start: Int,
  gap: Int,
  offset: Int,
  length: Int,
) {
  spec limit = first * (length - offset) + second * offset

  require first > 0 and second > 0 and gap >= 0 and 0 <= offset <= length
  require first * gap <= from * gap + (to - from) * start
  require second * gap <= from * gap + (to - from) * (start + length)
  require leads(worst, x, load, limit) and worst.load <= worst.limit

  claim load * gap <= (from * (gap - start - offset) + to * (start + offset)) * length

  prove load * worst.limit <= limit * worst.limit
  prove load <= limit
}
