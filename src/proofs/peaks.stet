// The lemmas about what happens between the cuts.
part of peaks

// This is why a strip may be skipped when both its ends have room for the bulge.
proof fn ends_bound_the_strip(span: Span, bulge: Int, worst: Strain) {
  require span.length() > 0
  require bulge == 2 * (span.fore.shear.units - span.aft.shear.units).abs() * span.length()

  spec start = span.aft.limit.x.units
  claim if span.aft.has_room(worst, bulge, start) and span.fore.has_room(worst, bulge, start) {
    span.has_bending_within(worst)
  }

  if span.aft.has_room(worst, bulge, start) and span.fore.has_room(worst, bulge, start) {
    (aft, fore) = (span.aft, span.fore)
    prove every offset in 0..span.length() + 1 { span.is_bending_within(worst, offset) } by {
      bulge_is_enough(fore.shear.units - aft.shear.units, offset, span.length())
      leads_across(
        worst,
        start,
        offset,
        span.length(),
        span.bending(offset),
        aft.bending.units + bulge,
        fore.bending.units + bulge,
        aft.limit.hogging.units,
        fore.limit.hogging.units,
      )
      leads_across(
        worst,
        start,
        offset,
        span.length(),
        -span.bending(offset),
        bulge - aft.bending.units,
        bulge - fore.bending.units,
        aft.limit.sagging.units,
        fore.limit.sagging.units,
      )
    }
  }
}

proof fn bulge_is_enough(net_load: Int, offset: Int, length: Int) {
  require 0 <= offset <= length
  claim (5 * offset * (length - offset) * net_load).abs() <= 2 * net_load.abs() * length * length

  // A square is never negative, so the bulge is largest at the strip's middle.
  prove (length - 2 * offset) * (length - 2 * offset) >= 0
}

// Where a load and its limit both run straight, the share is largest at one end.
proof fn leads_across(
  worst: Strain,
  start: Int,
  offset: Int,
  length: Int,
  load: Int,
  aft_load: Int,
  fore_load: Int,
  aft_limit: Int,
  fore_limit: Int,
) {
  require length > 0 and 0 <= offset <= length
  require leads(worst, start, aft_load, aft_limit)
    and leads(worst, start + length, fore_load, fore_limit)
  require load <= aft_load * (length - offset) + fore_load * offset
  claim leads(worst, start + offset, load, aft_limit * (length - offset) + fore_limit * offset)
}

// A point's rounded share is at least its exact one.
proof fn rounding_is_safe(span: Span, strain: Strain, offset: Int) {
  require span.length() > 0 and span.has_bending(strain)
  require strain.x.units == span.aft.limit.x.units + offset
  claim span.is_bending_within(strain, offset)

  if span.bending(offset) >= 0 {
    rounded_share_leads(strain, span.length(), span.bending(offset), span.hogging(offset))
  } else {
    rounded_share_leads(strain, span.length(), -span.bending(offset), span.sagging(offset))
  }
}

proof fn rounded_share_leads(strain: Strain, length: Int, load: Int, limit: Int) {
  require load <= strain.load * length and strain.limit * length <= limit
  claim load * strain.limit <= strain.load * limit
}

// What one point bounds, a worse one bounds too.
proof fn bounds_pass_on(span: Span, worst: Strain, worse: Strain) {
  require span.length() > 0 and span.has_bending_within(worst)
  require worse == worst or ranks_above(worse, worst)
  claim span.has_bending_within(worse)

  prove every offset in 0..span.length() + 1 { span.is_bending_within(worse, offset) }
}

proof fn bound_passes_on(span: Span, offset: Int, worst: Strain, worse: Strain) {
  require span.length() > 0 and 0 <= offset <= span.length()
  require span.is_bending_within(worst, offset) and ranks_above(worse, worst)
  claim span.is_bending_within(worse, offset)
}

// The worst bending is a load that the curve has, so it isn't at an end where the curve is zero.
pub proof fn bending_peaks_between_the_ends(limits: [Limit], curves: Curves, worst: Strain) {
  require lines_up(limits, curves)
    and curves.bending[0] == 0
    and curves.bending[limits.size - 1] == 0
  require worst == strain.worst_bending_at_cuts(limits, curves.bending)
    or any i in 1..limits.size { span_before(limits, curves, i).has_bending(worst) }
  claim spares_the_ends(worst, limits)

  last = limits.size - 1
  prove every i in 1..limits.size { limits[0].x < limits[i].x }
  prove every i in 0..last { limits[i].x < limits[last].x }
  prove every i in 1..limits.size {
    if span_before(limits, curves, i).has_bending(worst) { spares_the_ends(worst, limits) }
  }
}

// This is why shear needs no search.
pub proof fn shear_peaks_at_a_cut(limits: [Limit], curves: Curves, worst: Strain) {
  require lines_up(limits, curves) and worst == strain.worst_shear(limits, curves.shear)
  claim bounds_shear(worst, limits, curves)

  prove every i in 1..limits.size { span_before(limits, curves, i).has_shear_within(worst) } by {
    ends_bound_the_shear(span_before(limits, curves, i), worst)
  }
}

proof fn ends_bound_the_shear(span: Span, worst: Strain) {
  spec aft = span.aft
  spec fore = span.fore

  require span.length() > 0
  require leads(worst, aft.limit.x.units, aft.shear.units.abs(), aft.limit.shear.units)
  require leads(worst, fore.limit.x.units, fore.shear.units.abs(), fore.limit.shear.units)

  claim span.has_shear_within(worst)

  prove every offset in 0..span.length() + 1 { span.is_shear_within(worst, offset) } by {
    leads_across(
      worst,
      aft.limit.x.units,
      offset,
      span.length(),
      span.shear(offset).abs(),
      aft.shear.units.abs(),
      fore.shear.units.abs(),
      aft.limit.shear.units,
      fore.limit.shear.units,
    )
  }
}
