// Solves one load: floats the hull, sums its shear and bending, and finds their worst points.
import ./flotation { Afloat, CannotFloat, Hull }
import ./girder { Curves, Residue }
import ./peaks
import ./ship { Limit }
import ./strain { Strain, find_worst, is_no_worse }
import ./strips { Cuts }
import ./units { Tonnes }

pub type Outcome = solved(Solution) | unsolved(Unsolved)
pub type Unsolved = cannot_float(CannotFloat) | unbalanced(Residue)

pub data Solution { afloat: Afloat, curves: Curves, worst_shear: Strain, worst_bending: Strain }

// `limits` has a row for each cut, and `weight` a value for each strip.
pub fn solve(hull: Hull, cuts: Cuts, limits: [Limit], weight: [Tonnes]) -> Outcome {
  claim if result is :solved(solution) {
    loads = solution.curves.without_residue(cuts)
    peaks.bounds_shear(solution.worst_shear, limits, loads)
      and peaks.bounds_bending(solution.worst_bending, limits, loads)
      and peaks.spares_the_ends(solution.worst_bending, limits)
  }

  afloat = hull.float(weight) catch reason { return :unsolved(:cannot_float(reason)) }
  curves = girder.balance(cuts, weight, afloat.buoyancy) catch residue {
    return :unsolved(:unbalanced(residue))
  }

  loads = curves.without_residue(cuts)
  worst_shear = strain.worst_shear(limits, loads.shear)
  worst_bending = peaks.worst_bending(limits, loads)
  proof peaks.shear_peaks_at_a_cut(limits, loads, worst_shear)
  proof peaks.bending_peaks_between_the_ends(limits, loads, worst_bending)
  :solved(Solution { afloat, curves, worst_shear, worst_bending })
}

pub fn Solution.worst(self) -> Strain {
  claim result == @worst_shear or result == @worst_bending
  claim is_no_worse(@worst_shear, result) and is_no_worse(@worst_bending, result)

  // Of equal shares, shear comes before bending.
  claim if is_no_worse(@worst_bending, @worst_shear) { result == @worst_shear }

  both = [@worst_shear, @worst_bending]
  both[find_worst(both)]
}
