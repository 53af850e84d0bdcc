// What a safe step has to mean to the ship, said with only statics and the table of limits.
//
// None of this runs. It's for the claim that a plan which overloads the hull is never called safe,
// so it must use none of the curves, shares or rounded limits that the verdict comes from.
import ./girder { force_aft, moment_aft }
import ./ship { Limit, Limits }
import ./strips { Cuts }
import ./units { Tonnes }

// Each strip lies between two rows of the table, and every millimetre of it is within their limits.
pub spec fn bears(table: Limits, cuts: Cuts, weight: [Tonnes], buoyancy: [Tonnes]) -> Bool {
  weight.size == cuts.size - 1
    and buoyancy.size == cuts.size - 1
    and every strip in 0..weight.size {
      any row in 1..table.size {
        strip_bears(table[row - 1], table[row], cuts, weight, buoyancy, strip)
      }
    }
}

pub spec fn strip_bears(
  aft: Limit,
  fore: Limit,
  cuts: Cuts,
  weight: [Tonnes],
  buoyancy: [Tonnes],
  strip: Int,
) -> Bool {
  require weight.size == cuts.size - 1 and buoyancy.size == weight.size and 0 <= strip < weight.size

  aft.x <= cuts[strip]
    and cuts[strip + 1] <= fore.x
    and every x in cuts[strip].units..cuts[strip + 1].units + 1 {
      point_bears(
        aft,
        fore,
        x,
        shear_at(cuts, weight, buoyancy, strip, x),
        bending_at(cuts, weight, buoyancy, strip, x) - residue_at(cuts, weight, buoyancy, strip, x),
        cuts[strip + 1].units - cuts[strip].units,
      )
    }
}

// Compares loads at x, each multiplied by `scale`, with the straight lines between two rows.
pub spec fn point_bears(
  aft: Limit,
  fore: Limit,
  x: Int,
  shear: Int,
  bending: Int,
  scale: Int,
) -> Bool {
  (behind, ahead) = (x - aft.x.units, fore.x.units - x)
  gap = fore.x.units - aft.x.units
  shear.abs() * gap <= (aft.shear.units * ahead + fore.shear.units * behind) * scale
    and bending * gap <= (aft.hogging.units * ahead + fore.hogging.units * behind) * scale
    and -bending * gap <= (aft.sagging.units * ahead + fore.sagging.units * behind) * scale
}

// The force of the strips behind, and of the part of this one that's aft of x. So that it's a whole
// number, it's multiplied by the strip's length in millimetres.
pub spec fn shear_at(cuts: Cuts, weight: [Tonnes], buoyancy: [Tonnes], strip: Int, x: Int) -> Int {
  require weight.size == cuts.size - 1 and buoyancy.size == weight.size and 0 <= strip < weight.size

  length = cuts[strip + 1].units - cuts[strip].units
  part = x - cuts[strip].units
  force_aft(weight, buoyancy, strip) * length + (weight[strip].units - buoyancy[strip].units) * part
}

// The moment of that force about x, multiplied likewise. The part acts at its middle, and as in
// `moment_aft`, the distance to that is in tenths.
pub spec fn bending_at(
  cuts: Cuts,
  weight: [Tonnes],
  buoyancy: [Tonnes],
  strip: Int,
  x: Int,
) -> Int {
  require weight.size == cuts.size - 1 and buoyancy.size == weight.size and 0 <= strip < weight.size

  length = cuts[strip + 1].units - cuts[strip].units
  part = x - cuts[strip].units
  moment_aft(cuts, weight, buoyancy, strip, x) * length
    + (weight[strip].units - buoyancy[strip].units) * part * 5 * part
}

// Bending is taken from the nearer end. Forward of midships, that's the moment above less the one
// that's left at the bow. The strip at midships passes evenly from the one to the other. This is
// what comes off, multiplied likewise.
pub spec fn residue_at(
  cuts: Cuts,
  weight: [Tonnes],
  buoyancy: [Tonnes],
  strip: Int,
  x: Int,
) -> Int {
  require weight.size == cuts.size - 1 and buoyancy.size == weight.size and 0 <= strip < weight.size

  (stern, bow) = (cuts[0].units, cuts[weight.size].units)
  (start, end) = (cuts[strip].units, cuts[strip + 1].units)
  residue = moment_aft(cuts, weight, buoyancy, weight.size, bow)
  if 2 * end <= stern + bow {
    0
  } else if 2 * start <= stern + bow {
    residue * (x - start)
  } else {
    residue * (end - start)
  }
}
