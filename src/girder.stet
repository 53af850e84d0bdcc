// Treats the hull as a beam. Weight less buoyancy accumulates into shear, and that into bending.
import ./strips { Cuts }
import ./units { Metres, TonneMetres, Tonnes }

// Each has a value for every cut. Shear is positive where there's more weight than buoyancy aft of
// the cut. Bending is positive for hogging, when the ends droop, and negative for sagging.
pub data Curves { shear: List<Tonnes>, bending: List<TonneMetres> }

// What's left at the bow, where a floating ship has nothing.
pub data Residue { shear: Tonnes, bending: TonneMetres }

// The largest residue that still counts as zero: 0.01 t, and its moment over the whole hull.
pub fn tolerance(length: Metres) -> Residue {
  Residue { shear: 0.01, bending: moment(0.01, length) }
}

// Fails if the buoyancy doesn't balance the weight. Both have a value for each strip.
pub fn balance(cuts: Cuts, weight: [Tonnes], buoyancy: [Tonnes]) -> Curves fails Residue {
  require weight.size == cuts.size - 1 and buoyancy.size == cuts.size - 1
  spec bow = cuts.size - 1
  spec length = (cuts[bow] - cuts[0]).units

  // The tolerance is written out again here, in kilograms, so that a slip in one shows.
  claim succeeds
    == (-10 <= force_aft(weight, buoyancy, bow) <= 10
      and -100 * length <= moment_aft(cuts, weight, buoyancy, bow, cuts[bow].units) <= 100 * length)
  claim if succeeds { describes(result, cuts, weight, buoyancy, cuts.size) }
  claim if succeeds { returns_to_zero(result, cuts) }

  curves = accumulate(cuts, weight, buoyancy)
  residue = curves.residue()
  allowed = tolerance(cuts[cuts.size - 1] - cuts[0])
  if residue.shear.abs() > allowed.shear or residue.bending.abs() > allowed.bending { fail residue }
  curves
}

pub fn Curves.residue(self) -> Residue {
  Residue { shear: @shear[@shear.size - 1], bending: @bending[@bending.size - 1] }
}

// These are the curves to set against the limits. The residue is only rounding, but it could exceed
// a limit that tapers to nothing at the bow. So it's taken off the bending in the forward half,
// which leaves the moment of what's forward of each cut.
pub fn Curves.without_residue(self, cuts: Cuts) -> Curves {
  require @bending.size == cuts.size

  residue = @bending[cuts.size - 1]
  bending = List.filled_by(cuts.size, i => {
    if is_forward(cuts, i) { @bending[i] - residue } else { @bending[i] }
  })

  Curves { shear: @shear, bending }
}

fn is_forward(cuts: Cuts, i: Int) -> Bool { cuts[cuts.size - 1] - cuts[i] < cuts[i] - cuts[0] }

fn accumulate(cuts: Cuts, weight: [Tonnes], buoyancy: [Tonnes]) -> Curves {
  require weight.size == cuts.size - 1 and buoyancy.size == cuts.size - 1
  claim describes(result, cuts, weight, buoyancy, cuts.size)

  var curves = Curves { shear: [0], bending: [0] }
  for i in 0..weight.size {
    invariant describes(curves, cuts, weight, buoyancy, i + 1)

    proof moving_the_pivot(cuts, weight, buoyancy, i, cuts[i].units, cuts[i + 1].units)

    // Shear changes evenly across a strip, so its mean gives the change in bending exactly.
    before = curves.shear[i]
    after = before + weight[i] - buoyancy[i]
    change = TonneMetres.units(moment(before + after, cuts[i + 1] - cuts[i]).units / 2)
    curves.shear.push(after)
    curves.bending.push(curves.bending[i] + change)
  }

  curves
}

fn moment(force: Tonnes, arm: Metres) -> TonneMetres {
  TonneMetres.units(force.units * arm.units * 10)
}

// Both curves start from zero, and end within 0.01 t and 0.01 t times the length.
pub spec fn returns_to_zero(curves: Curves, cuts: Cuts) -> Bool {
  bow = cuts.size - 1
  length = (cuts[bow] - cuts[0]).units
  curves.shear.size == cuts.size
    and curves.bending.size == cuts.size
    and curves.shear[0] == 0
    and curves.bending[0] == 0
    and -0.01 <= curves.shear[bow] <= 0.01
    and -100 * length <= curves.bending[bow].units <= 100 * length
}

// The rest defines shear and bending by statics, with no running totals, for the claims above.

// The curves have a value for each of the first `count` cuts, and each is right.
pub spec fn describes(
  curves: Curves,
  cuts: Cuts,
  weight: [Tonnes],
  buoyancy: [Tonnes],
  count: Int,
) -> Bool {
  count <= min(cuts.size, min(weight.size, buoyancy.size) + 1)
    and curves.shear.size == count
    and curves.bending.size == count
    and every i in 0..count {
      curves.shear[i].units == force_aft(weight, buoyancy, i)
        and curves.bending[i].units == moment_aft(cuts, weight, buoyancy, i, cuts[i].units)
    }
}

// The net downward force on the first `count` strips, in kilograms.
pub spec fn force_aft(weight: [Tonnes], buoyancy: [Tonnes], count: Int) -> Int {
  require 0 <= count <= min(weight.size, buoyancy.size)

  range_list(0, count).sum(i => weight[i].units - buoyancy[i].units)
}

// The moment of those strips about `pivot`, which is in millimetres: each one's net force, times
// the distance to its middle. It's in the units of TonneMetres, so that distance is in tenths.
pub spec fn moment_aft(
  cuts: Cuts,
  weight: [Tonnes],
  buoyancy: [Tonnes],
  count: Int,
  pivot: Int,
) -> Int {
  require 0 <= count <= min(weight.size, buoyancy.size) and count < cuts.size

  range_list(0, count).sum(
    i => (weight[i].units - buoyancy[i].units)
      * (10 * pivot - 5 * (cuts[i].units + cuts[i + 1].units))
  )
}

pub proof fn moving_the_pivot(
  cuts: Cuts,
  weight: [Tonnes],
  buoyancy: [Tonnes],
  count: Int,
  from: Int,
  to: Int,
) {
  require 0 <= count <= min(weight.size, buoyancy.size) and count < cuts.size
  claim moment_aft(cuts, weight, buoyancy, count, to)
    == moment_aft(cuts, weight, buoyancy, count, from)
      + force_aft(weight, buoyancy, count) * 10 * (to - from)

  if count > 0 {
    moving_the_pivot(cuts, weight, buoyancy, count - 1, from, to)
  }
}
