# Notes

## Open questions about the spec
- **Is a step a change, or the whole load?** It's taken as the whole load: each step's manifest
  lists all that's aboard, and a hold that it leaves out is empty.
- **Which limits apply?** The spec has one set of "supplied limits". Ships have one for harbour and
  one for sea, so to try both, run with two ship files.
- **How does cargo lie in a hold?** Evenly along its length. A heap under the loader isn't modelled.
- **What is the tolerance?** 0.01 t of shear, and 0.01 t times the hull's length of bending.
- **Should a load need a margin under its limit?** There's none, but the loads come from strips and
  whole kilograms, so rule 5 holds only as closely as those do. On a barge whose sections step from 20
  to 200 m² within one strip, a shear of 828 t came out as 825.8 t, and passed a limit of 826 t. And a
  bending that's exactly its limit by hand can show as 100.1%, and fail. Finer strips at such a step
  would shrink the first error. A margin would cover it, and fail more plans that are just within.
- **Should a steep tilt fail a plan?** Any tilt up to 45 degrees is solved, so a barge with its bow
  90 m out of the water is "within the limits", though the model means little there. A step could be
  unsolved past a few degrees instead.
- **Should a hold have a capacity?** The spec gives none, so 3,000 t in a locker 1 m long is accepted
  if the hull can bear it. The ship's file could give each hold a greatest weight.

## Rules that must always hold
1. The cargo that's spread along the hull adds up exactly to the manifest, and lies in its own hold.
2. Shear and bending at a point are the force and the moment of all the weight and buoyancy aft of it.
3. Shear and bending return to zero at both ends within the tolerance, or the step is unsolved.
4. The worst point is the one with the largest share of its own local limit, not the largest load.
5. A plan is never called safe if a step is over a limit or unsolved, however small the excess.
6. The ship is never floated on sections that the table doesn't give, and its buoyancy is what the
   table gives at the reported draughts.
7. The chart shows every step, and marks the same worst point as the printed report.

## Other rules
- A load that equals its limit is within it. Percentages are rounded up, and limits between rows down.
- Loads are compared at every millimetre, so the worst bending may be between two cuts.
- Bending is set against its limit as it's summed from the nearer end, so the rounding that's left at
  the bow, which is within the tolerance, isn't a load there.
- Of equal shares, the worst is the earliest step, then shear before bending, then the furthest aft.
- Shear is positive where there's more weight than buoyancy aft. One limit holds in both directions.
- Draughts are given at the first and last sections. A negative one means that end is out of the water.
- The search for the tilt stops at 45 degrees, so a step that needs more is unsolved.
- A ship may be loaded to the table's last draught. It floats level there if that's within the tolerance.
- Lengths and weights have at most three decimal places. More is refused, and never rounded.
- So that the arithmetic is exact, positions are within 2,000 m of the origin, draughts are at most
  2,000 m, areas at most 1,000,000 m², and the empty ship and each manifest at most 10,000,000 t.
  Water is at most 2 t/m³.
- An unknown field, an unknown hold, or a hold that's named twice is refused.
- The chart is saved even if the plan fails, and never over one of the inputs.
- In the chart's side view, the table's last draught stands in for the deck. Each hold is drawn in the
  highest row where it overlaps no earlier one in the file, and none is marked as changed in step 1.
