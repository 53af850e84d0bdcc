# Notes

## Open questions about the spec
- **Is a step a change, or the whole load?** It's taken as the whole load: each step's manifest
  lists all that's aboard, and a hold that it leaves out is empty.
- **Which limits apply?** The spec has one set of "supplied limits". Ships have one for harbour and
  one for sea, so to try both, run with two ship files.
- **How does cargo lie in a hold?** Evenly along its length. A heap under the loader isn't modelled.
- **What is the tolerance?** 0.01 t of shear, and 0.01 t times the hull's length of bending.

## Rules that must always hold
1. The cargo that's spread along the hull adds up exactly to the manifest, and lies in its own hold.
2. Shear and bending at a point are the force and the moment of all the weight and buoyancy aft of it.
3. Shear and bending return to zero at both ends within the tolerance, or the step is unsolved.
4. The worst point is the one with the largest share of its own local limit, not the largest load.
5. A plan is never called safe if a step is over a limit or unsolved, however small the excess.
6. The ship is never floated on sections that the table doesn't give.
7. The chart shows every step, and marks the same worst point as the printed report.
