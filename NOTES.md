# Notes

## Open questions about the spec
None.

## Rules that must always hold
1. The cargo that's spread along the hull adds up exactly to the manifest, and lies in its own hold.
2. Shear and bending at a point are the force and the moment of all the weight and buoyancy aft of it.
3. Shear and bending return to zero at both ends within the tolerance, or the step is unsolved.
4. The worst point is the one with the largest share of its own local limit, not the largest load.
5. A plan is never called safe if a step is over a limit or unsolved, however small the excess. But an
   excess is only seen as closely as the strips give the loads. Steps before `--from` count too.
6. The ship is never floated on sections that the table doesn't give, and its buoyancy is what the
   table gives at the reported draughts.
7. The chart shows every step, and marks the same worst point as the printed report. A step before
   `--from` has only its bars.
8. With `--stages`, a plan is never called safe if any stage, shown or not, is over a limit or unsolved.
9. A step's best order does every change once, and no order that stays solved peaks lower.
10. A stage's figures are exactly those that its load gets as a step of its own.
11. A row has the same number and figures with `--from` as without it.
12. With `--from N`, the worst point is the worst of step N and those after it.
13. Every step that the verdict counts is flagged in a row or listed as earlier, and no other is.
14. The drawn chart shows the whole of its "from step N".

## Other rules
- A ship has one set of limits. To try those for harbour and for sea, run with two ship files.
- Cargo lies evenly along its hold, and a hold has no capacity.
- A load needs no margin under its limit, though it comes from strips and whole kilograms. On a barge
  whose sections step from 20 to 200 m² within one strip, a shear of 828 t came out as 825.8 t, and
  passed a limit of 826 t. And a bending that's exactly its limit by hand can show as 100.1%, and fail.
- A load that equals its limit is within it. Percentages are rounded up, and limits between rows down.
- Loads are compared at every millimetre, so the worst bending may be between two cuts.
- Bending is set against its limit as it's summed from the nearer end, so the rounding that's left at
  the bow, which is within the tolerance, isn't a load there.
- Of equal shares, the worst is the higher row of the report, then shear before bending, then the
  furthest aft. Shares are compared exactly, and not as they're printed.
- Shear is positive where there's more weight than buoyancy aft. One limit holds in both directions.
- Draughts are given at the first and last sections. A negative one means that end is out of the water.
- The search for the tilt stops at 45 degrees, so a step that needs more is unsolved. Tilt has no other
  limit.
- A ship may be loaded to the table's last draught. It floats level there if that's within the tolerance.
- Lengths and weights have at most three decimal places. More is refused, and never rounded.
- So that the arithmetic is exact, positions are within 2,000 m of the origin, draughts are at most
  2,000 m, areas at most 1,000,000 m², and the empty ship and each manifest at most 10,000,000 t.
  Water is at most 2 t/m³.
- A stage can hold more than a manifest may, if one hold fills before another empties. It's still judged.
- With `--stages`, the first step that changes more than 10 holds is refused before anything is judged.
- Stages come in order of fewest holds done, then by comparing those holds in the ship's order. That
  settles which of equal stages is the worst, and which unsolved one is the first.
- Of orders that peak equally, the best is the one whose first differing hold is earlier in the ship.
- A best order and its peak go by the stages alone, so a step has one even if its end is unsolved.
- A step counts as over a limit if its end or any stage is, even when its best order is within, and
  likewise as unsolved. It counts at most once as each.
- An unknown field, an unknown hold, or a hold that's named twice is refused.
- A message about a step calls it "step 2", counting from 1, and one about a line of a manifest names its
  hold. A file that isn't JSON is refused by its line. The ship's lists count from 0, as in "holds[0]".
- The chart is saved even if the plan fails, and never over one of the inputs.
- In the chart's side view, the table's last draught stands in for the deck. Each hold is drawn in the
  highest row where it overlaps no earlier one in the file, and none is marked as changed in step 1.
- A part-way card marks only its done holds as changed, and its step's own card marks all the changes.
- The chart lists the report's sentences on stages and best orders under the bars. A long one is wrapped,
  and only a word that's wider than a whole line is cut short.
- With `--from`, the report says "Worst solved step" only if one of its own rows is unsolved.
- With `--from`, the bars and the cards keep the whole plan's scales. Earlier bars, part-way ones too, are
  faded and marked "done", but a share that's over its limit, or "UNSOLVED", stays in full red.
- Names on the chart are cut short to fit, by their letters' widths in a wide font, so in Arial they stop
  a little early. A card's heading stays clear of its share or "UNSOLVED".
- A title or a card's heading with a character that isn't Latin is squeezed or stretched to a set width,
  since its font can't be known. That needs a viewer that follows SVG's `textLength`, as browsers do.
