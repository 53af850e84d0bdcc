# Notes

## Rules that must always hold
1. The cargo that's spread along the hull adds up exactly to the manifest, and lies in its own hold.
2. Shear and bending at a point are the force and the moment of all the weight and buoyancy aft of it.
3. Shear and bending return to zero at both ends within the tolerance, or the step is unsolved.
4. The ship is never floated on sections that the table doesn't give, and its buoyancy is what the
   table gives at the reported draughts.
5. The worst point is the one with the largest share of its own local limit, not the largest load. It's
   chosen among the reported steps, which with `--from N` are step N and those after it.
6. A plan is never called safe if any step, or with `--stages` any stage, is unsolved or over a limit,
   however small the excess that the strips give. That includes those that the report doesn't show.
7. Every step that the verdict counts is flagged in a row or listed as earlier, and no other is.
8. The options change no load's figures. A stage has exactly those that its load gets as a step of its
   own, and a row has the same number and figures with `--from` as without it.
9. A step's best order does every change once, and no order that stays solved peaks lower.
10. The chart shows every step, though one before `--from` has only its bars. It marks the same worst
    point as the printed report, and its title, once drawn, shows the whole of its "from step N".

## Other rules
### The files
- A ship has one set of limits. To try those for harbour and for sea, run with two ship files.
- A hold has no capacity.
- Lengths and weights have at most three decimal places. More is refused, and never rounded.
- So that the arithmetic is exact, positions are within 2,000 m of the origin, draughts are at most
  2,000 m, areas at most 1,000,000 m², and the empty ship and each manifest at most 10,000,000 t.
  Water is at most 2 t/m³.
- An unknown field, an unknown hold, or a hold that's named twice is refused.
- A message about a step calls it "step 2", counting from 1, and one about a line of a manifest names its
  hold. A file that isn't JSON is refused by its line. The ship's lists count from 0, as in "holds[0]".

### Judging a load
- A load needs no margin, so one that equals its limit is within it.
- Shares are compared exactly, and not as they're printed.
- The search for the tilt stops at 45 degrees, so a step that needs more is unsolved. Tilt has no other
  limit.
- A ship may be loaded to the table's last draught. It floats level there if that's within the tolerance.
- The report says "Worst solved step" only if one of its own rows is unsolved.

### Stages
- A stage is judged even if it holds more than a manifest may, as when one hold fills before another
  empties.
- The first step that changes more than 10 holds is refused before anything is judged.
- Stages come in order of fewest holds done, then by comparing those holds in the ship's order. That
  settles which of equal stages is the worst, and which unsolved one is the first.
- Of orders that peak equally, the best is the one whose first differing hold is earlier in the ship.
- A best order and its peak go by the stages alone, so a step has one even if its end is unsolved.
- The verdict counts a step at most once as over a limit, and once as unsolved.

### The chart
- It's saved even if the plan fails.
- In the side view, the table's last draught stands in for the deck. Each hold is drawn in the highest
  row where it overlaps no earlier one in the file, and none is marked as changed in step 1.
- A part-way card marks only its done holds as changed, and its step's own card marks all the changes.
- The report's sentences on stages and best orders are under the bars. A long one is wrapped, and only a
  word that's wider than a whole line is cut short.
- The whole plan sets the scales of the bars and the cards, whatever `--from` is. Earlier part-way bars
  fade like their steps', but a share that's over its limit, or "UNSOLVED", stays in full red.
- Names are cut short to fit, by their letters' widths in a wide font, so in Arial they stop a little
  early. A card's heading stays clear of its share or "UNSOLVED".
- A title or a card's heading with a character that isn't Latin is squeezed or stretched to a set width,
  since its font can't be known. That needs a viewer that follows SVG's `textLength`, as browsers do.
