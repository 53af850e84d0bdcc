# hull-loads

Shows where a loading plan strains a ship's hull. For each step, it finds the depth and tilt at which
the ship floats, accumulates weight less buoyancy into shear and bending, and sets those against the
ship's limits. It prints a report, and with `--svg` draws a chart of every step.

    stet build
    tmp/main examples/bulker.json examples/bulker-plan.json --svg tmp/chart.svg

The report has a line for each step, with its draughts and its worst shares of the limits, and ends:

    Worst step: 4, First pour in 5.
    Worst point: hogging of 86,211 t·m at 126.0 m is 81.6% of the limit there, 105,722 t·m.
    In each solved step, shear and bending return to zero at both ends within 0.01 t and 1.8 t·m.
    Every step is within the limits.

It exits with 0 if every step is within the limits, 1 if one is over a limit or unsolved, 2 for bad
input, and 3 if the chart or the report couldn't be written.

It's for study, and doesn't replace an approved loading computer. It takes the water as still and the
hull as rigid, and ignores heel and the height of the centre of gravity, which matters at a steep tilt.

## Part-way through a step
Pumps lag the loader, so a step can strain the hull more on the way than at its end. `--stages` judges
that too. A step's **changes** are the holds whose tonnes differ from the step before, and step 1 has
none. A **stage** has some of them done, but not none or all, and the rest as before. Every stage is
judged just as a step with that load would be. **Half-done changes aren't tried:** a hold is either as it
was or as it will be, so a load in between could be worse than any that's reported.

    tmp/main examples/bulker.json examples/bulker-plan.json --stages

Above a step's row, the report then has `(part-way)` rows for its worst solved stage and its first
unsolved one, and the chart has their bars and cards. Both also give the step's **best order**, which
does its changes one at a time, through solved stages only, and peaks lowest among those stages:

    Step 3 is worst part-way with Hold 1 done.
    Step 3's best order peaks part-way at 25.2%: Fore peak, Fore ballast, Hold 1.

A step counts as over a limit, or as unsolved, if its end or any stage is, even when its best order is
within the limits. The plan's worst point may be at a stage. Each change doubles the work, so a step
with more than 10 is refused as bad input, and has to be split.

## From a later step
Halfway through loading, `--from N` shows what's still to come. N is from 1 to the plan's last step.

    tmp/main examples/bulker.json examples/bulker-plan.json --from 5

The report then has only the rows and sentences of step N and those after it, under their own numbers,
and names the worst point among them. With `--stages`, it opens with step N's part-way rows. The chart
has cards for the same rows, and keeps the earlier steps' bars, faded and marked "done".

**The verdict and the exit code are still the whole plan's.** If an earlier step is over a limit or
unsolved, the plan fails though no row is flagged. The chart's bars show which step it is, and so does
a run without `--from`. What would be refused in the files is still refused, in any step.

## The two files
Both are JSON, in metres and tonnes. Positions rise toward the bow, from any origin.
examples/barge.json and examples/barge-plan.json are short ones to start from.

| In the ship's file | |
|-|-|
| `name` | The ship's name |
| `draughts` | The depths above the keel that the table of sections is given for, rising from 0 |
| `sections` | `{"x", "areas"}`, with the whole section's underwater area at each draught. The first and last are the hull's ends |
| `lightship` | The empty weight, as `{"name", "from", "to", "tonnes"}`. Each lies evenly along its stretch, and they may overlap |
| `holds` | `{"name", "from", "to"}`. List tanks for ballast and fuel here too. They may overlap |
| `limits` | `{"x", "shear", "hogging", "sagging"}`, in t and t·m, all above 0, from one end of the hull to the other |

Areas and limits run in straight lines between their rows. For a limit that tapers to nothing at an
end of the hull, write 0.001.

| In the plan's file | |
|-|-|
| `name` | The plan's name |
| `water_density` | In t/m³. It's 1.025 if left out |
| `steps` | `{"name", "manifest"}`. A manifest, such as `{"Hold 1": 5000}`, is **all that's aboard** after the step, so a hold that it leaves out is empty |

A step is **unsolved** if the ship is too heavy, if either end would sink past the table's last
draught, or if shear and bending don't return to zero within 0.01 t and 0.01 t times the hull's length.

## What's proved and what's tested
The hull is cut into strips, and within a strip, weight and buoyancy are taken as even. The proofs are
about that model. They start from the files' values, once read, and stop at the results, before those
are printed or drawn. Places are whole millimetres. The model's loads can be a little under the true
ones: where a hull's sections stepped sharply within one strip, its shear was 0.3% low.

Proved, for every run that finishes:
- There's a cut at every section, every row of limits, and both ends of every weight and hold. No strip
  is longer than a 400th of the hull, rounded up to a millimetre.
- Every step is kept, and its cargo is its manifest, line by line. The weight on the strips adds up to
  the empty ship and that cargo, to the kilogram, and each line is spread evenly over its own hold.
- Shear and bending at each cut are exactly the force and moment of the weight and buoyancy aft of it.
- No bending is reported at either end of the hull. The little that's left over at the bow is taken off
  the bending forward of midships, and that's the bending that the next points set against the limits.
- The worst point, of a step or of all the solved steps, has the largest share of its local limit, at
  the cuts and between them. Limits are rounded down for this, and bending between cuts is rounded up.
- Of equal shares, it's the report's higher row, then shear before bending, then the furthest aft.
- Without `--stages`, a plan counts as safe just when every step is solved and no worst point is over its
  limit. Then no step's shear or bending is beyond the table of limits at any place, however slightly.
- The verdict is "Every step is within the limits" just when the plan is safe, and once a plan is
  studied, the program exits with 0 only if it's safe.

Proved of `--stages`, likewise:
- A step's changes are just the holds whose tonnes differ, and every choice of some but not all of them
  is judged. A stage's done holds have their new tonnes, and the rest have their old ones.
- A stage's figures are exactly those of a plan that has its load as the only step. No step's figures
  depend on the other steps, so the points above about a step hold for a stage too.
- A plan counts as safe only if it does without `--stages`, and every stage, shown or not, is solved and
  within the limits.
- Given the worst point of each solved stage, the search for the best order finds one whenever any order
  stays solved. It does every change once, no order that stays solved peaks lower, and of equal orders
  it's the first. Passing it a step's stages, and naming the holds in its answer, are only tested.

Proved of `--from N`, likewise:
- The report and the chart are given the rows as they're judged without it, and the rows to report are
  just those of step N and later, in their order.
- The worst point is one of those rows', and none of them that's solved has a larger share.
- It has no part in whether the plan is safe, so a fault in an earlier step never exits with 0.

Checked on every step and stage, with a proof that no solved step escapes the check:
- Shear and bending return to zero at both ends, within the tolerance.
- The draughts at both ends are no deeper than the table.
- Each strip's buoyancy is what the table gives at its middle, at the step's draughts, to within 1 mm
  of draught and 2 kg. Only a bug could fail this, so the program would then stop with 101. The check
  reads the table for itself, in floating point, and that it reads it rightly is only tested.

Only tested:
- That a step which can float is solved, and the reason given for one that isn't. The search for the
  waterline is in floating point. It's compared with the formulas for a box, and at every cut with a
  plain integration of generated hulls, from any origin.
- Which stages get a row, and so that the plan's worst point is the worst of those not shown too. That
  and the best order are compared with typing out every stage as a step, and trying every order.
- How the verdict counts steps, and the refusal of more than 10 changes.
- Reading the files and `--from`, refusing bad ones, and that the chart never replaces an input.
- All that's printed or drawn, including that the chart shows every step and the report's worst point,
  and what `--from` leaves out or fades.
- That no input crashes it. A ship with 1,000 weights, 100 holds and 200 steps takes about 10 seconds.
  With `--stages`, each step of 10 changes adds about 25 seconds for that ship on four cores.
