# hull-loads

Shows where a loading plan strains a ship's hull. For each step, it finds the depth and tilt at which
the ship floats, accumulates weight less buoyancy into shear and bending, and sets those against the
ship's limits. It prints a report, and with `--svg` draws a chart of every step.

    stet build
    tmp/main examples/bulker.json examples/bulker-plan.json --svg tmp/chart.svg

The report has a line for each step, with its draughts and its worst shares of the limits, and ends:

    Worst step: 4, First pour in 5.
    Worst point: hogging of 86,211 t·m at 126.0 m is 81.6% of the limit there, 105,722 t·m.
    In each solved step, shear and bending return to zero at both ends within 0.01 t and 1.8 t·m.
    Every step is within the limits.

It exits with 0 if every step is within the limits, 1 if one is over a limit or unsolved, 2 for bad
input, and 3 if the chart or the report couldn't be written.

It's for study, and doesn't replace an approved loading computer. It takes the water as still and the
hull as rigid, and ignores heel and the height of the centre of gravity, which matters at a steep tilt.

## Part-way through a step
Pumps lag the loader, so a step can strain the hull more on the way than at its end. `--stages` judges
that too. A step's **changes** are the holds whose tonnes differ from the step before, and step 1 has
none. A **stage** has some of them done, but not none or all, and the rest as before. Every stage is
judged just as a step with that load would be. **Half-done changes aren't tried:** a hold is either as it
was or as it will be, so a load in between could be worse than any that's reported.

    tmp/main examples/bulker.json examples/bulker-plan.json --stages

Above a step's row, the report then has `(part-way)` rows for its worst solved stage and its first
unsolved one, and the chart has their bars and cards. Both also give the step's **best order**, which
does its changes one at a time, through solved stages only, and peaks lowest among those stages:

    Step 3 is worst part-way with Hold 1 done.
    Step 3's best order peaks part-way at 25.2%: Fore peak, Fore ballast, Hold 1.

A step counts as over a limit, or as unsolved, if its end or any stage is, even when its best order is
within the limits. The plan's worst point may be at a stage. Each change doubles the work, so a step
with more than 10 is refused as bad input, and has to be split.

## From a later step
Halfway through loading, `--from N` shows what's still to come. N is from 1 to the plan's last step.

    tmp/main examples/bulker.json examples/bulker-plan.json --from 5

The report then has only the rows and sentences of step N and those after it, under their own numbers,
and names the worst point among them. With `--stages`, it opens with step N's part-way rows. The chart
has cards for the same rows, and keeps the earlier steps' bars, faded and marked "done".

**The verdict and the exit code are still the whole plan's.** If an earlier step is over a limit or
unsolved, the plan fails though no row is flagged, and the report lists that step above the verdict:

    Earlier steps over a limit: 1, 4.
    Earlier steps unsolved: 2.
    The plan fails: 2 steps are over a limit, and 1 step is unsolved.

A line with no steps is left out. With `--stages`, a stage's fault lists its step, perhaps on both lines.
The chart shows those faults by its bars. What would be refused in the files is still refused, in any step.

## The two files
Both are JSON, in metres and tonnes. Positions rise toward the bow, from any origin.
examples/barge.json and examples/barge-plan.json are short ones to start from.

| In the ship's file | |
|-|-|
| `name` | The ship's name |
| `draughts` | The depths above the keel that the table of sections is given for, rising from 0 |
| `sections` | `{"x", "areas"}`, with the whole section's underwater area at each draught. The first and last are the hull's ends |
| `lightship` | The empty weight, as `{"name", "from", "to", "tonnes"}`. Each lies evenly along its stretch, and they may overlap. Together they must weigh at least 1 t, since whole kilograms are too coarse for a lighter hull |
| `holds` | `{"name", "from", "to"}`. List tanks for ballast and fuel here too. They may overlap |
| `limits` | `{"x", "shear", "hogging", "sagging"}`, in t and t·m, all above 0, from one end of the hull to the other |

Areas and limits run in straight lines between their rows. For a limit that tapers to nothing at an
end of the hull, write 0.001. The hull is then studied more closely there, but see "Known errors in the
figures".

| In the plan's file | |
|-|-|
| `name` | The plan's name |
| `water_density` | In t/m³. It's 1.025 if left out |
| `steps` | `{"name", "manifest"}`. A manifest, such as `{"Hold 1": 5000}`, is **all that's aboard** after the step, so a hold that it leaves out is empty |

A step is **unsolved** if the ship is too heavy, if either end would sink past the table's last
draught, or if shear and bending don't return to zero within 0.01 t and 0.01 t times the hull's length.

## Known errors in the figures
The program cuts the hull into strips and counts whole kilograms, and it leaves no margin for either.
**So a plan that's just over a limit can pass, and one that's exactly on a limit can fail.** On ordinary
hulls, the shares that were compared with a finer integration were within 0.3 of a percentage point.
These errors are known:

- **Shear can be low where the hull's shape changes sharply.** Where the sections stepped sharply within
  one strip, it was up to 0.6% low. On a barge whose sections step from 20 to 200 m², a shear of 828 t
  came out as 825.8 t, and passed a limit of 826 t.
- **A bending that's exactly on its limit can show as 100.1%.** By hand, 6,401 t in the example barge's
  middle hold just meets a sagging limit of 40,006.25 t·m, but the program fails it.
- **Rounding can split a tie.** Of two loads or orders that are mirror images, either may be chosen.
- **Expect a share to be up to 2 points out near the tip of a tapered shear limit.** Where that limit is
  under a hundredth of the ship's largest, there's an extra cut each time that it has risen by a quarter,
  starting from 0.125 t. The 2 points are tested on barges of 1,000 to 4,000 t, whose ends come to a
  point over 1 to 10 m. For one whose true share is 104.3%, the report says 105.3%. Other hulls can be
  further out, in two ways:
  - Whole kilograms can move a share by 2 points where the limit is 0.125 t, and by 0.8 more for each
    further weight or hold that reaches the tip. With five weights, a share was up to 3.7 points high.
  - A peak is missed if it's inside a strip, such as where the limit is under 0.125 t. A share was up to
    11 points low on a barge of only 100 t, and 12 on one whose ends came to a point within 0.25 m.
- **A very light hull's shares are coarse.** Models of the example bulk carrier that weigh as little as
  1 t are tested to be within 1 point of the real ship.
- **Draughts are uncertain where a hull's areas stop growing with depth,** since the load then hardly
  fixes them. Some were more than 3 cm out.

## What's proved and what's tested
The proofs are about a model, in which the hull is cut into strips, and weight and buoyancy are even
within each. Places are whole millimetres, and weights whole kilograms. The proofs start from the files'
values, once read, and stop at the results, before those are printed or drawn.

Proved, for every run that finishes:
- There's a cut at every section, every row of limits, and both ends of every weight and hold. No strip
  is longer than a 400th of the hull, rounded up to a millimetre.
- A step's cargo is its manifest, line by line, and each line is spread evenly over its own hold. The
  weight on the strips adds up to the empty ship and that cargo, to the kilogram.
- Shear and bending at each cut are exactly the force and moment of the weight and buoyancy aft of it.
- No bending is reported at either end of the hull. Rounding leaves a little at the bow, which is taken
  off the bending forward of midships before that's set against the limits.
- A step's worst point has the largest share of its local limit, at the cuts and between them. Limits
  are rounded down for this, and bending between cuts is rounded up.
- The plan's worst point is the worst of the solved rows in the report. Of equal shares, it's the higher
  row, then shear before bending, then the furthest aft.
- Without `--stages`, every step gets a row, and a plan is safe just when every step is solved and no
  worst point is over its limit. Then none of the model's loads is over a limit anywhere, however slightly.
- The verdict is "Every step is within the limits" just when the plan is safe. Once a plan is judged,
  the program exits with 0 only if it's safe.

Proved of `--stages`:
- A step's changes are just the holds whose tonnes differ from the earlier load. A stage's done holds
  have their new tonnes, and the rest have their old ones. That the earlier load is taken from the step
  just before is only tested.
- A stage's figures are exactly those that its load gets as a step of its own, so the rules above for a
  step's figures hold for a stage too.
- A plan is safe only if it's safe without `--stages`, and every stage, shown or not, is solved and
  within the limits. That covers every choice of some but not all of a step's changes.
- The search for the best order finds one whenever any order stays solved. That order does every change
  once, no order that stays solved peaks lower, and of equal orders it's the first. Giving the search a
  step's stages, and naming the holds in its answer, are only tested.

Proved of `--from N`:
- Once the plan is judged, `--from` changes no row. The rows to report are just those of step N and
  later, in their order, and the worst point is the worst of those that are solved.
- Every row that was judged counts toward the verdict and the exit code, including those before step N.
- A step is among those over a limit, or those unsolved, just when one of its rows is. Each such step is
  either in the list of earlier ones or has such a row to report, and no other step is in that list. Its
  numbers rise. Printing the lists, the rows' flags and the verdict's counts is only tested.

Checked on every step and stage, with a proof that no solved step escapes the check:
- Shear and bending return to zero at both ends, within the tolerance.
- The draughts at both ends are no deeper than the table.
- Each strip's buoyancy is what the table gives at its middle, at the step's draughts, to within 1 mm
  of draught and 2 kg. Only a bug could fail this, so the program would then stop with 101. The check
  has its own code for reading the table, which is only tested.

Only tested:
- That the command passes on the whole plan to be judged, just as it was read, whatever `--from` is. The
  rules above rely on this, and so does "a fault in an earlier step still fails the plan".
- That a step which can float is solved, and the reason given for one that isn't. The search for the
  waterline is in floating point. It's compared with the formulas for a box, and at every cut with a
  plain integration of generated hulls, from any origin.
- The extra cuts along a tapered shear limit, and how close they bring a share to the true one.
- With `--stages`, that every step still gets a row, which stages get one, and the order of the rows. So
  it's only tested that nothing left out is worse than the plan's worst point. The rows and the best
  order are compared with typing out every stage as a step, and trying every order.
- The refusal of more than 10 changes.
- Reading the files and `--from`, refusing bad ones, and that the chart never replaces an input.
- All that's printed or drawn, including that the chart shows every step and the report's worst point,
  and what `--from` leaves out or fades. That its title and headings fit is tested with two fonts' widths.
- That no input crashes it. A ship with 1,000 weights, 100 holds and 200 steps takes about 10 seconds.
  With `--stages`, each step of 10 changes adds about 25 seconds for that ship on four cores.
