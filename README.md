# hull-loads

hull-loads is for a ship's officer who is studying a loading plan, and wants to see where it strains the
hull. For each step of the plan, it finds the depth and tilt at which the ship floats, works out the
forces along the hull, and compares them with the ship's limits. It prints a report that names the step
which comes closest to those limits, and it can also draw a chart.

It's for study, and doesn't replace an approved loading computer. It takes the water as still and the
hull as rigid, and ignores heel and the height of the centre of gravity, which matters at a steep tilt.
Before you rely on a close result, read "Known errors in the figures".

## Shear, hogging and sagging
The water holds up a ship's whole weight, but not always in the places where that weight lies. A full
hold presses down harder than the water under it pushes up, and an empty one does the opposite. The hull
has to carry the difference, in two ways.

- **Shear** is the force that tries to slide one part of the hull up or down past the next. At any point,
  it's the weight aft of that point less the buoyancy aft of it, in tonnes (t). One limit holds for both
  directions.
- **Bending** is the leverage of those same forces, which tries to curve the hull. It's in tonne-metres
  (t·m). The hull is **hogging** when its ends droop, as they do when the weight is at the ends. It's
  **sagging** when its middle droops, as it does when the weight is amidships. Each has its own limit.

The limits vary along the hull, so each load is given as a **share** of the limit at its own place. The
**worst point** is the one with the largest share, which needn't be the one with the largest load.

## Checking a plan
From the top of this folder, build the program, and give it a ship's file and a plan's file. This example
loads a box-shaped barge of 100 m in four steps.

    stet build
    tmp/main examples/barge.json examples/barge-plan.json

It prints this report:

    Box barge: Middle first

    Step                   Aboard t  Aft m  Fore m  Shear  at m  Bending  at m
       1  Empty                   0   0.98    0.98   0.0%   0.0     0.0%   0.0
       2  Fill the middle     6,000   3.90    3.90  75.0%  25.0    93.8%  50.0  sagging
       3  Fill aft            8,000   7.07    2.68  57.9%  75.0    63.0%  53.0  sagging
       4  Fill forward       10,000   5.85    5.85  25.0%  25.0    31.3%  50.0  sagging

    Worst step: 2, Fill the middle.
    Worst point: sagging of 37,500 t·m at 50.0 m is 93.8% of the limit there, 40,000 t·m.
    In each solved step, shear and bending return to zero at both ends within 0.01 t and 1 t·m.
    Every step is within the limits.

The plan passes, but in step 2 the middle hold is full and the ends are empty, so the barge sags almost
to its limit. Each row shows the ship at the end of one step.

| Column | What it means |
|-|-|
| Step | The step's number and name |
| Aboard t | The tonnes in all the holds and tanks, without the empty ship's own weight |
| Aft m, Fore m | The draughts at the hull's two ends. A negative one means that end is out of the water |
| Shear | The largest share of the shear limit anywhere along the hull. Shares are rounded up |
| Bending | The largest share of the hogging or sagging limit. The word at the end of the row says which |
| at m | Where along the hull the share to its left is, measured as in the ship's file |

A row ends with `OVER LIMIT` if either share is above 100%. It ends with `UNSOLVED`, and has no draughts
or shares, if the program found no way for the ship to float. That happens if the ship is too heavy, if
either end would sink past the last draught in the ship's table, or if shear and bending don't return to
zero at the ends within 0.01 t and 0.01 t times the hull's length. The report then says which it was.

The last line is the verdict. The program exits with 0 if every step is within the limits, 1 if one is
over a limit or unsolved, 2 for bad input, and 3 if the chart or the report couldn't be written.

## Drawing the chart
Add `--svg FILE` to save a chart, which any browser can open. This example is a bulk carrier of 180 m.

    tmp/main examples/bulker.json examples/bulker-plan.json --svg tmp/chart.svg

The chart opens with a pair of bars for each step, which show its shares of the limits. Each step then
has a card, with the ship seen from the side, its weight and buoyancy, and its shear and bending against
their limits. The worst step's card is outlined. The program refuses to save a chart over an input.

## The two files
Both files are JSON, in metres and tonnes. Positions rise toward the bow, from any origin. To write your
own, start from examples/barge.json and examples/barge-plan.json.

| In the ship's file | What it holds |
|-|-|
| `name` | The ship's name |
| `draughts` | The depths above the keel that the table of sections is given for, rising from 0 |
| `sections` | `{"x", "areas"}`, with the whole section's underwater area at each draught. The first and last are the hull's ends |
| `lightship` | The empty weight, as `{"name", "from", "to", "tonnes"}`. Each lies evenly along its stretch, and they may overlap. Together they must weigh at least 1 t, since whole kilograms are too coarse for a lighter hull |
| `holds` | `{"name", "from", "to"}`. List tanks for ballast and fuel here too. They may overlap |
| `limits` | `{"x", "shear", "hogging", "sagging"}`, in t and t·m, all above 0, from one end of the hull to the other |

Areas and limits run in straight lines between their rows. For a limit that tapers to nothing at an
end of the hull, write 0.001. The hull is then studied more closely there, but see "Known errors in the
figures".

| In the plan's file | What it holds |
|-|-|
| `name` | The plan's name |
| `water_density` | In t/m³. It's 1.025 if left out |
| `steps` | `{"name", "manifest"}`. A manifest, such as `{"Hold 1": 5000}`, is **all that's aboard** after the step, so a hold that it leaves out is empty |

## Part-way through a step
Pumps lag the loader, so a step can strain the hull more on the way than at its end. `--stages` judges
that too. A step's **changes** are the holds whose tonnes differ from the step before, and step 1 has
none. A **stage** has some of them done, but not none or all, and the rest as before. Every stage is
judged just as a step with that load would be. **Half-done changes aren't tried:** a hold is either as it
was or as it will be, so a load in between could be worse than any that's reported.

    tmp/main examples/bulker.json examples/bulker-plan.json --stages

Above a step's row, the report then has `(part-way)` rows for its worst solved stage and its first
unsolved one, and the chart has their bars and cards. Both also give the step's **best order**, which
does its changes one at a time, through solved stages only, and peaks lowest among those stages:

    Step 3 is worst part-way with Hold 1 done.
    Step 3's best order peaks part-way at 25.2%: Fore peak, Fore ballast, Hold 1.

A step counts as over a limit, or as unsolved, if its end or any stage is, even when its best order is
within the limits. The plan's worst point may be at a stage. Each change doubles the work, so a step
with more than 10 is refused as bad input, and has to be split.

## From a later step
Halfway through loading, `--from N` shows what's still to come. N is from 1 to the plan's last step.

    tmp/main examples/bulker.json examples/bulker-plan.json --from 5

The report then has only the rows and sentences of step N and those after it, under their own numbers,
and names the worst point among them. With `--stages`, it opens with step N's part-way rows. The chart
has cards for the same rows, and keeps the earlier steps' bars, faded and marked "done".

**The verdict and the exit code are still the whole plan's.** If an earlier step is over a limit or
unsolved, the plan fails though no row is flagged, and the report lists that step above the verdict:

    Earlier steps over a limit: 1, 4.
    Earlier steps unsolved: 2.
    The plan fails: 2 steps are over a limit, and 1 step is unsolved.

A line with no steps is left out. With `--stages`, a stage's fault lists its step, perhaps on both lines.
The chart shows those faults by its bars. What would be refused in the files is still refused, in any step.

## Known errors in the figures
The program cuts the hull into strips and counts whole kilograms, and it leaves no margin for either.
**So a plan that's just over a limit can pass, and one that's exactly on a limit can fail.** On ordinary
hulls, the shares that were compared with a finer integration were within 0.3 of a percentage point.
These errors are known:

- **Shear can be low where the hull's shape changes sharply.** Where the sections stepped sharply within
  one strip, it was up to 0.6% low. On a barge whose sections step from 20 to 200 m², a shear of 828 t
  came out as 825.8 t, and passed a limit of 826 t.
- **A bending that's exactly on its limit can show as 100.1%.** By hand, 6,401 t in the example barge's
  middle hold just meets a sagging limit of 40,006.25 t·m, but the program fails it.
- **Rounding can split a tie.** Of two loads or orders that are mirror images, either may be chosen.
- **Expect a share to be up to 2 points out near the tip of a tapered shear limit.** Where that limit is
  under a hundredth of the ship's largest, there's an extra cut each time that it has risen by a quarter,
  starting from 0.125 t. The 2 points are tested on barges of 1,000 to 4,000 t, whose ends come to a
  point over 1 to 10 m. For one whose true share is 104.3%, the report says 105.3%. Other hulls can be
  further out, in two ways:
  - Whole kilograms can move a share by 2 points where the limit is 0.125 t, and by 0.8 more for each
    further weight or hold that reaches the tip. With five weights, a share was up to 3.7 points high.
  - A peak is missed if it's inside a strip, such as where the limit is under 0.125 t. A share was up to
    11 points low on a barge of only 100 t, and 12 on one whose ends came to a point within 0.25 m.
- **A very light hull's shares are coarse.** Models of the example bulk carrier that weigh as little as
  1 t are tested to be within 1 point of the real ship.
- **Draughts are uncertain where a hull's areas stop growing with depth,** since the load then hardly
  fixes them. Some were more than 3 cm out.

## What's proved and what's tested
What's **proved** holds for every input, on every run that finishes. What's **only tested** has been tried
on examples, many of them generated.

The proofs are about a model, in which the hull is cut into strips, and weight and buoyancy are even
within each. Places are whole millimetres, and weights are whole kilograms. The proofs start from the
files' values, once read, and stop at the results, before those are printed or drawn. How close the model
is to the real hull is only tested, against the formulas for a box and plain integrations of other hulls.

### The cargo is what the manifest says
It's proved that a step's cargo is its manifest, line by line, and that each line is spread evenly over
its own hold. The weight on the strips adds up to the empty ship and that cargo, to the kilogram.

With `--stages`, it's proved that a step's changes are just the holds whose tonnes differ from the earlier
load, and that a stage's done holds have their new tonnes while the rest have their old ones. It's only
tested that the earlier load is taken from the step just before.

### The ship floats as its table says
The search for the waterline is in floating point, and isn't proved. Instead, its answer is checked on
every step and stage, and it's proved that no solved one escapes these checks:
- Shear and bending return to zero at both ends, within the tolerance.
- The draughts at both ends are no deeper than the table goes.
- Each strip's buoyancy is what the table gives at its middle, at those draughts, to within 1 mm of
  draught and 2 kg. Only a bug could fail this, so the program would then stop with 101. The check has
  its own code for reading the table, which is only tested.

It's only tested that a step which can float is solved, and that an unsolved one gets the right reason.

### Shear and bending are right
These are proved:
- There's a cut at every section, every row of limits, and both ends of every weight and hold. No strip
  is longer than a 400th of the hull, rounded up to a millimetre.
- Shear and bending at each cut are exactly the force and moment of the weight and buoyancy aft of it.
- No bending is reported at either end of the hull. Rounding leaves a little at the bow, which is taken
  off the bending forward of midships before that's set against the limits.
- A stage's figures are exactly those that its load gets as a step of its own, so what's proved of a
  step's figures holds for a stage's too. Once the plan is judged, `--from` changes no figure.

The extra cuts along a tapered shear limit, and how close they bring a share, are only tested.

### The worst point is the worst
These are proved:
- A step's worst point has the largest share of its local limit, at the cuts and at every millimetre
  between them. Limits are rounded down for this, and bending between cuts is rounded up.
- The plan's worst point is the worst of the solved rows in the report. Of equal shares, it's the higher
  row, then shear before bending, then the furthest aft.
- Without `--stages`, every step gets a row. With `--from N`, the rows to report are just those of step N
  and later, in their order.

With `--stages`, it's only tested that every step gets a row, which stages get one, and what order the
rows are in. So it's only tested that no stage that's left out is worse than the plan's worst point. The
test compares the rows with those from typing out every stage as a step.

### A plan that passes is within the limits
These are proved:
- Without `--stages`, a plan passes just when every step is solved and no worst point is over its limit.
  Then none of the model's loads is over a limit anywhere, however slightly.
- With `--stages`, it passes only if it also would without, and every stage, shown or not, is solved and
  within the limits. That covers every choice of some but not all of a step's changes.
- Every row that was judged counts toward the verdict and the exit code, even one before `--from`.
- The verdict is "Every step is within the limits" just when the plan passes. Once a plan is judged, the
  program exits with 0 only if it passes.

It's only tested that the command passes on the whole plan to be judged, just as it was read, whatever
`--from` is. All of these rules rely on that.

### A plan that fails says where
It's proved that a step is counted as over a limit, or as unsolved, just when one of its rows is. Each
such step either has that row in the report or is in the list of earlier steps. That list has no other
step, and its numbers rise. Printing the lists, the rows' flags and the verdict's counts is only tested.

### The best order is the best
It's proved that the search finds an order whenever any order stays solved. That order does every change
once, no order that stays solved peaks lower, and of equal orders it's the first. Giving the search a
step's stages, and naming the holds in its answer, are only tested, against trying every order.

### The files are read rightly, and the results shown rightly
None of this is proved. The tests cover:
- Reading the files and `--from`, and refusing bad ones or a step with more than 10 changes.
- All that's printed or drawn. That includes that the chart shows every step and the report's worst
  point, what `--from` leaves out or fades, and that the title and headings fit in two fonts.
- That the chart never replaces an input.
- That damaged, extreme and large inputs don't crash the program. A ship with 1,000 weights, 100 holds
  and 200 steps takes about 10 seconds. With `--stages`, each step of 10 changes adds about 25 seconds
  for that ship on four cores.

## Working on the program
NOTES.md has the rules that a change has to keep. `stet prove --thorough` checks the proofs, and
`stet test --thorough --scripts` runs the tests. In src/, a run goes through these modules in turn:

1. `main` reads the two files, and those in `input/` turn them into a `Ship` and a `Plan`.
2. `strips` cuts the hull and spreads the weights. `solution` solves one load, using `flotation` for the
   waterline, `girder` for the curves, and `strain` and `peaks` for the worst points.
3. `study` does that for every step, and `stages` for every stage. Each result is a `Condition`, and a
   whole judged plan is a `Study`.
4. `excerpt` selects the conditions to report. `report` prints them, `chart` draws them, and `wording` has
   the words that those two share.

`safety`, `displacement` and the tests in `models/` check the rest, so they must share none of its
calculations. A module's own tests are beside it, and those of the whole command are in `command/`.
