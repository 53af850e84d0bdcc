# hull-loads

Shows where a loading plan strains a ship's hull. For each step, it finds the depth and tilt at which
the ship floats, accumulates weight less buoyancy into shear and bending, and sets those against the
ship's limits. It prints a report, and with `--svg` draws a chart of every step.

    stet build
    tmp/main examples/bulker.json examples/bulker-plan.json --svg tmp/chart.svg

The report has a line for each step, with its draughts and its worst shares of the limits, and ends:

    Worst step: 4, First pour in 5.
    Worst point: hogging of 86,211 t·m at 126.0 m is 81.6% of the limit there, 105,722 t·m.
    In each solved step, shear and bending return to zero at both ends within 0.01 t and 1.8 t·m.
    Every step is within the limits.

It exits with 0 if every step is within the limits, 1 if one is over a limit or unsolved, 2 for bad
input, and 3 if the chart or the report couldn't be written.

It's for study, and doesn't replace an approved loading computer. It takes the water as still and the
hull as rigid, and ignores heel and the height of the centre of gravity, which matters at a steep tilt.

## The two files
Both are JSON, in metres and tonnes. Positions rise toward the bow, from any origin.
examples/barge.json and examples/barge-plan.json are short ones to start from.

| In the ship's file | |
|-|-|
| `name` | The ship's name |
| `draughts` | The depths above the keel that the table of sections is given for, rising from 0 |
| `sections` | `{"x", "areas"}`, with the whole section's underwater area at each draught. The first and last are the hull's ends |
| `lightship` | The empty weight, as `{"name", "from", "to", "tonnes"}`. Each lies evenly along its stretch, and they may overlap |
| `holds` | `{"name", "from", "to"}`. List tanks for ballast and fuel here too. They may overlap |
| `limits` | `{"x", "shear", "hogging", "sagging"}`, in t and t·m, all above 0, from one end of the hull to the other |

Areas and limits run in straight lines between their rows.

| In the plan's file | |
|-|-|
| `name` | The plan's name |
| `water_density` | In t/m³. It's 1.025 if left out |
| `steps` | `{"name", "manifest"}`. A manifest, such as `{"Hold 1": 5000}`, is **all that's aboard** after the step, so a hold that it leaves out is empty |

A step is **unsolved** if the ship is too heavy, if either end would sink past the table's last
draught, or if shear and bending don't return to zero within 0.01 t and 0.01 t times the hull's length.

## What's proved and what's tested
The hull is cut into strips, at every section, bulkhead, change of weight and row of limits, and about
400 times between. Loads are worked out and compared at those cuts.

Proved, for every run that finishes:
- The weight on the strips adds up to the empty ship and the step's cargo, to the kilogram. That cargo
  adds up to the manifest, and is spread evenly over its own hold and nowhere else.
- Shear and bending at each cut are exactly the force and moment of the weight and buoyancy aft of it.
- The worst point, of a step or of all the solved steps, has the largest share of its local limit.
- A plan counts as safe just when every step is solved and no cut is over a limit.

Checked on every step, with a proof that no solved step escapes the check:
- Shear and bending return to zero at both ends, within the tolerance.
- The draughts at both ends are no deeper than the table.

Only tested:
- Finding the waterline and each strip's buoyancy, which is done in floating point. It's compared with
  the formulas for a box, and with a plain integration of a shaped hull.
- Reading the files, choosing the cuts, and all that's printed or drawn.
- That no input crashes it. A ship with 1,000 weights, 100 holds and 200 steps takes about 10 seconds.
