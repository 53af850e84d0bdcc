# Reviews

## 2027-01-09, after `--from` (437f924)
**No bug found.**

### Tried
- 300 generated hulls of 12 to 330 m, from several origins, against a finer integration written for this
  review. They agreed on which of 1,200 steps float, on draughts to a centimetre, and on shares to 0.2 of
  a percentage point.
- On the same plans, `--stages` against typing out every stage and trying every order, and each `--from`
  against the whole report, for its rows, exit code, cards and outlined card. I looked at two charts.
- Loads exactly on a limit, and at the table's last draught, level and not. Limits that taper to nothing.
- Bad and odd values of `--from`. Names with markup, control characters or the verdict's own words.
  Repeated keys, odd numbers, and files that are cut short, doubled, swapped or not in UTF-8.
- `--svg` onto a link, a folder, a full disk, standard output, and an input that's read as /dev/stdin.
- The large test ship, with its chart: 10 s for 200 steps, and 13 s for one step of 10 changes.

### For the owner to decide
These are gaps that README.md or NOTES.md names. "The barge" is examples/barge.json.

1. **With `--from`, a plan can fail without the report saying where.** Give the barge `{"Middle": 7000}`
   and then `{"Middle": 3000}`, with `--from 2`. The only row is at 46.9%, yet the report ends "The plan
   fails: 1 step is over a limit.", and exits with 1. With 7,000 t in step 2 as well, one row is flagged
   and two steps are counted. An officer can't tell from that line whether the fault is past or still to
   come. Should the verdict cover only the reported steps, or else name the earlier ones? This is the open
   question in NOTES.md.
2. **Where a shear limit tapers to nothing, the strips can miss far more than 0.3%.** Give the barge
   sections of 0, 200, 200 and 0 m² at 0, 5, 95 and 100 m, and shear limits of 0.001, 475, 475 and 0.001 t
   at 0, 25, 75 and 100 m. Put 5,000 t in one hold from 5 to 95 m. The program gives 95.6% and passes the
   plan. The true share reaches 104%, inside the end strip: at 0.1 m, the shear is 1.926 t and the limit
   1.901 t. The excess is under 0.04 t, so this misstates the share more than it risks the hull. Is that
   close enough, given that README.md tells users how to write such a taper?
3. **Rounding can split a tie.** Give the barge `{"Middle": 3000}`, and then add 100 t each in Aft and
   Fore, with `--stages`. The two orders are mirror images, so by hand the best is "Aft, Fore". The program
   says "Fore, Aft". Either is as safe as the other.

You settled these when `--stages` was added, and they still behave as described:
- A load has no margin. 6,401 t in the barge's Middle is exactly a sagging limit of 40,006.25 t·m, and
  fails at 100.1%. Sections that step within one strip gave a shear 0.6% low.
- A steep tilt passes, even with a barge's bow 62 m out of the water. So does 3,000 t in a hold 1 m long.
- Step 1 has no stages. `{"Aft": 1500, "Middle": 7000, "Fore": 2000}` passes `--stages` as the barge's
  first step, though filling Middle first reaches 109.4%.
- Half-done changes aren't tried. In 400 random single pours into the bulker, those that began and ended
  under 110% were at most 0.1 of a point worse on the way than at their worse end.

## 2027-01-09, a second look (e337093)
**One small bug, in the chart's title.** No wrong figure or verdict was found for a ship of real size.

### Bug: a long title in capitals loses the number in "from step N"
- **Input:** In examples/barge.json, change the ship's name to `MV OCEAN COMMANDER`. In
  examples/barge-plan.json, change the plan's name to
  `HAMPTON ROADS TO HAMBURG COKING COAL LOADING SEQUENCE ON SUMMER DRAUGHT`. Run with
  `--from 3 --svg chart.svg`, and open the chart in Chromium. It used Liberation Sans, one of the chart's
  own fonts.
- **Right answer:** The title ends ", from step 3". NOTES.md says that "the names are cut short, and never
  its 'from step N'", and the ticket gives the chart the report's title.
- **What it did:** The title runs to 1,460 px on a page of 1,440, so it reads "…, from step", with no
  number. With the same names on a plan of 18 steps, **`--from 12` reads "…, from step 1"**, as if the
  worst point below it were the whole plan's. Cyrillic capitals overran by 42 px. The same names in mixed
  case fit. The SVG's text is whole, so this shows only once it's drawn. The printed report is right.
- **Also seen, and only untidy:** Of three steps, name one `COMMENCE LOADING NUMBER TWO CARGO HOLD AND PUMP OUT`,
  with `{"Middle": 30000}`. Its card's heading runs 13 px into the word "UNSOLVED".

### Tried
- Charts drawn in Chromium, with every text measured for clipping and overlap: names in capitals, a tanker
  with five tanks abreast, and hulls of 1.8 to 450 m.
- 596 loads built from a known waterline, on odd hulls: fin keels, docks, gaps amidships, and areas that
  stop growing. All were solved, with shares within 0.3 of a point. Draughts were within 3 cm, but for
  eight on hulls whose areas stop growing, where the load hardly fixes the draught.
- 2,000 loads on the barge, half of them unsolved. Each reason, and the end that sinks, matched a box's formulas.
- A byte order mark, CRLF, UTF-16, a hold named twice by an escape, nulls, and numbers as text or with
  exponents. Names in Japanese, Arabic and emoji, or with characters that XML forbids, gave well-formed charts.
- Inputs from pipes, repeated options, six runs saving one chart at once, and a closed standard output.
- Many steps and holds on the bulker: 2,700 steps with a chart took 27 s, and 20,000 holds 17 s. With
  `--stages`, 20 steps of 10 changes each took 61 s.
- All 16 given cases give their expected output and exit code.

### For the owner to decide
The three questions of the review above are still open. These two are new.

1. **Whole kilograms are too coarse for a model, and nothing warns of it.** Scale the bulker and its plan,
   with lengths by k, areas by k², tonnes and shear by k³, and bending by k⁴. The shares shouldn't change.
   At 18 m they're within 0.1 of a point, and at 5.4 m they're up to 2.1 points off, some of them low. At
   1.8 m, a shear of 33.2% becomes 150.0%, and the plan fails. README.md names the kilograms, but no
   smallest size. Should it give one, or should so light a hull be refused?
2. **Messages count steps in two ways.** In step 2, `{"middle": 1}` is refused at "step 2", but
   `{"Middle": -1}` at `"steps[1].manifest.*"`, which counts from 0 and names no hold. An officer may
   look in the wrong step. Should both give the step's number and the hold?
