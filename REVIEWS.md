# Reviews

## 2027-01-09, after `--from` (437f924)
**No bug found.**

### Tried
- 300 generated hulls of 12 to 330 m, from several origins, against a finer integration written for this
  review. They agreed on which of 1,200 steps float, on draughts to a centimetre, and on shares to 0.2 of
  a percentage point.
- On the same plans, `--stages` against typing out every stage and trying every order, and each `--from`
  against the whole report, for its rows, exit code, cards and outlined card. I looked at two charts.
- Loads exactly on a limit, and at the table's last draught, level and not. Limits that taper to nothing.
- Bad and odd values of `--from`. Names with markup, control characters or the verdict's own words.
  Repeated keys, odd numbers, and files that are cut short, doubled, swapped or not in UTF-8.
- `--svg` onto a link, a folder, a full disk, standard output, and an input that's read as /dev/stdin.
- The large test ship, with its chart: 10 s for 200 steps, and 13 s for one step of 10 changes.

### For the owner to decide
These are gaps that README.md or NOTES.md names. "The barge" is examples/barge.json.

1. **With `--from`, a plan can fail without the report saying where.** Give the barge `{"Middle": 7000}`
   and then `{"Middle": 3000}`, with `--from 2`. The only row is at 46.9%, yet the report ends "The plan
   fails: 1 step is over a limit.", and exits with 1. With 7,000 t in step 2 as well, one row is flagged
   and two steps are counted. An officer can't tell from that line whether the fault is past or still to
   come. Should the verdict cover only the reported steps, or else name the earlier ones? This is the open
   question in NOTES.md.
2. **Where a shear limit tapers to nothing, the strips can miss far more than 0.3%.** Give the barge
   sections of 0, 200, 200 and 0 m² at 0, 5, 95 and 100 m, and shear limits of 0.001, 475, 475 and 0.001 t
   at 0, 25, 75 and 100 m. Put 5,000 t in one hold from 5 to 95 m. The program gives 95.6% and passes the
   plan. The true share reaches 104%, inside the end strip: at 0.1 m, the shear is 1.926 t and the limit
   1.901 t. The excess is under 0.04 t, so this misstates the share more than it risks the hull. Is that
   close enough, given that README.md tells users how to write such a taper?
3. **Rounding can split a tie.** Give the barge `{"Middle": 3000}`, and then add 100 t each in Aft and
   Fore, with `--stages`. The two orders are mirror images, so by hand the best is "Aft, Fore". The program
   says "Fore, Aft". Either is as safe as the other.

You settled these when `--stages` was added, and they still behave as described:
- A load has no margin. 6,401 t in the barge's Middle is exactly a sagging limit of 40,006.25 t·m, and
  fails at 100.1%. Sections that step within one strip gave a shear 0.6% low.
- A steep tilt passes, even with a barge's bow 62 m out of the water. So does 3,000 t in a hold 1 m long.
- Step 1 has no stages. `{"Aft": 1500, "Middle": 7000, "Fore": 2000}` passes `--stages` as the barge's
  first step, though filling Middle first reaches 109.4%.
- Half-done changes aren't tried. In 400 random single pours into the bulker, those that began and ended
  under 110% were at most 0.1 of a point worse on the way than at their worse end.
