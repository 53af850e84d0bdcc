// The report with --stages.
import json
import server/scenarios { CommandResult, run_command, write_file }
import ../main { with_tool }
import ../plans { filled_bays, named_plan_json, plan_json }
import ../samples { barge_json }
import ../ship

// The part-way rows and the best orders.

test "the bulker's worst point is part-way through a step" with scenarios {
  with_tool(() => {
    write_file("ship", samples.bulker_json)
    write_file("plan", samples.bulker_plan_json)
    stdout = """
      MV Kittiwake: 34,400 t of iron ore

      Step                     Aboard t  Aft m  Fore m  Shear   at m  Bending   at m
         1  Arrive in ballast     9,600   4.56    3.76  43.5%  158.9    72.7%   97.9  hogging
         2  First pour in 3      14,100   5.13    5.13  33.2%  163.7    32.7%  140.8  hogging
            (part-way)           19,100   3.02    9.28  71.2%  142.0    84.4%  128.3  hogging
         3  First pour in 1      16,500   3.95    7.30  63.1%  142.0    66.8%  128.5  hogging
            (part-way)           22,100   7.62    6.06  74.2%  142.0    81.8%  126.6  hogging
         4  First pour in 5      19,900   6.51    6.24  74.0%  142.0    81.6%  126.0  hogging
            (part-way)           18,500   5.80    6.36  73.8%  142.0    81.7%   82.2  hogging
         5  Top up 3             19,400   6.68    5.85  55.9%  142.0    59.3%  132.0  hogging
         6  Fill 2               26,400   5.74    9.73  53.1%   86.0    53.4%   71.8  hogging
            (part-way)           25,600   5.32    9.81  56.9%   86.0    57.2%   71.5  hogging
         7  Fill 4               32,600   7.96   10.11  16.7%  142.0    29.7%   90.2  sagging
         8  Top up 5             34,400   9.04    9.77  26.6%   30.0    28.6%   40.5  sagging
            (part-way)           34,800   9.19    9.79  28.5%   30.0    31.5%   42.2  sagging
         9  Trim and sail        35,000   9.11    9.95  27.8%   30.0    30.4%   41.7  sagging

      Step 3 is worst part-way with Hold 1 done.
      Step 3's best order peaks part-way at 25.2%: Fore peak, Fore ballast, Hold 1.
      Step 4 is worst part-way with Hold 5 done.
      Step 4's best order peaks part-way at 65.2%: Aft ballast, Hold 5.
      Step 5 is worst part-way with Aft ballast done.
      Step 5's best order peaks part-way at 62.2%: Hold 3, Aft ballast, Fore ballast.
      Step 7 is worst part-way with Aft ballast done.
      Step 7's best order peaks part-way at 33.3%: Hold 4, Aft ballast.
      Step 9 is worst part-way with Hold 4 done.
      Step 9's best order peaks part-way at 27.5%: Hold 1, Hold 4.
      Worst step: 3, First pour in 1, part-way with Hold 1 done.
      Worst point: hogging of 86,031 t·m at 128.3 m is 84.4% of the limit there, 101,960 t·m.
      In each solved step, shear and bending return to zero at both ends within 0.01 t and 1.8 t·m.
      Every step is within the limits.

      """
    expect run_command("ship plan --stages --svg out.svg") == CommandResult { stdout }
  })
}

test "a step shows its worst solved stage, and then its first unsolved one" with scenarios {
  with_tool(() => {
    write_file("plan", named_plan_json("Shift forward", :salt, [
      ("Loaded aft", `"Aft": 4000, "Middle": 3000, "Fore": 500`),
      ("Shift", `"Fore": 4000, "Middle": 7000, "Aft": 2000`),
    ]))
    stdout = """
      Box barge: Shift forward

      Step              Aboard t  Aft m  Fore m  Shear  at m  Bending  at m
         1  Loaded aft     7,500   8.48    0.79  32.5%  25.0    21.2%  40.3  hogging
            (part-way)     9,500   7.26    3.96  62.2%  75.0    70.6%  52.1  sagging
            (part-way)    11,500      -       -      -     -        -     -           UNSOLVED
         2  Shift         13,000   5.12    9.51  20.4%  25.0    17.2%  41.1  sagging

      Step 2 is worst part-way with Aft, Middle done.
      Step 2 is unsolved part-way with Middle done: the stern would sink below the table's last draught, 10 m.
      Step 2's best order peaks part-way at 45.4%: Aft, Fore, Middle.
      Worst solved step: 2, Shift, part-way with Aft, Middle done.
      Worst point: sagging of 28,222 t·m at 52.1 m is 70.6% of the limit there, 40,000 t·m.
      In each solved step, shear and bending return to zero at both ends within 0.01 t and 1 t·m.
      The plan fails: 1 step is unsolved.

      """
    expect run_command("ship plan --stages") == CommandResult { exit_code: 1, stdout }
  })
}

test "ties between stages and between orders go by the ship's order of holds" with scenarios {
  with_tool(() => {
    var winged = samples.barge()
    for name in ["Starboard", "Port"] { winged.holds.push(ship.Hold { name, from: 40, to: 60 }) }
    write_file("ship", json.encode(winged))
    write_file("plan", named_plan_json("Wing tanks", :salt, [
      ("Port full", `"Port": 1000, "Aft": 0`),
      ("Change over", `"Starboard": 1000`),
      ("Both full", `"Port": 1000, "Starboard": 1000, "Fore": 0`),
      ("Pump out", `"Port": 0`),
    ]))
    stdout = """
      Box barge: Wing tanks

      Step               Aboard t  Aft m  Fore m  Shear  at m  Bending  at m
         1  Port full       1,000   1.46    1.46  20.0%  40.0    25.0%  50.0  sagging
            (part-way)      2,000   1.95    1.95  40.0%  40.0    50.0%  50.0  sagging
         2  Change over     1,000   1.46    1.46  20.0%  40.0    25.0%  50.0  sagging
         3  Both full       2,000   1.95    1.95  40.0%  40.0    50.0%  50.0  sagging
            (part-way)      1,000   1.46    1.46  20.0%  40.0    25.0%  50.0  sagging
         4  Pump out            0   0.98    0.98   0.0%   0.0     0.0%   0.0

      Step 2 is worst part-way with Starboard done.
      Step 2's best order peaks part-way at 0.0%: Port, Starboard.
      Step 4 is worst part-way with Starboard done.
      Step 4's best order peaks part-way at 25.0%: Starboard, Port.
      Worst step: 2, Change over, part-way with Starboard done.
      Worst point: sagging of 20,000 t·m at 50.0 m is 50.0% of the limit there, 40,000 t·m.
      In each solved step, shear and bending return to zero at both ends within 0.01 t and 1 t·m.
      Every step is within the limits.

      """
    expect run_command("ship plan --stages") == CommandResult { stdout }
  })
}

test "step 1 has no stages, and nor has a step with one change or none" with scenarios {
  with_tool(() => {
    write_file("ship", json.encode(samples.barge_with_bays()))
    even = filled_bays(11)
    topped = even.replace(`"Bay 3": 100`, `"Bay 3": 400`)
    write_file("plan", named_plan_json("Arrive loaded", :salt, [
      ("Arrive", even),
      ("Top up", topped),
      ("Wait", topped),
    ]))
    stdout = """
      Box barge: Arrive loaded

      Step          Aboard t  Aft m  Fore m  Shear  at m  Bending  at m
         1  Arrive     1,100   1.53    1.50   0.6%  99.0     0.5%  66.3  sagging
         2  Top up     1,400   1.92    1.40   6.5%  18.0     3.9%  22.8  sagging
         3  Wait       1,400   1.92    1.40   6.5%  18.0     3.9%  22.8  sagging

      Worst step: 2, Top up.
      Worst point: shear of 129.9 t at 18.0 m is 6.5% of the limit there, 2,000 t.
      In each solved step, shear and bending return to zero at both ends within 0.01 t and 1 t·m.
      Every step is within the limits.

      """
    expect run_command("ship plan --stages") == CommandResult { stdout }
  })
}

test "a done hold's name can't send control characters to the terminal" with scenarios {
  with_tool(() => {
    write_file("ship", barge_json.replace("Aft", `\u001b`))
    write_file("plan", plan_json(["", `"\u001b": 500, "Fore": 1`]))
    result = run_command("ship plan --stages")
    expect result.exit_code == 0 and not result.stdout.has(0x1b)
  })
}

// How stages count toward the verdict.

test "--stages fails a step that's over a limit part-way, though its best order is within"
    with scenarios {
  with_tool(() => {
    write_file("plan", named_plan_json("One pour", :salt, [
      ("Empty", ""),
      ("Load all", `"Aft": 1500, "Middle": 7000, "Fore": 2000`),
    ]))
    stdout = """
      Box barge: One pour

      Step              Aboard t  Aft m  Fore m  Shear  at m  Bending  at m
         1  Empty              0   0.98    0.98   0.0%   0.0     0.0%   0.0
            (part-way)     7,000   4.39    4.39  87.5%  25.0   109.4%  50.0  sagging  OVER LIMIT
         2  Load all      10,500   5.55    6.65  45.8%  25.0    54.8%  49.1  sagging

      Step 2 is worst part-way with Middle done.
      Step 2's best order peaks part-way at 45.8%: Aft, Fore, Middle.
      Worst step: 2, Load all, part-way with Middle done.
      Worst point: sagging of 43,750 t·m at 50.0 m is 109.4% of the limit there, 40,000 t·m.
      In each solved step, shear and bending return to zero at both ends within 0.01 t and 1 t·m.
      The plan fails: 1 step is over a limit.

      """
    expect run_command("ship plan --stages") == CommandResult { exit_code: 1, stdout }
  })
}

test "without --stages, only that step's end is judged" with scenarios {
  with_tool(() => {
    write_file("plan", named_plan_json("One pour", :salt, [
      ("Empty", ""),
      ("Load all", `"Aft": 1500, "Middle": 7000, "Fore": 2000`),
    ]))
    stdout = """
      Box barge: One pour

      Step            Aboard t  Aft m  Fore m  Shear  at m  Bending  at m
         1  Empty            0   0.98    0.98   0.0%   0.0     0.0%   0.0
         2  Load all    10,500   5.55    6.65  45.8%  25.0    54.8%  49.1  sagging

      Worst step: 2, Load all.
      Worst point: sagging of 21,889 t·m at 49.1 m is 54.8% of the limit there, 40,000 t·m.
      In each solved step, shear and bending return to zero at both ends within 0.01 t and 1 t·m.
      Every step is within the limits.

      """
    expect run_command("ship plan") == CommandResult { stdout }
  })
}

test "a step may have no order that stays solved, and count as both over and unsolved"
    with scenarios {
  with_tool(() => {
    write_file("plan", named_plan_json("Ends out", :salt, [
      ("Loaded", `"Aft": 4000, "Middle": 8000, "Fore": 4000`),
      ("Empty the ends", `"Middle": 8000`),
      ("Overfill", `"Middle": 19000`),
    ]))
    stdout = """
      Box barge: Ends out

      Step                  Aboard t  Aft m  Fore m   Shear  at m  Bending  at m
         1  Loaded            16,000   8.78    8.78    0.0%   0.0     0.0%   0.0
            (part-way)        12,000      -       -       -     -        -     -           UNSOLVED
         2  Empty the ends     8,000   4.88    4.88  100.0%  25.0   125.0%  50.0  sagging  OVER LIMIT
         3  Overfill          19,000      -       -       -     -        -     -           UNSOLVED

      Step 2 is unsolved part-way with Aft done: the bow would sink below the table's last draught, 10 m.
      Step 2 has no order that stays solved.
      Step 3 is unsolved: ship and load outweigh the 20,500 t displaced at the table's last draught, 10 m.
      Worst solved step: 2, Empty the ends.
      Worst point: sagging of 50,000 t·m at 50.0 m is 125.0% of the limit there, 40,000 t·m.
      In each solved step, shear and bending return to zero at both ends within 0.01 t and 1 t·m.
      The plan fails: 1 step is over a limit, and 2 steps are unsolved.

      """
    expect run_command("ship plan --stages") == CommandResult { exit_code: 1, stdout }
  })
}

test "a step counts once, even if both a stage and its end are at fault" with scenarios {
  with_tool(() => {
    write_file("plan", plan_json(["", `"Aft": 1, "Middle": 7000`, `"Aft": 9000, "Middle": 19000`]))
    lines = run_command("ship plan --stages").stdout.lines().map(line => Text(line))
    expect lines.count(line => line.ends_with("OVER LIMIT")) == 2
    expect lines.count(line => line.ends_with("UNSOLVED")) == 2
    expect lines.last() == "The plan fails: 1 step is over a limit, and 1 step is unsolved."
  })
}
