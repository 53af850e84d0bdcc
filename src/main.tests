// These tests run the real main on a simulated machine.
import json
import server/scenarios { CommandResult, read_file, run_command, start_command, write_file }
import ./plans { bays_plan_json, filled_bays, named_plan_json, plan_json }
import ./samples { barge_from, barge_json, barge_plan_json }

fn with_tool(scene: fn()) {
  files = [("ship", barge_json.bytes), ("plan", barge_plan_json.bytes)]
  scenarios.run(main, autostart: false, files: files, scene)
}

test "reports each step and the worst point" with scenarios {
  with_tool(() => {
    stdout = """
      Box barge: Middle first

      Step                   Aboard t  Aft m  Fore m  Shear  at m  Bending  at m
         1  Empty                   0   0.98    0.98   0.0%   0.0     0.0%   0.0
         2  Fill the middle     6,000   3.90    3.90  75.0%  25.0    93.8%  50.0  sagging
         3  Fill aft            8,000   7.07    2.68  57.9%  75.0    63.0%  53.0  sagging
         4  Fill forward       10,000   5.85    5.85  25.0%  25.0    31.3%  50.0  sagging

      Worst step: 2, Fill the middle.
      Worst point: sagging of 37,500 t·m at 50.0 m is 93.8% of the limit there, 40,000 t·m.
      In each solved step, shear and bending return to zero at both ends within 0.01 t and 1 t·m.
      Every step is within the limits.

      """
    expect run_command("ship plan") == CommandResult { stdout }
  })
}

test "with the origin amidships, only the positions change" with scenarios {
  with_tool(() => {
    write_file("ship", json.encode(barge_from(-50)))
    stdout = """
      Box barge: Middle first

      Step                   Aboard t  Aft m  Fore m  Shear   at m  Bending   at m
         1  Empty                   0   0.98    0.98   0.0%  -50.0     0.0%  -50.0
         2  Fill the middle     6,000   3.90    3.90  75.0%  -25.0    93.8%    0.0  sagging
         3  Fill aft            8,000   7.07    2.68  57.9%   25.0    63.0%    3.0  sagging
         4  Fill forward       10,000   5.85    5.85  25.0%  -25.0    31.3%    0.0  sagging

      Worst step: 2, Fill the middle.
      Worst point: sagging of 37,500 t·m at 0.0 m is 93.8% of the limit there, 40,000 t·m.
      In each solved step, shear and bending return to zero at both ends within 0.01 t and 1 t·m.
      Every step is within the limits.

      """
    expect run_command("ship plan") == CommandResult { stdout }
  })
}

test "a step that's over a limit or unsolved is reported, and exits with 1" with scenarios {
  with_tool(() => {
    write_file("plan", plan_json([`"Middle": 6400.1`, `"Aft": 6000`, `"Middle": 19000`]))
    stdout = """
      Box barge: Trial

      Step        Aboard t  Aft m  Fore m  Shear  at m  Bending  at m
         1  Load   6,400.1   4.20    4.20  80.1%  25.0   100.1%  50.0  sagging  OVER LIMIT
         2  Load     6,000      -       -      -     -        -     -           UNSOLVED
         3  Load    19,000      -       -      -     -        -     -           UNSOLVED

      Step 2 is unsolved: the stern would sink below the table's last draught, 10 m.
      Step 3 is unsolved: ship and load outweigh the 20,000 t displaced at the table's last draught, 10 m.
      Worst solved step: 1, Load.
      Worst point: sagging of 40,001 t·m at 50.0 m is 100.1% of the limit there, 40,000 t·m.
      In each solved step, shear and bending return to zero at both ends within 0.01 t and 1 t·m.
      The plan fails: 1 step is over a limit, and 2 steps are unsolved.

      """
    expect run_command("ship plan") == CommandResult { exit_code: 1, stdout }
  })
}

// Aft of 75 m, step 2 has 9,500 t of weight and 8,343.75 t of buoyancy.
test "shear alone can be the worst point, and fail the plan" with scenarios {
  with_tool(() => {
    write_file("ship", barge_json.replace(`"shear": 2000`, `"shear": 1100`))
    write_file("plan", plan_json([`"Fore": 6000`, `"Aft": 2000, "Middle": 6000`]))
    stdout = """
      Box barge: Trial

      Step        Aboard t  Aft m  Fore m   Shear  at m  Bending  at m
         1  Load     6,000      -       -       -     -        -     -           UNSOLVED
         2  Load     8,000   7.25    2.75  105.2%  75.0    63.0%  53.0  sagging  OVER LIMIT

      Step 1 is unsolved: the bow would sink below the table's last draught, 10 m.
      Worst solved step: 2, Load.
      Worst point: shear of 1,156 t at 75.0 m is 105.2% of the limit there, 1,100 t.
      In each solved step, shear and bending return to zero at both ends within 0.01 t and 1 t·m.
      The plan fails: 1 step is over a limit, and 1 step is unsolved.

      """
    expect run_command("ship plan") == CommandResult { exit_code: 1, stdout }
  })
}

test "a plan with no solved step has no worst point" with scenarios {
  with_tool(() => {
    write_file("ship", barge_json.replace(`100, "tonnes": 2000`, `1, "tonnes": 40`))
    write_file("plan", plan_json([""]))
    stdout = """
      Box barge: Trial

      Step        Aboard t  Aft m  Fore m  Shear  at m  Bending  at m
         1  Load         0      -       -      -     -        -     -    UNSOLVED

      Step 1 is unsolved: no tilt was found to balance it, leaving 0 t and 6.875 t·m at the bow.
      In each solved step, shear and bending return to zero at both ends within 0.01 t and 1 t·m.
      The plan fails: 1 step is unsolved.

      """
    expect run_command("ship plan") == CommandResult { exit_code: 1, stdout }
  })
}

test "bad input exits with 2, and says which file it's in" with scenarios {
  with_tool(() => {
    expect run_command("ship x")
      == CommandResult { exit_code: 2, stderr: "hull-loads: \"x\": no such file or folder\n" }

    write_file("plan", plan_json([`"Deck": 1`]))
    expect run_command("ship plan") == CommandResult {
      exit_code: 2,
      stderr: "hull-loads: in the plan's file, step 1: the ship has no hold named 'Deck'\n",
    }

    write_file("ship", "")
    expect run_command("ship plan") == CommandResult {
      exit_code: 2,
      stderr: "hull-loads: in the ship's file, line 1: this isn't valid JSON\n",
    }
  })
}

test "--svg saves the chart, even of a plan that fails, and prints the same report" with scenarios {
  with_tool(() => {
    write_file("plan", plan_json([`"Middle": 7000`]))
    expect run_command("ship plan --svg out.svg") == run_command("ship plan")
    expect read_file("out.svg") is some(drawing) and drawing.contains("OVER LIMIT 109.4%")
  })
}

test "the chart never replaces an input" with scenarios {
  with_tool(() => {
    for input in ["ship", "./plan"] {
      expect run_command("ship plan --svg {input}")
        == CommandResult { exit_code: 2, stderr: "hull-loads: --svg names one of the inputs\n" }
    }

    expect read_file("ship") == barge_json and read_file("plan") == barge_plan_json
  })
}

test "a chart that can't be saved exits with 3" with scenarios {
  with_tool(() => {
    result = run_command("ship plan --svg missing/out.svg")
    expect result.exit_code == 3 and result.stderr.contains("the chart wasn't saved")
  })
}

test "a name can't send control characters to the terminal" with scenarios {
  with_tool(() => {
    write_file("plan", barge_plan_json.replace("iddle f", `\u001b`).replace("Fill", `\u001b`))
    result = run_command("ship plan")
    expect result.exit_code == 0 and not result.stdout.has(0x1b)
  })
}

test "a reader that goes away ends the tool with 141" with scenarios {
  with_tool(() => {
    process = start_command("ship plan")
    process.close_output()
    expect process.wait_for_exit(1m) == 141
  })
}

test "damaged input is studied or refused, and never panics" (position: u16, new_byte: u8?) {
  var input = concat([barge_json, barge_plan_json])
  index = Int(position) % input.size
  input[index] = new_byte else ' '

  vessel = ship.parse_ship(input[..barge_json.size]) catch _ { return }
  loading = plan.parse_plan(input[barge_json.size..], vessel.holds) catch _ { return }
  results = study.study_plan(vessel, loading)
  _ = report.report(vessel, loading, results)
  _ = chart.chart(vessel, loading, results)
}

test "--stages fails a step that's over a limit part-way, though its best order is within"
    with scenarios {
  with_tool(() => {
    write_file("plan", named_plan_json("One pour", :salt, [
      ("Empty", ""),
      ("Load all", `"Aft": 1500, "Middle": 7000, "Fore": 2000`),
    ]))
    stdout = """
      Box barge: One pour

      Step              Aboard t  Aft m  Fore m  Shear  at m  Bending  at m
         1  Empty              0   0.98    0.98   0.0%   0.0     0.0%   0.0
            (part-way)     7,000   4.39    4.39  87.5%  25.0   109.4%  50.0  sagging  OVER LIMIT
         2  Load all      10,500   5.55    6.65  45.8%  25.0    54.8%  49.1  sagging

      Step 2 is worst part-way with Middle done.
      Step 2's best order peaks part-way at 45.8%: Aft, Fore, Middle.
      Worst step: 2, Load all, part-way with Middle done.
      Worst point: sagging of 43,750 t·m at 50.0 m is 109.4% of the limit there, 40,000 t·m.
      In each solved step, shear and bending return to zero at both ends within 0.01 t and 1 t·m.
      The plan fails: 1 step is over a limit.

      """
    expect run_command("ship plan --stages") == CommandResult { exit_code: 1, stdout }
  })
}

test "without --stages, only that step's end is judged" with scenarios {
  with_tool(() => {
    write_file("plan", named_plan_json("One pour", :salt, [
      ("Empty", ""),
      ("Load all", `"Aft": 1500, "Middle": 7000, "Fore": 2000`),
    ]))
    stdout = """
      Box barge: One pour

      Step            Aboard t  Aft m  Fore m  Shear  at m  Bending  at m
         1  Empty            0   0.98    0.98   0.0%   0.0     0.0%   0.0
         2  Load all    10,500   5.55    6.65  45.8%  25.0    54.8%  49.1  sagging

      Worst step: 2, Load all.
      Worst point: sagging of 21,889 t·m at 49.1 m is 54.8% of the limit there, 40,000 t·m.
      In each solved step, shear and bending return to zero at both ends within 0.01 t and 1 t·m.
      Every step is within the limits.

      """
    expect run_command("ship plan") == CommandResult { stdout }
  })
}

test "the bulker's worst point is part-way through a step" with scenarios {
  with_tool(() => {
    write_file("ship", samples.bulker_json)
    write_file("plan", samples.bulker_plan_json)
    stdout = """
      MV Kittiwake: 34,400 t of iron ore

      Step                     Aboard t  Aft m  Fore m  Shear   at m  Bending   at m
         1  Arrive in ballast     9,600   4.56    3.76  43.5%  158.9    72.7%   97.9  hogging
         2  First pour in 3      14,100   5.13    5.13  33.2%  163.7    32.7%  140.8  hogging
            (part-way)           19,100   3.02    9.28  71.2%  142.0    84.4%  128.3  hogging
         3  First pour in 1      16,500   3.95    7.30  63.1%  142.0    66.8%  128.5  hogging
            (part-way)           22,100   7.62    6.06  74.2%  142.0    81.8%  126.6  hogging
         4  First pour in 5      19,900   6.51    6.24  74.0%  142.0    81.6%  126.0  hogging
            (part-way)           18,500   5.80    6.36  73.8%  142.0    81.7%   82.2  hogging
         5  Top up 3             19,400   6.68    5.85  55.9%  142.0    59.3%  132.0  hogging
         6  Fill 2               26,400   5.74    9.73  53.1%   86.0    53.4%   71.8  hogging
            (part-way)           25,600   5.32    9.81  56.9%   86.0    57.2%   71.5  hogging
         7  Fill 4               32,600   7.96   10.11  16.7%  142.0    29.7%   90.2  sagging
         8  Top up 5             34,400   9.04    9.77  26.6%   30.0    28.6%   40.5  sagging
            (part-way)           34,800   9.19    9.79  28.5%   30.0    31.5%   42.2  sagging
         9  Trim and sail        35,000   9.11    9.95  27.8%   30.0    30.4%   41.7  sagging

      Step 3 is worst part-way with Hold 1 done.
      Step 3's best order peaks part-way at 25.2%: Fore peak, Fore ballast, Hold 1.
      Step 4 is worst part-way with Hold 5 done.
      Step 4's best order peaks part-way at 65.2%: Aft ballast, Hold 5.
      Step 5 is worst part-way with Aft ballast done.
      Step 5's best order peaks part-way at 62.2%: Hold 3, Aft ballast, Fore ballast.
      Step 7 is worst part-way with Aft ballast done.
      Step 7's best order peaks part-way at 33.3%: Hold 4, Aft ballast.
      Step 9 is worst part-way with Hold 4 done.
      Step 9's best order peaks part-way at 27.5%: Hold 1, Hold 4.
      Worst step: 3, First pour in 1, part-way with Hold 1 done.
      Worst point: hogging of 86,031 t·m at 128.3 m is 84.4% of the limit there, 101,960 t·m.
      In each solved step, shear and bending return to zero at both ends within 0.01 t and 1.8 t·m.
      Every step is within the limits.

      """
    expect run_command("ship plan --stages --svg out.svg") == CommandResult { stdout }
  })
}

test "a step shows its worst solved stage, and then its first unsolved one" with scenarios {
  with_tool(() => {
    write_file("plan", named_plan_json("Shift forward", :salt, [
      ("Loaded aft", `"Aft": 4000, "Middle": 3000, "Fore": 500`),
      ("Shift", `"Fore": 4000, "Middle": 7000, "Aft": 2000`),
    ]))
    stdout = """
      Box barge: Shift forward

      Step              Aboard t  Aft m  Fore m  Shear  at m  Bending  at m
         1  Loaded aft     7,500   8.48    0.79  32.5%  25.0    21.2%  40.3  hogging
            (part-way)     9,500   7.26    3.96  62.2%  75.0    70.6%  52.1  sagging
            (part-way)    11,500      -       -      -     -        -     -           UNSOLVED
         2  Shift         13,000   5.12    9.51  20.4%  25.0    17.2%  41.1  sagging

      Step 2 is worst part-way with Aft, Middle done.
      Step 2 is unsolved part-way with Middle done: the stern would sink below the table's last draught, 10 m.
      Step 2's best order peaks part-way at 45.4%: Aft, Fore, Middle.
      Worst solved step: 2, Shift, part-way with Aft, Middle done.
      Worst point: sagging of 28,222 t·m at 52.1 m is 70.6% of the limit there, 40,000 t·m.
      In each solved step, shear and bending return to zero at both ends within 0.01 t and 1 t·m.
      The plan fails: 1 step is unsolved.

      """
    expect run_command("ship plan --stages") == CommandResult { exit_code: 1, stdout }
  })
}

test "a step may have no order that stays solved, and count as both over and unsolved"
    with scenarios {
  with_tool(() => {
    write_file("plan", named_plan_json("Ends out", :salt, [
      ("Loaded", `"Aft": 4000, "Middle": 8000, "Fore": 4000`),
      ("Empty the ends", `"Middle": 8000`),
      ("Overfill", `"Middle": 19000`),
    ]))
    stdout = """
      Box barge: Ends out

      Step                  Aboard t  Aft m  Fore m   Shear  at m  Bending  at m
         1  Loaded            16,000   8.78    8.78    0.0%   0.0     0.0%   0.0
            (part-way)        12,000      -       -       -     -        -     -           UNSOLVED
         2  Empty the ends     8,000   4.88    4.88  100.0%  25.0   125.0%  50.0  sagging  OVER LIMIT
         3  Overfill          19,000      -       -       -     -        -     -           UNSOLVED

      Step 2 is unsolved part-way with Aft done: the bow would sink below the table's last draught, 10 m.
      Step 2 has no order that stays solved.
      Step 3 is unsolved: ship and load outweigh the 20,500 t displaced at the table's last draught, 10 m.
      Worst solved step: 2, Empty the ends.
      Worst point: sagging of 50,000 t·m at 50.0 m is 125.0% of the limit there, 40,000 t·m.
      In each solved step, shear and bending return to zero at both ends within 0.01 t and 1 t·m.
      The plan fails: 1 step is over a limit, and 2 steps are unsolved.

      """
    expect run_command("ship plan --stages") == CommandResult { exit_code: 1, stdout }
  })
}

test "ties between stages and between orders go by the ship's order of holds" with scenarios {
  with_tool(() => {
    var winged = samples.barge()
    for name in ["Starboard", "Port"] { winged.holds.push(ship.Hold { name, from: 40, to: 60 }) }
    write_file("ship", json.encode(winged))
    write_file("plan", named_plan_json("Wing tanks", :salt, [
      ("Port full", `"Port": 1000, "Aft": 0`),
      ("Change over", `"Starboard": 1000`),
      ("Both full", `"Port": 1000, "Starboard": 1000, "Fore": 0`),
      ("Pump out", `"Port": 0`),
    ]))
    stdout = """
      Box barge: Wing tanks

      Step               Aboard t  Aft m  Fore m  Shear  at m  Bending  at m
         1  Port full       1,000   1.46    1.46  20.0%  40.0    25.0%  50.0  sagging
            (part-way)      2,000   1.95    1.95  40.0%  40.0    50.0%  50.0  sagging
         2  Change over     1,000   1.46    1.46  20.0%  40.0    25.0%  50.0  sagging
         3  Both full       2,000   1.95    1.95  40.0%  40.0    50.0%  50.0  sagging
            (part-way)      1,000   1.46    1.46  20.0%  40.0    25.0%  50.0  sagging
         4  Pump out            0   0.98    0.98   0.0%   0.0     0.0%   0.0

      Step 2 is worst part-way with Starboard done.
      Step 2's best order peaks part-way at 0.0%: Port, Starboard.
      Step 4 is worst part-way with Starboard done.
      Step 4's best order peaks part-way at 25.0%: Starboard, Port.
      Worst step: 2, Change over, part-way with Starboard done.
      Worst point: sagging of 20,000 t·m at 50.0 m is 50.0% of the limit there, 40,000 t·m.
      In each solved step, shear and bending return to zero at both ends within 0.01 t and 1 t·m.
      Every step is within the limits.

      """
    expect run_command("ship plan --stages") == CommandResult { stdout }
  })
}

test "only --stages refuses a step with eleven changes, and then saves no chart" with scenarios {
  with_tool(() => {
    write_file("ship", json.encode(samples.barge_with_bays()))
    write_file("plan", bays_plan_json([0, 11]))
    expect run_command("ship plan").exit_code == 0
    expect run_command("ship plan --stages --svg out.svg") == CommandResult {
      exit_code: 2,
      stderr: "hull-loads: in the plan's file, step 2 changes 11 holds, so split it\n",
    }

    expect read_file("out.svg") is none
  })
}

test "step 1 has no stages, and nor has a step with one change or none" with scenarios {
  with_tool(() => {
    write_file("ship", json.encode(samples.barge_with_bays()))
    even = filled_bays(11)
    topped = even.replace(`"Bay 3": 100`, `"Bay 3": 400`)
    write_file("plan", named_plan_json("Arrive loaded", :salt, [
      ("Arrive", even),
      ("Top up", topped),
      ("Wait", topped),
    ]))
    stdout = """
      Box barge: Arrive loaded

      Step          Aboard t  Aft m  Fore m  Shear  at m  Bending  at m
         1  Arrive     1,100   1.53    1.50   0.6%  99.0     0.5%  66.3  sagging
         2  Top up     1,400   1.92    1.40   6.5%  18.0     3.9%  22.8  sagging
         3  Wait       1,400   1.92    1.40   6.5%  18.0     3.9%  22.8  sagging

      Worst step: 2, Top up.
      Worst point: shear of 129.9 t at 18.0 m is 6.5% of the limit there, 2,000 t.
      In each solved step, shear and bending return to zero at both ends within 0.01 t and 1 t·m.
      Every step is within the limits.

      """
    expect run_command("ship plan --stages") == CommandResult { stdout }
  })
}

test "a step counts once, even if both a stage and its end are at fault" with scenarios {
  with_tool(() => {
    write_file("plan", plan_json(["", `"Aft": 1, "Middle": 7000`, `"Aft": 9000, "Middle": 19000`]))
    lines = run_command("ship plan --stages").stdout.lines().map(line => Text(line))
    expect lines.count(line => line.ends_with("OVER LIMIT")) == 2
    expect lines.count(line => line.ends_with("UNSOLVED")) == 2
    expect lines.last() == "The plan fails: 1 step is over a limit, and 1 step is unsolved."
  })
}

test "a done hold's name can't send control characters to the terminal" with scenarios {
  with_tool(() => {
    write_file("ship", barge_json.replace("Aft", `\u001b`))
    write_file("plan", plan_json(["", `"\u001b": 500, "Fore": 1`]))
    result = run_command("ship plan --stages")
    expect result.exit_code == 0 and not result.stdout.has(0x1b)
  })
}

test "--from leaves out the earlier steps, and names the worst of the rest" with scenarios {
  with_tool(() => {
    write_file("ship", samples.bulker_json)
    write_file("plan", samples.bulker_plan_json)
    stdout = """
      MV Kittiwake: 34,400 t of iron ore, from step 5

      Step                 Aboard t  Aft m  Fore m  Shear   at m  Bending   at m
         5  Top up 3         19,400   6.68    5.85  55.9%  142.0    59.3%  132.0  hogging
         6  Fill 2           26,400   5.74    9.73  53.1%   86.0    53.4%   71.8  hogging
         7  Fill 4           32,600   7.96   10.11  16.7%  142.0    29.7%   90.2  sagging
         8  Top up 5         34,400   9.04    9.77  26.6%   30.0    28.6%   40.5  sagging
         9  Trim and sail    35,000   9.11    9.95  27.8%   30.0    30.4%   41.7  sagging

      Worst step: 5, Top up 3.
      Worst point: hogging of 56,949 t·m at 132.0 m is 59.3% of the limit there, 96,134 t·m.
      In each solved step, shear and bending return to zero at both ends within 0.01 t and 1.8 t·m.
      Every step is within the limits.

      """
    expect run_command("ship plan --from 5") == CommandResult { stdout }
  })
}

test "with --stages, the first reported step's part-way row opens the table" with scenarios {
  with_tool(() => {
    write_file("ship", samples.bulker_json)
    write_file("plan", samples.bulker_plan_json)
    stdout = """
      MV Kittiwake: 34,400 t of iron ore, from step 5

      Step                 Aboard t  Aft m  Fore m  Shear   at m  Bending   at m
            (part-way)       18,500   5.80    6.36  73.8%  142.0    81.7%   82.2  hogging
         5  Top up 3         19,400   6.68    5.85  55.9%  142.0    59.3%  132.0  hogging
         6  Fill 2           26,400   5.74    9.73  53.1%   86.0    53.4%   71.8  hogging
            (part-way)       25,600   5.32    9.81  56.9%   86.0    57.2%   71.5  hogging
         7  Fill 4           32,600   7.96   10.11  16.7%  142.0    29.7%   90.2  sagging
         8  Top up 5         34,400   9.04    9.77  26.6%   30.0    28.6%   40.5  sagging
            (part-way)       34,800   9.19    9.79  28.5%   30.0    31.5%   42.2  sagging
         9  Trim and sail    35,000   9.11    9.95  27.8%   30.0    30.4%   41.7  sagging

      Step 5 is worst part-way with Aft ballast done.
      Step 5's best order peaks part-way at 62.2%: Hold 3, Aft ballast, Fore ballast.
      Step 7 is worst part-way with Aft ballast done.
      Step 7's best order peaks part-way at 33.3%: Hold 4, Aft ballast.
      Step 9 is worst part-way with Hold 4 done.
      Step 9's best order peaks part-way at 27.5%: Hold 1, Hold 4.
      Worst step: 5, Top up 3, part-way with Aft ballast done.
      Worst point: hogging of 102,041 t·m at 82.2 m is 81.7% of the limit there, 125,000 t·m.
      In each solved step, shear and bending return to zero at both ends within 0.01 t and 1.8 t·m.
      Every step is within the limits.

      """
    expect run_command("ship plan --from 5 --stages") == CommandResult { stdout }
  })
}

test "--from 1 reports every step, under the usual title" with scenarios {
  with_tool(() => {
    stdout = """
      Box barge: Middle first

      Step                   Aboard t  Aft m  Fore m  Shear  at m  Bending  at m
         1  Empty                   0   0.98    0.98   0.0%   0.0     0.0%   0.0
         2  Fill the middle     6,000   3.90    3.90  75.0%  25.0    93.8%  50.0  sagging
         3  Fill aft            8,000   7.07    2.68  57.9%  75.0    63.0%  53.0  sagging
         4  Fill forward       10,000   5.85    5.85  25.0%  25.0    31.3%  50.0  sagging

      Worst step: 2, Fill the middle.
      Worst point: sagging of 37,500 t·m at 50.0 m is 93.8% of the limit there, 40,000 t·m.
      In each solved step, shear and bending return to zero at both ends within 0.01 t and 1 t·m.
      Every step is within the limits.

      """
    expect run_command("ship plan --from 1") == CommandResult { stdout }

    _ = run_command("ship plan --svg whole.svg")
    _ = run_command("ship plan --svg from.svg --from 1")
    expect read_file("from.svg") is some(drawing) and read_file("whole.svg") == drawing
  })
}

test "--from may name the last step" with scenarios {
  with_tool(() => {
    stdout = """
      Box barge: Middle first, from step 4

      Step                Aboard t  Aft m  Fore m  Shear  at m  Bending  at m
         4  Fill forward    10,000   5.85    5.85  25.0%  25.0    31.3%  50.0  sagging

      Worst step: 4, Fill forward.
      Worst point: sagging of 12,500 t·m at 50.0 m is 31.3% of the limit there, 40,000 t·m.
      In each solved step, shear and bending return to zero at both ends within 0.01 t and 1 t·m.
      Every step is within the limits.

      """
    expect run_command("ship plan --from 4 --stages") == CommandResult { stdout }
  })
}

test "an earlier step doesn't win a tie for the worst" with scenarios {
  with_tool(() => {
    write_file("plan", named_plan_json("There and back", :salt, [
      ("Empty", ""),
      ("Fill the middle", `"Middle": 6000`),
      ("Land half", `"Middle": 3000`),
      ("Fill again", `"Middle": 6000`),
    ]))
    stdout = """
      Box barge: There and back, from step 3

      Step              Aboard t  Aft m  Fore m  Shear  at m  Bending  at m
         3  Land half      3,000   2.44    2.44  37.5%  25.0    46.9%  50.0  sagging
         4  Fill again     6,000   3.90    3.90  75.0%  25.0    93.8%  50.0  sagging

      Worst step: 4, Fill again.
      Worst point: sagging of 37,500 t·m at 50.0 m is 93.8% of the limit there, 40,000 t·m.
      In each solved step, shear and bending return to zero at both ends within 0.01 t and 1 t·m.
      Every step is within the limits.

      """
    expect run_command("ship plan --from 3") == CommandResult { stdout }
  })
}

test "a reported step that's at fault fails the plan, and the columns fit the rows shown"
    with scenarios {
  with_tool(() => {
    write_file("plan", named_plan_json("Too much", :salt, [
      ("Alongside and empty", ""),
      ("Half", `"Middle": 3000`),
      ("More", `"Middle": 7000`),
      ("Sunk", `"Middle": 19000`),
    ]))
    stdout = """
      Box barge: Too much, from step 2

      Step        Aboard t  Aft m  Fore m  Shear  at m  Bending  at m
         2  Half     3,000   2.44    2.44  37.5%  25.0    46.9%  50.0  sagging
         3  More     7,000   4.39    4.39  87.5%  25.0   109.4%  50.0  sagging  OVER LIMIT
         4  Sunk    19,000      -       -      -     -        -     -           UNSOLVED

      Step 4 is unsolved: ship and load outweigh the 20,500 t displaced at the table's last draught, 10 m.
      Worst solved step: 3, More.
      Worst point: sagging of 43,750 t·m at 50.0 m is 109.4% of the limit there, 40,000 t·m.
      In each solved step, shear and bending return to zero at both ends within 0.01 t and 1 t·m.
      The plan fails: 1 step is over a limit, and 1 step is unsolved.

      """
    expect run_command("ship plan --from 2") == CommandResult { exit_code: 1, stdout }
  })
}

test "steps before --from aren't described, but still fail the plan" with scenarios {
  with_tool(() => {
    write_file("plan", plan_json([`"Middle": 7000`, `"Middle": 19000`, `"Middle": 6000`], :salt))
    stdout = """
      Box barge: Trial, from step 3

      Step        Aboard t  Aft m  Fore m  Shear  at m  Bending  at m
         3  Load     6,000   3.90    3.90  75.0%  25.0    93.8%  50.0  sagging

      Worst step: 3, Load.
      Worst point: sagging of 37,500 t·m at 50.0 m is 93.8% of the limit there, 40,000 t·m.
      In each solved step, shear and bending return to zero at both ends within 0.01 t and 1 t·m.
      Earlier steps over a limit: 1.
      Earlier steps unsolved: 2.
      The plan fails: 1 step is over a limit, and 1 step is unsolved.

      """
    expect run_command("ship plan --from 3") == CommandResult { exit_code: 1, stdout }
  })
}

test "so does a stage before --from" with scenarios {
  with_tool(() => {
    loaded = `"Aft": 1500, "Middle": 7000, "Fore": 2000`
    write_file("plan", plan_json(["", loaded, loaded]))
    expect run_command("ship plan --from 3").exit_code == 0

    result = run_command("ship plan --from 3 --stages")
    expect result.exit_code == 1 and not result.stdout.contains("part-way")
    expect result.stdout.ends_with("The plan fails: 1 step is over a limit.\n")
  })
}

test "a plan that fails only before --from says which step it is" with scenarios {
  with_tool(() => {
    write_file("plan", named_plan_json("Lighten", :salt, [
      ("Too much", `"Middle": 7000`),
      ("Land some", `"Middle": 3000`),
    ]))
    stdout = """
      Box barge: Lighten, from step 2

      Step             Aboard t  Aft m  Fore m  Shear  at m  Bending  at m
         2  Land some     3,000   2.44    2.44  37.5%  25.0    46.9%  50.0  sagging

      Worst step: 2, Land some.
      Worst point: sagging of 18,750 t·m at 50.0 m is 46.9% of the limit there, 40,000 t·m.
      In each solved step, shear and bending return to zero at both ends within 0.01 t and 1 t·m.
      Earlier steps over a limit: 1.
      The plan fails: 1 step is over a limit.

      """
    expect run_command("ship plan --from 2") == CommandResult { exit_code: 1, stdout }
  })
}

test "earlier steps are listed by their fault, and a flagged row's step isn't" with scenarios {
  with_tool(() => {
    write_file("plan", named_plan_json("Ups and downs", :salt, [
      ("Too much", `"Middle": 7000`),
      ("Sunk", `"Middle": 19000`),
      ("Half", `"Middle": 3000`),
      ("Too much again", `"Middle": 7200`),
      ("Still too much", `"Middle": 7000`),
      ("Land some", `"Middle": 6000`),
    ]))
    stdout = """
      Box barge: Ups and downs, from step 5

      Step                  Aboard t  Aft m  Fore m  Shear  at m  Bending  at m
         5  Still too much     7,000   4.39    4.39  87.5%  25.0   109.4%  50.0  sagging  OVER LIMIT
         6  Land some          6,000   3.90    3.90  75.0%  25.0    93.8%  50.0  sagging

      Worst step: 5, Still too much.
      Worst point: sagging of 43,750 t·m at 50.0 m is 109.4% of the limit there, 40,000 t·m.
      In each solved step, shear and bending return to zero at both ends within 0.01 t and 1 t·m.
      Earlier steps over a limit: 1, 4.
      Earlier steps unsolved: 2.
      The plan fails: 3 steps are over a limit, and 1 step is unsolved.

      """
    expect run_command("ship plan --from 5") == CommandResult { exit_code: 1, stdout }
  })
}

test "with --stages, an earlier step's stages can put it on both lines" with scenarios {
  with_tool(() => {
    write_file("plan", named_plan_json("All at once", :salt, [
      ("Empty", ""),
      ("Fill all three", `"Aft": 5000, "Middle": 7000, "Fore": 5000`),
      ("Top up the middle", `"Aft": 5000, "Middle": 8000, "Fore": 5000`),
    ]))
    start = """
      Box barge: All at once, from step 3

      Step                     Aboard t  Aft m  Fore m  Shear  at m  Bending  at m
         3  Top up the middle    18,000   9.76    9.76  25.0%  25.0    25.0%  50.0  hogging

      Worst step: 3, Top up the middle.
      Worst point: shear of 500 t at 25.0 m is 25.0% of the limit there, 2,000 t.
      In each solved step, shear and bending return to zero at both ends within 0.01 t and 1 t·m.

      """
    expect run_command("ship plan --from 3")
      == CommandResult { stdout: start + "Every step is within the limits.\n" }

    ending = """
      Earlier steps over a limit: 2.
      Earlier steps unsolved: 2.
      The plan fails: 1 step is over a limit, and 1 step is unsolved.

      """
    expect run_command("ship plan --from 3 --stages")
      == CommandResult { exit_code: 1, stdout: start + ending }
  })
}

test "there's no worst point if only steps before --from are solved" with scenarios {
  with_tool(() => {
    write_file("plan", plan_json([`"Middle": 7000`, `"Middle": 19000`]))
    result = run_command("ship plan --from 2 --svg out.svg")
    expect result.exit_code == 1 and not result.stdout.contains("Worst")
    expect result.stdout.ends_with("1 step is over a limit, and 1 step is unsolved.\n")
    expect read_file("out.svg") is some(drawing) and not drawing.contains("Worst")
  })
}

test "a --from that isn't one of the steps is bad input, and saves no chart" with scenarios {
  with_tool(() => {
    for step in ["5", "0", "-1", "2.5", "two", "99999999999999999999", ""] {
      result = run_command("ship plan --svg out.svg --from {step}")
      expect result.exit_code == 2 and result.stdout == ""
      expect result.stderr.cut('\n').0.contains("--from")
      expect read_file("out.svg") is none
    }

    expect run_command("ship plan --from 5").stderr
      == "hull-loads: --from is past the plan's last step, step 4\n"
  })
}

test "what's refused in the plan is refused before --from too" with scenarios {
  with_tool(() => {
    write_file("ship", json.encode(samples.barge_with_bays()))
    for bad_plan in [plan_json([`"Deck": 1`, "", ""]), bays_plan_json([0, 11, 11])] {
      write_file("plan", bad_plan)
      result = run_command("ship plan --stages --from 3")
      expect result.exit_code == 2 and result == run_command("ship plan --stages")
    }
  })
}

// The table's rows, without the padding that fits them to their columns.
fn table_rows(printed: Str) -> List<Text> {
  lines = printed.lines()[3..]
  end = lines.find("") else panic("a blank line ends the table")
  lines[..end].map(line => line.words().list().join(" "))
}

test "from any step, the rows are the last ones of the whole report" with scenarios {
  with_tool(() => {
    write_file("ship", samples.bulker_json)
    write_file("plan", samples.bulker_plan_json)
    whole = table_rows(run_command("ship plan --stages").stdout)
    for step in 2..=9 {
      done = whole.find_where(row => row.starts_with("{step - 1} ")) else panic("it has a row")
      expect table_rows(run_command("ship plan --stages --from {step}").stdout) == whole[done + 1..]
    }
  })
}

test "a bad line of a manifest is refused by its step's number and its hold" with scenarios {
  with_tool(() => {
    for (manifest, fault) in [
      (`"Middle": -1`, "must be from 0 to 10,000,000 t"),
      (
        `"Aft": 100, "Middle": 3000.0001, "Fore": 100`,
        "must have at most 3 digits after the point",
      ),
      (`"Middle": null`, "is null"),
      (`"Middle": 1, "Aft": 1, "Middle": 2`, "appears twice"),
    ] {
      write_file("plan", named_plan_json("A slip", :salt, [("Empty", ""), ("Fill", manifest)]))
      stderr = "hull-loads: in the plan's file, step 2, hold 'Middle': {fault}\n"
      expect run_command("ship plan") == CommandResult { exit_code: 2, stderr }
    }
  })
}

test "a lightship that weighs under 1 t in all is refused, and one of 1 t is taken" with scenarios {
  with_tool(() => {
    stderr = "hull-loads: in the ship's file, the lightship must weigh at least 1 t and at most 10,000,000 t\n"
    write_file("plan", named_plan_json("One pour", :salt, [("Fill", "")]))
    write_file("ship", json.encode(samples.scaled_bulker(10)))
    expect run_command("ship plan") == CommandResult { exit_code: 2, stderr }

    with_deck = `"tonnes": 0.6}, {"name": "Deck", "from": 0, "to": 100, "tonnes": `
    write_file("plan", named_plan_json("One pour", :salt, [("Fill", `"Middle": 3000`)]))
    write_file("ship", barge_json.replace(`"tonnes": 2000`, with_deck + "0.399"))
    expect run_command("ship plan") == CommandResult { exit_code: 2, stderr }

    write_file("ship", barge_json.replace(`"tonnes": 2000`, with_deck + "0.4"))
    stdout = """
      Box barge: One pour

      Step        Aboard t  Aft m  Fore m  Shear  at m  Bending  at m
         1  Fill     3,000   1.46    1.46  37.5%  25.0    46.9%  50.0  sagging

      Worst step: 1, Fill.
      Worst point: sagging of 18,750 t·m at 50.0 m is 46.9% of the limit there, 40,000 t·m.
      In each solved step, shear and bending return to zero at both ends within 0.01 t and 1 t·m.
      Every step is within the limits.

      """
    expect run_command("ship plan") == CommandResult { stdout }
  })
}
