// The report of a plan's steps, with no options.
import json
import server/scenarios { CommandResult, run_command, write_file }
import ../main { barge_report, with_tool }
import ../plans { named_plan_json, plan_json }
import ../samples { barge_from, barge_json, barge_plan_json, pointed_barge }
import ../ship { Limit }

const readme: Str = embed "../../README.md"

// The example's plan, which is in salt water.

test "reports each step and the worst point" with scenarios {
  with_tool(() => {
    expect run_command("ship plan") == CommandResult { stdout: barge_report }
  })
}

test "README.md's example has that report, whole" {
  indented = barge_report.lines().map(line => if line.is_empty() { "" } else { "    {line}" })
  expect readme.contains("\n\n{indented.join("\n")}\n\n")
}

test "with the origin amidships, only the positions change" with scenarios {
  with_tool(() => {
    write_file("ship", json.encode(barge_from(-50)))
    stdout = """
      Box barge: Middle first

      Step                   Aboard t  Aft m  Fore m  Shear   at m  Bending   at m
         1  Empty                   0   0.98    0.98   0.0%  -50.0     0.0%  -50.0
         2  Fill the middle     6,000   3.90    3.90  75.0%  -25.0    93.8%    0.0  sagging
         3  Fill aft            8,000   7.07    2.68  57.9%   25.0    63.0%    3.0  sagging
         4  Fill forward       10,000   5.85    5.85  25.0%  -25.0    31.3%    0.0  sagging

      Worst step: 2, Fill the middle.
      Worst point: sagging of 37,500 t·m at 0.0 m is 93.8% of the limit there, 40,000 t·m.
      In each solved step, shear and bending return to zero at both ends within 0.01 t and 1 t·m.
      Every step is within the limits.

      """
    expect run_command("ship plan") == CommandResult { stdout }
  })
}

// Plans at the edges of what passes, in fresh water.

test "an end that's out of the water has a negative draught" with scenarios {
  with_tool(() => {
    write_file("ship", json.encode(barge_from(-50)))
    write_file("plan", named_plan_json("Up the river", :fresh, [("Fill aft", `"Aft": 4000`)]))
    stdout = """
      Box barge: Up the river

      Step            Aboard t  Aft m  Fore m  Shear   at m  Bending  at m
         1  Fill aft     4,000   8.00   -2.67  58.4%  -25.0    41.8%  -8.0  hogging

      Worst step: 1, Fill aft.
      Worst point: shear of 1,167 t at -25.0 m is 58.4% of the limit there, 2,000 t.
      In each solved step, shear and bending return to zero at both ends within 0.01 t and 1 t·m.
      Every step is within the limits.

      """
    expect run_command("ship plan") == CommandResult { stdout }
  })
}

test "a load that equals its limit is within it, and the least excess isn't" with scenarios {
  with_tool(() => {
    write_file("plan", named_plan_json("To the limit", :fresh, [
      ("At it", `"Middle": 6400`),
      ("Past it", `"Middle": 6400.1`),
    ]))
    stdout = """
      Box barge: To the limit

      Step           Aboard t  Aft m  Fore m  Shear  at m  Bending  at m
         1  At it       6,400   4.20    4.20  80.0%  25.0   100.0%  50.0  sagging
         2  Past it   6,400.1   4.20    4.20  80.1%  25.0   100.1%  50.0  sagging  OVER LIMIT

      Worst step: 2, Past it.
      Worst point: sagging of 40,001 t·m at 50.0 m is 100.1% of the limit there, 40,000 t·m.
      In each solved step, shear and bending return to zero at both ends within 0.01 t and 1 t·m.
      The plan fails: 1 step is over a limit.

      """
    expect run_command("ship plan") == CommandResult { exit_code: 1, stdout }
  })
}

// Plans that fail, in fresh water.

test "a step that's over a limit or unsolved is reported, and exits with 1" with scenarios {
  with_tool(() => {
    write_file("plan", plan_json([`"Middle": 6400.1`, `"Aft": 6000`, `"Middle": 19000`]))
    stdout = """
      Box barge: Trial

      Step        Aboard t  Aft m  Fore m  Shear  at m  Bending  at m
         1  Load   6,400.1   4.20    4.20  80.1%  25.0   100.1%  50.0  sagging  OVER LIMIT
         2  Load     6,000      -       -      -     -        -     -           UNSOLVED
         3  Load    19,000      -       -      -     -        -     -           UNSOLVED

      Step 2 is unsolved: the stern would sink below the table's last draught, 10 m.
      Step 3 is unsolved: ship and load outweigh the 20,000 t displaced at the table's last draught, 10 m.
      Worst solved step: 1, Load.
      Worst point: sagging of 40,001 t·m at 50.0 m is 100.1% of the limit there, 40,000 t·m.
      In each solved step, shear and bending return to zero at both ends within 0.01 t and 1 t·m.
      The plan fails: 1 step is over a limit, and 2 steps are unsolved.

      """
    expect run_command("ship plan") == CommandResult { exit_code: 1, stdout }
  })
}

// Aft of 75 m, step 2 has 9,500 t of weight and 8,343.75 t of buoyancy.
test "shear alone can be the worst point, and fail the plan" with scenarios {
  with_tool(() => {
    write_file("ship", barge_json.replace(`"shear": 2000`, `"shear": 1100`))
    write_file("plan", plan_json([`"Fore": 6000`, `"Aft": 2000, "Middle": 6000`]))
    stdout = """
      Box barge: Trial

      Step        Aboard t  Aft m  Fore m   Shear  at m  Bending  at m
         1  Load     6,000      -       -       -     -        -     -           UNSOLVED
         2  Load     8,000   7.25    2.75  105.2%  75.0    63.0%  53.0  sagging  OVER LIMIT

      Step 1 is unsolved: the bow would sink below the table's last draught, 10 m.
      Worst solved step: 2, Load.
      Worst point: shear of 1,156 t at 75.0 m is 105.2% of the limit there, 1,100 t.
      In each solved step, shear and bending return to zero at both ends within 0.01 t and 1 t·m.
      The plan fails: 1 step is over a limit, and 1 step is unsolved.

      """
    expect run_command("ship plan") == CommandResult { exit_code: 1, stdout }
  })
}

test "a plan with no solved step has no worst point" with scenarios {
  with_tool(() => {
    write_file("ship", barge_json.replace(`100, "tonnes": 2000`, `1, "tonnes": 40`))
    write_file("plan", plan_json([""]))
    stdout = """
      Box barge: Trial

      Step        Aboard t  Aft m  Fore m  Shear  at m  Bending  at m
         1  Load         0      -       -      -     -        -     -    UNSOLVED

      Step 1 is unsolved: no tilt was found to balance it, leaving 0 t and 6.875 t·m at the bow.
      In each solved step, shear and bending return to zero at both ends within 0.01 t and 1 t·m.
      The plan fails: 1 step is unsolved.

      """
    expect run_command("ship plan") == CommandResult { exit_code: 1, stdout }
  })
}

// Unusual ships and names.

test "a shear just inside a tapered limit's tip fails the plan" with scenarios {
  with_tool(() => {
    var pointed = pointed_barge(5)
    row = Limit { ..pointed.limits[0], shear: 475 }
    pointed.limits = [
      Limit { ..row, shear: 0.001 },
      Limit { ..row, x: 25 },
      Limit { ..row, x: 75 },
      Limit { ..row, x: 100 },
    ]
    write_file("ship", json.encode(pointed))
    write_file("plan", named_plan_json("Tapered stern", :salt, [("Fill", `"Hold": 5000`)]))
    stdout = """
      Box barge: Tapered stern

      Step        Aboard t  Aft m  Fore m   Shear  at m  Bending  at m
         1  Fill     5,000   3.59    3.59  105.3%   0.0     4.9%  50.0  sagging  OVER LIMIT

      Worst step: 1, Fill.
      Worst point: shear of 0.14 t at 0.0 m is 105.3% of the limit there, 0.133 t.
      In each solved step, shear and bending return to zero at both ends within 0.01 t and 1 t·m.
      The plan fails: 1 step is over a limit.

      """
    expect run_command("ship plan") == CommandResult { exit_code: 1, stdout }
  })
}

test "a name can't send control characters to the terminal" with scenarios {
  with_tool(() => {
    write_file("plan", barge_plan_json.replace("iddle f", `\u001b`).replace("Fill", `\u001b`))
    result = run_command("ship plan")
    expect result.exit_code == 0 and not result.stdout.has(0x1b)
  })
}
