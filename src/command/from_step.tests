// The report with --from.
import server/scenarios { CommandResult, read_file, run_command, write_file }
import ../main { barge_report, with_tool }
import ../plans { named_plan_json, plan_json }
import ../samples

// Which rows are reported.

test "--from leaves out the earlier steps, and names the worst of the rest" with scenarios {
  with_tool(() => {
    write_file("ship", samples.bulker_json)
    write_file("plan", samples.bulker_plan_json)
    stdout = """
      MV Kittiwake: 34,400 t of iron ore, from step 5

      Step                 Aboard t  Aft m  Fore m  Shear   at m  Bending   at m
         5  Top up 3         19,400   6.68    5.85  55.9%  142.0    59.3%  132.0  hogging
         6  Fill 2           26,400   5.74    9.73  53.1%   86.0    53.4%   71.8  hogging
         7  Fill 4           32,600   7.96   10.11  16.7%  142.0    29.7%   90.2  sagging
         8  Top up 5         34,400   9.04    9.77  26.6%   30.0    28.6%   40.5  sagging
         9  Trim and sail    35,000   9.11    9.95  27.8%   30.0    30.4%   41.7  sagging

      Worst step: 5, Top up 3.
      Worst point: hogging of 56,949 t·m at 132.0 m is 59.3% of the limit there, 96,134 t·m.
      In each solved step, shear and bending return to zero at both ends within 0.01 t and 1.8 t·m.
      Every step is within the limits.

      """
    expect run_command("ship plan --from 5") == CommandResult { stdout }
  })
}

test "with --stages, the first reported step's part-way row opens the table" with scenarios {
  with_tool(() => {
    write_file("ship", samples.bulker_json)
    write_file("plan", samples.bulker_plan_json)
    stdout = """
      MV Kittiwake: 34,400 t of iron ore, from step 5

      Step                 Aboard t  Aft m  Fore m  Shear   at m  Bending   at m
            (part-way)       18,500   5.80    6.36  73.8%  142.0    81.7%   82.2  hogging
         5  Top up 3         19,400   6.68    5.85  55.9%  142.0    59.3%  132.0  hogging
         6  Fill 2           26,400   5.74    9.73  53.1%   86.0    53.4%   71.8  hogging
            (part-way)       25,600   5.32    9.81  56.9%   86.0    57.2%   71.5  hogging
         7  Fill 4           32,600   7.96   10.11  16.7%  142.0    29.7%   90.2  sagging
         8  Top up 5         34,400   9.04    9.77  26.6%   30.0    28.6%   40.5  sagging
            (part-way)       34,800   9.19    9.79  28.5%   30.0    31.5%   42.2  sagging
         9  Trim and sail    35,000   9.11    9.95  27.8%   30.0    30.4%   41.7  sagging

      Step 5 is worst part-way with Aft ballast done.
      Step 5's best order peaks part-way at 62.2%: Hold 3, Aft ballast, Fore ballast.
      Step 7 is worst part-way with Aft ballast done.
      Step 7's best order peaks part-way at 33.3%: Hold 4, Aft ballast.
      Step 9 is worst part-way with Hold 4 done.
      Step 9's best order peaks part-way at 27.5%: Hold 1, Hold 4.
      Worst step: 5, Top up 3, part-way with Aft ballast done.
      Worst point: hogging of 102,041 t·m at 82.2 m is 81.7% of the limit there, 125,000 t·m.
      In each solved step, shear and bending return to zero at both ends within 0.01 t and 1.8 t·m.
      Every step is within the limits.

      """
    expect run_command("ship plan --from 5 --stages") == CommandResult { stdout }
  })
}

test "--from 1 reports every step, under the usual title" with scenarios {
  with_tool(() => {
    expect run_command("ship plan --from 1") == CommandResult { stdout: barge_report }

    _ = run_command("ship plan --svg whole.svg")
    _ = run_command("ship plan --svg from.svg --from 1")
    expect read_file("from.svg") is some(drawing) and read_file("whole.svg") == drawing
  })
}

test "--from may name the last step" with scenarios {
  with_tool(() => {
    stdout = """
      Box barge: Middle first, from step 4

      Step                Aboard t  Aft m  Fore m  Shear  at m  Bending  at m
         4  Fill forward    10,000   5.85    5.85  25.0%  25.0    31.3%  50.0  sagging

      Worst step: 4, Fill forward.
      Worst point: sagging of 12,500 t·m at 50.0 m is 31.3% of the limit there, 40,000 t·m.
      In each solved step, shear and bending return to zero at both ends within 0.01 t and 1 t·m.
      Every step is within the limits.

      """
    expect run_command("ship plan --from 4 --stages") == CommandResult { stdout }
  })
}

// The table's rows, without the padding that fits them to their columns.
fn table_rows(printed: Str) -> List<Text> {
  lines = printed.lines()[3..]
  end = lines.find("") else panic("a blank line ends the table")
  lines[..end].map(line => line.words().list().join(" "))
}

test "from any step, the rows are the last ones of the whole report" with scenarios {
  with_tool(() => {
    write_file("ship", samples.bulker_json)
    write_file("plan", samples.bulker_plan_json)
    whole = table_rows(run_command("ship plan --stages").stdout)
    for step in 2..=9 {
      done = whole.find_where(row => row.starts_with("{step - 1} ")) else panic("it has a row")
      expect table_rows(run_command("ship plan --stages --from {step}").stdout) == whole[done + 1..]
    }
  })
}

// The worst point is chosen among those rows.

test "an earlier step doesn't win a tie for the worst" with scenarios {
  with_tool(() => {
    write_file("plan", named_plan_json("There and back", :salt, [
      ("Empty", ""),
      ("Fill the middle", `"Middle": 6000`),
      ("Land half", `"Middle": 3000`),
      ("Fill again", `"Middle": 6000`),
    ]))
    stdout = """
      Box barge: There and back, from step 3

      Step              Aboard t  Aft m  Fore m  Shear  at m  Bending  at m
         3  Land half      3,000   2.44    2.44  37.5%  25.0    46.9%  50.0  sagging
         4  Fill again     6,000   3.90    3.90  75.0%  25.0    93.8%  50.0  sagging

      Worst step: 4, Fill again.
      Worst point: sagging of 37,500 t·m at 50.0 m is 93.8% of the limit there, 40,000 t·m.
      In each solved step, shear and bending return to zero at both ends within 0.01 t and 1 t·m.
      Every step is within the limits.

      """
    expect run_command("ship plan --from 3") == CommandResult { stdout }
  })
}

test "there's no worst point if only steps before --from are solved" with scenarios {
  with_tool(() => {
    write_file("plan", plan_json([`"Middle": 7000`, `"Middle": 19000`]))
    result = run_command("ship plan --from 2 --svg out.svg")
    expect result.exit_code == 1 and not result.stdout.contains("Worst")
    expect result.stdout.ends_with("1 step is over a limit, and 1 step is unsolved.\n")
    expect read_file("out.svg") is some(drawing) and not drawing.contains("Worst")
  })
}

test "an unsolved step that's reported alone has its reason, and no worst point" with scenarios {
  with_tool(() => {
    write_file("plan", named_plan_json("By the head", :salt, [
      ("Half", `"Middle": 3000`),
      ("All forward", `"Fore": 6000`),
    ]))
    stdout = """
      Box barge: By the head, from step 2

      Step               Aboard t  Aft m  Fore m  Shear  at m  Bending  at m
         2  All forward     6,000      -       -      -     -        -     -    UNSOLVED

      Step 2 is unsolved: the bow would sink below the table's last draught, 10 m.
      In each solved step, shear and bending return to zero at both ends within 0.01 t and 1 t·m.
      The plan fails: 1 step is unsolved.

      """
    expect run_command("ship plan --from 2") == CommandResult { exit_code: 1, stdout }
  })
}

// The verdict is the whole plan's.

test "a reported step that's at fault fails the plan, and the columns fit the rows shown"
    with scenarios {
  with_tool(() => {
    write_file("plan", named_plan_json("Too much", :salt, [
      ("Alongside and empty", ""),
      ("Half", `"Middle": 3000`),
      ("More", `"Middle": 7000`),
      ("Sunk", `"Middle": 19000`),
    ]))
    stdout = """
      Box barge: Too much, from step 2

      Step        Aboard t  Aft m  Fore m  Shear  at m  Bending  at m
         2  Half     3,000   2.44    2.44  37.5%  25.0    46.9%  50.0  sagging
         3  More     7,000   4.39    4.39  87.5%  25.0   109.4%  50.0  sagging  OVER LIMIT
         4  Sunk    19,000      -       -      -     -        -     -           UNSOLVED

      Step 4 is unsolved: ship and load outweigh the 20,500 t displaced at the table's last draught, 10 m.
      Worst solved step: 3, More.
      Worst point: sagging of 43,750 t·m at 50.0 m is 109.4% of the limit there, 40,000 t·m.
      In each solved step, shear and bending return to zero at both ends within 0.01 t and 1 t·m.
      The plan fails: 1 step is over a limit, and 1 step is unsolved.

      """
    expect run_command("ship plan --from 2") == CommandResult { exit_code: 1, stdout }
  })
}

test "steps before --from aren't described, but still fail the plan" with scenarios {
  with_tool(() => {
    write_file("plan", plan_json([`"Middle": 7000`, `"Middle": 19000`, `"Middle": 6000`], :salt))
    stdout = """
      Box barge: Trial, from step 3

      Step        Aboard t  Aft m  Fore m  Shear  at m  Bending  at m
         3  Load     6,000   3.90    3.90  75.0%  25.0    93.8%  50.0  sagging

      Worst step: 3, Load.
      Worst point: sagging of 37,500 t·m at 50.0 m is 93.8% of the limit there, 40,000 t·m.
      In each solved step, shear and bending return to zero at both ends within 0.01 t and 1 t·m.
      Earlier steps over a limit: 1.
      Earlier steps unsolved: 2.
      The plan fails: 1 step is over a limit, and 1 step is unsolved.

      """
    expect run_command("ship plan --from 3") == CommandResult { exit_code: 1, stdout }
  })
}

test "a stage before --from still fails the plan" with scenarios {
  with_tool(() => {
    loaded = `"Aft": 1500, "Middle": 7000, "Fore": 2000`
    write_file("plan", plan_json(["", loaded, loaded]))
    expect run_command("ship plan --from 3").exit_code == 0

    result = run_command("ship plan --from 3 --stages")
    expect result.exit_code == 1 and not result.stdout.contains("part-way")
    expect result.stdout.ends_with("The plan fails: 1 step is over a limit.\n")
  })
}

test "a plan that fails only before --from says which step it is" with scenarios {
  with_tool(() => {
    write_file("plan", named_plan_json("Lighten", :salt, [
      ("Too much", `"Middle": 7000`),
      ("Land some", `"Middle": 3000`),
    ]))
    stdout = """
      Box barge: Lighten, from step 2

      Step             Aboard t  Aft m  Fore m  Shear  at m  Bending  at m
         2  Land some     3,000   2.44    2.44  37.5%  25.0    46.9%  50.0  sagging

      Worst step: 2, Land some.
      Worst point: sagging of 18,750 t·m at 50.0 m is 46.9% of the limit there, 40,000 t·m.
      In each solved step, shear and bending return to zero at both ends within 0.01 t and 1 t·m.
      Earlier steps over a limit: 1.
      The plan fails: 1 step is over a limit.

      """
    expect run_command("ship plan --from 2") == CommandResult { exit_code: 1, stdout }
  })
}

test "earlier steps are listed by their fault, and a flagged row's step isn't" with scenarios {
  with_tool(() => {
    write_file("plan", named_plan_json("Ups and downs", :salt, [
      ("Too much", `"Middle": 7000`),
      ("Sunk", `"Middle": 19000`),
      ("Half", `"Middle": 3000`),
      ("Too much again", `"Middle": 7200`),
      ("Still too much", `"Middle": 7000`),
      ("Land some", `"Middle": 6000`),
    ]))
    stdout = """
      Box barge: Ups and downs, from step 5

      Step                  Aboard t  Aft m  Fore m  Shear  at m  Bending  at m
         5  Still too much     7,000   4.39    4.39  87.5%  25.0   109.4%  50.0  sagging  OVER LIMIT
         6  Land some          6,000   3.90    3.90  75.0%  25.0    93.8%  50.0  sagging

      Worst step: 5, Still too much.
      Worst point: sagging of 43,750 t·m at 50.0 m is 109.4% of the limit there, 40,000 t·m.
      In each solved step, shear and bending return to zero at both ends within 0.01 t and 1 t·m.
      Earlier steps over a limit: 1, 4.
      Earlier steps unsolved: 2.
      The plan fails: 3 steps are over a limit, and 1 step is unsolved.

      """
    expect run_command("ship plan --from 5") == CommandResult { exit_code: 1, stdout }
  })
}

test "with --stages, an earlier step's stages can put it on both lines" with scenarios {
  with_tool(() => {
    write_file("plan", named_plan_json("All at once", :salt, [
      ("Empty", ""),
      ("Fill all three", `"Aft": 5000, "Middle": 7000, "Fore": 5000`),
      ("Top up the middle", `"Aft": 5000, "Middle": 8000, "Fore": 5000`),
    ]))
    start = """
      Box barge: All at once, from step 3

      Step                     Aboard t  Aft m  Fore m  Shear  at m  Bending  at m
         3  Top up the middle    18,000   9.76    9.76  25.0%  25.0    25.0%  50.0  hogging

      Worst step: 3, Top up the middle.
      Worst point: shear of 500 t at 25.0 m is 25.0% of the limit there, 2,000 t.
      In each solved step, shear and bending return to zero at both ends within 0.01 t and 1 t·m.

      """
    expect run_command("ship plan --from 3")
      == CommandResult { stdout: start + "Every step is within the limits.\n" }

    ending = """
      Earlier steps over a limit: 2.
      Earlier steps unsolved: 2.
      The plan fails: 1 step is over a limit, and 1 step is unsolved.

      """
    expect run_command("ship plan --from 3 --stages")
      == CommandResult { exit_code: 1, stdout: start + ending }
  })
}
