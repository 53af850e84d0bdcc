// Bad input, which exits with 2.
import json
import server/scenarios { CommandResult, read_file, run_command, write_file }
import ../main { with_tool }
import ../plans { bays_plan_json, named_plan_json, plan_json }
import ../samples { barge_json }

// In the files.

test "bad input exits with 2, and says which file it's in" with scenarios {
  with_tool(() => {
    expect run_command("ship x")
      == CommandResult { exit_code: 2, stderr: "hull-loads: \"x\": no such file or folder\n" }

    write_file("plan", plan_json([`"Deck": 1`]))
    expect run_command("ship plan") == CommandResult {
      exit_code: 2,
      stderr: "hull-loads: in the plan's file, step 1: the ship has no hold named 'Deck'\n",
    }

    write_file("ship", "")
    expect run_command("ship plan") == CommandResult {
      exit_code: 2,
      stderr: "hull-loads: in the ship's file, line 1: this isn't valid JSON\n",
    }
  })
}

test "a row of the ship's file is refused by its place in its list, counting from 0"
    with scenarios {
  with_tool(() => {
    write_file("ship", barge_json.replace(`100, "shear": 2000`, `100, "shear": 0`))
    stderr = "hull-loads: in the ship's file, \"limits[1].shear\": must be above 0\n"
    expect run_command("ship plan") == CommandResult { exit_code: 2, stderr }
  })
}

test "a lightship that weighs under 1 t in all is refused, and one of 1 t is taken" with scenarios {
  with_tool(() => {
    stderr = "hull-loads: in the ship's file, the lightship must weigh at least 1 t and at most 10,000,000 t\n"
    write_file("plan", named_plan_json("One pour", :salt, [("Fill", "")]))
    write_file("ship", json.encode(samples.scaled_bulker(10)))
    expect run_command("ship plan") == CommandResult { exit_code: 2, stderr }

    with_deck = `"tonnes": 0.6}, {"name": "Deck", "from": 0, "to": 100, "tonnes": `
    write_file("plan", named_plan_json("One pour", :salt, [("Fill", `"Middle": 3000`)]))
    write_file("ship", barge_json.replace(`"tonnes": 2000`, with_deck + "0.399"))
    expect run_command("ship plan") == CommandResult { exit_code: 2, stderr }

    write_file("ship", barge_json.replace(`"tonnes": 2000`, with_deck + "0.4"))
    stdout = """
      Box barge: One pour

      Step        Aboard t  Aft m  Fore m  Shear  at m  Bending  at m
         1  Fill     3,000   1.46    1.46  37.5%  25.0    46.9%  50.0  sagging

      Worst step: 1, Fill.
      Worst point: sagging of 18,750 t·m at 50.0 m is 46.9% of the limit there, 40,000 t·m.
      In each solved step, shear and bending return to zero at both ends within 0.01 t and 1 t·m.
      Every step is within the limits.

      """
    expect run_command("ship plan") == CommandResult { stdout }
  })
}

test "a bad line of a manifest is refused by its step's number and its hold" with scenarios {
  with_tool(() => {
    for (manifest, fault) in [
      (`"Middle": -1`, "must be from 0 to 10,000,000 t"),
      (
        `"Aft": 100, "Middle": 3000.0001, "Fore": 100`,
        "must have at most 3 digits after the point",
      ),
      (`"Middle": null`, "is null"),
      (`"Middle": 1, "Aft": 1, "Middle": 2`, "appears twice"),
    ] {
      write_file("plan", named_plan_json("A slip", :salt, [("Empty", ""), ("Fill", manifest)]))
      stderr = "hull-loads: in the plan's file, step 2, hold 'Middle': {fault}\n"
      expect run_command("ship plan") == CommandResult { exit_code: 2, stderr }
    }
  })
}

test "a hold is named as it reads, without its file's escapes" with scenarios {
  with_tool(() => {
    hold = `"Lasterom \"\u00d8st\""`
    write_file("ship", barge_json.replace(`"Middle"`, hold))
    write_file("plan", plan_json(["", `"Aft": 100, ` + hold + ": -1"]))
    stderr = "hull-loads: in the plan's file, step 2, hold 'Lasterom \"Øst\"': must be from 0 to 10,000,000 t\n"
    expect run_command("ship plan") == CommandResult { exit_code: 2, stderr }
  })
}

// With an option.

test "only --stages refuses a step with eleven changes, and then saves no chart" with scenarios {
  with_tool(() => {
    write_file("ship", json.encode(samples.barge_with_bays()))
    write_file("plan", bays_plan_json([0, 11]))
    expect run_command("ship plan").exit_code == 0
    expect run_command("ship plan --stages --svg out.svg") == CommandResult {
      exit_code: 2,
      stderr: "hull-loads: in the plan's file, step 2 changes 11 holds, so split it\n",
    }

    expect read_file("out.svg") is none
  })
}

test "a --from that isn't one of the steps is bad input, and saves no chart" with scenarios {
  with_tool(() => {
    for step in ["5", "0", "-1", "2.5", "two", "99999999999999999999", ""] {
      result = run_command("ship plan --svg out.svg --from {step}")
      expect result.exit_code == 2 and result.stdout == ""
      expect result.stderr.cut('\n').0.contains("--from")
      expect read_file("out.svg") is none
    }

    expect run_command("ship plan --from 5").stderr
      == "hull-loads: --from is past the plan's last step, step 4\n"
  })
}

test "what's refused in the plan is refused before --from too" with scenarios {
  with_tool(() => {
    write_file("ship", json.encode(samples.barge_with_bays()))
    for bad_plan in [plan_json([`"Deck": 1`, "", ""]), bays_plan_json([0, 11, 11])] {
      write_file("plan", bad_plan)
      result = run_command("ship plan --stages --from 3")
      expect result.exit_code == 2 and result == run_command("ship plan --stages")
    }
  })
}
