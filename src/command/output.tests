// Saving the chart and printing the report, and what happens when that can't be done.
import server/scenarios { CommandResult, read_file, run_command, start_command, write_file }
import ../main { with_tool }
import ../plans { plan_json }
import ../samples { barge_json, barge_plan_json }

test "--svg saves the chart, even of a plan that fails, and prints the same report" with scenarios {
  with_tool(() => {
    write_file("plan", plan_json([`"Middle": 7000`]))
    expect run_command("ship plan --svg out.svg") == run_command("ship plan")
    expect read_file("out.svg") is some(drawing) and drawing.contains("OVER LIMIT 109.4%")
  })
}

test "the chart never replaces an input" with scenarios {
  with_tool(() => {
    for input in ["ship", "plan", "./plan"] {
      expect run_command("ship plan --svg {input}")
        == CommandResult { exit_code: 2, stderr: "hull-loads: --svg names one of the inputs\n" }
    }

    expect read_file("ship") == barge_json and read_file("plan") == barge_plan_json
  })
}

test "a chart that can't be saved exits with 3" with scenarios {
  with_tool(() => {
    result = run_command("ship plan --svg missing/out.svg")
    expect result.exit_code == 3 and result.stdout == ""
    expect result.stderr.contains("the chart wasn't saved")
  })
}

test "a reader that goes away ends the tool with 141" with scenarios {
  with_tool(() => {
    process = start_command("ship plan")
    process.close_output()
    expect process.wait_for_exit(1m) == 141
  })
}
