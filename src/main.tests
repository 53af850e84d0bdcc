// The tests of the whole command are in command/, by subject. They start from `with_tool`.
import server/scenarios
import ./samples { barge_json, barge_plan_json }

// Runs a scene on a simulated machine that has the real main, and the example barge's two files
// under the names "ship" and "plan".
pub fn with_tool(scene: fn()) {
  files = [("ship", barge_json.bytes), ("plan", barge_plan_json.bytes)]
  scenarios.run(main, autostart: false, files: files, scene)
}

// What `with_tool`'s own files give, with no options.
pub const barge_report = """
  Box barge: Middle first

  Step                   Aboard t  Aft m  Fore m  Shear  at m  Bending  at m
     1  Empty                   0   0.98    0.98   0.0%   0.0     0.0%   0.0
     2  Fill the middle     6,000   3.90    3.90  75.0%  25.0    93.8%  50.0  sagging
     3  Fill aft            8,000   7.07    2.68  57.9%  75.0    63.0%  53.0  sagging
     4  Fill forward       10,000   5.85    5.85  25.0%  25.0    31.3%  50.0  sagging

  Worst step: 2, Fill the middle.
  Worst point: sagging of 37,500 t·m at 50.0 m is 93.8% of the limit there, 40,000 t·m.
  In each solved step, shear and bending return to zero at both ends within 0.01 t and 1 t·m.
  Every step is within the limits.

  """

test "damaged input is studied or refused, and never panics" (position: u16, new_byte: u8?) {
  var input = concat([barge_json, barge_plan_json])
  index = Int(position) % input.size
  input[index] = new_byte else ' '

  vessel = parse_ship(input[..barge_json.size]) catch _ { return }
  loading = parse_plan(input[barge_json.size..], vessel.holds) catch _ { return }
  whole = study.study_plan(vessel, loading)
  excerpt = Excerpt { whole, first_step: 1 }
  _ = report.report(vessel, loading, excerpt)
  _ = chart.chart(vessel, loading, excerpt)
}
