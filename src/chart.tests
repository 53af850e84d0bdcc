import ./samples { barge, barge_from, barge_plan_json, other_sterns, plan_json }

fn chart_of(plan_json: Str, vessel: Ship = barge()) -> Text {
  loading = plan.parse_plan(plan_json, vessel.holds)
  chart(vessel, loading, study.study_plan(vessel, loading))
}

// Returns each card's source, starting with its style.
fn cards(drawing: Str) -> List<Text> {
  drawing.split_text("<rect class='card").list()[1..].map(part => Text(part))
}

test "every step has a card, and only the worst is outlined" {
  drawing = chart_of(barge_plan_json)
  expect drawing.contains("Worst step: 2, Fill the middle. Worst point: sagging of 37,500 t·m")
  expect cards(drawing).map(card => card.starts_with(" worst")) == [false, true, false, false]
  for card in cards(drawing) {
    for curve in ["lightship", "cargo", "buoyancy", "curve shear", "curve bending"] {
      expect card.count("<polyline class='{curve}'") == 1
    }
  }

  worst = cards(drawing)[1]
  expect worst.contains(">75.0% at 25.0 m<") and worst.contains(">93.8% at 50.0 m<")
}

test "an unsolved step shows its weight and the reason, and no curves" {
  drawing = chart_of(plan_json([`"Aft": 6000`]))
  expect drawing.contains("UNSOLVED") and drawing.contains("the stern would sink")
  expect drawing.contains("<polyline class='cargo'") and not drawing.contains("class='curve")
  expect not drawing.contains("card worst")
}

// All that's drawn, apart from the words and the grid, which follow the positions.
fn shapes(drawing: Str) -> List<Text> {
  drawing.lines()
    .filter(line => not line.contains("<text") and not line.contains("class='grid'"))
    .map(line => Text(line))
}

test "the picture doesn't depend on the origin" {
  steps = plan_json([`"Aft": 2000, "Middle": 6000`])
  expect shapes(chart_of(steps, barge_from(each(other_sterns)))) == shapes(chart_of(steps))
}

test "a name can't add markup" {
  drawing = chart_of(barge_plan_json.replace("Empty", `<b>&\u0001`))
  expect drawing.contains("1. &lt;b&gt;&amp;\u{fffd}<")
}
