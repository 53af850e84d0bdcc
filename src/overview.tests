import ./plan
import ./samples { barge, plan_json }

// At this width, the longest bar that fits is 1,000 px.
fn overview_of(manifests: [Str]) -> Text {
  loading = plan.parse_plan(plan_json(manifests), barge().holds)
  overview(study.study_plan(barge(), loading), 1410).into_text()
}

test "a bar's length is its share of the limit, and the worst step's row is shaded" {
  drawing = overview_of(["", `"Middle": 6000`])
  expect drawing.contains("class='band' x='8' y='80'")
  expect drawing.contains("class='shear' x='260' y='83' width='750'")
  expect drawing.contains("class='bending' x='260' y='95' width='937.5'")
  expect drawing.contains("class='limit' points='1260,52 1260,108'")
}

test "the scale stretches for a step that's over a limit, and an unsolved step has no bars" {
  drawing = overview_of([`"Middle": 12800`, `"Aft": 6000`])
  expect drawing.contains("class='limit' points='760,52 760,108'")
  expect drawing.count("<rect class='bending'") == 1 and drawing.contains(">UNSOLVED<")
}
