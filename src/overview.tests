import ./drawings { faded_parts }
import ./plans { study_of }
import ./samples { barge }

// At this width, the longest bar that fits is 1,000 px.
fn overview_of(manifests: [Str], first_step: Int = 1) -> Text {
  overview(Excerpt { whole: study_of(barge(), manifests), first_step }, 1410).into_text()
}

test "a bar's length is its share of the limit, and the worst step's row is shaded" {
  drawing = overview_of(["", `"Middle": 6000`])
  expect drawing.contains("class='band' x='8' y='80'")
  expect drawing.contains("class='shear' x='260' y='83' width='750'")
  expect drawing.contains("class='bending' x='260' y='95' width='937.5'")
  expect drawing.contains("class='limit' points='1260,52 1260,108'")
}

test "the scale stretches for a step that's over a limit, and an unsolved step has no bars" {
  drawing = overview_of([`"Middle": 12800`, `"Aft": 6000`])
  expect drawing.contains("class='limit' points='760,52 760,108'")
  expect drawing.count("<rect class='bending'") == 1 and drawing.contains(">UNSOLVED<")
}

test "the steps before the report's first are faded and marked as done, and no others" {
  manifests = [`"Middle": 6000`, `"Middle": 3000`, ""]
  expect faded_parts(overview_of(manifests)) == [] and not overview_of(manifests).contains("done")

  drawing = overview_of(manifests, first_step: 2)
  expect faded_parts(drawing) == ["1. Load", "shear", "75.0% shear", "bending", "93.8% sagging"]
  expect drawing.count(">done<") == 1 and drawing.contains("y='70'>done<")
  expect drawing.count("<rect class='bending'") == 3
  expect drawing.contains("class='band' x='8' y='80'")
}

test "a fault that's done with still fits the scale, and doesn't fade" {
  drawing = overview_of([`"Middle": 12800`, `"Aft": 6000`, ""], first_step: 3)
  expect drawing.contains("class='bending' x='260' y='67' width='1000'")
  expect faded_parts(drawing) == ["1. Load", "shear", "bending", "2. Load"]
  expect drawing.contains(">200.0% sagging<") and drawing.contains(">UNSOLVED<")
  expect drawing.contains("class='band' x='8' y='108'")
}
