import ./plans { solution_of, study_of }
import ./samples { barge }

// Each panel here is 100 px square, so a pixel is a metre along the barge.
const square = Rect { left: 0, top: 0, width: 100, height: 100 }

test "weight and buoyancy are drawn in tonnes per metre" {
  results = study_of(barge(), [`"Middle": 6000`])
  drawing = Panel(square, barge(), 0, 200)
    .weights(results, List.filled(400, 5), results.conditions[0])
    .into_text()
  expect drawing.contains(" 25,90 25,30 ") and drawing.contains(" 75,30 75,90 ")
  expect drawing.contains("class='buoyancy' points='0,100 0,60 ")
}

test "shear is drawn between its limits, and marked at its worst point" {
  results = study_of(barge(), [`"Middle": 6000`])
  solution = solution_of(results)
  drawing = Panel(square, barge(), -2500, 2500).shear(barge(), results, solution).into_text()
  expect drawing.contains("class='allowed' points='0,10 100,10 100,90 0,90'")
  expect drawing.contains("class='marker shear' cx='25' cy='80'")
  expect drawing.contains("class='gap' points='25,80 25,90'")
}

test "sagging is drawn downward, and in red past its own limit" {
  results = study_of(barge(), [`"Middle": 7200`])
  solution = solution_of(results)
  drawing = Panel(square, barge(), -50_000, 50_000).bending(barge(), results, solution).into_text()
  expect drawing.contains("class='allowed' points='0,0 100,0 100,90 0,90'")
  expect drawing.contains("class='marker alarm' cx='50' cy='95'")
}

test "a worst point between two cuts is marked where it is" {
  results = study_of(barge(), [`"Middle": 6000`])
  solution = solution_of(results)
  worst_bending = Strain { kind: :hogging, x: 40.1, load: 200_000_000_000, limit: 500_000_000_000 }
  drawing = Panel(square, barge(), -50_000, 50_000)
    .bending(barge(), results, Solution { ..solution, worst_bending })
    .into_text()
  expect drawing.contains("class='marker bending' cx='40.1' cy='30'")
  expect drawing.contains("class='gap' points='40.1,30 40.1,0'")
}

test "the scales take in a curve that's beyond its limit" {
  results = study_of(barge(), [`"Middle": 10000`])
  expect Extents.of(results) == Extents { per_metre: 220, shear: 2500, bending: 62_500 }
}

test "an unsolved step doesn't stretch the scales" {
  expect Extents.of(study_of(barge(), ["", `"Aft": 90000`])).per_metre == 20
}
