import ./input/plan_file { parse_plan }
import ./samples { barge, barge_plan_json, bulker }

test "tanks that overlap the holds are drawn under them" {
  expect stack(bulker().holds) == [0, 0, 0, 0, 0, 0, 1, 1, 0]
  expect stack(List.filled(3, barge().holds[0])) == [0, 1, 2]
}

test "shows the tilt, and the hold that this step changed" {
  steps = parse_plan(barge_plan_json, barge().holds).steps
  area = Rect { left: 0, top: 0, width: 400, height: 114 }  // A metre of depth is 10 px.
  drawing = profile(area, barge(), steps[2], steps[1], Waterline { aft: 7, fore: 3 }).into_text()
  expect drawing.contains("class='sea' points='0,30.4 432,73.6 432,114 0,114'")
  expect drawing.contains("<title>Aft: 2,000 t</title><rect class='cargo changed' x='16'")
  expect drawing.contains("<title>Middle: 6,000 t</title><rect class='cargo hold' x='116'")
  expect drawing.contains("<title>Fore: 0 t</title><rect class='empty hold' x='316'")
}

test "the hull runs from each section's lowest point to the table's last draught" {
  var raked = barge()
  raked.draughts = [0, 4, 10]
  raked.sections = [Section { x: 0, areas: [0, 0, 50] }, Section { x: 100, areas: [0, 80, 200] }]
  raked.holds = []
  empty = Step { name: "Empty", cargo: [] }
  drawing = profile(Rect { left: 0, top: 0, width: 400, height: 114 }, raked, empty, empty, none)
  expect drawing.into_text().contains("class='hull' points='416,2 16,2 16,62 416,102 416,2'")
}

test "a tank is drawn below the hold that it overlaps" {
  var tanked = barge()
  tanked.holds.push(Hold { name: "Tank", from: 25, to: 50 })
  empty = Step { name: "Empty", cargo: [] }
  area = Rect { left: 0, top: 0, width: 400, height: 114 }
  drawing = profile(area, tanked, empty, empty, none).into_text()
  expect drawing.contains(
    "Middle: 0 t</title><rect class='empty hold' x='116' y='6' width='200' height='64'"
  )
  expect drawing.contains(
    "Tank: 0 t</title><rect class='empty hold' x='116' y='70' width='100' height='28'"
  )
}
