import ./samples { barge, barge_plan_json, bulker_json }

test "tanks that overlap the holds are drawn under them" {
  expect stack(ship.parse_ship(bulker_json).holds) == [0, 0, 0, 0, 0, 0, 1, 1, 0]
  expect stack(List.filled(3, barge().holds[0])) == [0, 1, 2]
}

test "shows the tilt, and the hold that this step changed" {
  steps = plan.parse_plan(barge_plan_json, barge().holds).steps
  area = Rect { left: 0, top: 0, width: 400, height: 114 }  // A metre of depth is 10 px.
  drawing = profile(area, barge(), steps[2], steps[1], Waterline { aft: 7, fore: 3 }).into_text()
  expect drawing.contains("class='sea' points='0,30.4 432,73.6 432,114 0,114'")
  expect drawing.contains("<title>Aft: 2,000 t</title><rect class='cargo changed' x='16'")
  expect drawing.contains("<title>Middle: 6,000 t</title><rect class='cargo hold' x='116'")
  expect drawing.contains("<title>Fore: 0 t</title><rect class='empty hold' x='316'")
}
