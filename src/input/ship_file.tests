import ../samples { barge, barge_json }
import ../ship { Hold }

// Returns why the barge's file is refused after an edit.
fn refusal(before: Str, after: Str) -> Text {
  _ = parse_ship(barge_json.replace(before, after)) catch e { return e.message }
  "accepted"
}

test "reads a ship" {
  ship = barge()
  expect ship.length() == 100 and ship.deepest_draught() == 10
  expect total_mass(ship.lightship) == 2000
  expect ship.holds[1] == Hold { name: "Middle", from: 25, to: 75 }
}

test "refuses a table of sections that no hull could have" {
  expect refusal("[0, 10]", "[1, 10]") == `"draughts": must start at 0 and rise`
  expect refusal("[0, 10]", "[0, 10, 10]") == `"draughts": must start at 0 and rise`
  expect refusal("[0, 200]", "[0, 200, 199]")
    == `"sections[0].areas": must start at 0 and never fall`
  expect refusal("[0, 10]", "[0, 5, 10]")
    == "the section at 0.000 m needs an area for each of 3 draughts"
  expect refusal("[0, 200]", "[0, 100, 200]")
    == "the section at 0.000 m needs an area for each of 2 draughts"
  expect refusal(`100, "areas"`, `0, "areas"`)
    == `"sections": needs two or more, in order of rising x`
}

test "refuses weights and holds that don't fit the hull" {
  expect refusal(`"to": 100, "t`, `"to": 100.001, "t`)
    == "'Hull' isn't inside the hull, 0.000 to 100.000 m"
  expect refusal(`"from": 0, "to": 25`, `"from": -1, "to": 25`)
    == "'Aft' isn't inside the hull, 0.000 to 100.000 m"
  expect refusal(`"to": 25`, `"to": 0`) == `"holds[0]": 'from' must be less than 'to'`
  expect refusal("Fore", "Aft") == "two holds are named 'Aft'"
  expect refusal(`"tonnes": 2000`, `"tonnes": 0`)
    == "the lightship must weigh at least 1 t and at most 10,000,000 t"
}

test "refuses limits that are zero or leave out part of the hull" {
  expect refusal("40000", "0") == `"limits[0].sagging": must be above 0`
  expect refusal("50000", "0") == `"limits[0].hogging": must be above 0`
  expect refusal(`"shear": 2000`, `"shear": 0`) == `"limits[0].shear": must be above 0`
  expect refusal(`100, "shear"`, `99, "shear"`)
    == "the limits must run from end to end, 0.000 to 100.000 m"
  expect refusal(`"x": 0, "shear"`, `"x": 1, "shear"`)
    == "the limits must run from end to end, 0.000 to 100.000 m"
}

test "each number may reach the end of its range, and no further" {
  expect refusal(": 100,", ": 2000.001,") == `"sections[1].x": must be from -2,000 to 2,000 m`
  expect refusal(`"x": 0`, `"x": -2000.001`) == `"sections[0].x": must be from -2,000 to 2,000 m`
  expect refusal(`"x": 100`, `"x": 2000`) == "accepted"
  expect refusal(`"x": 0`, `"x": -2000`) == "accepted"
  expect refusal("[0, 10]", "[0, 2000]") == "accepted"
  expect refusal("[0, 10]", "[0, 2000.001]") == `"draughts[1]": must be from 0 to 2,000 m`
  expect refusal("[0, 200]", "[0, 1000000]") == "accepted"
  expect refusal("[0, 200]", "[0, 1000000.001]")
    == `"sections[0].areas[1]": must be from 0 to 1,000,000 square metres`

  with_mast = `"tonnes": 9999999}, {"name": "Mast", "from": 1, "to": 2, "tonnes": 1`
  expect refusal(`"tonnes": 2000`, with_mast) == "accepted"
  expect refusal(`"tonnes": 2000`, with_mast + ".001")
    == "the lightship must weigh at least 1 t and at most 10,000,000 t"
}

test "refuses a misspelled name, a weight that it would have to round, and a missing comma" {
  expect refusal("hogging", "hoging")
    == `"limits[0]": line 17: hoging isn't allowed here. Did you mean hogging?`
  expect refusal(`"tonnes": 2000`, `"tonnes": 2000.0001`)
    == `"lightship[0].tonnes": must have at most 3 digits after the point`
  expect refusal(`"Box barge",`, `"Box barge"`) == "line 3: this isn't valid JSON"
}
