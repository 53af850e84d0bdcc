import ./flotation { Waterline }
import ./samples { barge_from }
import ./units { Metres, Tonnes }

// The barge is 20 m wide, so each quarter displaces 500 t of fresh water for a metre of draught.
fn accepts(aft: Metres, fore: Metres, buoyancy: List<Tonnes>, density: Density = 1) -> Bool {
  afloat = Afloat { waterline: Waterline { aft, fore }, buoyancy }
  matches_table(afloat, barge_from(-50), [-50, -25, 0, 25, 50], density)
}

test "accepts what the table gives, at a tilt, in salt water, and with an end dry" {
  expect accepts(6, 2, [2750, 2250, 1750, 1250])
  expect accepts(4, 4, [2050, 2050, 2050, 2050], density: 1.025)
  expect accepts(6, -2, [2500, 1500, 500, 0])
  expect accepts(10, 10, [5000, 5000, 5000, 5000])
}

test "refuses a buoyancy that has the right total and centre, but the wrong shape" {
  expect not accepts(4, 4, [1990, 2010, 2010, 1990])
}

test "refuses the wrong draughts, the wrong water, and a missing strip" {
  expect not accepts(2, 6, [2750, 2250, 1750, 1250])
  expect not accepts(4.002, 4.002, [2000, 2000, 2000, 2000])
  expect not accepts(4, 4, [2000, 2000, 2000, 2000], density: 1.025)
  expect not accepts(4, 4, [2000, 2000, 2000])
}

test "each strip may be out by a millimetre of draught and two kilograms, and no more" {
  strip = each(0..4)
  for (kilograms, is_close) in [(-503, false), (-501, true), (501, true), (503, false)] {
    var buoyancy: List<Tonnes> = [2000, 2000, 2000, 2000]
    buoyancy[strip] += Tonnes.units(kilograms)
    expect accepts(4, 4, buoyancy) == is_close
  }
}

test "there's no lift above the water, nor from beyond the table" {
  expect not accepts(6, -2, [2500, 1500, 500, 0.003])
  expect not accepts(6, -2, [2500, 1500, 500, -0.003])
  expect not accepts(10, 10, [5000, 5000, 5000, 5000.003])
}

test "areas run straight between sections and between draughts" {
  var shaped = barge_from(0)
  shaped.draughts = [0, 2, 10]
  shaped.sections = [
    Section { x: 0, areas: [0, 0, 80] },
    Section { x: 20, areas: [0, 40, 200] },
    Section { x: 100, areas: [0, 8, 40] },
  ]
  expect area_at(shaped, 5, 1) == 5 and area_at(shaped, 5, 4) == 35
  expect area_at(shaped, 20, 2) == 40 and area_at(shaped, 80, 6) == 48
}
