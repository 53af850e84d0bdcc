const quarters: Cuts = [0, 25, 50, 75, 100]

test "weight in the middle sags the hull" {
  expect balance(quarters, [0, 200, 200, 0], [100, 100, 100, 100])
    == Curves { shear: [0, -100, 0, 100, 0], bending: [0, -1250, -2500, -1250, 0] }
}

test "weight at the ends hogs it" {
  expect balance(quarters, [200, 0, 0, 200], [100, 100, 100, 100])
    == Curves { shear: [0, 100, 0, -100, 0], bending: [0, 1250, 2500, 1250, 0] }
}

test "half a kilogram-millimetre isn't rounded away" {
  expect balance([0, 0.001], [0.001], [0]).residue() == Residue { shear: 0.001, bending: 0.0000005 }
}

test "shear may be left over up to the tolerance, either way" {
  expect balance([0, 100], [5.01], [5]).residue().shear == 0.01
  expect balance([0, 100], [5], [5.01]).residue().shear == -0.01
  expect balance([0, 100], [5.011], [5]) fails Residue { shear: 0.011, bending: 0.55 }
  expect balance([0, 100], [5], [5.011]) fails Residue { shear: -0.011, bending: -0.55 }
}

test "the residue comes off the bending forward of midships, and nothing else changes" {
  curves = balance(quarters, [0.001, 200, 200, 0], [100, 100, 100, 100.001])
  expect curves.bending == [0, -1249.9875, -2499.9625, -1249.9375, 0.075]
  expect curves.without_residue(quarters)
    == Curves { ..curves, bending: [0, -1249.9875, -2499.9625, -1250.0125, 0] }
}

test "the right buoyancy in the wrong place doesn't balance" {
  expect balance([0, 50, 100], [5.02, 5], [5, 5.02]).residue() == Residue { shear: 0, bending: 1 }
  expect balance([0, 50, 100], [5.021, 5], [5, 5.021]) fails Residue { shear: 0, bending: 1.05 }
  expect balance([0, 50, 100], [5, 5.021], [5.021, 5]) fails Residue { shear: 0, bending: -1.05 }
}
