import ./input/ship_file { parse_ship }
import ./samples { barge, barge_from, barge_json, other_sterns }
import ./ship { Block }
import ./units { Mass }

fn float_with(ship: Ship, from: Position, to: Position, tonnes: Mass, density: F64 = 1) -> Afloat {
  cuts = strips.cut_hull(ship)
  blocks = ship.lightship + [Block { name: "Cargo", from, to, tonnes }]
  Hull(ship, cuts, density).float(strips.spread(blocks, cuts))
}

test "an even load floats a box level, and higher in salt water" {
  afloat = float_with(barge(), 0, 100, 6200)
  expect afloat.waterline == Waterline { aft: 4.1, fore: 4.1 }
  expect afloat.buoyancy.all(tonnes => tonnes == 20.5)
  expect float_with(barge(), 0, 100, 6200, density: 1.025).waterline
    == Waterline { aft: 4, fore: 4 }
}

// A box trims by 12 × moment / (breadth × length²), which here is 12 × 37,500 / 200,000 = 2.25 m.
test "a box tilts toward its cargo, as far as the textbook says" {
  expect float_with(barge(), 0, 25, 1000).waterline == Waterline { aft: 2.625, fore: 0.375 }
  expect float_with(barge(), 75, 100, 1000).waterline == Waterline { aft: 0.375, fore: 2.625 }
}

test "the draughts don't depend on the origin" {
  stern = each(other_sterns)
  moved = barge_from(stern)
  expect float_with(moved, stern, stern + 25, 1000).waterline
    == Waterline { aft: 2.625, fore: 0.375 }
  expect float_with(moved, stern, stern + 25, 4000).waterline == Waterline { aft: 8, fore: -2.667 }
  expect float_with(moved, stern, stern + 25, 6000) fails CannotFloat.off_the_table(:stern)
  expect float_with(moved, stern + 75, stern + 100, 6000) fails CannotFloat.off_the_table(:bow)
}

// The centre of weight is 25 m from the stern, so the hull floats on a wedge that's 75 m long.
test "a bow that's out of the water gives no lift" {
  afloat = float_with(barge(), 0, 25, 4000)
  expect afloat.waterline == Waterline { aft: 8, fore: -2.667 }
  expect afloat.buoyancy[299] > 0 and afloat.buoyancy[300..].all(tonnes => tonnes == 0)
}

test "areas are interpolated between draughts and between sections" {
  // The wedge holds 500 t at 1 m, and 1,000 t for each metre above. Its centre is a third of the
  // way along, where these weights put theirs.
  var wedge =
    parse_ship(barge_json.replace("[0, 10]", "[0, 1, 10]").replace("[0, 200]", "[0, 10, 190]"))
  wedge.sections = [wedge.sections[0], ship.Section { x: 100, areas: [0, 0, 0] }]
  expect float_with(wedge, 0, 50, 4000).waterline == Waterline { aft: 6.5, fore: 6.5 }
}

test "the table may be used to its last draught, and no further" {
  expect float_with(barge(), 0, 100, 18_000).waterline == Waterline { aft: 10, fore: 10 }
  expect float_with(barge(), 0, 100, 18_000.001) fails CannotFloat.too_heavy(20_000)
  expect float_with(barge(), 0, 25, 6000) fails CannotFloat.off_the_table(:stern)
  expect float_with(barge(), 75, 100, 6000) fails CannotFloat.off_the_table(:bow)
}

test "in salt water too, an even load floats level at the last draught" {
  expect float_with(barge(), 0, 100, 18_500, density: 1.025).waterline
    == Waterline { aft: 10, fore: 10 }
}

// Moving one end of the cargo in by a millimetre moves 18,000 t by half of that, which is 9 t·m.
test "at the last draught, a load that's off centre by more than the tolerance sinks an end" {
  expect float_with(barge(), 0.001, 100, 18_000) fails CannotFloat.off_the_table(:bow)
  expect float_with(barge(), 0, 99.999, 18_000) fails CannotFloat.off_the_table(:stern)
}
