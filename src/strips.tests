import ./input/ship_file { parse_ship }
import ./samples { barge, barge_json }
import ./units { Mass }

test "the barge is cut into even strips" {
  cuts = cut_hull(barge())
  expect cuts == List.filled_by(401, i => Metres.units(250 * i))
}

test "there's a cut at a bulkhead that falls between the even ones" {
  cuts = cut_hull(parse_ship(barge_json.replace("25", "25.123")))
  expect cuts.has(25.123) and cuts[0] == 0 and cuts.last() == 100
  for i in 1..cuts.size { expect cuts[i] - cuts[i - 1] <= 0.25 }
}

test "a hull that's shorter than 400 mm is cut at every millimetre" {
  short = barge_json.replace("100", "0.004").replace("25", "0.001").replace("75", "0.003")
  expect cut_hull(parse_ship(short)) == [0, 0.001, 0.002, 0.003, 0.004]
}

fn cuts_with_stern_limit(shear: Tonnes) -> Cuts {
  var tapered = barge()
  tapered.limits[0].shear = shear
  cut_hull(tapered)
}

// The limit at the bow is 2,000 t, so it rises by about 20 kg a millimetre.
test "only a shear limit that's under a hundredth of the largest gets more cuts" {
  expect cuts_with_stern_limit(20) == cut_hull(barge())
  expect cuts_with_stern_limit(19.999) != cut_hull(barge())
  expect cuts_with_stern_limit(0.001)[..6] == [0, 0.007, 0.008, 0.01, 0.013, 0.016]
}

test "a weight that doesn't divide evenly loses nothing" {
  blocks = [Block { name: "Ore", from: 1, to: 4, tonnes: 1 }]
  expect spread(blocks, [0, 1, 2, 3, 4, 5]) == [0, 0.333, 0.333, 0.334, 0]
}

test "overlapping weights add" {
  blocks = [
    Block { name: "Ore", from: -2, to: 2, tonnes: 40 },
    Block { name: "Ballast", from: 1, to: 4, tonnes: 3 },
  ]
  expect spread(blocks, [-2, 1, 2, 4]) == [30, 11, 2]
}

test "any weights add up exactly" (loads: List<(Position, Position, Mass)>) {
  blocks = loads
    .filter(((from, to, _)) => from != to)
    .map(((a, b, tonnes)) => Block { name: "Load", from: min(a, b), to: max(a, b), tonnes })
  expect spread(blocks, [-2000, -0.001, 0, 7.001, 2000]).sum() == ship.total_mass(blocks)
}
