const thirds: Cuts = [0, 1, 2, 3]

fn even_limits(bending: ship.BendingLimit) -> List<Limit> {
  thirds.map(x => Limit { x, shear: 1000, hogging: bending, sagging: bending })
}

// The bending is 4 t·m at both cuts, and the middle strip's own 16 t adds 2 t·m at its centre.
test "bending peaks inside a strip, in sagging and in hogging" {
  sag = worst_bending(even_limits(5), girder.balance(thirds, [0, 24, 0], [8, 8, 8]))
  expect sag == Strain { kind: :sagging, x: 1.5, load: 60_000_000, limit: 50_000_000 }
  hog = worst_bending(even_limits(5), girder.balance(thirds, [8, 8, 8], [0, 24, 0]))
  expect hog == Strain { ..sag, kind: :hogging }
}

test "a peak between the cuts may equal its limit, and the least excess shows" {
  curves = girder.balance(thirds, [0, 24, 0], [8, 8, 8])
  expect not worst_bending(even_limits(6), curves).is_over_limit()
  expect worst_bending(even_limits(5.9999999), curves).is_over_limit()
}

// At t metres into the strip, the share is (4 + 8t - 8t²) / (12 - 6t). That peaks at t = 2 - √1.5.
test "the worst point is pulled toward the lower limit" {
  var limits = even_limits(12)
  limits[2].sagging = 6
  worst = worst_bending(limits, girder.balance(thirds, [0, 24, 0], [8, 8, 8]))
  expect worst.x == 1.775 and worst.per_mille() == 735
}

test "of equal peaks, the worst is the furthest aft" {
  cuts: Cuts = [0, 1, 2, 3, 4, 5, 6]
  limits = cuts.map(x => Limit { x, shear: 1000, hogging: 5, sagging: 5 })
  curves = girder.balance(cuts, [0, 24, 0, 0, 24, 0], [8, 8, 8, 8, 8, 8])
  expect worst_bending(limits, curves).x == 1.5
  expect worst_bending(even_limits(5), girder.balance(thirds, [8, 8, 8], [8, 8, 8])).x == 0
}
