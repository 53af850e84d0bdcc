// The hull is strongest in the middle, and weaker in sagging than in hogging.
const limits: Limits = [
  Limit { x: 0, shear: 100, hogging: 1000, sagging: 500 },
  Limit { x: 50, shear: 400, hogging: 4000, sagging: 2000 },
  Limit { x: 100, shear: 200, hogging: 2000, sagging: 1000 },
]

fn share(load: Int, limit: Int) -> Strain { Strain { kind: :shear, x: 0, load, limit } }

test "limits run straight between the rows, and round down" {
  for limit in limits { expect limit_at(limits, limit.x) == limit }
  expect limit_at(limits, 25) == Limit { x: 25, shear: 250, hogging: 2500, sagging: 1250 }
  expect limit_at(limits, 90) == Limit { x: 90, shear: 240, hogging: 2400, sagging: 1200 }
  expect interpolate(10, 11, 2, 3) == 10 and interpolate(11, 10, 1, 3) == 10
}

test "a small shear near a low limit is worse than a large one near a high limit" {
  expect worst_shear(limits, [50, 300, -160])
    == Strain { kind: :shear, x: 100, load: 160_000, limit: 200_000 }
}

test "hogging and sagging each have their own limit" {
  sag = worst_bending_at_cuts(limits, [0, 3000, -900])
  expect sag.kind == :sagging and sag.x == 100 and sag.per_mille() == 900
  hog = worst_bending_at_cuts(limits, [0, 3000, 900])
  expect hog.kind == :hogging and hog.x == 50 and hog.per_mille() == 750
}

test "the first of equal shares is the worst" {
  expect find_worst([share(1, 3), share(2, 4), share(1, 2)]) == 1
  expect find_worst([share(0, 3), share(0, 4)]) == 0
}

test "a load may equal its limit, but the least excess shows" {
  huge = Int.max_value() - 1
  expect not share(huge, huge).is_over_limit() and share(huge, huge).per_mille() == 1000
  expect share(huge + 1, huge).is_over_limit() and share(huge + 1, huge).per_mille() == 1001
  expect find_worst([share(huge, huge), share(huge + 1, huge)]) == 1
}
