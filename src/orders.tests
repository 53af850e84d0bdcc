fn share(load: Int, limit: Int = 100) -> Strain { Strain { kind: :shear, x: 0, load, limit } }

// `loads` is for the stages 1, 2, 3 and so on, in which change 0 is the lowest bit.
fn solved_with(loads: [Int?]) -> Solved {
  var solved = Solved()
  for i, load in loads {
    if load is some(percent) { solved[i + 1] = share(percent) }
  }

  solved
}

test "the best order needn't start with the lightest stage" {
  expect best_order(3, solved_with([10, 40, 90, 50, 90, 30]))
    == Order { changes: [1, 2, 0], peak: share(40) }
}

// After change 0, doing change 2 would be easier, but the peak is behind by then.
test "of equal orders, it's the one whose first differing change is earlier" {
  expect best_order(3, solved_with([50, 60, 40, 60, 10, 60]))?.changes == [0, 1, 2]
}

test "shares are compared exactly, whatever their limits" {
  expect best_order(2, Map.of_pairs([
    (1, share(50_002, 100_000)),
    (2, share(50_001, 100_000)),
  ]))?.changes == [1, 0]
  expect best_order(2, Map.of_pairs([(2, share(1, 2)), (1, share(50))]))?.changes == [0, 1]
}

test "an order goes over a limit sooner than through an unsolved stage" {
  expect best_order(2, solved_with([none, 150])) == Order { changes: [1, 0], peak: share(150) }
}

test "there's no order if the solved stages don't join up" {
  expect best_order(2, solved_with([none, none])) is none
  expect best_order(3, solved_with([10, none, none, none, none, 10])) is none
}

// Every order of these changes, with the earlier first differing change first.
fn every_order(changes: [Int]) -> List<List<Int>> {
  if changes.is_empty() { return [[]] }
  changes.flat_map(first => {
    every_order(changes.filter(other => other != first)).map(rest => [first] + rest)
  })
}

fn peak_of(order: [Int], loads: [Int?]) -> Int? {
  var stage = 0, peak = 0
  for change in order[..order.size - 1] {
    stage += Int(2).pow(change)
    peak = max(peak, try loads[stage - 1])
  }

  peak
}

type Few = Int where 2 <= it <= 5
type Level = Int where 0 <= it <= 4  // So few that orders often tie. The last is unsolved.

test "it's the order that trying them all gives" (count: Few, levels: [Level; 30]) {
  loads: List<Int?> =
    levels[..Int(2).pow(count) - 2].map(level => if level < 4 { some(Int(level)) } else { none })
  var expected: (List<Int>, Int)? = none
  for order in every_order(List.filled_by(count, change => change)) {
    peak = peak_of(order, loads) else continue
    if peak < (expected?.1 else 4) { expected = (order, peak) }
  }

  expect best_order(count, solved_with(loads)).map(best => (best.changes, best.peak.load))
    == expected
}
