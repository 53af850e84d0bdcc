import ./plans { closest_in, study_of }
import ./samples { barge }
import ./ship { Hold }
import ./solution { Outcome }
import ./strain { Strain }

fn labels(results: Study) -> List<Text> {
  results.conditions.map(condition => match condition.progress {
    :part_way(done) => "{condition.number} {done.join("+")}"
    :finished(_) => "{condition.number}"
  })
}

test "a plan whose steps change one hold at most is studied as it is without stages" {
  manifests = [`"Aft": 5, "Fore": 5`, `"Aft": 5`, `"Aft": 5, "Middle": 0`]
  expect study_of(barge(), manifests, with_stages: true) == study_of(barge(), manifests)
}

// The middle alone reaches its limit at 6,400 t.
test "a stage that's just over a limit makes the plan unsafe, though its ends are within" {
  at_limit = ["", `"Aft": 2000, "Middle": 6400, "Fore": 2000`]
  expect study_of(barge(), at_limit, with_stages: true).is_safe()

  over = ["", `"Aft": 2000, "Middle": 6400.1, "Fore": 2000`]
  expect study_of(barge(), over).is_safe()
  expect not study_of(barge(), over, with_stages: true).is_safe()
}

test "of equal shares, a stage is worse than its step's end, but not than the step before" {
  var twin = barge()
  twin.holds = ["Port", "Starboard"].map(name => Hold { name, from: 40, to: 60 })
  twin.holds.push(Hold { name: "Deck", from: 0, to: 100 })

  results = study_of(twin, ["", `"Port": 1000, "Deck": 2000`], with_stages: true)
  expect labels(results) == ["1", "2 Port", "2"]
    and closest_in(results)?.condition == results.conditions[1]

  again = study_of(twin, [`"Port": 1000`, `"Deck": 2000`], with_stages: true)
  expect labels(again) == ["1", "2 Deck", "2"]
    and closest_in(again)?.condition == again.conditions[0]
}

test "a step whose end is unsolved still has a best order" {
  results = study_of(
    barge(),
    [`"Middle": 15000`, `"Aft": 1, "Middle": 17999.5, "Fore": 0`],
    with_stages: true,
  )
  expect results.conditions[2].outcome is :unsolved(_)
  expect results.conditions[2].progress is :finished(some(:found(holds, _)))
    and holds == ["Aft", "Middle"]
}

test "a stage that holds more than a manifest may is still judged" {
  results = study_of(barge(), [`"Aft": 10000000`, `"Fore": 10000000`], with_stages: true)
  expect labels(results) == ["1", "2 Aft", "2 Fore", "2"]
  expect results.conditions[2].outcome is :unsolved(:cannot_float(:too_heavy(_)))
}

// The rest does what an officer would: types out each stage as a step, and tries every order.

// Holds overlap, and the last two are alike, so that stages tie.
fn tanked_barge() -> Ship {
  var tanked = barge()
  tanked.holds = [
    Hold { name: "Fore", from: 75, to: 100 },
    Hold { name: "Aft", from: 0, to: 30 },
    Hold { name: "Starboard", from: 25, to: 75 },
    Hold { name: "Port", from: 25, to: 75 },
  ]
  tanked
}

// These are the stages of four changes, in their order. Each digit is a hold's place in the ship.
const all_stages: List<Text> = [
  "0", "1", "2", "3", "01", "02", "03", "12", "13", "23", "012", "013", "023", "123",
]

// Each hold has 2,500 t for each level.
type Level = Int where 0 <= it <= 2

fn manifest(before: [Level], after: [Level], done: Str) -> Text {
  List
    .filled_by(4, i => {
      level = if done.contains("{i}") { after[i] } else { before[i] }
      "\"{tanked_barge().holds[i].name}\": {2500 * level}"
    })
    .join(", ")
}

fn names(digits: Str) -> List<Name> {
  digits.bytes.map(digit => tanked_barge().holds[Int(digit - '0')].name)
}

fn worst_of(outcome: Outcome) -> Strain? {
  :solved(solution) = outcome else return none
  solution.worst()
}

fn is_above(strain: Strain, other: Strain) -> Bool {
  i128(strain.load) * other.limit > i128(other.load) * strain.limit
}

// Tries every way to go on from `order`, earliest hold first, and keeps the first that peaks
// lowest.
fn try_orders(
  order: Str,
  peak: Strain,
  changed: Str,
  outcomes: Map<Text, Outcome>,
  edit best: (Text, Strain)?,
) {
  for hold in changed.chars {
    if order.contains("{hold}") { continue }
    longer = "{order}{hold}"
    if longer.size == changed.size {
      if best is none or (best is some((_, least)) and is_above(least, peak)) {
        best = (longer, peak)
      }
    } else if worst_of(outcomes[longer.bytes.sorted().utf8_lossy()]) is some(worst) {
      try_orders(
        longer,
        if is_above(worst, peak) { worst } else { peak },
        changed,
        outcomes,
        edit best,
      )
    }
  }
}

test "the rows, the verdict and the best order are those of every stage typed out as a step" (
  before: [Level; 4],
  after: [Level; 4],
) {
  set_time_limit(120s)
  tanked = tanked_barge()
  changed = all_stages[..4]
    .filter(hold => manifest(before, after, hold) != manifest(before, after, ""))
    .join("")
  stages = all_stages.filter(done => {
    done.size < changed.size and done.chars.all(hold => changed.contains("{hold}"))
  })

  order: List<Text> = [""] + stages + ["0123"]
  manifests = order.map(done => manifest(before, after, done))
  typed = study_of(tanked, manifests.map(text => text[..]))
  outcomes = Map.of_pairs(List.filled_by(order.size, i => (order[i], typed.conditions[i].outcome)))

  var worst: (Text, Strain)? = none
  for done in stages {
    strain = worst_of(outcomes[done]) else continue
    if worst is none or (worst is some((_, most)) and is_above(strain, most)) {
      worst = (done, strain)
    }
  }

  unsolved = stages.first_where(done => outcomes[done] is :unsolved(_))
  part_way = [worst?.0, unsolved].filter_map(done => done)

  results = study_of(tanked, [manifests[0], manifests[order.size - 1]], with_stages: true)
  conditions = results.conditions
  expect results.is_safe() == typed.is_safe()
  expect labels(results) == ["1"] + part_way.map(done => "2 {names(done).join("+")}") + ["2"]
  expect conditions.map(condition => condition.outcome)
    == ([""] + part_way + ["0123"]).map(done => outcomes[done])

  var best: (Text, Strain)? = none
  try_orders("", Strain { kind: :shear, x: 0, load: 0, limit: 1 }, changed, outcomes, edit best)
  progress = conditions[conditions.size - 1].progress
  if stages.is_empty() {
    expect progress == :finished(none)
  } else if best is some((digits, least)) {
    expect progress is :finished(some(:found(holds, peak)))
      and holds == names(digits)
      and not is_above(peak, least)
      and not is_above(least, peak)
  } else {
    expect progress == :finished(:none_stays_solved)
  }
}
