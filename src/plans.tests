// Writes plans for the tests, and studies them.
import ./condition { Closest }
import ./excerpt { Excerpt }
import ./input/plan_file { parse_plan }
import ./plan { Plan }
import ./ship { Ship }
import ./solution { Solution }
import ./stages
import ./study { Study }

// A test's plan is in fresh water unless it says otherwise, so that its draughts are easy to work
// out by hand. Salt water is what a file gets if it gives no density, as the examples' plans do.
pub table Water | member: Str {
  fresh         | `"water_density": 1, `
  salt          | ""
}

// Each step has a name and a manifest, such as `"Aft": 500, "Fore": 100`.
pub fn named_plan_json(name: Str, water: Water, steps: [(Str, Str)]) -> Text {
  written =
    steps.map(((step, manifest)) => `{"name": "` + step + `", "manifest": {` + manifest + "}}")
  `{"name": "` + name + `", ` + water.member + `"steps": [` + written.join(", ") + "]}"
}

// The same, where the names don't matter.
pub fn plan_json(manifests: [Str], water: Water = :fresh) -> Text {
  named_plan_json("Trial", water, manifests.map(manifest => ("Load", manifest)))
}

// A manifest with 100 t in each of the first bays of `samples.barge_with_bays`.
pub fn filled_bays(count: Int) -> Text {
  List.filled_by(count, i => "\"Bay {i + 1}\": 100").join(", ")
}

// A plan with such a manifest for each count.
pub fn bays_plan_json(counts: [Int]) -> Text {
  manifests = counts.map(count => filled_bays(count))
  plan_json(manifests.map(manifest => manifest[..]))
}

// Reads a plan's file, and judges it as the command would.
pub fn read_and_study(ship: Ship, source: Str, with_stages: Bool = false) -> (Plan, Study) {
  loading = parse_plan(source, ship.holds)
  results = if with_stages {
    stages.study_stages(ship, loading)
  } else {
    study.study_plan(ship, loading)
  }

  (loading, results)
}

pub fn study_of(ship: Ship, manifests: [Str], with_stages: Bool = false) -> Study {
  read_and_study(ship, plan_json(manifests), with_stages).1
}

// The figures of a study's first step, which has to be solved.
pub fn solution_of(results: Study) -> Solution {
  :solved(solution) = results.conditions[0].outcome else panic("the first step isn't solved")
  solution
}

// The worst point of a whole study.
pub fn closest_in(results: Study) -> Closest? {
  Excerpt { whole: results, first_step: 1 }.closest()
}
