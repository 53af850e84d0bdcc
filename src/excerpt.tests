import ./plans { study_of }
import ./samples { barge }

test "from a later step, the worst point is the worst that's left, and earlier faults still count" {
  tonnes = [7000, 6000, 3000, 6000, 19_000]
  manifests = tonnes.map(mass => "\"Middle\": {mass}")
  whole = study_of(barge(), manifests.map(manifest => manifest[..]))
  worst_steps: List<Int?> = [1, 2, 4, 4, none]
  for index, expected in worst_steps {
    excerpt = Excerpt { whole, first_step: index + 1 }
    expect excerpt.closest()?.condition.number == expected
    expect excerpt.conditions().map(condition => condition.number) == [1, 2, 3, 4, 5][index..]
  }

  lightened = study_of(barge(), [`"Middle": 7000`, ""])
  expect not lightened.is_safe()
  expect Excerpt { whole: lightened, first_step: 2 }.earlier_steps_with(:over_limit) == [1]
}
