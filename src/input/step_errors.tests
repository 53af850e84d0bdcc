data Sample { water_density: F64 = 1, steps: List<SampleStep> = [] }
data SampleStep { name: Text = "", manifest: Map<Text, Int> = Map() }

Sample is json.Json

fn reworded(source: Str) -> Text? {
  _ = json.decode_strict<Sample>(source) catch e { return describe_in_step(e, source) }
  panic("{source} has no error")
}

test reworded {
  `{"steps": [{}, {"manifest": {"Middle": null}}]}` => "step 2, hold 'Middle': is null"
  `{"steps": [{"name": null}]}`                     => "step 1, name: is null"
  `{"water_density": null}`                         => none
}

test "a member's name is read back from its value, without its escapes" {
  source = `{"Aft": 1, "No. \"2\"" : -1}`
  expect name_before(source, 8) == "Aft"
  expect name_before(source, 25) == `No. "2"`
  expect name_before(source, 0) is none
}
