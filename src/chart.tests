import ./drawings {
  area_of, attribute, cards, extent, height_at, number, polylines, shapes, tags, texts,
}
import ./fonts { Font }
import ./input/ship_file { parse_ship }
import ./plans { plan_json, read_and_study }
import ./samples {
  barge, barge_from, barge_json, barge_plan_json, bulker, bulker_plan_json, other_sterns,
}
import ./stages

fn chart_of(
  source: Str,
  vessel: Ship = barge(),
  with_stages: Bool = false,
  first_step: Int = 1,
) -> Text {
  (loading, results) = read_and_study(vessel, source, with_stages)
  chart(vessel, loading, Excerpt { whole: results, first_step })
}

// What the chart says of each step.

test "every step has a card, and only the worst is outlined" {
  drawing = chart_of(barge_plan_json)
  expect drawing.contains("Worst step: 2, Fill the middle. Worst point: sagging of 37,500 t·m")
  expect cards(drawing).map(card => card.starts_with(" worst")) == [false, true, false, false]
  for card in cards(drawing) {
    for curve in ["lightship", "cargo", "buoyancy", "curve shear", "curve bending"] {
      expect card.count("<polyline class='{curve}'") == 1
    }
  }

  worst = cards(drawing)[1]
  expect worst.contains(">75.0% at 25.0 m<") and worst.contains(">93.8% at 50.0 m<")
}

test "an unsolved step shows its weight and the reason, and no curves" {
  drawing = chart_of(plan_json([`"Aft": 6000`]))
  expect drawing.contains("UNSOLVED") and drawing.contains("the stern would sink")
  expect drawing.contains("<polyline class='cargo'") and not drawing.contains("class='curve")
  expect not drawing.contains("card worst")
}

// command/report.tests has the printed report of this plan's first two steps.
test "the chart of a plan that fails in shear says what the report does" {
  weak = parse_ship(barge_json.replace(`"shear": 2000`, `"shear": 1100`))
  drawing = chart_of(plan_json([`"Fore": 6000`, `"Aft": 2000, "Middle": 6000`, ""]), weak)
  expect texts(drawing, "lead strong alarm")
    == ["The plan fails: 1 step is over a limit, and 1 step is unsolved."]
  expect texts(drawing, "lead") == [
    "Worst solved step: 2, Load. "
      + "Worst point: shear of 1,156 t at 75.0 m is 105.2% of the limit there, 1,100 t.",
  ]
  expect texts(drawing, "strong") == ["2. Load"]
  expect cards(drawing).map(card => card.starts_with(" worst")) == [false, true, false]

  card = cards(drawing)[1]
  expect texts(card, "heading end alarm") == ["OVER LIMIT 105.2%"]
  expect texts(card, "quiet") == ["8,000 t aboard · draught 7.25 m aft, 2.75 m forward"]
  expect texts(card, "strong end alarm") == ["105.2% at 75.0 m"]
  expect texts(card, "strong end bending") == ["63.0% at 53.0 m"]
}

test "a hold stands out only in the step that changed it" {
  changes = cards(chart_of(barge_plan_json)).map(card => card.count(" changed'"))
  expect changes == [0, 1, 1, 1]
}

// Where the cards and their curves are drawn.

test "the picture doesn't depend on the origin" {
  steps = plan_json([`"Aft": 2000, "Middle": 6000`])
  expect shapes(chart_of(steps, barge_from(each(other_sterns)))) == shapes(chart_of(steps))
}

test "the cards are all on the page, in order, and none covers another" {
  count = each(1..=7)
  drawing = chart_of(plan_json(List.filled(count, "")))
  page = area_of(drawing.cut_text("<rect class='page'").1 else "")
  lines = drawing.lines()
  var areas = List<Rect>()
  for i, line in lines {
    if line.starts_with("<rect class='card") { areas.push(area_of(lines[i - 1])) }
  }

  expect areas.size == count
  for i, area in areas {
    expect area.left >= 0 and area.right() <= page.right() and area.bottom() <= page.bottom()
    for earlier in areas[..i] {
      expect earlier.bottom() <= area.top
        or (earlier.top == area.top and earlier.right() <= area.left)
    }
  }
}

// Points are rounded to a tenth of a pixel, and a curve climbs by up to a few pixels in one.
test "each marker is on its curve, at the reported place and share of the limit that's drawn" {
  (loading, results) = read_and_study(bulker(), bulker_plan_json)
  for index, card in cards(chart(bulker(), loading, Excerpt { whole: results, first_step: 1 })) {
    :solved(solution) = results.conditions[index].outcome else panic("the example is solved")
    for panel, (class, worst) in [
      ("shear", solution.worst_shear),
      ("bending", solution.worst_bending),
    ] {
      area = area_of(tags(card, "rect class='forbidden'")[panel])
      curve = polylines(card, "curve {class}")[0]
      expect curve.all(point => area.top < point.y < area.bottom())

      marker = tags(card, "circle class='marker {class}'")[0]
      (x, y) = (number(attribute(marker, "cx")), number(attribute(marker, "cy")))
      expect (x - area.left - area.width * F64(worst.x) / 180).abs() < 0.11
      expect (y - height_at(curve, x)).abs() < 0.3

      zero = curve[0].y
      limit = height_at(polylines(card, "limit")[2 * panel + if y < zero { 0 } else { 1 }], x)
      expect (y - zero - (limit - zero) * F64(worst.load) / F64(worst.limit)).abs() < 0.3
    }
  }
}

// The hold adds 80 t/m to the barge's own 20, and buoyancy falls from 85.3 t/m to 0 at 93.75 m.
test "a card's weights and buoyancy are its own step's, on one scale" {
  card = cards(chart_of(plan_json([`"Fore": 500`, `"Aft": 2000`])))[1]
  lightship = polylines(card, "lightship")[0]
  (stern, bow) = (lightship[0], lightship[lightship.size - 1])
  pixels_per_tonne = (stern.y - lightship[1].y) / 20
  for (class, metres, expected) in [
    ("lightship", 90.125, 20.0),
    ("cargo", 10.125, 100.0),
    ("cargo", 90.125, 20.0),
    ("buoyancy", 10.125, 76.1),
    ("buoyancy", 80.125, 12.4),
  ] {
    y = height_at(polylines(card, class)[0], stern.x + (bow.x - stern.x) * metres / 100)
    expect ((stern.y - y) / pixels_per_tonne - expected).abs() < 1
  }
}

// With --stages.

// command/stages.tests has the printed report of this plan, in salt water.
fn shift_forward() -> Text {
  steps = plan_json([
    `"Aft": 4000, "Middle": 3000, "Fore": 500`,
    `"Aft": 2000, "Middle": 7000, "Fore": 4000`,
  ])
  chart_of(steps, with_stages: true)
}

test "each part-way row has its bars and its card, in the table's order" {
  drawing = shift_forward()
  labels: List<Text> = [
    "1. Load",
    "Step 2 part-way: Aft, Middle done",
    "Step 2 part-way: Middle done",
    "2. Load",
  ]
  expect cards(drawing).flat_map(card => texts(card, "heading")) == labels
  expect cards(drawing).map(card => card.starts_with(" worst")) == [false, true, false, false]
  expect cards(drawing).map(card => card.count("class='curve")) == [2, 2, 0, 2]
  expect cards(drawing)[2].contains("This stage is unsolved")

  bars = drawing.cut_text("<rect class='lightship'").0
  expect texts(bars, "strong") == ["Step 2 part-way: Aft, Middle do…"]
  expect texts(bars, "") == [labels[0], labels[2], labels[3]]
  expect bars.count("<rect class='bending' x='260'") == 3 and bars.count(">UNSOLVED<") == 1
}

test "a part-way card marks only its done holds, and the step's card marks all its changes" {
  marked = cards(shift_forward()).map(card => {
    card.lines()
      .filter(line => line.contains(" changed'"))
      .map(line => Text(line.trim_prefix("<g><title>").cut('<').0))
      .join(" and ")
  })

  expect marked == [
    "",
    "Aft: 2,000 t and Middle: 7,000 t",
    "Middle: 7,000 t",
    "Aft: 2,000 t and Middle: 7,000 t and Fore: 4,000 t",
  ]
}

// The middle alone goes far past the limits, which would otherwise set the scale.
test "the shared scales take in a stage's curves" {
  steps = plan_json(["", `"Aft": 3000, "Middle": 10000, "Fore": 3000`])
  drawing = chart_of(steps, with_stages: true)
  all_cards = cards(drawing)
  expect all_cards.size == 4 and all_cards[1].contains("OVER LIMIT")
  area = area_of(tags(all_cards[1], "rect class='forbidden'")[1])
  expect polylines(all_cards[1], "curve bending")[0].all(point => point.y < area.bottom())
  expect polylines(all_cards[1], "limit")[1][0].y == polylines(all_cards[3], "limit")[1][0].y
  expect polylines(all_cards[1], "limit")[3][0].y == polylines(all_cards[3], "limit")[3][0].y
}

test "the chart names the worst stage in full, and gives each step's best order" {
  drawing = chart_of(bulker_plan_json, bulker(), with_stages: true)
  expect texts(drawing, "lead") == [
    "Worst step: 3, First pour in 1, part-way with Hold 1 done.",
    "Worst point: hogging of 86,031 t·m at 128.3 m is 84.4% of the limit there, 101,960 t·m.",
  ]
  expect texts(drawing.replace("&#39;", "'"), "note").filter(note => note.contains("order")) == [
    "Step 3's best order peaks part-way at 25.2%: Fore peak, Fore ballast, Hold 1.",
    "Step 4's best order peaks part-way at 65.2%: Aft ballast, Hold 5.",
    "Step 5's best order peaks part-way at 62.2%: Hold 3, Aft ballast, Fore ballast.",
    "Step 7's best order peaks part-way at 33.3%: Hold 4, Aft ballast.",
    "Step 9's best order peaks part-way at 27.5%: Hold 1, Hold 4.",
  ]
}

test "a long best order is wrapped, and none of it is lost" {
  var wordy = barge()
  for edit hold in wordy.holds { hold.name = "{hold.name}{" double bottom".repeat(10)}" }
  names = wordy.holds.map(hold => hold.name)
  manifest = "\"{names[0]}\": 1500, \"{names[1]}\": 7000, \"{names[2]}\": 2000"
  notes = texts(chart_of(plan_json(["", manifest]), wordy, with_stages: true), "note")
  expect notes.all(note => Lettering.plain.width(note) <= content_width)
  expect notes.join(" ").ends_with(": {names[0]}, {names[2]}, {names[1]}.")
}

// With --from.

// command/from_step.tests has the printed report from step 5.
fn bulker_from(first_step: Int) -> Text {
  chart_of(bulker_plan_json, bulker(), with_stages: true, first_step: first_step)
}

test "from a later step, the chart has the report's title, worst point and sentences" {
  drawing = bulker_from(5)
  title = "MV Kittiwake: 34,400 t of iron ore, from step 5"
  expect texts(drawing, "title") == [title] and drawing.contains("<title>{title}</title>")
  expect texts(drawing, "lead") == [
    "Worst step: 5, Top up 3, part-way with Aft ballast done.",
    "Worst point: hogging of 102,041 t·m at 82.2 m is 81.7% of the limit there, 125,000 t·m.",
  ]
  expect texts(drawing, "note") == texts(bulker_from(1), "note")[4..]

  // Step 5's own part-way row is still to come, but those of steps 3 and 4 are done with.
  expect drawing.count("<rect class='bending' x='260'") == 14 and drawing.count(">done<") == 6
}

// Both charts have three columns, so their cards are the same size.
test "the reported rows keep their cards, with their changed holds, and the others have none" {
  (whole, rest) = (cards(bulker_from(1)), cards(bulker_from(5)))
  expect rest.map(card => card.starts_with(" worst")) == [true] + List.filled(7, false)
  expect rest.map(card => card.count(" changed'")) == [1, 3, 1, 1, 2, 1, 1, 2]
  for i, card in rest {
    for start in ["polyline", "circle", "g>", "text class='heading"] {
      expect tags(card, start) == tags(whole[6 + i], start)
    }
  }
}

test "the outlined card is the worst that's left, even if it isn't the first" {
  steps = plan_json([`"Middle": 7000`, `"Middle": 3000`, `"Middle": 6000`])
  drawing = chart_of(steps, with_stages: true, first_step: 2)
  expect cards(drawing).flat_map(card => texts(card, "heading")) == ["2. Load", "3. Load"]
  expect cards(drawing).map(card => card.starts_with(" worst")) == [false, true]
  expect texts(drawing, "lead strong alarm") == ["The plan fails: 1 step is over a limit."]
}

// Names that are long or odd.

test "a name can't add markup" {
  drawing = chart_of(barge_plan_json.replace("Empty", `<b>&\u0001`))
  expect drawing.contains("1. &lt;b&gt;&amp;\u{fffd}<")
}

test "a long title is cut short before its ending" {
  steps = barge_plan_json.replace("first", "x".repeat(200))
  [title] = texts(chart_of(steps, with_stages: true, first_step: 2), "title")
    else panic("a chart has one title")
  expect title.ends_with("x…, from step 2") and Lettering.title.width(title) <= content_width
}

fn check_title(drawing: Str, first_step: Int, font: Font) {
  [title] = tags(drawing, "text class='title'") else panic("a chart has one title")
  expect title.ends_with(", from step {first_step}</text>")
  expect extent(title, font, 26).1 <= page_width
}

fn check_headings(drawing: Str, font: Font) {
  for card in cards(drawing) {
    [heading, standing] = tags(card, "text class='heading") else panic("a card has one of each")
    expect extent(heading, font, 15).1 < extent(standing, font, 15).0
  }
}

test "a title in capitals keeps its step number on the page" {
  name = "HAMPTON ROADS TO HAMBURG COKING COAL LOADING SEQUENCE ON SUMMER DRAUGHT"
  vessel = Ship { ..barge(), name: "MV OCEAN COMMANDER" }
  steps = plan_json(List.filled(18, "")).replace("Trial", name)
  drawing = chart_of(steps, vessel, with_stages: true, first_step: 12)
  check_title(drawing, 12, :liberation)
}

test "a heading in capitals stays clear of UNSOLVED" {
  name = "COMMENCE LOADING NUMBER TWO CARGO HOLD AND PUMP OUT"
  drawing = chart_of(plan_json(["", `"Middle": 30000`, ""]).replace("Load", name))
  check_headings(drawing, :liberation)
}

// A name is made of runs of characters, since it takes many wide ones to fill a line.
type Ascii = u8 where ' ' <= it <= '~'
type Letter = ascii(Ascii) | ligature | other(Char)
type RunLength = Int where 1 <= it <= 120
type Runs = List<(Letter, RunLength)> where it.size <= 3

fn spell(runs: Runs) -> Text {
  var name = "A"
  for (letter, length) in runs {
    char = match letter {
      :ascii(byte) => Char(byte)
      :ligature => 'Œ'
      :other(other) => other
    }

    for _ in 0..length { name.push_char(char) }
  }

  name
}

// From step 2, the cards are within the limits, over them, unsolved and part-way. The later the
// first step, the fewer and wider they are.
fn chart_with_names(name: Str, first_step: Int) -> Text {
  var vessel = Ship { ..barge(), name }
  vessel.holds[1].name = name
  (middle, aft) = (vessel.holds[1], vessel.holds[0])
  cargoes = [(0, 0), (3000, 0), (7000, 1), (30_000, 1)].map(((in_middle, in_aft)) => {
    [(middle, in_middle), (aft, in_aft)]
      .map(((hold, tonnes)) => ship.Block {
        name: hold.name,
        from: hold.from,
        to: hold.to,
        tonnes: Tonnes.units(1000 * tonnes),
      })
      .filter(block => block.tonnes > 0)
  })

  loading = Plan { name, water_density: 1, steps: cargoes.map(cargo => plan.Step { name, cargo }) }
  chart(vessel, loading, Excerpt { whole: stages.study_stages(vessel, loading), first_step })
}

type LaterStep = Int where 2 <= it <= 4

test "whatever the names, the title's ending is whole, and each heading is clear of its standing" (
  runs: Runs,
  first_step: LaterStep,
) {
  drawing = chart_with_names(spell(runs), first_step)
  for font in Font.all {
    check_title(drawing, first_step, font)
    check_headings(drawing, font)
  }
}

test "so they are with accented letters, and with other scripts" {
  drawing = chart_with_names(each("¡", "Œ", "Щ", "貨", "\u{fdfd}").repeat(each(3, 120)), 2)
  for font in Font.all {
    check_title(drawing, 2, font)
    check_headings(drawing, font)
  }
}

// It would draw "from step 12" as "21 pets morf".
test "a name can't turn the title's ending round" {
  [title] = texts(chart_with_names("Barge\u{202e}", 2), "title") else panic("a chart has one title")
  expect not title.contains("\u{202e}")
}

test "a long name of any one letter stays on the page, and clear of the bars" {
  letter = Char(u8(each(33..=126)))
  drawing = chart_with_names("{letter}".repeat(200), 2)
  (top, _) = drawing.cut_text("<rect class='lightship'")
  for font in Font.all {
    check_title(drawing, 2, font)
    check_headings(drawing, font)
    for line in tags(top, "text class='lead'") { expect extent(line, font, 16).1 <= page_width }
    for note in tags(top, "text class='note'") { expect extent(note, font, 12).1 <= content_width }
    for label in tags(top, "text class=''") + tags(top, "text class='strong'") {
      expect extent(label, font, 12).1 < 260
    }
  }
}

test "the examples' titles and headings aren't cut short, nor their steps' labels" {
  (vessel, steps) = each((barge(), barge_plan_json), (bulker(), bulker_plan_json))
  drawing = chart_of(steps, vessel, with_stages: true, first_step: 2)
  for line in drawing.lines() {
    expect not line.contains("…") or (line.contains("part-way") and not line.contains("heading"))
  }
}
