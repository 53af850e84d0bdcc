// The chart: a headline, an overview, and a card for each condition of the excerpt with its
// curves stacked.
import markup
import ./condition { Condition }
import ./excerpt { Excerpt }
import ./lettering { Lettering }
import ./overview
import ./panels { Extents, Panel }
import ./plan { Plan }
import ./profile
import ./ship { Ship, total_mass }
import ./strips
import ./study { Study }
import ./svg { Rect }
import ./units { Tonnes }
import ./wording

const style: Html = embed "style.svg"

const page_width = 1440.0
const margin = 24.0
const content_width = page_width - 2 * margin
const gutter = 16.0
const card_height = 564.0

// Sentences wrap well short of the page's edge, since some characters' widths are only guessed.
const sentence_width = 0.75 * content_width

// What every card is drawn from.
data Sheet {
  ship: read Ship,
  plan: read Plan,
  study: read Study,
  lightship: List<Tonnes>,
  extents: Extents,
}

pub fn chart(ship: Ship, plan: Plan, excerpt: Excerpt) -> Text {
  study = excerpt.whole
  lightship = strips.spread(ship.lightship, study.cuts)
  sheet = Sheet { ship, plan, study, lightship, extents: Extents.of(study) }
  names = wording.title_names(ship, plan)

  (heading, headline_height) = headline(names, excerpt)
  summary = Rect {
    left: margin,
    top: headline_height,
    width: content_width,
    height: overview.height(study),
  }

  var drawing = heading, bottom = summary.bottom()
  drawing.add(svg.window(summary, overview.overview(excerpt, content_width)))
  if stage_notes(ship, excerpt) is some((notes, height)) {
    area = Rect { ..summary, top: bottom + gutter, height }
    drawing.add(svg.window(area, notes))
    bottom = area.bottom()
  }

  drawing.add(legend(bottom + 30))

  conditions = excerpt.conditions()
  count = conditions.size
  columns = if count == 4 { 2 } else { min(count, 3) }
  width = (content_width + gutter) / F64(columns) - gutter
  worst = excerpt.closest()?.condition
  cards_top = bottom + 46
  for index, condition in conditions {
    area = Rect {
      left: margin + F64(index % columns) * (width + gutter),
      top: cards_top + F64(index / columns) * (card_height + gutter),
      width,
      height: card_height,
    }

    drawing.add(svg.window(area, sheet.card(condition, width, condition == worst)))
    bottom = area.bottom()
  }

  drawing.add(Lettering.plain.draw(margin, bottom + 26, wording.describe_tolerance(ship), "quiet"))
  document("{names}{wording.title_ending(excerpt)}", bottom + 44, drawing).xml()
}

fn document(title: Str, height: F64, drawing: Html) -> Html {
  page = svg.rect("page", Rect { left: 0, top: 0, width: page_width, height })
  """
    <svg xmlns="http://www.w3.org/2000/svg" width="{page_width}" height="{height}"
      viewBox="0 0 {page_width} {height}">
    <title>{title}</title>
    {style}{page}{drawing}</svg>

    """
}

// Also returns its height.
fn headline(names: Str, excerpt: Excerpt) -> (Html, F64) {
  ending = wording.title_ending(excerpt)
  title = Lettering.title.shorten(names, content_width - Lettering.title.width(ending)) + ending
  var drawing = Lettering.title.draw_within_width(margin, 46, title)
  tone = if excerpt.whole.is_safe() { "" } else { "alarm" }
  verdict = wording.describe_verdict(excerpt.whole)
  drawing.add(Lettering.lead.draw(margin, 76, verdict, "strong {tone}"))
  lines = worst_point_lines(excerpt)
  for row, line in lines {
    drawing.add(Lettering.lead.draw(margin, 100 + 22 * F64(row), line))
  }

  (drawing, 96 + 22 * F64(max(lines.size, 1)))
}

fn worst_point_lines(excerpt: Excerpt) -> List<Text> {
  closest = excerpt.closest() else return []
  step = wording.describe_closest_step(excerpt, closest.condition)
  point = wording.describe_worst_point(closest.strain)
  match closest.condition.progress {
    // The holds that are done come last, and cutting them off would hide which stage it is.
    :part_way(_) => Lettering.lead.wrap("{step}.", sentence_width) + [point]
    :finished(_) => ["{Lettering.lead.shorten(step, content_width / 3)}. {point}"]
  }
}

// The report's sentences on stages and best orders, and their height. Returns none if it has none.
fn stage_notes(ship: Ship, excerpt: Excerpt) -> (Html, F64)? {
  notes = wording.describe_stages(ship, excerpt)
  lines = notes.flat_map(note => Lettering.plain.wrap(note, sentence_width))
  if lines.is_empty() { return none }

  height = 48 + 18 * F64(lines.size)
  var drawing = svg.rect("frame", Rect { left: 0, top: 0, width: content_width, height })
  drawing.add(Lettering.heading.draw(16, 27, "Each step's worst stages, and its best order"))
  for row, line in lines {
    drawing.add(Lettering.plain.draw(16, 50 + 18 * F64(row), line, "note"))
  }

  (drawing, height)
}

fn legend(y: F64) -> Html {
  keys = [
    ("lightship", "Empty ship"),
    ("cargo", "Cargo and tanks"),
    ("cargo changed", "Changed in this step"),
    ("buoyancy", "Buoyancy"),
    ("shear", "Shear"),
    ("bending", "Bending"),
    ("forbidden limit", "Beyond the limit"),
  ]
  var drawing: Html = "", x = margin
  for (swatch, label) in keys {
    drawing.add(svg.rect(swatch, Rect { left: x, top: y - 10, width: 18, height: 12 }))
    drawing.add(Lettering.plain.draw(x + 24, y, label))
    x += 44 + lettering.legend_label_width(label)
  }

  note = "The stern is at the left. Solved steps share their scales, and the worst is outlined."
  drawing.add(Lettering.plain.draw(page_width - margin, y, note, "quiet end"))
  drawing
}

fn Sheet.card(self, condition: Condition, width: F64, is_worst: Bool) -> Html {
  frame = Rect { left: 0, top: 0, width, height: card_height }
  var drawing = svg.rect(if is_worst { "card worst" } else { "card" }, frame)
  drawing.add(card_heading(condition, width))

  previous = @plan.step_before(condition.number - 1)
  waterline = if condition.outcome is :solved(solution) {
    some(solution.afloat.waterline)
  } else {
    none
  }

  drawing.add(profile.profile(plot_area(width, 58, 70), @ship, condition.step, previous, waterline))

  // The room above the largest value keeps a curve off the panel's edge.
  most = @extents
  heaviest = max(most.per_metre, panels.peak_per_metre(@study.cuts, condition.weight))
  weights = Panel(plot_area(width, 152, 96), @ship, 0, 1.05 * heaviest)
  shear = Panel(plot_area(width, 276, 116), @ship, -1.15 * most.shear, 1.15 * most.shear)
  bending = Panel(plot_area(width, 420, 116), @ship, -1.15 * most.bending, 1.15 * most.bending)

  drawing.add(weights.weights(@study, @lightship, condition))
  match condition.outcome {
    :solved(solution) => {
      drawing.add(shear.shear(@ship, @study, solution))
      drawing.add(bending.bending(@ship, @study, solution))
      drawing.add(bending.ruler())
    }
    :unsolved(reason) => {
      drawing.add(weights.ruler())
      subject = if condition.progress is :part_way(_) { "stage" } else { "step" }
      why = "This {subject} is unsolved, so it has no shear or bending: "
        + "{wording.describe_unsolved(reason, @ship)}."
      for row, words in Lettering.lead.wrap(why, width - 48) {
        y = bending.area.top - 40 + 22 * F64(row)
        drawing.add(Lettering.lead.draw(width / 2, y, words, "alarm middle"))
      }
    }
  }

  drawing
}

fn plot_area(card_width: F64, top: F64, height: F64) -> Rect {
  Rect { left: 68, top, width: card_width - 92, height }
}

fn card_heading(condition: Condition, width: F64) -> Html {
  var facts = "{wording.exact(total_mass(condition.step.cargo))} t aboard"
  var standing = Text(wording.flag(condition.verdict()))
  if condition.outcome is :solved(solution) {
    waterline = solution.afloat.waterline
    facts.add(" · draught {wording.draught(waterline.aft)} m aft,")
    facts.add(" {wording.draught(waterline.fore)} m forward")
    if not standing.is_empty() { standing.add(" ") }
    standing.add(wording.percent(solution.worst()))
  }

  tone = if condition.verdict() == :within_limits { "" } else { "alarm" }
  room = width - 44 - Lettering.heading.width(standing)
  label = Lettering.heading.shorten(overview.label(condition), room)
  Html.join([
    Lettering.heading.draw_within_width(16, 27, label),
    Lettering.heading.draw(width - 16, 27, standing, "end {tone}"),
    Lettering.plain.draw(16, 46, facts, "quiet"),
  ])
}
