// The top of the chart: a pair of bars for each condition of the whole plan, for its shares of the
// limits. Those that are earlier than the excerpt are faded, and marked "done".
import markup
import ./condition { Condition, find_closest }
import ./excerpt { Excerpt }
import ./lettering { Lettering }
import ./scale { Scale }
import ./strain { Strain }
import ./study { Study }
import ./svg { Point, Rect }
import ./wording

const heading_height = 52.0
const row_height = 28.0
const names_width = 260.0

pub fn height(study: Study) -> F64 {
  heading_height + row_height * F64(study.conditions.size) + 10
}

pub fn overview(excerpt: Excerpt, width: F64) -> Html {
  study = excerpt.whole
  worst = excerpt.closest()?.condition
  scale = Scale { low: 0, high: highest_percentage(study), start: names_width, end: width - 150 }

  var drawing = svg.rect("frame", Rect { left: 0, top: 0, width, height: height(study) })
  drawing.add(
    Lettering.heading.draw(16, 27, "Share of the local limit, at each step's worst points")
  )
  if study.conditions.find_where(condition => condition == worst) is some(index) {
    band = Rect { left: 8, top: row_top(index), width: width - 16, height: row_height }
    drawing.add(svg.rect("band", band))
  }

  drawing.add(grid(scale, row_top(study.conditions.size)))
  for index, condition in study.conditions {
    top = row_top(index)
    is_earlier = not excerpt.includes(condition)
    name = Lettering.plain.shorten(label(condition), names_width - 18)
    look = if condition == worst { "strong" } else { "" }
    drawing.add(fade_if(is_earlier, Lettering.plain.draw(16, top + 18, name, look)))
    if is_earlier {
      drawing.add(Lettering.plain.draw(width - 16, top + 18, "done", "quiet end"))
    }

    if condition.outcome is :solved(solution) {
      drawing.add(bar("shear", solution.worst_shear, scale, top + 3, is_earlier))
      drawing.add(bar("bending", solution.worst_bending, scale, top + 15, is_earlier))
    } else {
      flag = wording.flag(:unsolved)
      drawing.add(Lettering.plain.draw(scale.start + 6, top + 18, flag, "strong alarm"))
    }
  }

  drawing
}

// What the bars and the cards call a condition. The end of this may be cut off, so it says
// "part-way" early.
pub fn label(condition: Condition) -> Text {
  match condition.progress {
    :part_way(done) => "Step {condition.number} part-way: {done.join(", ")} done"
    :finished(_) => "{condition.number}. {condition.step.name}"
  }
}

fn row_top(index: Int) -> F64 { heading_height + row_height * F64(index) }

// The longest bar may be one from before the excerpt.
fn highest_percentage(study: Study) -> F64 {
  closest = find_closest(study.conditions.map(condition => condition)) else return 100
  max(percentage(closest.strain), 100)
}

fn percentage(strain: Strain) -> F64 { 100 * F64(strain.load) / F64(strain.limit) }

fn grid(scale: Scale, bottom: F64) -> Html {
  var drawing: Html = ""
  for tick in scale.ticks(90) {
    x = scale.at(tick)
    drawing.add(svg.line("grid", [Point { x, y: heading_height }, Point { x, y: bottom }]))
    drawing.add(
      Lettering.small.draw(x, heading_height - 5, "{wording.figure(tick)}%", "quiet middle")
    )
  }

  x = scale.at(100)
  drawing.add(svg.line("limit", [Point { x, y: heading_height }, Point { x, y: bottom }]))
  drawing
}

fn fade_if(is_faded: Bool, take drawing: Html) -> Html {
  if is_faded { svg.faded(drawing) } else { drawing }
}

// A share that's over its limit never fades, since it still fails the plan.
fn bar(style: Str, strain: Strain, scale: Scale, top: F64, is_earlier: Bool) -> Html {
  end = scale.at(percentage(strain))
  tone = if strain.is_over_limit() { "strong alarm" } else { style }
  share = "{wording.percent(strain)} {if strain.load == 0 { style } else { strain.kind.name }}"
  area = Rect { left: scale.start, top, width: end - scale.start, height: 10 }
  Html.join([
    fade_if(is_earlier, svg.rect(style, area)),
    fade_if(
      is_earlier and not strain.is_over_limit(),
      Lettering.small.draw(end + 6, top + 9, share, tone),
    ),
  ])
}
