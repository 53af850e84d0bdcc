// Reads a chart's SVG back, so that tests can say what it shows and measure it.
import ./fonts { Font }
import ./svg { Point, Rect }

// Returns each card's source, starting with its style.
pub fn cards(drawing: Str) -> List<Text> {
  drawing.split_text("<rect class='card").list()[1..].map(part => Text(part))
}

// Returns each line that has a tag which begins like this.
pub fn tags(drawing: Str, start: Str) -> List<Text> {
  drawing.lines().filter(line => line.contains("<{start}")).map(line => Text(line))
}

// Returns the words of each text of this class.
pub fn texts(drawing: Str, class: Str) -> List<Text> {
  drawing.lines()
    .filter(line => line.starts_with("<text class='{class}'"))
    .map(line => Text((line.cut('>').1 else "").trim_suffix("</text>")))
}

// All that's drawn, apart from the words and the grid, which follow the positions.
pub fn shapes(drawing: Str) -> List<Text> {
  drawing.lines()
    .filter(line => not line.contains("<text") and not line.contains("class='grid'"))
    .map(line => Text(line))
}

pub fn attribute(tag: Str, name: Str) -> Text {
  rest = tag.replace("\"", "'").cut_text(" {name}='").1.map(rest => Text(rest))
    else panic("no {name} in {tag}")
  rest.cut('\'').0
}

pub fn number(text: Str) -> F64 { text.to_float() else panic("{text} isn't a number") }

pub fn area_of(tag: Str) -> Rect {
  Rect {
    left: number(attribute(tag, "x")),
    top: number(attribute(tag, "y")),
    width: number(attribute(tag, "width")),
    height: number(attribute(tag, "height")),
  }
}

pub fn polylines(drawing: Str, class: Str) -> List<List<Point>> {
  tags(drawing, "polyline class='{class}'")
    .map(tag => attribute(tag, "points").words().map(pair => {
      (x, y) = pair.cut(',')
      Point { x: number(x), y: number(y else "") }
    }))
}

// Reads y off a line whose points run from left to right.
pub fn height_at(line: [Point], x: F64) -> F64 {
  next = line.find_where(point => point.x > x) else return line[line.size - 1].y
  (from, to) = (line[next - 1], line[next])
  from.y + (to.y - from.y) * (x - from.x) / (to.x - from.x)
}

// Returns where a text's words begin and end, when they're drawn in this font.
pub fn extent(tag: Str, font: Font, font_size: F64) -> (F64, F64) {
  words = (tag.cut('>').1 else "").trim_suffix("</text>")
    .replace("&lt;", "<")
    .replace("&gt;", ">")
    .replace("&quot;", "\"")
    .replace("&#39;", "'")
    .replace("&amp;", "&")
  width = if tag.contains(" textLength=") {
    number(attribute(tag, "textLength"))
  } else {
    font.width(words, font_size)
  }

  x = number(attribute(tag, "x"))
  if attribute(tag, "class").words().has("end") { (x - width, x) } else { (x, x + width) }
}

// The words of each text that's faded, and the class of each such bar.
pub fn faded_parts(drawing: Str) -> List<Text> {
  drawing.split_text("<g opacity='0.45'>\n").list()[1..].map(part => {
    Text(
      if part.starts_with("<rect") {
        part.split('\'').list()[1]
      } else {
        part.split('>').list()[1].trim_suffix("</text")
      }
    )
  })
}
