// The shapes, text and scales that the chart is drawn with. All sizes are in pixels.
import markup
import printf
import unicode
import unicode/wrapping

pub data Point { x: F64, y: F64 }
pub data Rect { left: F64, top: F64, width: F64, height: F64 }

pub fn Rect.right(self) -> F64 { @left + @width }
pub fn Rect.bottom(self) -> F64 { @top + @height }

// Maps the values from `low` to `high` onto the pixels from `start` to `end`.
pub data Scale { low: F64, high: F64, start: F64, end: F64 } where low < high

pub fn Scale.at(self, value: F64) -> F64 {
  @start + (@end - @start) * (value - @low) / (@high - @low)
}

// Returns round values that are at least `gap` pixels apart.
pub fn Scale.ticks(self, gap: F64) -> List<F64> {
  least = (@high - @low) * gap / (@end - @start).abs()
  power = F64(10).pow(least.log10().floor())
  step = [power, 2 * power, 5 * power].first_where(step => step >= least) else (10 * power)

  var ticks = List<F64>(), count = (@low / step).ceil()
  while count * step <= @high {
    ticks.push(count * step)
    count += 1
  }

  ticks
}

fn px(pixels: F64) -> F64 { pixels.round_to(1) }

// Each `style` is a list of classes from style.svg.
pub fn rect(style: Str, area: Rect) -> Html {
  place = (px(area.left), px(area.top))
  size = (px(area.width), px(area.height))
  "<rect class='{style}' x='{place.0}' y='{place.1}' width='{size.0}' height='{size.1}'/>\n"
}

pub fn line(style: Str, points: [Point]) -> Html {
  var pairs = points.map(point => "{px(point.x)},{px(point.y)}")
  pairs.dedup()  // Many strips may fall in one pixel.
  path = pairs.join(" ")
  "<polyline class='{style}' points='{path}'/>\n"
}

pub fn dot(style: Str, x: F64, y: F64) -> Html {
  "<circle class='{style}' cx='{px(x)}' cy='{px(y)}' r='4'/>\n"
}

pub fn text(style: Str, x: F64, y: F64, words: Str) -> Html {
  "<text class='{style}' x='{px(x)}' y='{px(y)}'>{words}</text>\n"
}

pub fn faded(content: Html) -> Html { "<g opacity='0.45'>\n{content}</g>\n" }

// Draws `content` with its origin at the area's corner, and cuts off whatever falls outside.
pub fn window(area: Rect, content: Html) -> Html {
  place = (px(area.left), px(area.top))
  size = (px(area.width), px(area.height))
  "<svg x='{place.0}' y='{place.1}' width='{size.0}' height='{size.1}'>\n{content}</svg>\n"
}

// The most that a character takes, as a share of the font's size. The reader's font isn't known, so
// these allow for bold DejaVu Sans, which is wide. Returns none for other scripts and symbols.
table widest(char: Char) -> F64? {
  ' ' or '\'' or ',' or '.' or '/' or 'I' or 'i' or 'j' or 'l' => 0.38
  '!' or '(' or ')' or '-' or ':' or ';' or 'f' or 'r' or 't' => 0.5
  'c' or 's' or 'z' or 'J'                    => 0.6
  '%' or '@' or 'M' or 'W' or 'm' or 'w'      => 1.11
  '0'..='9' or 'a'..='z' or 'E' or 'F' or 'L' or 'T' => 0.72
  'A'..='C' or 'K' or 'P' or 'R' or 'S' or 'V' or 'X'..='Z' => 0.78
  ' '..='~'                                   => 0.88
  '¡'..='ſ' or '–' or '—' or '‘'..='”' or '…' => 1.17
  else                                        => none
}

fn char_width(char: Char) -> F64 {
  widest(char) else match unicode.char_width(char) {
    0 => 0
    1 => if unicode.is_upper(char) { 0.95 } else { 0.8 }
    else => 1.25
  }
}

// This errs on the wide side, but is only a guess where `widest` has none.
pub fn text_width(words: Str, font_size: F64) -> F64 {
  words.char_list().map(char => char_width(char)).sum() * font_size
}

// Draws words so that they never take more than their `text_width`. If that's a guess, they're
// squeezed or stretched to four fifths of it, which is about what Arial takes.
pub fn fitted_text(style: Str, x: F64, y: F64, words: Str, font_size: F64) -> Html {
  if words.char_list().all(char => widest(char) is not none) { return text(style, x, y, words) }
  width = px(0.8 * text_width(words, font_size))
  """
    <text class='{style}' x='{px(x)}' y='{px(y)}' textLength='{width}' lengthAdjust='spacingAndGlyphs'>{words}</text>

    """
}

// Control characters are replaced, since one that turns text round would garble what follows it.
pub fn shorten(words: Str, font_size: F64, width: F64) -> Text {
  plain = printf.replace_control_chars(words)
  if text_width(plain, font_size) <= width { return plain }
  var kept = "", used = text_width("…", font_size)
  for char in plain.chars {
    used += char_width(char) * font_size
    if used > width { break }
    kept.push_char(char)
  }

  "{kept}…"
}

// Breaks a sentence into lines that fit. Only a word that's wider than a whole line is cut short.
pub fn wrap(words: Str, font_size: F64, width: F64) -> List<Text> {
  wrapping
    .at_spaces(words, width, word => text_width(word, font_size))
    .map(line => shorten(line, font_size, width))
}

test "ticks are round, and fall inside the scale" {
  expect Scale { low: -130, high: 90, start: 110, end: 0 }.ticks(20) == [-100, -50, 0, 50]
  expect Scale { low: 0, high: 180, start: 0, end: 360 }.ticks(40)
    == [0, 20, 40, 60, 80, 100, 120, 140, 160, 180]
}

test "a long name is cut to fit" {
  expect shorten("Hold 1", 10, 40) == "Hold 1"
  expect shorten("HOLD 1", 10, 40) == "HOL…"
  expect shorten("Fore ballast", 10, 40) == "Fore…"
}

test "a long sentence is wrapped to fit" {
  expect wrap("Aft, Fore ballast, Forepeaktank.", 10, 62) == ["Aft, Fore", "ballast,", "Forepea…"]
}
