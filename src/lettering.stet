// Draws the chart's words, and fits them to the room that they have. All sizes are in pixels.
import markup
import printf
import unicode
import unicode/wrapping
import ./svg

// Each `class` is the one that sets that `size` in style.svg, and a test checks that they agree.
pub table Lettering | class: Str | size: F64 {
  title             | "title"    | 26
  lead              | "lead"     | 16
  heading           | "heading"  | 15
  plain             | ""         | 12
  small             | "small"    | 10.5
}

// `look` has any further classes from style.svg, for color, weight and alignment.
pub fn Lettering.draw(self, x: F64, y: F64, words: Str, look: Str = "") -> Html {
  space = if @class.is_empty() or look.is_empty() { "" } else { " " }
  svg.text("{@class}{space}{look}", x, y, words)
}

// Draws words so that they never take more than their `width`. If that's a guess, they're squeezed
// or stretched to four fifths of it, which is about what Arial takes.
pub fn Lettering.draw_within_width(self, x: F64, y: F64, words: Str) -> Html {
  if words.char_list().all(char => widest(char) is not none) { return @draw(x, y, words) }
  svg.text_of_width(@class, x, y, words, 0.8 * @width(words))
}

// Control characters are replaced, since one that turns text round would garble what follows it.
pub fn Lettering.shorten(self, words: Str, room: F64) -> Text {
  printable = printf.replace_control_chars(words)
  if @width(printable) <= room { return printable }
  var kept = "", used = @width("…")
  for char in printable.chars {
    used += char_width(char) * @size
    if used > room { break }
    kept.push_char(char)
  }

  "{kept}…"
}

// Breaks a sentence into lines that fit. Only a word that's wider than a whole line is cut short.
pub fn Lettering.wrap(self, words: Str, room: F64) -> List<Text> {
  wrapping.at_spaces(words, room, word => @width(word)).map(line => @shorten(line, room))
}

// This errs on the wide side, but is only a guess where `widest` has none.
pub fn Lettering.width(self, words: Str) -> F64 { width_at(words, @size) }

// The width of a hold's label, which is drawn `small`. It's measured at a size of 9, since `width`
// allows for a wide, bold font, and would leave narrow holds without labels that do fit in Arial.
// At worst, a label runs a little past its hold.
pub fn hold_label_width(words: Str) -> F64 { width_at(words, 9) }

// The width of one of the legend's labels, which are drawn `plain`. They're the program's own
// words, so they needn't allow for the widest letters, and average no more than 7.2 to a letter.
pub fn legend_label_width(words: Str) -> F64 { 7.2 * F64(words.size) }

fn width_at(words: Str, size: F64) -> F64 {
  words.char_list().map(char => char_width(char)).sum() * size
}

// The most that a character takes, as a share of the font's size. The reader's font isn't known, so
// these allow for bold DejaVu Sans, which is wide. Returns none for other scripts and symbols.
table widest(char: Char) -> F64? {
  ' ' or '\'' or ',' or '.' or '/' or 'I' or 'i' or 'j' or 'l' => 0.38
  '!' or '(' or ')' or '-' or ':' or ';' or 'f' or 'r' or 't' => 0.5
  'c' or 's' or 'z' or 'J'                    => 0.6
  '%' or '@' or 'M' or 'W' or 'm' or 'w'      => 1.11
  '0'..='9' or 'a'..='z' or 'E' or 'F' or 'L' or 'T' => 0.72
  'A'..='C' or 'K' or 'P' or 'R' or 'S' or 'V' or 'X'..='Z' => 0.78
  ' '..='~'                                   => 0.88
  '¡'..='ſ' or '–' or '—' or '‘'..='”' or '…' => 1.17
  else                                        => none
}

fn char_width(char: Char) -> F64 {
  widest(char) else match unicode.char_width(char) {
    0 => 0
    1 => if unicode.is_upper(char) { 0.95 } else { 0.8 }
    else => 1.25
  }
}
