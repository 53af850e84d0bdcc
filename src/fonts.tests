// How wide the chart's words really are, as measured in Chromium. This shares nothing with the
// chart's own guess.

// Liberation Sans has Arial's widths. DejaVu Sans is a common, and wide, stand-in for both.
pub type Font = liberation | dejavu

// Thousandths of the font's size, in bold, for each character from the space to the tilde.
const liberation_widths: List<Int> = [
  278, 334, 475, 557, 557, 890, 723, 238, 334, 334, 390, 584, 278, 334, 278, 278, 557, 557, 557,
  557, 557, 557, 557, 557, 557, 557, 334, 334, 584, 584, 584, 611, 976, 723, 723, 723, 723, 667,
  611, 778, 723, 278, 557, 723, 611, 834, 723, 778, 667, 778, 723, 667, 611, 723, 667, 944, 667,
  667, 611, 334, 278, 334, 584, 557, 334, 557, 611, 557, 611, 557, 334, 611, 611, 278, 278, 557,
  278, 890, 611, 611, 611, 611, 390, 557, 334, 611, 557, 778, 557, 557, 500, 390, 280, 390, 584,
]

const dejavu_widths: List<Int> = [
  349, 457, 521, 838, 696, 1002, 873, 307, 458, 458, 523, 838, 380, 416, 380, 366, 696, 696, 696,
  696, 696, 696, 696, 696, 696, 696, 400, 400, 838, 838, 838, 581, 1000, 774, 763, 734, 831, 684,
  684, 821, 837, 373, 373, 775, 638, 996, 837, 851, 733, 851, 771, 721, 683, 813, 774, 1104, 771,
  725, 726, 458, 366, 458, 838, 500, 500, 675, 716, 593, 716, 679, 436, 716, 712, 343, 343, 666,
  343, 1042, 712, 688, 716, 716, 494, 596, 479, 712, 652, 924, 646, 652, 583, 712, 366, 712, 838,
]

// Any character that wasn't measured is taken to be huge, as a few are in some fonts.
pub fn Font.width(self, words: Str, font_size: F64) -> F64 {
  widths = if self == :liberation { liberation_widths } else { dejavu_widths }
  thousandths = words.char_list().sum(char => match char {
    ' '..='~' => widths[Int(char) - 32]
    '…' => 1000
    'Œ' => if self == :liberation { 1000 } else { 1167 }
    else => 10_000
  })

  F64(thousandths) * font_size / 1000
}
