// How wide the chart's words really are, as measured in Chromium. This shares nothing with the
// chart's own guess.
import ./lettering { Lettering }

// Liberation Sans has Arial's widths. DejaVu Sans is a common, and wide, stand-in for both.
pub type Font = liberation | dejavu

// The characters that were measured, in the order of the lists below.
const measured: List<(Char, Char)> = [(' ', '~'), ('¡', 'ſ'), ('–', '—'), ('‘', '”'), ('…', '…')]

// Thousandths of the font's size, in bold.
const liberation_widths: List<Int> = [
  278, 334, 475, 557, 557, 890, 723, 238, 334, 334, 390, 584, 278, 334, 278, 278, 557, 557, 557,
  557, 557, 557, 557, 557, 557, 557, 334, 334, 584, 584, 584, 611, 976, 723, 723, 723, 723, 667,
  611, 778, 723, 278, 557, 723, 611, 834, 723, 778, 667, 778, 723, 667, 611, 723, 667, 944, 667,
  667, 611, 334, 278, 334, 584, 557, 334, 557, 611, 557, 611, 557, 334, 611, 611, 278, 278, 557,
  278, 890, 611, 611, 611, 611, 390, 557, 334, 611, 557, 778, 557, 557, 500, 390, 280, 390, 584,
  334, 557, 557, 557, 557, 280, 557, 334, 737, 371, 557, 584, 0, 737, 553, 400, 549, 334, 334, 334,
  577, 557, 278, 334, 334, 366, 557, 834, 834, 834, 611, 723, 723, 723, 723, 723, 723, 1000, 723,
  667, 667, 667, 667, 278, 278, 278, 278, 723, 723, 778, 778, 778, 778, 778, 584, 778, 723, 723,
  723, 723, 667, 667, 611, 557, 557, 557, 557, 557, 557, 890, 557, 557, 557, 557, 557, 278, 278,
  278, 278, 611, 611, 611, 611, 611, 611, 611, 549, 611, 611, 611, 611, 611, 557, 611, 557, 723,
  557, 723, 557, 723, 557, 723, 557, 723, 557, 723, 557, 723, 557, 723, 719, 723, 611, 667, 557,
  667, 557, 667, 557, 667, 557, 667, 557, 778, 611, 778, 611, 778, 611, 778, 611, 723, 611, 723,
  611, 278, 278, 278, 278, 278, 278, 278, 278, 278, 278, 785, 557, 557, 278, 723, 557, 557, 611,
  278, 611, 278, 611, 386, 611, 480, 611, 278, 723, 611, 723, 611, 723, 611, 709, 724, 611, 778,
  611, 778, 611, 778, 611, 1000, 944, 723, 390, 723, 390, 723, 390, 667, 557, 667, 557, 667, 557,
  667, 557, 611, 334, 611, 480, 611, 334, 723, 611, 723, 611, 723, 611, 723, 611, 723, 611, 723,
  611, 944, 778, 667, 557, 667, 611, 500, 611, 500, 611, 500, 278, 557, 1000, 278, 278, 278, 278,
  500, 500, 1000,
]

const dejavu_widths: List<Int> = [
  349, 457, 521, 838, 696, 1002, 873, 307, 458, 458, 523, 838, 380, 416, 380, 366, 696, 696, 696,
  696, 696, 696, 696, 696, 696, 696, 400, 400, 838, 838, 838, 581, 1000, 774, 763, 734, 831, 684,
  684, 821, 837, 373, 373, 775, 638, 996, 837, 851, 733, 851, 771, 721, 683, 813, 774, 1104, 771,
  725, 726, 458, 366, 458, 838, 500, 500, 675, 716, 593, 716, 679, 436, 716, 712, 343, 343, 666,
  343, 1042, 712, 688, 716, 716, 494, 596, 479, 712, 652, 924, 646, 652, 583, 712, 366, 712, 838,
  457, 696, 696, 637, 696, 366, 500, 500, 1000, 564, 646, 838, 0, 1000, 500, 500, 838, 438, 438,
  500, 736, 637, 380, 500, 438, 564, 646, 1036, 1036, 1036, 581, 774, 774, 774, 774, 774, 774, 1085,
  734, 684, 684, 684, 684, 373, 373, 373, 373, 838, 837, 851, 851, 851, 851, 851, 838, 851, 813,
  813, 813, 813, 725, 738, 720, 675, 675, 675, 675, 675, 675, 1048, 593, 679, 679, 679, 679, 343,
  343, 343, 343, 688, 712, 688, 688, 688, 688, 688, 838, 688, 712, 712, 712, 712, 652, 716, 652,
  774, 675, 774, 675, 774, 675, 734, 593, 734, 593, 734, 593, 734, 593, 831, 716, 838, 716, 684,
  679, 684, 679, 684, 679, 684, 679, 684, 679, 821, 716, 821, 716, 821, 716, 821, 716, 837, 712,
  974, 791, 373, 343, 373, 343, 373, 343, 373, 343, 373, 343, 745, 686, 373, 343, 775, 666, 666,
  638, 343, 638, 343, 638, 480, 638, 557, 643, 372, 837, 712, 837, 712, 837, 712, 983, 837, 712,
  851, 688, 851, 688, 851, 688, 1167, 1095, 771, 494, 771, 494, 771, 494, 721, 596, 721, 596, 721,
  596, 721, 596, 683, 479, 683, 479, 683, 479, 813, 712, 813, 712, 813, 712, 813, 712, 813, 712,
  813, 712, 1104, 924, 725, 652, 725, 726, 583, 726, 583, 726, 583, 436, 500, 1000, 380, 380, 380,
  380, 658, 658, 1000,
]

pub fn Font.width(self, words: Str, font_size: F64) -> F64 {
  widths = if self == :liberation { liberation_widths } else { dejavu_widths }
  F64(words.char_list().sum(char => look_up(widths, char))) * font_size / 1000
}

// Any character that wasn't measured is taken to be huge, as a few are in some fonts.
fn look_up(widths: [Int], char: Char) -> Int {
  var start = 0
  for (first, last) in measured {
    if first <= char <= last { return widths[start + Int(char) - Int(first)] }
    start += Int(last) - Int(first) + 1
  }

  10_000
}

test "no measured character is wider than the chart allows for" {
  for (first, last) in measured {
    for code in Int(first)..=Int(last) {
      char = Char.of(u32(code)) else panic("these are all characters")
      for font in Font.all {
        expect font.width("{char}", 16) <= Lettering.lead.width("{char}")
      }
    }
  }
}
