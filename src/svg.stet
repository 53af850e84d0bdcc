// The SVG elements that the chart is drawn with. All sizes are in pixels.
import markup

pub data Point { x: F64, y: F64 }
pub data Rect { left: F64, top: F64, width: F64, height: F64 }

pub fn Rect.right(self) -> F64 { @left + @width }
pub fn Rect.bottom(self) -> F64 { @top + @height }

fn px(pixels: F64) -> F64 { pixels.round_to(1) }

// Each `style` is a list of classes from style.svg.
pub fn rect(style: Str, area: Rect) -> Html {
  place = (px(area.left), px(area.top))
  size = (px(area.width), px(area.height))
  "<rect class='{style}' x='{place.0}' y='{place.1}' width='{size.0}' height='{size.1}'/>\n"
}

pub fn line(style: Str, points: [Point]) -> Html {
  var pairs = points.map(point => "{px(point.x)},{px(point.y)}")
  pairs.dedup()  // Many strips may fall in one pixel.
  path = pairs.join(" ")
  "<polyline class='{style}' points='{path}'/>\n"
}

pub fn dot(style: Str, x: F64, y: F64) -> Html {
  "<circle class='{style}' cx='{px(x)}' cy='{px(y)}' r='4'/>\n"
}

pub fn text(style: Str, x: F64, y: F64, words: Str) -> Html {
  "<text class='{style}' x='{px(x)}' y='{px(y)}'>{words}</text>\n"
}

// The words are squeezed or stretched to just this width.
pub fn text_of_width(style: Str, x: F64, y: F64, words: Str, width: F64) -> Html {
  """
    <text class='{style}' x='{px(x)}' y='{px(y)}' textLength='{px(width)}' lengthAdjust='spacingAndGlyphs'>{words}</text>

    """
}

pub fn faded(content: Html) -> Html { "<g opacity='0.45'>\n{content}</g>\n" }

// Draws `content` with its origin at the area's corner, and cuts off whatever falls outside.
pub fn window(area: Rect, content: Html) -> Html {
  place = (px(area.left), px(area.top))
  size = (px(area.width), px(area.height))
  "<svg x='{place.0}' y='{place.1}' width='{size.0}' height='{size.1}'>\n{content}</svg>\n"
}
