// Writes the SVG: a heading, a legend of styles and the mesh.
import markup
import ./input { Roster, Style }
import ./labels { dot_radius, shortened, text_width }
import ./layout { Layout, Pixels }

const margin = 40.0
const min_width = 900.0
const line_height = 22.0
const baseline_drop = 5.0  // from the middle of a line of text

const stylesheet: Html = """
  <style>
    text \{ font-family: Helvetica, Arial, sans-serif; font-size: 14px; fill: #1f2430 }
    .title \{ font-size: 28px; font-weight: bold }
    .link \{ stroke: #b9bfca; stroke-width: 1 }
    .name \{ text-anchor: middle; stroke: #fff; stroke-width: 3; stroke-linejoin: round; paint-order: stroke }
    circle \{ stroke: #fff; stroke-width: 1.5 }
  </style>
  """

// The picture so far. It's filled in from the top, and `y` is where the next part goes.
type Page { width: F64, y: F64, parts: List<Html> }

pub fn svg(roster: Roster, layout: Layout) -> Text {
  mesh_width = 2.0 * layout.bounds().half.x
  var page = Page { width: max(min_width, mesh_width + 2.0 * margin), y: margin, parts: [] }
  page.add_line("title", "Strategy similarity mesh")
  page.add_legend(roster)
  page.add_mesh(roster, layout)

  (width, height) = (page.width.ceil(), (page.y + margin).ceil())
  document: Html = """
    <svg xmlns="http://www.w3.org/2000/svg" width="{width}" height="{height}" viewBox="0 0 {width} {height}">
    {stylesheet}
    <rect width="100%" height="100%" fill="#fff"/>
    {page.parts}</svg>

    """
  document.xml()
}

fn Page.add_line(edit self, class: Str, text: Str) {
  @y += line_height
  @parts.push("<text class='{class}' x='{margin}' y='{px(@y)}'>{text}</text>\n")
}

fn Page.add_legend(edit self, roster: Roster) {
  var x = margin
  @y += 1.5 * line_height
  for style, name in roster.styles {
    label = "{name} ({roster.strategies.count(entry => entry.style == style)})"
    width = 3.0 * dot_radius + text_width(label)
    if x > margin and x + width > @width - margin {
      x = margin
      @y += line_height
    }

    @parts.push(swatch(style, x, @y))
    @parts.push("<text x='{px(x + 3.0 * dot_radius)}' y='{px(@y)}'>{label}</text>\n")
    x += width + line_height
  }
}

fn Page.add_mesh(edit self, roster: Roster, layout: Layout) {
  drawing = layout.drawing
  bounds = layout.bounds()
  @y += line_height
  (left, top) = (@width / 2.0 - bounds.center.x, @y + bounds.half.y - bounds.center.y)
  @parts.push("<g transform='translate({px(left)} {px(top)})'>\n")
  for link in drawing.links {
    (from, to) = (drawing.points[link.low], drawing.points[link.high])
    @parts.push(
      "<line class='link' x1='{exact(from.x)}' y1='{exact(from.y)}' x2='{exact(to.x)}' y2='{exact(to.y)}'/>\n"
    )
  }

  for strategy, entry in roster.strategies {
    point = drawing.points[strategy]
    title: Html = "<title>{entry.name} ({roster.styles[entry.style]})</title>"
    @parts.push(
      "<circle cx='{exact(point.x)}' cy='{exact(point.y)}' r='{dot_radius}' fill='{color(entry.style)}'>{title}</circle>\n"
    )
  }

  for strategy, entry in roster.strategies {
    center = layout.labels[strategy].center
    @parts.push(
      "<text class='name' x='{px(center.x)}' y='{px(center.y + baseline_drop)}'>{shortened(entry.name)}</text>\n"
    )
  }

  @parts.push("</g>\n")
  @y += 2.0 * bounds.half.y
}

// A dot of the style's color, to stand before text whose baseline is at y.
fn swatch(style: Style, x: F64, y: F64) -> Html {
  "<circle cx='{px(x + dot_radius)}' cy='{px(y - baseline_drop)}' r='{dot_radius}' fill='{color(style)}'/>"
}

const palette: List<Text> = [
  "#1f6fc4", "#e8820c", "#1e9e55", "#d62f3a", "#8a52c7",
  "#14b3c4", "#8c5a3c", "#ec74bd", "#a9ad1c", "#30343f",
]

// After the palette, hues step round by the golden angle, which keeps neighbors far apart.
fn color(style: Style) -> Text {
  palette.get(style)
    else "hsl({(F64(style) * 137.508 % 360.0).to_fixed(3)}, 70%, {32 + style % 3 * 18}%)"
}

fn px(pixels: F64) -> Text { pixels.to_fixed(1) }

// The mesh's coordinates aren't rounded, since that could make links cross.
fn exact(coordinate: Int) -> Text { Pixels.units(coordinate).text() }

test "no two styles share a color" {
  expect Set.of(List.filled_by(1000, style => color(style))).size == 1000
}
