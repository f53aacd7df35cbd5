// Writes the SVG: a heading, a legend of styles, the mesh, the ideas, and lists of strong
// similarities.
part idea_cards

import markup
import ./dots { Dot, plain_radius }
import ./findings { Findings }
import ./ideas { Idea, is_odd }
import ./input/roster { Roster, Style }
import ./labels { text_width }
import ./picture/palette { color, ink_on }
import ./picture/shown_scores { shown_score }
import ./pixels { exact, spot_at }
import ./report { Report }
import ./scores { Pair, Strategy, are_within, plain }
import ./shapes { Rectangle }

const margin = 40.0
const min_width = 900.0
const line_height = 22.0
const baseline_drop = 5.0  // from the middle of a line of text
const number_drop = 4.3
const key_color = "#596173"
const tag_indent = 2.0 * plain_radius + 4.0

const stylesheet: Html = """
  <style>
    text \{ font-family: Helvetica, Arial, sans-serif; font-size: 14px; fill: #1f2430 }
    .title \{ font-size: 28px; font-weight: bold }
    .heading \{ font-size: 19px; font-weight: bold }
    .note, .score \{ fill: #596173 }
    .score.mixed \{ fill: #b3125f; font-weight: bold }
    .idea rect \{ fill: #f5f6f9 }
    .idea-title, .lead, .odd, .best \{ font-weight: bold }
    .odd \{ fill: #b3125f }
    .best \{ fill: #14703c }
    line.weak \{ stroke: #c9ced7; stroke-width: 0.8 }
    line.strong \{ stroke: #667085; stroke-width: 1.3 }
    line.mixed \{ stroke: #c4186b; stroke-width: 1.7 }
    polygon.strong \{ fill: #e9edf3 }
    polygon.mixed \{ fill: #fce6f0 }
    .name \{ stroke: #fff; stroke-width: 3; stroke-linejoin: round; paint-order: stroke }
    circle \{ stroke: #fff; stroke-width: 1.5 }
    circle.ring \{ fill: #fff; stroke: #1f2430; stroke-width: 2 }
    .number \{ font-size: 12px; font-weight: bold; text-anchor: middle; pointer-events: none }
    .number.black \{ fill: #000 }
    .number.white \{ fill: #fff }
  </style>
  """

// The picture so far. It's filled in from the top, and `y` is where the next part goes.
type Page { width: F64, y: F64, parts: List<Html> }

fn mixes_styles(report: Report, pair: Pair) -> Bool {
  report.roster.strategies[pair.low].style != report.roster.strategies[pair.high].style
}

// How loudly a link or a triangle is drawn. Louder links are drawn over quieter ones.
table Emphasis | caption: Str {
  weak         | "Weaker link"
  strong       | "Strong link within a style"
  mixed        | "Strong link between styles"
}

fn emphasis_of(report: Report, link: Pair) -> Emphasis {
  if not report.scores.are_alike(link.low, link.high, report.findings.strong) { return :weak }
  if mixes_styles(report, link) { :mixed } else { :strong }
}

fn score_text(report: Report, pair: Pair) -> Text {
  shown_score(report.scores.of_pair(pair), report.findings.strong)
}

pub fn svg(report: Report) -> Text {
  claim never panics
  claim terminates

  Report { roster, findings, layout, .. } = report
  mixed = findings.linked.filter(pair => mixes_styles(report, pair))
  columns = Columns(report, mixed + findings.omitted)
  cards = Cards(report)
  var content_width = max(2.0 * layout.bounds().half.x, columns.width())
  content_width = max(content_width, max(cards.width, cards.lone))
  for note in card_key(report) { content_width = max(content_width, text_width(note)) }
  for style in 0..roster.styles.size {
    content_width = max(content_width, tag_width(legend_label(roster, style)))
  }

  var page = Page { width: max(min_width, content_width + 2.0 * margin), y: margin, parts: [] }

  page.add_line("title", "Strategy similarity mesh")
  page.y += 6.0
  page.add_line("idea-title", idea_summary(report.ideas))
  page.add_line("note", summary(report))
  page.add_legend(roster)
  page.add_key()
  page.add_dot_key()
  for note in card_key(report) { page.add_line("note", note) }
  if not layout.is_spread {
    page.add_line("note", "The mesh couldn't be spread, so it's drawn on a grid.")
  }

  page.add_mesh(report)
  page.add_cards(report, cards)
  page.add_lone(report, cards.lone)
  page.add_list("mixed", "Strong links between different styles", report, mixed, columns)
  page.add_list(
    "omitted",
    "Strong similarities that the mesh omits",
    report,
    findings.omitted,
    columns,
  )

  (width, height) = (page.width.ceil(), (page.y + margin).ceil())
  document: Html = """
    <svg xmlns="http://www.w3.org/2000/svg" width="{width}" height="{height}" viewBox="0 0 {width} {height}">
    {stylesheet}
    <rect width="100%" height="100%" fill="#fff"/>
    {page.parts}</svg>

    """
  document.xml()
}

fn summary(report: Report) -> Text {
  strategies = report.roster.strategies.size.with_noun("strategy", "strategies")
  links = report.layout.drawing.links.size.with_noun("link", "links")
  Findings { strong, linked, omitted } = report.findings
  "{strategies} and {links}. Strong similarities, of {plain(strong)} or more: "
    + "{linked.size} linked, {omitted.size} omitted."
}

fn Page.add_line(edit self, class: Str, text: Str) {
  @y += line_height
  @parts.push("<text class='{class}' x='{margin}' y='{px(@y)}'>{text}</text>\n")
}

fn legend_label(roster: Roster, style: Style) -> Text {
  "{roster.styles[style]} ({roster.strategies.count(entry => entry.style == style)})"
}

fn Page.add_legend(edit self, roster: Roster) {
  var x = margin
  @y += 1.5 * line_height
  for style in 0..roster.styles.size {
    label = legend_label(roster, style)
    width = tag_width(label)
    if x > margin and x + width > @width - margin {
      x = margin
      @y += line_height
    }

    @parts.push(tag(style, label, x, @y))
    x += width + line_height
  }
}

fn Page.add_key(edit self) {
  var x = margin
  @y += line_height + 4.0
  for emphasis in Emphasis.all {
    y = px(@y - baseline_drop)
    @parts.push(
      "<line class='{emphasis.name}' x1='{px(x)}' y1='{y}' x2='{px(x + 28.0)}' y2='{y}'/>"
    )
    @parts.push("<text x='{px(x + 36.0)}' y='{px(@y)}'>{emphasis.caption}</text>\n")
    x += 36.0 + text_width(emphasis.caption) + line_height
  }

  @add_line(
    "note",
    "A triangle is shaded if all three of its links are strong. A link can be strong even if it's long.",
  )
}

fn Page.add_dot_key(edit self) {
  var x = margin
  @y += 1.5 * line_height
  for (dot, caption) in [
    (Dot.member(1), "Member of the idea with that number"),
    (Dot.lead(1), "Lead of that idea"),
    (Dot.plain, "One strategy alone"),
  ] {
    x += dot.outer_radius()
    (center, middle) = (px(x), px(@y - baseline_drop))
    sample: Html = "<circle cx='{center}' cy='{middle}' r='{dot.radius()}' fill='{key_color}'/>"
    number = number_on(dot, x, @y - baseline_drop, key_color)
    x += dot.outer_radius() + 6.0
    @parts.push(
      "<g class='key'>{ring(dot, center, middle)}{sample}{number}<text x='{px(x)}' y='{px(@y)}'>{caption}</text></g>\n"
    )
    x += text_width(caption) + line_height
  }

  @y += 6.0
}

fn Page.add_mesh(edit self, report: Report) {
  bounds = report.layout.bounds()
  @y += line_height
  (left, top) = (@width / 2.0 - bounds.center.x, @y + bounds.half.y - bounds.center.y)
  layers = shading(report) + lines(report) + circles(report) + numbers(report) + names(report)
  @parts.push("<g class='mesh' transform='translate({px(left)} {px(top)})'>\n{layers}</g>\n")
  @y += 2.0 * bounds.half.y
}

fn shading(report: Report) -> List<Html> {
  points = report.layout.drawing.points
  var shapes = List<Html>()
  for triangle in report.mesh.triangles {
    sides = triangle.sides().map(side => emphasis_of(report, side))

    // Shading the border would shade everything.
    if triangle == report.layout.border or sides.has(:weak) { continue }
    emphasis: Emphasis = if sides.has(:mixed) { :mixed } else { :strong }
    corners = triangle.corners().map(at => "{exact(points[at].x)},{exact(points[at].y)}").join(" ")
    shapes.push("<polygon class='{emphasis.name}' points='{corners}'/>\n")
  }

  shapes
}

fn lines(report: Report) -> List<Html> {
  drawing = report.layout.drawing
  drawing.links.sorted_by(link => Int(emphasis_of(report, link))).map(link => line(report, link))
}

fn line(report: Report, link: Pair) -> Html {
  (from, to) = (report.layout.drawing.points[link.low], report.layout.drawing.points[link.high])
  (x1, y1, x2, y2) = (exact(from.x), exact(from.y), exact(to.x), exact(to.y))
  (low, high) = (report.roster.strategies[link.low], report.roster.strategies[link.high])
  title: Html = "<title>{low.name} and {high.name}: {score_text(report, link)}</title>"
  class = emphasis_of(report, link).name
  "<line class='{class}' x1='{x1}' y1='{y1}' x2='{x2}' y2='{y2}'>{title}</line>\n"
}

fn circles(report: Report) -> List<Html> {
  var shapes = List<Html>()
  for strategy, entry in report.roster.strategies {
    point = report.layout.drawing.points[strategy]
    (x, y, fill) = (exact(point.x), exact(point.y), color(entry.style))
    title: Html = "<title>{entry.name} ({report.roster.styles[entry.style]})</title>"
    dot = report.dots[strategy]
    shapes.push(
      "{ring(dot, x, y)}<circle cx='{x}' cy='{y}' r='{dot.radius()}' fill='{fill}'>{title}</circle>\n"
    )
  }

  shapes
}

// A lead's ring lies under its dot, and its stroke ends at the outer radius.
fn ring(dot: Dot, x: Str, y: Str) -> Html {
  if dot is not :lead(_) { return "" }
  "<circle class='ring' cx='{x}' cy='{y}' r='{dot.outer_radius() - 1.0}'/>\n"
}

fn numbers(report: Report) -> List<Html> {
  var texts = List<Html>()
  for strategy, entry in report.roster.strategies {
    center = spot_at(report.layout.drawing.points[strategy])
    texts.push(number_on(report.dots[strategy], center.x, center.y, color(entry.style)))
  }

  texts
}

fn number_on(dot: Dot, x: F64, y: F64, fill: Str) -> Html {
  number = dot.number() else return ""
  "<text class='number {ink_on(fill)}' x='{px(x)}' y='{px(y + number_drop)}'>{number}</text>\n"
}

fn names(report: Report) -> List<Html> {
  var texts = List<Html>()
  for strategy, name in report.captions {
    area = report.layout.labels[strategy]
    (anchor, x) = anchoring(area, spot_at(report.layout.drawing.points[strategy]).x)
    y = px(area.center.y + baseline_drop)
    texts.push("<text class='name' text-anchor='{anchor}' x='{px(x)}' y='{y}'>{name}</text>\n")
  }

  texts
}

// A name is usually narrower than its label, so it's held against the side that's nearest its dot.
fn anchoring(area: Rectangle, dot_x: F64) -> (Str, F64) {
  (left, right) = (area.center.x - area.half.x, area.center.x + area.half.x)
  if dot_x < left { return ("start", left) }
  if dot_x > right { return ("end", right) }
  ("middle", area.center.x)
}

// The widths of a list's cells. Both lists share them, so that they line up.
data Columns { score: F64, name: F64 }

fn Columns.new(report: Report, pairs: [Pair]) -> Columns {
  var columns = Columns { score: 0.0, name: 0.0 }
  for pair in pairs {
    columns.score = max(columns.score, text_width(score_text(report, pair)) + 10.0)
    for strategy in [pair.low, pair.high] {
      columns.name = max(columns.name, tag_width(report.roster.strategies[strategy].name) + 6.0)
    }
  }

  columns
}

fn Columns.width(self) -> F64 { @score + 2.0 * @name + line_height }

fn Page.add_list(
  edit self,
  id: Str,
  heading: Str,
  report: Report,
  pairs: [Pair],
  columns: Columns,
) {
  proved require are_within(pairs, report.scores.count())
  claim never panics

  @add_heading(heading, pairs.size)
  @add_columns(id, pairs.size, columns.width(), (at, x, y) => row(report, pairs[at], columns, x, y))
}

fn Page.add_heading(edit self, heading: Str, count: Size) {
  @y += margin
  @add_line("heading", "{heading} ({count})")
  @y += 6.0
  if count == 0 { @add_line("note", "None.") }
}

// Puts `count` rows down each of as many columns as fit across the page.
inline fn Page.add_columns(
  edit self,
  id: Str,
  count: Size,
  width: F64,
  row_at: fn(Size, F64, F64) -> Html,
) {
  across = ((@width - 2.0 * margin) / width).to_int_clamped(low: 1)
  down = count.ceil_div(across)
  var rows = List<Html>()
  for at in 0..count {
    rows.push(row_at(at, margin + F64(at / down) * width, @y + F64(at % down + 1) * line_height))
  }

  @parts.push("<g class='{id}-list'>\n{rows}</g>\n")
  @y += F64(down) * line_height
}

fn row(report: Report, pair: Pair, columns: Columns, x: F64, y: F64) -> Html {
  (low, high) = (report.roster.strategies[pair.low], report.roster.strategies[pair.high])
  class = if mixes_styles(report, pair) { "score mixed" } else { "score" }
  score: Html = "<text class='{class}' x='{px(x)}' y='{px(y)}'>{score_text(report, pair)}</text>"
  first = tag(low.style, low.name, x + columns.score, y)
  second = tag(high.style, high.name, x + columns.score + columns.name, y)
  "<g>{score}{first}{second}</g>\n"
}

// A dot of the style's color, and then text whose baseline is at y.
fn tag(style: Style, text: Str, x: F64, y: F64) -> Html {
  dot: Html = "<circle cx='{px(x + plain_radius)}' cy='{px(y - baseline_drop)}' r='{plain_radius}' fill='{color(style)}'/>"
  "{dot}<text x='{px(x + tag_indent)}' y='{px(y)}'>{text}</text>"
}

fn tag_width(text: Str) -> F64 { tag_indent + text_width(text) }

fn px(pixels: F64) -> Text { pixels.to_fixed(1) }
