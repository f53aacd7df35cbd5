// Draws the mesh, in layers from the shading at the back to the names at the front.
part of picture

// How loudly a link or a triangle is drawn. Louder links are drawn over quieter ones.
table Emphasis | caption: Str {
  weak         | "Weaker link"
  strong       | "Strong link within a style"
  mixed        | "Strong link between styles"
}

fn emphasis_of(report: Report, link: Pair) -> Emphasis {
  if not report.scores.are_alike(link.low, link.high, report.findings.strong) { return :weak }
  if mixes_styles(report, link) { :mixed } else { :strong }
}

fn Page.add_mesh(edit self, report: Report) {
  bounds = report.layout.bounds()
  @y += line_height
  (left, top) = (@width / 2.0 - bounds.center.x, @y + bounds.half.y - bounds.center.y)
  layers = shading(report) + lines(report) + circles(report) + numbers(report) + names(report)
  @parts.push("<g class='mesh' transform='translate({px(left)} {px(top)})'>\n{layers}</g>\n")
  @y += 2.0 * bounds.half.y
}

fn shading(report: Report) -> List<Html> {
  points = report.layout.drawing.points
  var shapes = List<Html>()
  for triangle in report.mesh.triangles {
    sides = triangle.sides().map(side => emphasis_of(report, side))

    // Shading the border would shade everything.
    if triangle == report.layout.border or sides.has(:weak) { continue }
    emphasis: Emphasis = if sides.has(:mixed) { :mixed } else { :strong }
    corners = triangle.corners().map(at => "{exact(points[at].x)},{exact(points[at].y)}").join(" ")
    shapes.push("<polygon class='{emphasis.name}' points='{corners}'/>\n")
  }

  shapes
}

fn lines(report: Report) -> List<Html> {
  drawing = report.layout.drawing
  drawing.links.sorted_by(link => Int(emphasis_of(report, link))).map(link => line(report, link))
}

fn line(report: Report, link: Pair) -> Html {
  (from, to) = (report.layout.drawing.points[link.low], report.layout.drawing.points[link.high])
  (x1, y1, x2, y2) = (exact(from.x), exact(from.y), exact(to.x), exact(to.y))
  (low, high) = (report.roster.strategies[link.low], report.roster.strategies[link.high])
  title: Html = "<title>{low.name} and {high.name}: {score_text(report, link)}</title>"
  class = emphasis_of(report, link).name
  "<line class='{class}' x1='{x1}' y1='{y1}' x2='{x2}' y2='{y2}'>{title}</line>\n"
}

fn circles(report: Report) -> List<Html> {
  var shapes = List<Html>()
  for strategy, entry in report.roster.strategies {
    point = report.layout.drawing.points[strategy]
    (x, y, fill) = (exact(point.x), exact(point.y), color(entry.style))
    title: Html = "<title>{entry.name} ({report.roster.styles[entry.style]})</title>"
    dot = report.dots[strategy]
    shapes.push(
      "{ring(dot, x, y)}<circle cx='{x}' cy='{y}' r='{dot.radius()}' fill='{fill}'>{title}</circle>\n"
    )
  }

  shapes
}

// A lead's ring lies under its dot, and its stroke ends at the outer radius.
fn ring(dot: Dot, x: Str, y: Str) -> Html {
  if dot is not :lead(_) { return "" }
  "<circle class='ring' cx='{x}' cy='{y}' r='{dot.outer_radius() - ring_stroke / 2.0}'/>\n"
}

fn numbers(report: Report) -> List<Html> {
  var texts = List<Html>()
  for strategy, entry in report.roster.strategies {
    center = spot_at(report.layout.drawing.points[strategy])
    texts.push(number_on(report.dots[strategy], center.x, center.y, color(entry.style)))
  }

  texts
}

fn number_on(dot: Dot, x: F64, y: F64, fill: Str) -> Html {
  number = dot.number() else return ""
  "<text class='number {ink_on(fill)}' x='{px(x)}' y='{px(y + number_drop)}'>{number}</text>\n"
}

fn names(report: Report) -> List<Html> {
  var texts = List<Html>()
  for strategy, name in report.captions {
    area = report.layout.labels[strategy]
    (anchor, x) = anchoring(area, spot_at(report.layout.drawing.points[strategy]).x)
    y = px(area.center.y + baseline_drop)
    texts.push("<text class='name' text-anchor='{anchor}' x='{px(x)}' y='{y}'>{name}</text>\n")
  }

  texts
}

// A name is usually narrower than its label, so it's held against the side that's nearest its dot.
fn anchoring(area: Rectangle, dot_x: F64) -> (Str, F64) {
  (left, right) = (area.center.x - area.half.x, area.center.x + area.half.x)
  if dot_x < left { return ("start", left) }
  if dot_x > right { return ("end", right) }
  ("middle", area.center.x)
}
