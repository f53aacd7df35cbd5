// Checks of the mesh in a picture, for picture.tests. They take --strong to be 0.7.
import vectors { vec2 }
import ../geometry { turn }
import ../labels { text_width }
import ../picture { svg }
import ../pixels { exact, spot_at }
import ../report { Report }
import ../scores { Pair, Strategy, Total }
import ../shapes { Circle }
import ../svg_reader {
  attribute, between, content, elements, extent, legend_color, mesh_part, of_class, position,
}

pub fn expect_dots_and_names(report: Report, picture: Str) {
  drawn = mesh_part(picture)
  (circles, texts) = (
    elements(drawn, "circle").filter(item => not item.starts_with(" class='ring'")),
    of_class(drawn, "text", "name"),
  )
  expect circles.size == report.roster.strategies.size and texts.size == circles.size
  for strategy, entry in report.roster.strategies {
    title = "<title>{entry.name} ({report.roster.styles[entry.style]})</title>"
    dot = circles.first_where(item => item.contains(title)) else panic("it has a dot")
    center = position(dot, "cx", "cy")
    expect center == spot_at(report.layout.drawing.points[strategy])
    expect attribute(dot, "fill") == legend_color(picture, report.roster, strategy)

    // A name starts, ends or has its middle by a side or a corner of the square around its own dot.
    radius = report.layout.radii[strategy]
    farthest = max(radius + 11.0, (radius + 0.5).hypot(radius + 8.5))
    label = texts.first_where(item => content(item) == report.captions[strategy])
      else panic("it has a name")
    expect (position(label, "x", "y") - vec2(0.0, 5.0) - center).length() < farthest + 0.1
    expect 2.0 * report.layout.labels[strategy].half.x == text_width(content(label))
  }
}

// This holds however much narrower than its estimate a name is drawn, and whether or not a ring is
// taken as part of its dot.
pub fn expect_names_nearest(report: Report, picture: Str) {
  drawn = mesh_part(picture)
  (circles, texts) = (elements(drawn, "circle"), of_class(drawn, "text", "name"))
  areas = circles.map(circle => extent(circle))
  for strategy, entry in report.roster.strategies {
    name = texts.first_where(text => content(text) == report.captions[strategy])
      else panic("it has a name")
    at = circles.find_where(item => item.contains("<title>{entry.name} ("))
      else panic("it has a dot")
    (own, width) = (distance_from(name, 0.0, areas[at]), text_width(content(name)))
    for other in areas.filter(area => area.center != areas[at].center) {
      expect own < distance_from(name, width, other)
    }
  }
}

// From the edge of a text to the edge of a circle, if the text is drawn this wide.
fn distance_from(text: Str, width: F64, circle: Circle) -> F64 {
  reach = match attribute(text, "text-anchor") {
    "start" => width / 2.0
    "end" => -width / 2.0
    else => 0.0
  }

  // A browser's box for the text runs from 13 pixels above the baseline to 3 below.
  center = position(text, "x", "y") + vec2(reach, -5.0)
  outside = (circle.center - center).abs() - vec2(width / 2.0, 8.0)
  outside.max(vec2(0.0, 0.0)).length() - circle.radius
}

pub fn expect_links_and_shading(report: Report, picture: Str) {
  Report { roster, scores, mesh, layout, .. } = report
  spots = layout.drawing.points.map(point => spot_at(point))
  drawn = mesh_part(picture)
  segments = elements(drawn, "line")
  expect segments.size == mesh.links.size
  for link in mesh.links {
    title = "<title>{roster.strategies[link.low].name} and {roster.strategies[link.high].name}: "
    segment = segments.first_where(item => item.contains(title)) else panic("it's drawn")
    expect position(segment, "x1", "y1") == spots[link.low]
      and position(segment, "x2", "y2") == spots[link.high]
    expect Total.read(between(segment, title, "<")) == scores.of_pair(link)
    expect attribute(segment, "class") == loudness(report, [link])
  }

  shaded =
    elements(drawn, "polygon").map(item => (attribute(item, "class"), attribute(item, "points")))
  var expected = List<(Text, Text)>()
  for triangle in mesh.triangles {
    [a, b, c] = triangle.corners().map(corner => spots[corner]) else panic("it has three corners")
    class = loudness(report, triangle.sides())
    if class == "weak" or (b - a).cross(c - a) < 0.0 { continue }
    expected.push(
      (class, [a, b, c].map(spot => "{spot.x.to_fixed(2)},{spot.y.to_fixed(2)}").join(" "))
    )
  }

  expect shaded == expected
}

pub fn loudness(report: Report, pairs: [Pair]) -> Text {
  strategies = report.roster.strategies
  if pairs.any(pair => report.scores.of_pair(pair) < 0.7) { return "weak" }
  if pairs.all(pair => strategies[pair.low].style == strategies[pair.high].style) {
    "strong"
  } else {
    "mixed"
  }
}

// The border is the only triangle that's turned over, and so the only one let off from shading.
pub fn expect_weakest_border(report: Report) {
  Report { scores, mesh, layout, .. } = report
  if mesh.members.size < 3 { return }
  points = layout.drawing.points
  [border] = mesh.triangles.filter(each => turn(points[each.a], points[each.b], points[each.c]) < 0)
    else panic("just one is turned over")
  expect layout.border == border and border.corners().sorted() == drawn_border(report)
  counts = mesh.triangles.map(each => each.sides().count(side => scores.of_pair(side) >= 0.7))
  expect counts.min() == border.sides().count(side => scores.of_pair(side) >= 0.7)
}

// The strategies at the corners of the drawn triangle that holds all the rest, as they're listed.
pub fn drawn_border(report: Report) -> List<Strategy> {
  points = report.layout.drawing.points
  border = report.mesh.triangles.first_where(triangle => {
    (a, b, c) = (points[triangle.a], points[triangle.b], points[triangle.c])
    points.all(point => {
      turn(a, b, point).abs() + turn(b, c, point).abs() + turn(c, a, point).abs()
        == turn(a, b, c).abs()
    })
  }) else panic("one triangle holds the rest")

  border.corners().sorted()
}

// Each shaded triangle's class, and the strategies at its corners.
pub fn drawn_shading(report: Report) -> List<(Text, List<Int>)> {
  places = report.layout.drawing.points.map(point => "{exact(point.x)},{exact(point.y)}")
  elements(svg(report), "polygon").map(item => {
    corners = attribute(item, "points").words().filter_map(place => places.find(place))
    (attribute(item, "class"), corners.sorted())
  })
}

// What comes later is painted over what comes earlier.
pub fn expect_layers(picture: Str) {
  layers = [
    "<polygon",
    "<line class='weak'",
    "<line class='strong'",
    "<line class='mixed'",
    "<circle",
    "<text",
  ]
  drawn = mesh_part(picture)
  expect drawn.lines()
    .filter_map(row => layers.find_where(start => row.starts_with(start)))
    .is_sorted()
}
