import vectors { vec2 }
import ./geometry { max_coordinate, turn }
import ./idea_table
import ./input/numbers { parse_score }
import ./input/ratings { Ratings }
import ./input/score_file { read_scores }
import ./samples { Shape, SmallCount, grid_reach, sample_leads, sample_roster, sample_scores }
import ./scores { Score, Scores, Strategy, Total }
import ./shapes { Circle }
import ./svg_reader { attribute, between, card_parts, content, elements, list_rows, mesh_part }
import ./svg_reader { of_class, page_size, position, texts_in }
import ./table_reader { TableRow, read_table }

test "a name is held against its dot" {
  area = Rectangle { center: vec2(100.0, 0.0), half: vec2(30.0, 30.0) }
  expect anchoring(area, 60.0) == ("start", 70.0)
  expect anchoring(area, 100.0) == ("middle", 100.0)
  expect anchoring(area, 140.0) == ("end", 130.0)
}

type StyleCount = Size where 1 <= it <= 25

// The names differ in width, and some are too long to show whole in the mesh.
fn sample_report(shape: Shape, count: Size, style_count: Size, seed: u64 = 1) -> Report {
  roster = sample_roster(
    List.filled_by(count, at => "{at}-{"n".repeat(at * 17 % 45)}"),
    List.filled_by(style_count, at => "style {at}"),
  )
  numbers: List<Score?> =
    List.filled_by(count, at => if at % 3 == 0 { none } else { Score(at * 7 % 5) })
  ratings: Ratings? = if style_count % 2 == 1 {
    Ratings { heading: "Sharpe", numbers }
  } else {
    none
  }

  Report.of(roster, sample_scores(shape, count, seed), 0.7, ratings)
}

// The color that the legend gives to a strategy's style.
fn legend_color(picture: Str, roster: Roster, strategy: Size) -> Text {
  style = roster.strategies[strategy].style
  caption = ">{roster.styles[style]} ({roster.strategies.count(entry => entry.style == style)})<"
  dot = elements(picture, "circle").first_where(item => item.contains(caption))
    else panic("it's in the legend")
  attribute(dot, "fill")
}

fn expect_dots_and_names(report: Report, picture: Str) {
  drawn = mesh_part(picture)
  (circles, texts) = (
    elements(drawn, "circle").filter(item => not item.starts_with(" class='ring'")),
    of_class(drawn, "text", "name"),
  )
  expect circles.size == report.roster.strategies.size and texts.size == circles.size
  for strategy, entry in report.roster.strategies {
    title = "<title>{entry.name} ({report.roster.styles[entry.style]})</title>"
    dot = circles.first_where(item => item.contains(title)) else panic("it has a dot")
    center = position(dot, "cx", "cy")
    expect center == spot_at(report.layout.drawing.points[strategy])
    expect attribute(dot, "fill") == legend_color(picture, report.roster, strategy)

    // A name starts, ends or has its middle by a side or a corner of the square around its own dot.
    radius = report.layout.radii[strategy]
    farthest = max(radius + 11.0, (radius + 0.5).hypot(radius + 8.5))
    label = texts.first_where(item => content(item) == report.captions[strategy])
      else panic("it has a name")
    expect (position(label, "x", "y") - vec2(0.0, 5.0) - center).length() < farthest + 0.1
    expect 2.0 * report.layout.labels[strategy].half.x == text_width(content(label))
  }
}

// From the edge of a text to the edge of a circle, if the text is drawn this wide.
fn distance_from(text: Str, width: F64, circle: Circle) -> F64 {
  reach = match attribute(text, "text-anchor") {
    "start" => width / 2.0
    "end" => -width / 2.0
    else => 0.0
  }

  // A browser's box for the text runs from 13 pixels above the baseline to 3 below.
  center = position(text, "x", "y") + vec2(reach, -5.0)
  outside = (circle.center - center).abs() - vec2(width / 2.0, 8.0)
  outside.max(vec2(0.0, 0.0)).length() - circle.radius
}

// This holds however much narrower than its estimate a name is drawn, and whether or not a ring is
// taken as part of its dot.
fn expect_names_nearest(report: Report, picture: Str) {
  drawn = mesh_part(picture)
  (circles, texts) = (elements(drawn, "circle"), of_class(drawn, "text", "name"))
  areas = circles.map(circle => extent(circle))
  for strategy, entry in report.roster.strategies {
    name = texts.first_where(text => content(text) == report.captions[strategy])
      else panic("it has a name")
    at = circles.find_where(item => item.contains("<title>{entry.name} ("))
      else panic("it has a dot")
    (own, width) = (distance_from(name, 0.0, areas[at]), text_width(content(name)))
    for other in areas.filter(area => area.center != areas[at].center) {
      expect own < distance_from(name, width, other)
    }
  }
}

fn expect_links_and_shading(report: Report, picture: Str) {
  Report { roster, scores, mesh, layout, .. } = report
  spots = layout.drawing.points.map(point => spot_at(point))
  drawn = mesh_part(picture)
  segments = elements(drawn, "line")
  expect segments.size == mesh.links.size
  for link in mesh.links {
    title = "<title>{roster.strategies[link.low].name} and {roster.strategies[link.high].name}: "
    segment = segments.first_where(item => item.contains(title)) else panic("it's drawn")
    expect position(segment, "x1", "y1") == spots[link.low]
      and position(segment, "x2", "y2") == spots[link.high]
    expect Total.read(between(segment, title, "<")) == scores.of_pair(link)
    expect attribute(segment, "class") == loudness(report, [link])
  }

  shaded =
    elements(drawn, "polygon").map(item => (attribute(item, "class"), attribute(item, "points")))
  var expected = List<(Text, Text)>()
  for triangle in mesh.triangles {
    [a, b, c] = triangle.corners().map(corner => spots[corner]) else panic("it has three corners")
    class = loudness(report, triangle.sides())
    if class == "weak" or (b - a).cross(c - a) < 0.0 { continue }
    expected.push(
      (class, [a, b, c].map(spot => "{spot.x.to_fixed(2)},{spot.y.to_fixed(2)}").join(" "))
    )
  }

  expect shaded == expected
}

// The strategies at the corners of the drawn triangle that holds all the rest, as they're listed.
fn drawn_border(report: Report) -> List<Strategy> {
  points = report.layout.drawing.points
  border = report.mesh.triangles.first_where(triangle => {
    (a, b, c) = (points[triangle.a], points[triangle.b], points[triangle.c])
    points.all(point => {
      turn(a, b, point).abs() + turn(b, c, point).abs() + turn(c, a, point).abs()
        == turn(a, b, c).abs()
    })
  }) else panic("one triangle holds the rest")

  border.corners().sorted()
}

// The border is the only triangle that's turned over, and so the only one let off from shading.
fn expect_weakest_border(report: Report) {
  Report { scores, mesh, layout, .. } = report
  if mesh.members.size < 3 { return }
  points = layout.drawing.points
  [border] = mesh.triangles.filter(each => turn(points[each.a], points[each.b], points[each.c]) < 0)
    else panic("just one is turned over")
  expect layout.border == border and border.corners().sorted() == drawn_border(report)
  counts = mesh.triangles.map(each => each.sides().count(side => scores.of_pair(side) >= 0.7))
  expect counts.min() == border.sides().count(side => scores.of_pair(side) >= 0.7)
}

// What comes later is painted over what comes earlier.
fn expect_layers(picture: Str) {
  layers = [
    "<polygon",
    "<line class='weak'",
    "<line class='strong'",
    "<line class='mixed'",
    "<circle",
    "<text",
  ]
  drawn = mesh_part(picture)
  expect drawn.lines()
    .filter_map(row => layers.find_where(start => row.starts_with(start)))
    .is_sorted()
}

fn loudness(report: Report, pairs: [Pair]) -> Text {
  strategies = report.roster.strategies
  if pairs.any(pair => report.scores.of_pair(pair) < 0.7) { return "weak" }
  if pairs.all(pair => strategies[pair.low].style == strategies[pair.high].style) {
    "strong"
  } else {
    "mixed"
  }
}

fn expect_list(report: Report, picture: Str, id: Str, pairs: [Pair]) {
  rows = list_rows(picture, id)
  expect rows.size == pairs.size
  for at, pair in pairs {
    [score, first, second] = elements(rows[at], "text") else panic("a row has three texts")
    expect Total.read(content(score)) == report.scores.of_pair(pair)
    expect (attribute(score, "class") == "score mixed") == (loudness(report, [pair]) == "mixed")
    expect [content(first), content(second)]
      == [pair.low, pair.high].map(strategy => report.roster.strategies[strategy].name)
    expect elements(rows[at], "circle").map(dot => attribute(dot, "fill"))
      == [pair.low, pair.high].map(strategy => legend_color(picture, report.roster, strategy))
  }
}

// Reads the ideas back from the picture, and expects what the table says of each strategy.
fn expect_ideas_as_in_table(report: Report, picture: Str, named_leads: [Strategy]) {
  Report { roster, scores, ratings, .. } = report
  written = idea_table.csv(roster, scores, 0.7, ideas.group(scores, 0.7, named_leads), ratings)
  groups = read_table(written).chunks_by(row => row.idea).map(chunk => copy chunk)
  lone = groups.filter(group => group.size == 1).map(group => group[0].strategy)
  expect picture.contains(">{groups.size} idea") and picture.contains(", of which {lone.size} ")
  lone_rows = list_rows(picture, "lone")
  expect lone_rows.map(row => expect_tag(report, picture, row)) == lone

  drawn = card_parts(picture)
  expect drawn.size == groups.size - lone.size
  for at, part in drawn { expect_card(report, picture, part, groups[at]) }

  expect_marks(report, picture, groups[..drawn.size])
}

// A drawn circle, with half of a ring's stroke.
fn extent(circle: Str) -> Circle {
  radius = attribute(circle, "r").to_float() else panic("it's a number")
  stroke = if circle.starts_with(" class='ring'") { 1.0 } else { 0.0 }
  Circle { center: position(circle, "cx", "cy"), radius: radius + stroke }
}

// Each member's dot holds its idea's number, each lead's has a ring, and there are no others.
fn expect_marks(report: Report, picture: Str, groups: [List<TableRow>]) {
  drawn = mesh_part(picture)
  (texts, circles) = (of_class(drawn, "text", "number"), elements(drawn, "circle"))
  rings = of_class(drawn, "circle", "ring").map(item => extent(item))
  expect rings.size == groups.size and texts.size == groups.sum(group => group.size)
  expect texts.size + report.captions.size == elements(drawn, "text").size
  for member in groups.flat_map(group => copy group) {
    dot = circles.first_where(item => item.contains("<title>{member.strategy} ("))
      else panic("it has a dot")
    Circle { center, radius } = extent(dot)
    baseline = center + vec2(0.0, 4.3)
    number = texts.first_where(text => (position(text, "x", "y") - baseline).length() < 0.1)
      else panic("it has a number")
    expect content(number) == member.idea
    expect vec2(F64(member.idea.size) * 6.7, 8.6).length() / 2.0 < radius
    expect attribute(number, "class") == "number {ink_on(attribute(dot, "fill"))}"
    has_ring = rings.any(area => area.center == center and area.radius > radius + 2.0)
    expect has_ring == member.is_lead()
  }

  areas = circles.map(circle => extent(circle))
  for area in areas {
    expect not report.layout.labels.any(label => label.overlaps(area.square()))
    for other in areas.filter(each => each.center != area.center) {
      expect (other.center - area.center).length() > other.radius + area.radius
    }
  }
}

// Returns the name that follows the row's dot, which has to be of that strategy's color.
fn expect_tag(report: Report, picture: Str, row: Str) -> Text {
  [dot] = elements(row, "circle") else panic("a row has one dot")
  name = content(elements(dot, "text")[0])
  expect attribute(dot, "fill") == legend_color(picture, report.roster, named(report, name))
  name
}

fn named(report: Report, name: Str) -> Strategy {
  report.roster.strategies.find_where(entry => entry.name == name) else panic("it's listed")
}

fn expect_card(report: Report, picture: Str, drawn: Str, group: [TableRow]) {
  [frame, title, style, lowest, ..] = drawn.lines() else panic("a card has a top")
  expect content(title) == "Idea {group[0].idea}: {group.size} strategies"
  expect content(style)
    == if group[0].idea_style == "" { "No majority style" } else { "Style: {group[0].idea_style}" }
  members = group.map(member => named(report, member.strategy))
  among = members.flat_map(a => members.filter(b => b < a).map(b => report.scores.between(a, b)))
  expect Total.read(between(lowest, "Lowest score: ", "<")) == among.min()

  rows = drawn.lines()[4..]
  expect rows.size == group.size
  for at, member in group {
    expect expect_tag(report, picture, rows[at]) == member.strategy
    texts = texts_in(rows[at])
    expect if member.is_lead() {
      texts[0] == "lead"
    } else {
      Total.read(texts[0]) == Total.read(member.similarity)
    }

    expect texts.has("odd") == (member.odd == "yes")
      and texts.has("best") == (member.best == member.strategy)
  }

  (low, size) = (position(frame, "x", "y"), position(frame, "width", "height"))
  for text in elements(drawn, "text") {
    start = position(text, "x", "y") - low
    expect start.x > 0.0
      and start.x + text_width(content(text)) < size.x
      and 14.0 < start.y < size.y
  }
}

// A row that's off the page, or under another, is as good as left out.
fn expect_all_in_view(report: Report, picture: Str) {
  size = page_size(picture)
  drawn = mesh_part(picture)
  [left, top] = between(drawn, "translate(", ")").words().filter_map(word => word.to_float())
    else panic("it's moved")
  dots = elements(drawn, "circle").map(dot => extent(dot).square())
  in_mesh = (dots + report.layout.labels).map(area => Rectangle {
    ..area,
    center: area.center + vec2(left, top),
  })

  // The numbers in the key are centered in their dots.
  outside = elements(picture.replace(drawn, ""), "text")
  texts = outside.filter(text => not text.starts_with(" class='number")).map(text => {
    half = vec2(text_width(content(text)) / 2.0, 8.0)
    Rectangle { center: position(text, "x", "y") + vec2(half.x, -5.0), half }
  })

  for area in in_mesh + texts {
    (low, high) = (area.center - area.half, area.center + area.half)
    expect low.x >= 0.0 and low.y >= 0.0 and high.x <= size.x and high.y <= size.y
  }

  for at, text in texts {
    expect not (texts[..at].any(other => other.overlaps(text))
      or in_mesh.any(other => other.overlaps(text)))
  }
}

fn expect_faithful(report: Report, named_leads: [Strategy] = []) {
  picture = svg(report)
  expect_dots_and_names(report, picture)
  expect_names_nearest(report, picture)
  expect_links_and_shading(report, picture)
  expect_weakest_border(report)
  expect_list(report, picture, "omitted", report.findings.omitted)
  expect_list(
    report,
    picture,
    "mixed",
    report.findings.linked.filter(pair => loudness(report, [pair]) == "mixed"),
  )
  expect_ideas_as_in_table(report, picture, named_leads)
  expect ["<g class='mesh'", "<g class='idea'", "'lone-list'", "'mixed-list'", "'omitted-list'"]
    .filter_map(start => picture.find_bytes(start))
    .is_sorted()
  expect_layers(picture)
  expect_all_in_view(report, picture)
  expect picture.contains("drawn on a grid") == not report.layout.is_spread
}

test "the picture shows its report" (
  shape: Shape,
  extra: SmallCount,
  styles: StyleCount,
  seed: u64,
) {
  expect_faithful(sample_report(shape, 1 + extra, styles, seed))
}

test "the picture shows named leads, which change neither its links nor its lists" (
  shape: Shape,
  extra: SmallCount,
  seed: u64,
  wanted: List<u8>,
) {
  unnamed = sample_report(shape, 1 + extra, 3, seed)
  named_leads = sample_leads(wanted, unnamed.scores, 0.7)
  report = Report.of(unnamed.roster, unnamed.scores, 0.7, unnamed.ratings, named_leads)
  expect report.mesh.links == unnamed.mesh.links and report.findings == unnamed.findings
  expect_faithful(report, named_leads)
}

test "long lists, and a legend of several lines, are all in view" {
  expect_faithful(sample_report(each(:tied, :families), 40, each(1, 3, 25)))
}

test "the picture shows its report when the mesh is on the grid" {
  spread = sample_report(:families, 12, 3)
  report = Report.of(spread.roster, spread.scores, 0.7, reach: grid_reach)
  expect not report.layout.is_spread
  expect_faithful(report)
}

test "the page widens for a lone strategy, a style or a column with a long name" {
  (name, style, heading) = each((300, 1, 1), (1, 300, 1), (1, 1, 300))
  roster = sample_roster(["n".repeat(name), "x", "y"], ["A", "s".repeat(style), "s".repeat(style)])
  scores = Scores.of(3, pair => if pair.low == 1 { 1 } else { 0 })
  ratings = Ratings { heading: "h".repeat(heading), numbers: [1, 1, 2] }
  expect_faithful(Report.of(roster, scores, 0.7, ratings))
}

test "numbers of two digits fit their dots, whether the mesh is spread or on the grid" {
  roster = sample_report(:tied, 25, 25).roster
  scores = Scores.of(25, pair => if pair.low / 2 == pair.high / 2 { 0.9 } else { 0.1 })
  report = Report.of(roster, scores, 0.7, reach: each(grid_reach, max_coordinate))
  expect report.ideas.size == 13
  expect_faithful(report)
}

// How each name starts, its style, and its scores with those above it, in hundredths.
const sixteen = [
  ("value_us_0", "Value", ""),
  ("carry_eu_1", "Carry", "30"),
  ("event_us_2", "Event", "26 26"),
  ("trend_us_3", "Trend", "26 12 77"),
  ("mean_eu_4", "Mean reversion", "23 13 20 17"),
  ("mean_eu_5", "Mean reversion", "18 22 32 27 63"),
  ("carry_fx_6", "Carry", "24 84 28 15 12 15"),
  ("carry_oil_7", "Carry", "22 79 23 13 11 16 76"),
  ("carry_us_8", "Carry", "29 82 24 13 17 23 78 76"),
  ("carry_oil_9", "Carry", "20 61 19 07 12 05 63 60 57"),
  ("carry_us_10", "Carry", "25 11 28 34 71 64 09 11 09 11"),
  ("carry_fx_11", "Carry", "19 77 29 16 15 14 74 75 73 58 10"),
  ("value_oil_12", "Value", "74 31 24 28 22 15 29 25 30 12 27 14"),
  ("trend_us_13", "Trend", "22 22 83 63 10 26 22 17 20 11 15 23 15"),
  ("mean_oil_14", "Mean reversion", "18 22 86 68 20 30 25 19 25 20 28 24 19 72"),
  ("volatility_oil_15", "Volatility", "61 24 22 25 29 19 23 24 25 13 33 16 68 18 17"),
]

test "each of sixteen long names is nearest to its own dot" {
  roster = sample_roster(
    sixteen.map(((start, _, _)) => "{start}_equities_ema_20_100_daily"),
    sixteen.map(((_, style, _)) => Text(style)),
  )
  scores = Scores.of(16, pair => {
    hundredths = sixteen[pair.high].2.words().list()[pair.low]
    parse_score("0.{hundredths}") else panic("it's a number")
  })

  report = Report.of(roster, scores, 0.7)
  expect_names_nearest(report, svg(report))
}

test "among sixty names, each is nearest to its own dot, whether the mesh is spread or not" {
  sample = sample_report(each(Shape.all), 60, 3)
  report = Report.of(sample.roster, sample.scores, 0.7, reach: each(grid_reach, max_coordinate))
  expect_names_nearest(report, svg(report))
}

// Each shaded triangle's class, and the strategies at its corners.
fn drawn_shading(report: Report) -> List<(Text, List<Int>)> {
  places = report.layout.drawing.points.map(point => "{exact(point.x)},{exact(point.y)}")
  elements(svg(report), "polygon").map(item => {
    corners = attribute(item, "points").words().filter_map(place => places.find(place))
    (attribute(item, "class"), corners.sorted())
  })
}

fn report_on(roster: Roster, matrix: Str, strong: Score) -> Report {
  scores = read_scores(matrix, roster) catch e { panic("{e.message}") }
  Report.of(roster, scores, strong, reach: each(max_coordinate, grid_reach))
}

test "three that are alike are shaded, and the unlike one is a corner of the border" {
  matrix = """
    ,w,x,y,z
    w,1,0.9,0.9,0.1
    x,0.9,1,0.9,0.1
    y,0.9,0.9,1,0.1
    z,0.1,0.1,0.1,1
    """
  roster = sample_roster(["w", "x", "y", "z"], ["Trend", "Trend", "Trend", "Value"])
  report = report_on(roster, matrix, 0.7)
  expect drawn_border(report).has(3)
  expect drawn_shading(report) == [("strong", [0, 1, 2])]
}

test "the border has the fewest strong links, going by --strong" {
  matrix = """
    ,v,w,x,y,z
    v,100,90,85,30,20
    w,90,100,70,30,20
    x,85,70,100,30,10
    y,30,30,30,100,50
    z,20,20,10,50,100
    """
  roster = sample_roster(["v", "w", "x", "y", "z"], ["Trend", "Trend", "Carry", "Value", "Event"])
  report = report_on(roster, matrix, 70)
  expect drawn_border(report) is [0 | 1, 3, 4]
  expect drawn_shading(report) == [("mixed", [0, 1, 2])]
}
