// Checks of the ideas in a picture, for picture.tests. They take --strong to be 0.7.
import vectors { vec2 }
import ../idea_table
import ../ideas
import ../labels { text_width }
import ../report { Report }
import ../scores { Strategy, Total }
import ../shapes { Circle }
import ../svg_reader {
  attribute, between, card_parts, content, elements, extent, legend_color, list_rows, mesh_part,
  of_class, position, texts_in,
}
import ../table_reader { TableRow, read_table }
import ./palette { ink_on }

// Reads the ideas back from the picture, and expects what the table says of each strategy.
pub fn expect_ideas_as_in_table(report: Report, picture: Str, named_leads: [Strategy]) {
  Report { roster, scores, ratings, .. } = report
  written = idea_table.csv(roster, scores, 0.7, ideas.group(scores, 0.7, named_leads), ratings)
  groups = read_table(written).chunks_by(row => row.idea).map(chunk => copy chunk)
  lone = groups.filter(group => group.size == 1).map(group => group[0].strategy)
  expect picture.contains(">{groups.size} idea") and picture.contains(", of which {lone.size} ")
  lone_rows = list_rows(picture, "lone")
  expect lone_rows.map(row => expect_tag(report, picture, row)) == lone

  drawn = card_parts(picture)
  expect drawn.size == groups.size - lone.size
  for at, part in drawn { expect_card(report, picture, part, groups[at]) }

  expect_marks(report, picture, groups[..drawn.size])
}

fn expect_card(report: Report, picture: Str, drawn: Str, group: [TableRow]) {
  [frame, title, style, lowest, ..] = drawn.lines() else panic("a card has a top")
  expect content(title) == "Idea {group[0].idea}: {group.size} strategies"
  expect content(style)
    == if group[0].idea_style == "" { "No majority style" } else { "Style: {group[0].idea_style}" }
  members = group.map(member => named(report, member.strategy))
  among = members.flat_map(a => members.filter(b => b < a).map(b => report.scores.between(a, b)))
  expect Total.read(between(lowest, "Lowest score: ", "<")) == among.min()

  rows = drawn.lines()[4..]
  expect rows.size == group.size
  for at, member in group {
    expect expect_tag(report, picture, rows[at]) == member.strategy
    texts = texts_in(rows[at])
    expect if member.is_lead() {
      texts[0] == "lead"
    } else {
      Total.read(texts[0]) == Total.read(member.similarity)
    }

    expect texts.has("odd") == (member.odd == "yes")
      and texts.has("best") == (member.best == member.strategy)
  }

  (low, size) = (position(frame, "x", "y"), position(frame, "width", "height"))
  for text in elements(drawn, "text") {
    start = position(text, "x", "y") - low
    expect start.x > 0.0
      and start.x + text_width(content(text)) < size.x
      and 14.0 < start.y < size.y
  }
}

// Returns the name that follows the row's dot, which has to be of that strategy's color.
fn expect_tag(report: Report, picture: Str, row: Str) -> Text {
  [dot] = elements(row, "circle") else panic("a row has one dot")
  name = content(elements(dot, "text")[0])
  expect attribute(dot, "fill") == legend_color(picture, report.roster, named(report, name))
  name
}

fn named(report: Report, name: Str) -> Strategy {
  report.roster.strategies.find_where(entry => entry.name == name) else panic("it's listed")
}

// Each member's dot holds its idea's number, each lead's has a ring, and there are no others.
fn expect_marks(report: Report, picture: Str, groups: [List<TableRow>]) {
  drawn = mesh_part(picture)
  (texts, circles) = (of_class(drawn, "text", "number"), elements(drawn, "circle"))
  rings = of_class(drawn, "circle", "ring").map(item => extent(item))
  expect rings.size == groups.size and texts.size == groups.sum(group => group.size)
  expect texts.size + report.captions.size == elements(drawn, "text").size
  for member in groups.flat_map(group => copy group) {
    dot = circles.first_where(item => item.contains("<title>{member.strategy} ("))
      else panic("it has a dot")
    Circle { center, radius } = extent(dot)
    baseline = center + vec2(0.0, 4.3)
    number = texts.first_where(text => (position(text, "x", "y") - baseline).length() < 0.1)
      else panic("it has a number")
    expect content(number) == member.idea
    expect vec2(F64(member.idea.size) * 6.7, 8.6).length() / 2.0 < radius
    expect attribute(number, "class") == "number {ink_on(attribute(dot, "fill"))}"
    has_ring = rings.any(area => area.center == center and area.radius > radius + 2.0)
    expect has_ring == member.is_lead()
  }

  areas = circles.map(circle => extent(circle))
  for area in areas {
    expect not report.layout.labels.any(label => label.overlaps(area.square()))
    for other in areas.filter(each => each.center != area.center) {
      expect (other.center - area.center).length() > other.radius + area.radius
    }
  }
}
