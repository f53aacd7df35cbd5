// Checks a whole picture against its report, for picture.tests.
import vectors { vec2 }
import ../labels { text_width }
import ../picture { svg }
import ../report { Report }
import ../scores { Pair, Strategy, Total }
import ../shapes { Rectangle }
import ../svg_reader {
  attribute, between, content, elements, extent, legend_color, list_rows, mesh_part, page_size,
  position,
}
import ./idea_checks { expect_ideas_as_in_table }
import ./mesh_checks {
  expect_dots_and_names, expect_layers, expect_links_and_shading, expect_names_nearest,
  expect_weakest_border, loudness,
}

pub fn expect_faithful(report: Report, named_leads: [Strategy] = []) {
  picture = svg(report)
  expect_dots_and_names(report, picture)
  expect_names_nearest(report, picture)
  expect_links_and_shading(report, picture)
  expect_weakest_border(report)
  expect_list(report, picture, "omitted", report.findings.omitted)
  expect_list(
    report,
    picture,
    "mixed",
    report.findings.linked.filter(pair => loudness(report, [pair]) == "mixed"),
  )
  expect_ideas_as_in_table(report, picture, named_leads)
  expect ["<g class='mesh'", "<g class='idea'", "'lone-list'", "'mixed-list'", "'omitted-list'"]
    .filter_map(start => picture.find_bytes(start))
    .is_sorted()
  expect_layers(picture)
  expect_all_in_view(report, picture)
  expect picture.contains("drawn on a grid") == not report.layout.is_spread
}

fn expect_list(report: Report, picture: Str, id: Str, pairs: [Pair]) {
  rows = list_rows(picture, id)
  expect rows.size == pairs.size
  for at, pair in pairs {
    [score, first, second] = elements(rows[at], "text") else panic("a row has three texts")
    expect Total.read(content(score)) == report.scores.of_pair(pair)
    expect (attribute(score, "class") == "score mixed") == (loudness(report, [pair]) == "mixed")
    expect [content(first), content(second)]
      == [pair.low, pair.high].map(strategy => report.roster.strategies[strategy].name)
    expect elements(rows[at], "circle").map(dot => attribute(dot, "fill"))
      == [pair.low, pair.high].map(strategy => legend_color(picture, report.roster, strategy))
  }
}

// A row that's off the page, or under another, is as good as left out.
fn expect_all_in_view(report: Report, picture: Str) {
  size = page_size(picture)
  drawn = mesh_part(picture)
  [left, top] = between(drawn, "translate(", ")").words().filter_map(word => word.to_float())
    else panic("it's moved")
  dots = elements(drawn, "circle").map(dot => extent(dot).square())
  in_mesh = (dots + report.layout.labels).map(area => Rectangle {
    ..area,
    center: area.center + vec2(left, top),
  })

  // The numbers in the key are centered in their dots.
  outside = elements(picture.replace(drawn, ""), "text")
  texts = outside.filter(text => not text.starts_with(" class='number")).map(text => {
    half = vec2(text_width(content(text)) / 2.0, 8.0)
    Rectangle { center: position(text, "x", "y") + vec2(half.x, -5.0), half }
  })

  for area in in_mesh + texts {
    (low, high) = (area.center - area.half, area.center + area.half)
    expect low.x >= 0.0 and low.y >= 0.0 and high.x <= size.x and high.y <= size.y
  }

  for at, text in texts {
    expect not (texts[..at].any(other => other.overlaps(text))
      or in_mesh.any(other => other.overlaps(text)))
  }
}
