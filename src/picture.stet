// Writes the SVG: a heading, a legend of styles, the mesh, the ideas, and lists of strong
// similarities.
part picture/page, picture/keys, picture/mesh_layers, picture/idea_cards, picture/lists

import markup
import ./dots { Dot, plain_radius }
import ./findings { Findings }
import ./ideas { Idea, is_odd }
import ./input/roster { Roster, Style }
import ./labels { text_width }
import ./picture/palette { color, ink_on }
import ./picture/shown_scores { shown_score }
import ./pixels { exact, spot_at }
import ./report { Report }
import ./scores { Pair, Strategy, are_within, plain }
import ./shapes { Rectangle }

const margin = 40.0
const min_width = 900.0
const line_height = 22.0
const baseline_drop = 5.0  // from the middle of a line of text
const number_drop = 4.3
const key_color = "#596173"
const tag_indent = 2.0 * plain_radius + 4.0

const stylesheet: Html = """
  <style>
    text \{ font-family: Helvetica, Arial, sans-serif; font-size: 14px; fill: #1f2430 }
    .title \{ font-size: 28px; font-weight: bold }
    .heading \{ font-size: 19px; font-weight: bold }
    .note, .score \{ fill: #596173 }
    .score.mixed \{ fill: #b3125f; font-weight: bold }
    .idea rect \{ fill: #f5f6f9 }
    .idea-title, .lead, .odd, .best \{ font-weight: bold }
    .odd \{ fill: #b3125f }
    .best \{ fill: #14703c }
    line.weak \{ stroke: #c9ced7; stroke-width: 0.8 }
    line.strong \{ stroke: #667085; stroke-width: 1.3 }
    line.mixed \{ stroke: #c4186b; stroke-width: 1.7 }
    polygon.strong \{ fill: #e9edf3 }
    polygon.mixed \{ fill: #fce6f0 }
    .name \{ stroke: #fff; stroke-width: 3; stroke-linejoin: round; paint-order: stroke }
    circle \{ stroke: #fff; stroke-width: 1.5 }
    circle.ring \{ fill: #fff; stroke: #1f2430; stroke-width: 2 }
    .number \{ font-size: 12px; font-weight: bold; text-anchor: middle; pointer-events: none }
    .number.black \{ fill: #000 }
    .number.white \{ fill: #fff }
  </style>
  """

pub fn svg(report: Report) -> Text {
  claim never panics
  claim terminates

  Report { roster, findings, layout, .. } = report
  mixed = findings.linked.filter(pair => mixes_styles(report, pair))
  columns = Columns(report, mixed + findings.omitted)
  cards = Cards(report)
  var content_width = max(2.0 * layout.bounds().half.x, columns.width())
  content_width = max(content_width, max(cards.width, cards.lone))
  for note in card_key(report) { content_width = max(content_width, text_width(note)) }
  for style in 0..roster.styles.size {
    content_width = max(content_width, tag_width(legend_label(roster, style)))
  }

  var page = Page { width: max(min_width, content_width + 2.0 * margin), y: margin, parts: [] }

  page.add_line("title", "Strategy similarity mesh")
  page.y += 6.0
  page.add_line("idea-title", idea_summary(report.ideas))
  page.add_line("note", summary(report))
  page.add_legend(roster)
  page.add_key()
  page.add_dot_key()
  for note in card_key(report) { page.add_line("note", note) }
  if not layout.is_spread {
    page.add_line("note", "The mesh couldn't be spread, so it's drawn on a grid.")
  }

  page.add_mesh(report)
  page.add_cards(report, cards)
  page.add_lone(report, cards.lone)
  page.add_list("mixed", "Strong links between different styles", report, mixed, columns)
  page.add_list(
    "omitted",
    "Strong similarities that the mesh omits",
    report,
    findings.omitted,
    columns,
  )

  (width, height) = (page.width.ceil(), (page.y + margin).ceil())
  document: Html = """
    <svg xmlns="http://www.w3.org/2000/svg" width="{width}" height="{height}" viewBox="0 0 {width} {height}">
    {stylesheet}
    <rect width="100%" height="100%" fill="#fff"/>
    {page.parts}</svg>

    """
  document.xml()
}

fn idea_summary(ideas: [Idea]) -> Text {
  lone = ideas.count(idea => idea.is_lone())
  "{ideas.size.with_noun("idea", "ideas")}, of which {lone.with_noun("is", "are")} one strategy alone."
}

fn summary(report: Report) -> Text {
  strategies = report.roster.strategies.size.with_noun("strategy", "strategies")
  links = report.layout.drawing.links.size.with_noun("link", "links")
  Findings { strong, linked, omitted } = report.findings
  "{strategies} and {links}. Strong similarities, of {plain(strong)} or more: "
    + "{linked.size} linked, {omitted.size} omitted."
}

fn mixes_styles(report: Report, pair: Pair) -> Bool {
  report.roster.strategies[pair.low].style != report.roster.strategies[pair.high].style
}

fn score_text(report: Report, pair: Pair) -> Text {
  shown_score(report.scores.of_pair(pair), report.findings.strong)
}
