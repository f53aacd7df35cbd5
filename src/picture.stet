// Writes the SVG: a heading, a legend of styles, the mesh, the ideas, and lists of strong
// similarities.
part picture/measurements, picture/page, picture/keys
part picture/mesh_layers, picture/idea_cards, picture/lists

import markup
import ./descriptions { Description, Member, describe, lowest_score }
import ./dots { Dot, plain_radius }
import ./findings { Findings }
import ./ideas { Idea }
import ./input/roster { Entry, Roster, Style }
import ./labels { text_width }
import ./picture/palette { color, ink_on }
import ./picture/shown_scores { shown_score }
import ./pixels { exact, spot_at }
import ./report { Report }
import ./scores { Pair, are_within, plain }
import ./shapes { Rectangle }

pub fn svg(report: Report) -> Text {
  claim never panics
  claim terminates

  Report { roster, findings, layout, .. } = report
  mixed = findings.linked.filter(pair => mixes_styles(report, pair))
  columns = Columns(report, mixed + findings.omitted)
  cards = Cards(report)
  var page = Page { width: page_width(report, cards, columns), y: margin, parts: [] }

  page.add_line("title", "Strategy similarity mesh")
  page.y += heading_gap
  page.add_line("idea-title", idea_summary(report.ideas))
  page.add_line("note", summary(report))
  page.add_legend(roster)
  page.add_key()
  page.add_dot_key()
  for note in card_key(report) { page.add_line("note", note) }
  if not layout.is_spread {
    page.add_line("note", "The mesh couldn't be spread, so it's drawn on a grid.")
  }

  page.add_mesh(report)
  page.add_cards(report, cards)
  page.add_lone(report)
  page.add_list("mixed", "Strong links between different styles", report, mixed, columns)
  page.add_list(
    "omitted",
    "Strong similarities that the mesh omits",
    report,
    findings.omitted,
    columns,
  )

  page.document()
}

// The page is wide enough for everything on it that can't be wrapped.
fn page_width(report: Report, cards: Cards, columns: Columns) -> F64 {
  claim never panics

  var widest = max(2.0 * report.layout.bounds().half.x, columns.width())
  widest = max(widest, max(cards.width, lone_width(report)))
  for note in card_key(report) { widest = max(widest, text_width(note)) }
  for style in 0..report.roster.styles.size {
    widest = max(widest, tag_width(legend_label(report.roster, style)))
  }

  max(min_width, widest + 2.0 * margin)
}

fn idea_summary(ideas: [Idea]) -> Text {
  lone = ideas.count(idea => idea.is_lone())
  "{ideas.size.with_noun("idea", "ideas")}, of which {lone.with_noun("is", "are")} one strategy alone."
}

fn summary(report: Report) -> Text {
  strategies = report.roster.strategies.size.with_noun("strategy", "strategies")
  links = report.layout.drawing.links.size.with_noun("link", "links")
  Findings { strong, linked, omitted } = report.findings
  "{strategies} and {links}. Strong similarities, of {plain(strong)} or more: "
    + "{linked.size} linked, {omitted.size} omitted."
}

fn mixes_styles(report: Report, pair: Pair) -> Bool {
  report.roster.strategies[pair.low].style != report.roster.strategies[pair.high].style
}

fn score_text(report: Report, pair: Pair) -> Text {
  shown_score(report.scores.of_pair(pair), report.findings.strong)
}
