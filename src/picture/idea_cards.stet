// A card for each idea of two or more.
part of picture

// What a card says above its members. The first line is its title.
fn card_lines(report: Report, at: Size, style: Style?) -> List<Text> {
  proved require at < report.ideas.size
  proved require if style is some(shared) { shared < report.roster.styles.size }
  claim never panics

  idea = report.ideas[at]
  var texts: List<Text> = ["Idea {at + 1}: {idea.members().size} strategies"]
  texts.push(match style {
    some(shared) => "Style: {report.roster.styles[shared]}"
    none => "No majority style"
  })

  if lowest_score(idea, report.scores) is some(score) {
    texts.push("Lowest score: {shown_score(score, report.findings.strong)}")
  }

  texts
}

// The widths of a card and of its cells. All the cards share them.
data Cards { score: F64, name: F64, width: F64 }

fn Cards.new(report: Report) -> Cards {
  claim never panics

  var score = 0.0, name = 0.0, top = 0.0
  for at, idea in report.ideas {
    if idea.is_lone() { continue }
    Description { style, members, .. } =
      describe(idea, report.roster, report.scores, report.ratings)
    for text in card_lines(report, at, style) { top = max(top, bold_stretch * text_width(text)) }
    for member in members {
      score = max(score, text_width(standing(report, member)) + score_gap)
      name = max(name, tag_width(report.roster.strategies[member.strategy].name) + name_gap)
    }
  }

  marks = if report.ratings is none { mark_width } else { 2.0 * mark_width }
  Cards { score, name, width: max(top, score + name + marks) + 2.0 * card_padding }
}

// A member's score with the lead, unless it's the lead.
fn standing(report: Report, member: Member) -> Text {
  if member.score is some(score) { shown_score(score, report.findings.strong) } else { "lead" }
}

// The cards run across the page. They're largest first, so those in a row are of similar heights.
fn Page.add_cards(edit self, report: Report, cards: Cards) {
  claim never panics

  count = report.ideas.count(idea => not idea.is_lone())
  @add_heading("Ideas of two or more", count)
  if count == 0 { return }
  @add_line(
    "note",
    "Each member has its score with the lead. The lowest score is between any two members.",
  )

  var x = margin, top = @y + card_gap
  for at, idea in report.ideas {
    if idea.is_lone() { continue }
    if x > margin and x + cards.width > @width - margin { (x, top) = (margin, @y + card_gap) }
    (shape, height) = card(report, at, cards, x, top)
    @parts.push(shape)
    @y = max(@y, top + height)
    x += cards.width + card_gap
  }
}

// Returns the card and its height.
fn card(report: Report, at: Size, cards: Cards, left: F64, top: F64) -> (Html, F64) {
  proved require at < report.ideas.size
  claim never panics

  Description { style, best, members } =
    describe(report.ideas[at], report.roster, report.scores, report.ratings)
  x = left + card_padding
  var y = top + card_top_padding, rows = List<Html>()
  for line_at, text in card_lines(report, at, style) {
    y += line_height
    class = if line_at == 0 { "idea-title" } else { "note" }
    rows.push("<text class='{class}' x='{px(x)}' y='{px(y)}'>{text}</text>\n")
  }

  y += members_gap
  for member in members {
    y += line_height
    entry = report.roster.strategies[member.strategy]
    class = if member.score is none { "lead" } else { "score" }
    var cells: List<Html> = [
      "<text class='{class}' x='{px(x)}' y='{px(y)}'>{standing(report, member)}</text>",
      tag(entry.style, entry.name, x + cards.score, y),
    ]
    marks_x = x + cards.score + cards.name
    if member.is_odd { cells.push(mark("odd", marks_x, y)) }
    if best == member.strategy { cells.push(mark("best", marks_x + mark_width, y)) }
    rows.push("<g>{cells}</g>\n")
  }

  height = y + card_padding - top
  frame: Html = "<rect x='{px(left)}' y='{px(top)}' width='{px(cards.width)}' height='{px(height)}' rx='{card_corner_radius}'/>"
  ("<g class='idea'>{frame}\n{rows}</g>\n", height)
}

fn mark(word: Str, x: F64, y: F64) -> Html {
  "<text class='{word}' x='{px(x)}' y='{px(y)}'>{word}</text>"
}
