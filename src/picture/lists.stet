// The list of lone strategies, and the two lists of strong similarities.
part of picture

fn lone_entries(report: Report) -> List<Entry> {
  claim never panics

  report.ideas.filter(idea => idea.is_lone()).map(idea => report.roster.strategies[idea.lead])
}

fn lone_width(report: Report) -> F64 {
  lone_entries(report).map(entry => tag_width(entry.name) + line_height).max() else 0.0
}

fn Page.add_lone(edit self, report: Report) {
  claim never panics

  lone = lone_entries(report)
  @add_heading("Ideas of one strategy alone", lone.size)
  @add_columns("lone", lone.size, lone_width(report), (at, x, y) => {
    "<g>{tag(lone[at].style, lone[at].name, x, y)}</g>\n"
  })
}

// The widths of a list's cells. Both lists share them, so that they line up.
data Columns { score: F64, name: F64 }

fn Columns.new(report: Report, pairs: [Pair]) -> Columns {
  var columns = Columns { score: 0.0, name: 0.0 }
  for pair in pairs {
    columns.score = max(columns.score, text_width(score_text(report, pair)) + score_gap)
    for strategy in [pair.low, pair.high] {
      columns.name =
        max(columns.name, tag_width(report.roster.strategies[strategy].name) + name_gap)
    }
  }

  columns
}

fn Columns.width(self) -> F64 { @score + 2.0 * @name + line_height }

fn Page.add_list(
  edit self,
  id: Str,
  heading: Str,
  report: Report,
  pairs: [Pair],
  columns: Columns,
) {
  proved require are_within(pairs, report.scores.count())
  claim never panics

  @add_heading(heading, pairs.size)
  @add_columns(id, pairs.size, columns.width(), (at, x, y) => row(report, pairs[at], columns, x, y))
}

fn row(report: Report, pair: Pair, columns: Columns, x: F64, y: F64) -> Html {
  (low, high) = (report.roster.strategies[pair.low], report.roster.strategies[pair.high])
  class = if mixes_styles(report, pair) { "score mixed" } else { "score" }
  score: Html = "<text class='{class}' x='{px(x)}' y='{px(y)}'>{score_text(report, pair)}</text>"
  first = tag(low.style, low.name, x + columns.score, y)
  second = tag(high.style, high.name, x + columns.score + columns.name, y)
  "<g>{score}{first}{second}</g>\n"
}
