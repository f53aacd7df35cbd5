// Writes the ideas as CSV, with a row for each strategy.
import ./descriptions { Description, also_like, describe }
import ./ideas { Idea, is_partition }
import ./input/ratings { Ratings }
import ./input/roster { Roster }
import ./scores { Score, Scores, plain }

const headings: List<Text> = [
  "idea", "strategy", "style", "lead", "similarity", "idea_style", "odd",
  "also_like", "also_similarity",
]

pub fn csv(
  roster: Roster,
  scores: Scores,
  strong: Score,
  ideas: [Idea],
  ratings: Ratings?,
) -> Text {
  proved require scores.count() == roster.strategies.size, is_partition(ideas, scores.count())
  proved require if ratings is some(given) { given.numbers.size == scores.count() }
  claim never panics
  claim terminates

  var text = line(if ratings is none { headings } else { headings + ["best"] })
  for at, idea in ideas {
    Description { style, best, members } = describe(idea, roster, scores, ratings)
    repeats = also_like(idea, scores, strong)
    for member in members {
      entry = roster.strategies[member.strategy]
      repeat = repeats.get(member.strategy)
      var cells: List<Text> = [
        "{at + 1}",
        entry.name,
        roster.styles[entry.style],
        roster.strategies[idea.lead].name,
        if member.score is some(score) { plain(score) } else { "" },
        if style is some(shared) { roster.styles[shared] } else { "" },
        if member.is_odd { "yes" } else { "no" },
        if repeat is some(other) { roster.strategies[other].name } else { "" },
        if repeat is some(other) { plain(scores.between(member.strategy, other)) } else { "" },
      ]
      if ratings is not none {
        cells.push(if best is some(kept) { roster.strategies[kept].name } else { "" })
      }

      text.add(line(cells))
    }
  }

  text
}

fn line(cells: [Text]) -> Text { "{cells.map(cell => quoted(cell)).join(",")}\n" }

// The csv library's writer would also quote a cell that starts with a byte-order mark.
fn quoted(cell: Str) -> Text {
  if not cell.bytes.any(byte => byte is ',' | '"' | '\n' | '\r') { return cell }
  "\"{cell.replace("\"", "\"\"")}\""
}
