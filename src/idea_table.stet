// Writes the ideas as CSV, with a row for each strategy.
import ./ideas { Idea, is_odd, is_partition }
import ./input { Roster }
import ./scores { Scores, plain }

pub fn csv(roster: Roster, scores: Scores, ideas: [Idea]) -> Text {
  proved require scores.count() == roster.strategies.size, is_partition(ideas, scores.count())
  claim never panics
  claim terminates

  var text = line(["idea", "strategy", "style", "lead", "similarity", "idea_style", "odd"])
  for at, idea in ideas {
    style = idea.style(roster)
    for member in idea.members() {
      entry = roster.strategies[member]
      text.add(line([
        "{at + 1}",
        entry.name,
        roster.styles[entry.style],
        roster.strategies[idea.lead].name,
        if member == idea.lead { "" } else { plain(scores.between(member, idea.lead)) },
        if style is some(shared) { roster.styles[shared] } else { "" },
        if is_odd(entry.style, style) { "yes" } else { "no" },
      ]))
    }
  }

  text
}

fn line(cells: [Text]) -> Text { "{cells.map(cell => quoted(cell)).join(",")}\n" }

// The csv library's writer would also quote a cell that starts with a byte-order mark.
fn quoted(cell: Str) -> Text {
  if not cell.bytes.any(byte => byte is ',' | '"' | '\n' | '\r') { return cell }
  "\"{cell.replace("\"", "\"\"")}\""
}
