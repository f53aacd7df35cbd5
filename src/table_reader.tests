// Reads the table of ideas back for the tests, and finds each cell by its column's heading.
import csv

// `best` is none if the table has no such column.
pub data TableRow {
  idea: Text,
  strategy: Text,
  lead: Text,
  similarity: Text,
  idea_style: Text,
  odd: Text,
  also_like: Text,
  also_similarity: Text,
  best: Text?,
}

pub fn TableRow.is_lead(self) -> Bool { @strategy == @lead }

pub fn read_table(text: Str) -> List<TableRow> {
  rows = csv.rows(text, ',') catch e { panic("{e}") }
  headings = rows[0]
  rows[1..].map(cells => {
    expect cells.size == headings.size
    TableRow {
      idea: cell_under("idea", headings, cells),
      strategy: cell_under("strategy", headings, cells),
      lead: cell_under("lead", headings, cells),
      similarity: cell_under("similarity", headings, cells),
      idea_style: cell_under("idea_style", headings, cells),
      odd: cell_under("odd", headings, cells),
      also_like: cell_under("also_like", headings, cells),
      also_similarity: cell_under("also_similarity", headings, cells),
      best: headings.find("best").map(column => cells[column]),
    }
  })
}

fn cell_under(heading: Text, headings: [Text], cells: [Text]) -> Text {
  cells[headings.find(heading) else panic("the table has that column")]
}
