// Reads the file of scores, in either of its two formats.
import ../scores { Scores }
import ./csv_rows { BadInput, Row, bad_line, cell_under, column_of, has_once, read_rows }
import ./roster { Entry, Roster, is_listed }
import ./score_sheet { Mention, ScoreSheet, all_agree, are_distances, are_given }

// Reads a row for each pair, or a matrix with names along its top and down its side.
pub fn read_scores(text: Str, roster: Roster) -> Scores {
  claim never panics
  claim terminates
  claim if succeeds { result.count() == roster.strategies.size }

  // The scores are the file's, and they aren't distances.
  claim if succeeds {
    read_rows(text) returns rows and has_similarities(rows, roster, result)
  }

  // A file that has similarities is never refused, unless it's also good as pairs of distances.
  claim every scores: Scores {
    if read_rows(text) returns rows and has_similarities(rows, roster, scores) {
      fails == has_distances_as_pairs(rows, roster)
    }
  }

  rows = read_rows(text)
  [header, ..] = rows else fail BadInput { message: "it's empty" }

  // Strategies can be named like the columns, so a header may suit both formats. The guess decides
  // which is tried first, and whose mistake is reported.
  in_matrix = looks_like_matrix(header, roster)
  reading = read_scores_as(rows, roster, in_matrix) catch problem {
    read_scores_as(rows, roster, not in_matrix) catch _ {
      fail unrecognized_header(header, roster) else problem
    }
  }

  // This comes after the format is settled, so that a wrong guess at it can't hide the reason.
  if reading.are_distances {
    fail BadInput {
      message: "these look like distances, since every strategy scores higher with another than "
        + "with itself. If they're similarities, leave the diagonal blank",
    }
  }

  reading.scores
}

const pair_columns = ["a", "b", "similarity"]

// A matrix with a misspelled name still counts as one, so that the message is about that name.
fn looks_like_matrix(header: Row, roster: Roster) -> Bool {
  proved require header.cells.size > 0

  names_a_strategy(header, roster) and not pair_columns.all(name => header.has_column(name))
}

// A header that shows no sign of either format is told what each of them would need.
fn unrecognized_header(header: Row, roster: Roster) -> BadInput? {
  second = try header.cells.get(1)
  if names_a_strategy(header, roster) or pair_columns.any(name => header.has_column(name)) {
    return none
  }

  bad_line(
    header.line,
    "\"{second}\" isn't in the list of strategies, "
      + "and a file of pairs needs the columns a, b and similarity",
  )
}

fn names_a_strategy(header: Row, roster: Roster) -> Bool {
  proved require header.cells.size > 0

  roster.strategies.any(entry => header.cells[1..].has(entry.name))
}

data Reading { scores: Scores, are_distances: Bool }

fn read_scores_as(rows: [Row], roster: Roster, in_matrix: Bool) -> Reading {
  proved require rows.size > 0, every row in rows { row.cells.size == rows[0].cells.size > 0 }
  claim never panics
  claim if succeeds {
    result.scores.count() == roster.strategies.size
      and has_scores_as(rows, roster, result.scores, in_matrix)
      and result.are_distances == has_distances_as(rows, roster, in_matrix)
  }

  claim every scores: Scores {
    if has_scores_as(rows, roster, scores, in_matrix) { succeeds }
  }

  header = rows[0]
  var sheet = ScoreSheet(roster)
  format = read_format(header, sheet, in_matrix)
  for done, row in rows[1..] {
    invariant sheet.strategies == roster.strategies
    invariant sheet.mentions == all_mentions(header, rows[1..][..done], in_matrix)

    proof part_agrees(header, rows[1..], done, in_matrix, roster.strategies)
    sheet.add_all(row.line, format.mentions(header, row))
  }

  Reading { scores: sheet.scores(), are_distances: sheet.has_distances() }
}

// Whether the rows give these scores, in either format, and not as distances.
spec fn has_similarities(rows: [Row], roster: Roster, scores: Scores) -> Bool {
  any in_matrix: Bool {
    has_scores_as(rows, roster, scores, in_matrix) and not has_distances_as(rows, roster, in_matrix)
  }
}

spec fn has_distances_as_pairs(rows: [Row], roster: Roster) -> Bool {
  has_distances_as(rows, roster, in_matrix: false)
    and any scores: Scores { has_scores_as(rows, roster, scores, in_matrix: false) }
}

spec fn has_distances_as(rows: [Row], roster: Roster, in_matrix: Bool) -> Bool {
  rows.first() is some(header)
    and are_distances(all_mentions(header, rows[1..], in_matrix), roster.strategies)
}

spec fn has_scores_as(rows: [Row], roster: Roster, scores: Scores, in_matrix: Bool) -> Bool {
  rows.first() is some(header)
    and is_usable(header, in_matrix, roster.strategies)
    and are_given(all_mentions(header, rows[1..], in_matrix), roster.strategies, scores)
}

spec fn is_usable(header: Row, in_matrix: Bool, strategies: [Entry]) -> Bool {
  if in_matrix {
    every column in 1..header.cells.size { is_listed(header.cells[column], strategies) }
  } else {
    has_once(header, "a") and has_once(header, "b") and has_once(header, "similarity")
  }
}

spec fn all_mentions(header: Row, rows: [Row], in_matrix: Bool) -> [Mention] {
  rows.flat_map(row => row_mentions(header, row, in_matrix))
}

spec fn row_mentions(header: Row, row: Row, in_matrix: Bool) -> [Mention] {
  if in_matrix {
    return range_list(1, row.cells.size).flat_map(column => cell_mentions(header, row, column))
  }

  [
    Mention {
      first: cell_under(header, row, "a"),
      second: cell_under(header, row, "b"),
      cell: cell_under(header, row, "similarity"),
    },
  ]
}

spec fn cell_mentions(header: Row, row: Row, column: Int) -> [Mention] {
  if not (0 < column < min(header.cells.size, row.cells.size)) or row.cells[column].is_empty() {
    return []
  }

  [Mention { first: row.cells[0], second: header.cells[column], cell: row.cells[column] }]
}

proof fn part_agrees(header: Row, rows: [Row], at: Size, in_matrix: Bool, strategies: [Entry]) {
  require at < rows.size
  claim every scores: Scores {
    if all_agree(all_mentions(header, rows, in_matrix), strategies, scores) {
      all_agree(all_mentions(header, rows[..at], in_matrix), strategies, scores)
        and all_agree(row_mentions(header, rows[at], in_matrix), strategies, scores)
    }
  }
}

// Where a file of scores keeps them.
type Format = matrix | pairs(a: Size, b: Size, similarity: Size)

fn read_format(header: Row, sheet: ScoreSheet, in_matrix: Bool) -> Format {
  proved require header.cells.size > 0
  claim never panics
  claim succeeds == is_usable(header, in_matrix, sheet.strategies)
  claim if succeeds { (result is :matrix) == in_matrix and suits(result, header) }

  if in_matrix {
    for name in header.cells[1..] { _ = sheet.find(header.line, name) }
    return :matrix
  }

  :pairs(header.column("a"), header.column("b"), header.column("similarity"))
}

spec fn suits(format: Format, header: Row) -> Bool {
  :pairs(a, b, similarity) = format else return true
  column_of(header, "a") == a
    and column_of(header, "b") == b
    and column_of(header, "similarity") == similarity
}

// A matrix's cell may be blank, since one half of it gives every score.
fn Format.mentions(self, header: Row, row: Row) -> List<Mention> {
  proved require suits(self, header), row.cells.size == header.cells.size
  claim never panics
  claim result == row_mentions(header, row, self is :matrix)

  if self is :pairs(a, b, similarity) {
    return [Mention { first: row.cells[a], second: row.cells[b], cell: row.cells[similarity] }]
  }

  var mentions = List<Mention>()
  for column in 1..row.cells.size {
    if row.cells[column].is_empty() { continue }
    mentions.push(Mention {
      first: row.cells[0],
      second: header.cells[column],
      cell: row.cells[column],
    })
  }

  mentions
}
