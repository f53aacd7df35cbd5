// Reads the file of scores, in either of its two formats.
import ../scores { Scores }
import ./csv_rows { BadInput, Row, bad_line, cell_under, has_once, read_rows }
import ./roster { Entry, Roster, is_listed }
import ./score_sheet { Mention, ScoreSheet, all_agree, are_distances, are_given }

// A matrix has names along its top and down its side. A file of pairs has a row for each pair.
type Format = matrix | pairs

fn Format.other(self) -> Format {
  if self is :matrix { :pairs } else { :matrix }
}

const pair_columns = ["a", "b", "similarity"]

pub fn read_scores(text: Str, roster: Roster) -> Scores {
  claim never panics
  claim terminates
  claim if succeeds { result.count() == roster.strategies.size }

  // The scores are the file's, and they aren't distances.
  claim if succeeds {
    read_rows(text) returns rows and has_similarities(rows, roster, result)
  }

  // A file that has similarities is never refused, unless it's also good as pairs of distances.
  claim every scores: Scores {
    if read_rows(text) returns rows and has_similarities(rows, roster, scores) {
      fails == has_distances_as_pairs(rows, roster)
    }
  }

  rows = read_rows(text)
  [header, ..] = rows else fail BadInput { message: "it's empty" }

  // Strategies can be named like the columns, so a header may suit both formats. The guess decides
  // which is tried first, and whose mistake is reported.
  format = guess_format(header, roster)
  reading = read_scores_as(rows, roster, format) catch problem {
    read_scores_as(rows, roster, format.other()) catch _ {
      fail unrecognized_header(header, roster) else problem
    }
  }

  // This comes after the format is settled, so that a wrong guess at it can't hide the reason.
  if reading.are_distances {
    fail BadInput {
      message: "these look like distances, since every strategy scores higher with another than "
        + "with itself. If they're similarities, leave the diagonal blank",
    }
  }

  reading.scores
}

// A matrix with a misspelled name still counts as one, so that the message is about that name.
fn guess_format(header: Row, roster: Roster) -> Format {
  proved require header.cells.size > 0

  has_pair_columns = pair_columns.all(name => header.has_column(name))
  if names_a_strategy(header, roster) and not has_pair_columns { :matrix } else { :pairs }
}

// A header that shows no sign of either format is told what each of them would need.
fn unrecognized_header(header: Row, roster: Roster) -> BadInput? {
  second = try header.cells.get(1)
  if names_a_strategy(header, roster) or pair_columns.any(name => header.has_column(name)) {
    return none
  }

  bad_line(
    header.line,
    "\"{second}\" isn't in the list of strategies, "
      + "and a file of pairs needs the columns a, b and similarity",
  )
}

fn names_a_strategy(header: Row, roster: Roster) -> Bool {
  proved require header.cells.size > 0

  roster.strategies.any(entry => header.cells[1..].has(entry.name))
}

data Reading { scores: Scores, are_distances: Bool }

fn read_scores_as(rows: [Row], roster: Roster, format: Format) -> Reading {
  proved require rows.size > 0, every row in rows { row.cells.size == rows[0].cells.size > 0 }
  claim never panics
  claim if succeeds {
    result.scores.count() == roster.strategies.size
      and has_scores_as(rows, roster, result.scores, format)
      and result.are_distances == has_distances_as(rows, roster, format)
  }

  claim every scores: Scores {
    if has_scores_as(rows, roster, scores, format) { succeeds }
  }

  sheet = match format {
    :matrix => read_matrix(rows, roster)
    :pairs => read_pairs(rows, roster)
  }

  Reading { scores: sheet.scores(), are_distances: sheet.has_distances() }
}

fn read_matrix(rows: [Row], roster: Roster) -> ScoreSheet {
  proved require rows.size > 0, every row in rows { row.cells.size == rows[0].cells.size > 0 }
  claim never panics
  claim if succeeds { is_sheet_of(result, rows, roster, :matrix) }
  claim every scores: Scores {
    if has_scores_as(rows, roster, scores, :matrix) { succeeds }
  }

  header = rows[0]
  var sheet = ScoreSheet(roster)
  for name in header.cells[1..] { _ = sheet.find(header.line, name) }
  for done, row in rows[1..] {
    invariant sheet.mentions == all_mentions(header, rows[1..][..done], :matrix)

    proof part_agrees(header, rows[1..], done, :matrix, roster.strategies)
    sheet.add_all(row.line, matrix_mentions(header, row))
  }

  sheet
}

// A matrix's cell may be blank, since one half of it gives every score.
fn matrix_mentions(header: Row, row: Row) -> List<Mention> {
  proved require row.cells.size == header.cells.size
  claim never panics
  claim result == row_mentions(header, row, :matrix)

  var mentions = List<Mention>()
  for column in 1..row.cells.size {
    if row.cells[column].is_empty() { continue }
    mentions.push(Mention {
      first: row.cells[0],
      second: header.cells[column],
      cell: row.cells[column],
    })
  }

  mentions
}

fn read_pairs(rows: [Row], roster: Roster) -> ScoreSheet {
  proved require rows.size > 0, every row in rows { row.cells.size == rows[0].cells.size > 0 }
  claim never panics
  claim if succeeds { is_sheet_of(result, rows, roster, :pairs) }
  claim every scores: Scores {
    if has_scores_as(rows, roster, scores, :pairs) { succeeds }
  }

  header = rows[0]
  (a, b, similarity) = (header.column("a"), header.column("b"), header.column("similarity"))
  var sheet = ScoreSheet(roster)
  for done, row in rows[1..] {
    invariant sheet.strategies == roster.strategies
    invariant sheet.mentions == all_mentions(header, rows[1..][..done], :pairs)

    proof part_agrees(header, rows[1..], done, :pairs, roster.strategies)
    mention = Mention { first: row.cells[a], second: row.cells[b], cell: row.cells[similarity] }
    sheet.add_all(row.line, [mention])
  }

  sheet
}

// Whether the header suits the format, and the sheet has just what the rows below it give.
spec fn is_sheet_of(sheet: ScoreSheet, rows: [Row], roster: Roster, format: Format) -> Bool {
  rows.first() is some(header)
    and is_usable(header, format, roster.strategies)
    and sheet.strategies == roster.strategies
    and sheet.mentions == all_mentions(header, rows[1..], format)
}

// Whether the rows give these scores, in either format, and not as distances.
spec fn has_similarities(rows: [Row], roster: Roster, scores: Scores) -> Bool {
  any format: Format {
    has_scores_as(rows, roster, scores, format) and not has_distances_as(rows, roster, format)
  }
}

spec fn has_distances_as_pairs(rows: [Row], roster: Roster) -> Bool {
  has_distances_as(rows, roster, :pairs)
    and any scores: Scores { has_scores_as(rows, roster, scores, :pairs) }
}

spec fn has_distances_as(rows: [Row], roster: Roster, format: Format) -> Bool {
  rows.first() is some(header)
    and are_distances(all_mentions(header, rows[1..], format), roster.strategies)
}

spec fn has_scores_as(rows: [Row], roster: Roster, scores: Scores, format: Format) -> Bool {
  rows.first() is some(header)
    and is_usable(header, format, roster.strategies)
    and are_given(all_mentions(header, rows[1..], format), roster.strategies, scores)
}

spec fn is_usable(header: Row, format: Format, strategies: [Entry]) -> Bool {
  if format is :matrix {
    every column in 1..header.cells.size { is_listed(header.cells[column], strategies) }
  } else {
    has_once(header, "a") and has_once(header, "b") and has_once(header, "similarity")
  }
}

spec fn all_mentions(header: Row, rows: [Row], format: Format) -> [Mention] {
  rows.flat_map(row => row_mentions(header, row, format))
}

spec fn row_mentions(header: Row, row: Row, format: Format) -> [Mention] {
  if format is :matrix {
    return range_list(1, row.cells.size).flat_map(column => cell_mentions(header, row, column))
  }

  [
    Mention {
      first: cell_under(header, row, "a"),
      second: cell_under(header, row, "b"),
      cell: cell_under(header, row, "similarity"),
    },
  ]
}

spec fn cell_mentions(header: Row, row: Row, column: Int) -> [Mention] {
  if not (0 < column < min(header.cells.size, row.cells.size)) or row.cells[column].is_empty() {
    return []
  }

  [Mention { first: row.cells[0], second: header.cells[column], cell: row.cells[column] }]
}

proof fn part_agrees(header: Row, rows: [Row], at: Size, format: Format, strategies: [Entry]) {
  require at < rows.size
  claim every scores: Scores {
    if all_agree(all_mentions(header, rows, format), strategies, scores) {
      all_agree(all_mentions(header, rows[..at], format), strategies, scores)
        and all_agree(row_mentions(header, rows[at], format), strategies, scores)
    }
  }
}
