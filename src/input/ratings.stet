// Reads the column of the strategies file that --best names.
import ../scores { Score }
import ./csv_rows { BadInput, Row, bad_line, cell_under, has_once, read_rows }
import ./numbers { parse_score, valid_number }

// A column of the strategies file, such as Sharpe, with a number or a blank for each strategy.
pub data Ratings { heading: Text, numbers: List<Score?> }

pub type Heading = Text where not it.is_empty(), "can't be empty"

pub fn read_ratings(text: Str, heading: Heading) -> Ratings {
  claim never panics
  claim terminates
  claim if succeeds {
    read_rows(text) returns rows and rates(rows, heading, result.numbers)
  }

  claim if read_rows(text) returns rows and can_rate(rows, heading) { succeeds }

  rows = read_rows(text)
  [header, ..] = rows else fail BadInput { message: "it's empty" }
  (name_column, column) = (header.column("strategy"), header.column(heading))
  var numbers = List<Score?>()
  for row in rows[1..] {
    (name, cell) = (row.cells[name_column], row.cells[column])
    number = parse_score(cell)
    if number is none and not cell.is_empty() {
      fail bad_line(
        row.line,
        "\"{name}\" has \"{cell}\" under \"{header.cells[column]}\", which isn't {valid_number}",
      )
    }

    numbers.push(number)
  }

  Ratings { heading: header.cells[column], numbers }
}

// Whether the column is there once, and each of its cells is a score or is blank.
spec fn can_rate(rows: [Row], heading: Str) -> Bool {
  rows.size > 0
    and has_once(rows[0], "strategy")
    and has_once(rows[0], heading)
    and every at in 1..rows.size {
      cell = cell_under(rows[0], rows[at], heading)
      cell.is_empty() or parse_score(cell) is not none
    }
}

spec fn rates(rows: [Row], heading: Str, numbers: [Score?]) -> Bool {
  can_rate(rows, heading) and rows.size == numbers.size + 1 and every at, number in numbers {
    number == parse_score(cell_under(rows[0], rows[at + 1], heading))
  }
}
