// Splits a CSV file into rows of cells, and finds its columns by their headings.
import csv
import unicode

// What's wrong with a file, in words for the person who made it.
pub data BadInput { message: Text }

pub fn bad_line(line: Int, message: Str) -> BadInput {
  BadInput { message: "line {line}: {message}" }
}

pub data Row { line: Int, cells: List<Text> }

// Returns rows that are all as long as the first, with their cells trimmed.
pub fn read_rows(text: Str) -> List<Row> {
  claim never panics
  claim if succeeds {
    every row in result { row.cells.size == result[0].cells.size > 0 }
  }

  var reader = csv.reader(text, ','), rows = List<Row>()
  while reader.next() catch e { fail BadInput { message: "{e}" } } {
    cells = reader.row.map(cell => Text(unicode.trim(cell)))
    if cells.all(cell => cell.is_empty()) { continue }
    if rows.first() is some(header) and header.cells.size != cells.size {
      fail bad_line(reader.line, "expected {header.cells.size} cells, but found {cells.size}")
    }

    rows.push(Row { line: reader.line, cells })
  }

  rows
}

pub fn Row.has_column(self, name: Str) -> Bool {
  @cells.any(cell => cell.equals_no_case_ascii(name))
}

// An empty name would find a column with no heading, such as a spreadsheet's row numbers.
pub fn Row.column(self, name: Str) -> Size {
  proved require not name.is_empty()
  claim succeeds == has_once(self, name)
  claim if succeeds { result == column_of(self, name) }

  if @cells.count(cell => cell.equals_no_case_ascii(name)) > 1 {
    fail bad_line(@line, "two columns are called \"{name}\"")
  }

  @cells.find_where(cell => cell.equals_no_case_ascii(name))
    else fail bad_line(@line, "no column is called \"{name}\"")
}

pub spec fn has_once(header: Row, heading: Str) -> Bool {
  header.cells.count(cell => cell.equals_no_case_ascii(heading)) == 1
}

pub spec fn column_of(header: Row, heading: Str) -> Int? {
  header.cells.find_where(cell => cell.equals_no_case_ascii(heading))
}

pub spec fn cell_under(header: Row, row: Row, heading: Str) -> Str {
  column = column_of(header, heading) else return ""
  if column < row.cells.size { row.cells[column] } else { "" }
}
