// Reads the two CSV files: the strategies with their claimed styles, and their scores.
import csv
import decimal
import unicode
import ./scores { Pair, Score, Scores, Strategy, Total }

// What's wrong with a file, in words for the person who made it.
pub data BadInput { message: Text }

fn bad_line(line: Int, message: Str) -> BadInput { BadInput { message: "line {line}: {message}" } }

// A style is known by its position in a Roster's styles.
pub type Style = Size

pub data Entry { name: Text, style: Style }

// The strategies and the styles, each in the order that the file first names them.
pub type Roster { pub readonly strategies: List<Entry>, pub readonly styles: List<Text> }
  claim @strategies.all_distinct(entry => entry.name)
  claim every entry in @strategies { entry.style < @styles.size }

pub fn read_roster(text: Str) -> Roster {
  claim if succeeds { read_rows(text) returns rows and lists(rows, result) }

  var strategies = List<Entry>(), styles = List<Text>()
  var names = Set<Text>(), style_by_key = Map<Text, Style>()
  rows = read_rows(text)
  [header, ..] = rows else fail BadInput { message: "it's empty" }
  name_column = header.column("strategy")
  style_column = header.column("style")
  for done, row in rows[1..] {
    invariant strategies.size == done
    invariant strategies.all_distinct(entry => entry.name)
    invariant every entry in strategies { names.has(entry.name) }
    invariant every key, style in style_by_key {
      style < styles.size and unicode.name_key(styles[style]) == key
    }

    invariant every at, entry in strategies { describes(header, rows[at + 1], entry, styles) }

    name = row.cells[name_column]
    style_name = row.cells[style_column]
    if name.is_empty() { fail bad_line(row.line, "the strategy has no name") }
    if style_name.is_empty() { fail bad_line(row.line, "\"{name}\" has no style") }
    if names.has(name) { fail bad_line(row.line, "\"{name}\" is listed twice") }
    names.add(name)

    // "Carry" and "carry" must be one style, or their strategies would be exposed as different.
    style = style_by_key.get_or_insert(unicode.name_key(style_name), styles.size)
    if style == styles.size { styles.push(style_name) }
    strategies.push(Entry { name, style })
  }

  if strategies.is_empty() { fail BadInput { message: "it lists no strategies" } }
  Roster { strategies, styles }
}

// Whether the roster has a strategy for each row below the header, in order.
spec fn lists(rows: [Row], roster: Roster) -> Bool {
  rows.size == roster.strategies.size + 1 and every at, entry in roster.strategies {
    describes(rows[0], rows[at + 1], entry, roster.styles)
  }
}

spec fn describes(header: Row, row: Row, entry: Entry, styles: [Text]) -> Bool {
  entry.name == cell_under(header, row, "strategy")
    and entry.style < styles.size
    and unicode.name_key(styles[entry.style]) == unicode.name_key(cell_under(header, row, "style"))
}

spec fn cell_under(header: Row, row: Row, heading: Str) -> Text {
  column = header.cells.find_where(cell => cell.equals_no_case_ascii(heading)) else return ""
  row.cells.get(column) else ""
}

// Reads a row for each pair, or a matrix with names along its top and down its side.
pub fn read_scores(text: Str, roster: Roster) -> Scores {
  claim if succeeds { result.count() == roster.strategies.size }

  rows = read_rows(text)
  [header, ..] = rows else fail BadInput { message: "it's empty" }
  var sheet = ScoreSheet(roster)
  if sheet.is_matrix_header(header) {
    for row in rows[1..] { sheet.add_matrix_row(header, row) }
  } else {
    (a, b, similarity) = (header.column("a"), header.column("b"), header.column("similarity"))
    for row in rows[1..] {
      sheet.add(row.line, row.cells[a], row.cells[b], row.cells[similarity])
    }
  }

  Scores.of(roster.strategies.size, pair => {
    sheet.given.get(pair)?.greatest else {
      (low, high) = (roster.strategies[pair.low].name, roster.strategies[pair.high].name)
      fail BadInput { message: "there's no score for \"{low}\" and \"{high}\"" }
    }
  })
}

// Rounds to a Score's places, since programs write floats with up to 17 digits.
pub fn parse_score(text: Str) -> Score? {
  Score.of(try (Total.read(text) else rounded(try decimal.split(text))))
}

// A tie goes to the even neighbor. This works on the digits, since a float holds too few of them.
fn rounded(number: decimal.Written) -> Total? {
  (digits, power) = number.significant()
  kept_size = digits.size + power + Total.places
  if digits.is_empty() or kept_size < 0 { return 0 }

  var units = 0
  for at in 0..kept_size {
    digit = if digits.get(at) is some(byte) { try byte.to_digit(10) } else { 0 }
    units = try (try units.checked_mul(10)).checked_add(digit)
  }

  // These end in a digit other than 0, so they compare as text as they would as a fraction.
  dropped = digits.bytes.last_items(max(digits.size - kept_size, 0))
  if dropped > "5" or (dropped == "5" and units % 2 == 1) { units = try units.checked_add(1) }
  Total.units(if number.is_negative { -units } else { units })
}

// The least and the greatest of the scores that one pair has been given.
data Span { least: Score, greatest: Score }

// The scores that have been read so far.
type ScoreSheet { by_name: Map<Text, Strategy>, given: Map<Pair, Span> }

fn ScoreSheet.new(roster: Roster) -> ScoreSheet {
  var by_name = Map<Text, Strategy>()
  for strategy, entry in roster.strategies { by_name[entry.name] = strategy }
  ScoreSheet { by_name, given: Map() }
}

fn ScoreSheet.find(self, line: Int, name: Str) -> Strategy {
  @by_name.get(name) else fail bad_line(line, "\"{name}\" isn't in the list of strategies")
}

// A matrix with a misspelled name still counts as one, so that the message is about that name.
fn ScoreSheet.is_matrix_header(self, header: Row) -> Bool {
  names = header.cells[1..]
  names.all(name => @by_name.has(name))
    or (names.any(name => @by_name.has(name)) and not header.has_column("similarity"))
}

// A cell may be blank, since one half of a matrix gives every score.
fn ScoreSheet.add_matrix_row(edit self, header: Row, row: Row) {
  for column in 1..row.cells.size {
    _ = @find(header.line, header.cells[column])
    if row.cells[column].is_empty() { continue }
    @add(row.line, row.cells[0], header.cells[column], row.cells[column])
  }
}

fn ScoreSheet.add(edit self, line: Int, first: Str, second: Str, cell: Str) {
  (a, b) = (@find(line, first), @find(line, second))
  if a == b { return }
  score =
    parse_score(cell) else fail bad_line(line, "\"{cell}\" isn't a number from -1000000 to 1000000")

  // Two floats that differ only in their last bit can round to neighboring scores.
  edit span = @given.get_or_insert(Pair(a, b), Span { least: score, greatest: score })
  (least, greatest) = (min(span.least, score), max(span.greatest, score))
  if greatest.units - least.units > 1 {
    fail bad_line(line, "\"{first}\" and \"{second}\" already have a different score")
  }

  span = Span { least, greatest }
}

data Row { line: Int, cells: List<Text> }

// Returns rows that are all as long as the first, with their cells trimmed.
fn read_rows(text: Str) -> List<Row> {
  var reader = csv.reader(text, ','), rows = List<Row>()
  while reader.next() catch e { fail BadInput { message: "{e}" } } {
    cells = reader.row.map(cell => Text(unicode.trim(cell)))
    if cells.all(cell => cell.is_empty()) { continue }
    if rows.first() is some(header) and header.cells.size != cells.size {
      fail bad_line(reader.line, "expected {header.cells.size} cells, but found {cells.size}")
    }

    rows.push(Row { line: reader.line, cells })
  }

  rows
}

fn Row.has_column(self, name: Str) -> Bool { @cells.any(cell => cell.equals_no_case_ascii(name)) }

fn Row.column(self, name: Str) -> Size {
  claim succeeds == (@cells.count(cell => cell.equals_no_case_ascii(name)) == 1)
  claim if succeeds {
    result == @cells.find_where(cell => cell.equals_no_case_ascii(name))
  }

  if @cells.count(cell => cell.equals_no_case_ascii(name)) > 1 {
    fail bad_line(@line, "two columns are called \"{name}\"")
  }

  @cells.find_where(cell => cell.equals_no_case_ascii(name))
    else fail bad_line(@line, "no column is called \"{name}\"")
}
