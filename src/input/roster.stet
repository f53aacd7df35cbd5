// Reads the strategies file: each strategy's name, and the style that it claims.
import unicode
import ./csv_rows { BadInput, Row, bad_line, cell_under, has_once, read_rows }

// A style is known by its position in a Roster's styles.
pub type Style = Size

pub data Entry { name: Text, style: Style }

// The strategies and the styles, each in the order that the file first names them.
pub type Roster { pub readonly strategies: List<Entry>, pub readonly styles: List<Text> }
  claim @strategies.all_distinct(entry => entry.name)
  claim every entry in @strategies { entry.style < @styles.size }

pub spec fn is_listed(name: Str, strategies: [Entry]) -> Bool {
  any entry in strategies { entry.name == name }
}

pub fn read_roster(text: Str) -> Roster {
  claim never panics
  claim terminates
  claim if succeeds { read_rows(text) returns rows and lists(rows, result) }
  claim if succeeds { result.styles.all_distinct(style => style_key(style)) }
  claim if read_rows(text) returns rows and is_roster(rows) { succeeds }

  var strategies = List<Entry>(), styles = List<Text>()
  var names = Set<Text>(), style_by_key = Map<Text, Style>()
  rows = read_rows(text)
  [header, ..] = rows else fail BadInput { message: "it's empty" }
  name_column = header.column("strategy")
  style_column = header.column("style")
  for done, row in rows[1..] {
    invariant strategies.size == done
    invariant every entry in strategies { names.has(entry.name) }
    invariant every name in names {
      any entry in strategies { entry.name == name }
    }

    invariant every at, style in styles { style_by_key.get(style_key(style)) == at }
    invariant every key, style in style_by_key {
      style < styles.size and style_key(styles[style]) == key
    }

    invariant every at, entry in strategies { describes(header, rows[at + 1], entry, styles) }

    name = row.cells[name_column]
    style_name = row.cells[style_column]
    if name.is_empty() { fail bad_line(row.line, "the strategy has no name") }
    if style_name.is_empty() { fail bad_line(row.line, "\"{name}\" has no style") }
    if names.has(name) { fail bad_line(row.line, "\"{name}\" is listed twice") }
    names.add(name)

    style = style_by_key.get_or_insert(style_key(style_name), styles.size)
    if style == styles.size { styles.push(style_name) }
    strategies.push(Entry { name, style })
  }

  if strategies.is_empty() { fail BadInput { message: "it lists no strategies" } }
  Roster { strategies, styles }
}

// Styles that differ only in case or spacing must be one, or their strategies would be exposed as
// different.
fn style_key(style: Str) -> Text { unicode.name_key(unicode.words(style).join(" ")) }

// Whether there's a row below the header, and each has a style and a name of its own.
spec fn is_roster(rows: [Row]) -> Bool {
  rows.size > 1
    and has_once(rows[0], "strategy")
    and has_once(rows[0], "style")
    and every at in 1..rows.size {
      not cell_under(rows[0], rows[at], "strategy").is_empty()
        and not cell_under(rows[0], rows[at], "style").is_empty()
        and every earlier in 1..at {
          cell_under(rows[0], rows[earlier], "strategy")
            != cell_under(rows[0], rows[at], "strategy")
        }
    }
}

// Whether the roster has a strategy for each row below the header, in order.
spec fn lists(rows: [Row], roster: Roster) -> Bool {
  rows.size == roster.strategies.size + 1 and every at, entry in roster.strategies {
    describes(rows[0], rows[at + 1], entry, roster.styles)
  }
}

spec fn describes(header: Row, row: Row, entry: Entry, styles: [Text]) -> Bool {
  entry.name == cell_under(header, row, "strategy")
    and entry.style < styles.size
    and style_key(styles[entry.style]) == style_key(cell_under(header, row, "style"))
}
