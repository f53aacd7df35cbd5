import ../samples { numbered_names, sample_roster }

fn roster_problem(text: Str) -> Text {
  _ = read_roster(text) catch e { return e.message }
  "none"
}

// Unicode's White_Space characters, from its PropList.txt.
const white_space = "\t\n\u{b}\u{c}\r \u{85}\u{a0}\u{1680}\u{2000}\u{2001}\u{2002}\u{2003}\u{2004}"
  + "\u{2005}\u{2006}\u{2007}\u{2008}\u{2009}\u{200a}\u{2028}\u{2029}\u{202f}\u{205f}\u{3000}"

// A style of three words, where each gap is a run of white space, or is left out.
data Spelling { first_gap: List<u8>, second_gap: List<u8>, is_upper: Bool }

fn Spelling.typed(self) -> Text {
  spaces = white_space.char_list()
  runs =
    [@first_gap, @second_gap].map(gap => gap.map(at => "{spaces[Int(at) % spaces.size]}").join(""))
  text = "Fast{runs[0]}mean{runs[1]}reversion"
  if @is_upper { text.upper_ascii() } else { text }
}

fn Spelling.reads_as(self, other: Spelling) -> Bool {
  @first_gap.is_empty() == other.first_gap.is_empty()
    and @second_gap.is_empty() == other.second_gap.is_empty()
}

table BadRoster | text: Str                      | problem: Str {
  empty         | ""                             | "it's empty"
  only_header   | "strategy,style\n"             | "it lists no strategies"
  no_header     | "x,Carry\n"                    | "line 1: no column is called \"strategy\""
  two_columns   | "strategy,style,Style\n"       | "line 1: two columns are called \"style\""
  no_name       | "strategy,style\n,Carry\n"     | "line 2: the strategy has no name"
  no_style      | "strategy,style\nx, \n"        | "line 2: \"x\" has no style"
  twice         | "strategy,style\nx,a\n\nx,b\n" | "line 4: \"x\" is listed twice"
  short_row     | "strategy,style\nx\n"          | "line 2: expected 2 cells, but found 1"
}

test "styles are matched whatever their case" {
  expect read_roster("strategy,style\nx,Carry\ny,Trend\nz,carry\n") == Roster {
    strategies: [
      Entry { name: "x", style: 0 },
      Entry { name: "y", style: 1 },
      Entry { name: "z", style: 0 },
    ],
    styles: ["Carry", "Trend"],
  }
}

test "styles that read alike are one, spelled as the first of them is" (
  first: Spelling,
  more: List<Spelling>,
) {
  spellings = [first] + more
  roster =
    sample_roster(numbered_names(spellings.size), spellings.map(spelling => spelling.typed()))
  for at, entry in roster.strategies {
    earliest = spellings.find_where(other => other.reads_as(spellings[at])) else panic("it does")
    expect entry.style == roster.strategies[earliest].style
    expect roster.styles[entry.style] == spellings[earliest].typed()
  }
}

test "every kind of white space counts as a space in a style, but not in a name" {
  gap = "{each(white_space.char_list())}".repeat(each(1, 2))
  expect sample_roster(["x", "y"], ["a b", "a{gap}b"]).styles == ["a b"]
  expect sample_roster(["a b", "a {gap}b"]).strategies.size == 2
}

test "a Turkish capital, or an invisible character that isn't white space, makes a new style" {
  (one, other) = each(("Yatırım", "YATIRIM"), ("a b", "a\u{200b}b"), ("a b", "a \u{ad}b"))
  expect sample_roster(["x", "y"], [one, other]).styles == [one, other]
}

test "a spreadsheet's export is read" {
  roster = read_roster("\u{feff}Style,Owner,Strategy\r\n Trend ,Ann,\"fast, slow\"\r\n,,\r\n")
  expect roster
    == Roster { strategies: [Entry { name: "fast, slow", style: 0 }], styles: ["Trend"] }
}

test "a bad list of strategies is refused" {
  bad = each(BadRoster.all)
  expect roster_problem(bad.text) == bad.problem
}
