import csv as csv_reader
import ./samples { Shape, SmallCount, numbered_names, sample_leads, sample_roster, sample_scores }
import ./table_reader { read_table }

test quoted {
  ""           => ""
  "a b;c'd\te" => "a b;c'd\te"
  "=1"         => "=1"
  "\u{feff}a"  => "\u{feff}a"
  "a,b"        => "\"a,b\""
  "a\"b\""     => "\"a\"\"b\"\"\""
  "a\nb"       => "\"a\nb\""
  "a\rb"       => "\"a\rb\""
}

test "any cells read back as they were" (first: Text, second: Text) {
  cells: List<Text> = ["1", first, second]
  expect csv_reader.rows(line(cells), ',') == [cells]
}

test "also_like is the most alike of the rows in other ideas, if any is strongly alike" (
  shape: Shape,
  extra: SmallCount,
  seed: u64,
  wanted: List<u8>,
) {
  scores = sample_scores(shape, 1 + extra, seed)
  roster = sample_roster(numbered_names(scores.count()))
  for strong in [Score(-0.2), 0, 0.35, 0.7, 0.97, 1_000_000] {
    grouped = ideas.group(scores, strong, sample_leads(wanted, scores, strong))
    table_rows = read_table(csv(roster, scores, strong, grouped, none))
    rows = table_rows.sorted_by(row => row.strategy.to_int() else panic("a name is a number"))
    for strategy, row in rows {
      var expected: List<Text> = ["", ""], highest: Score? = none
      for other, other_row in rows {
        if other_row.idea == row.idea { continue }
        score = scores.between(strategy, other)
        if score < strong or (highest is some(earlier) and earlier >= score) { continue }
        expected = ["{other}", plain(score)]
        highest = score
      }

      expect [row.also_like, row.also_similarity] == expected and row.best is none
    }
  }
}
