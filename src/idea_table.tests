import csv as csv_reader

test quoted {
  ""           => ""
  "a b;c'd\te" => "a b;c'd\te"
  "=1"         => "=1"
  "\u{feff}a"  => "\u{feff}a"
  "a,b"        => "\"a,b\""
  "a\"b\""     => "\"a\"\"b\"\"\""
  "a\nb"       => "\"a\nb\""
  "a\rb"       => "\"a\rb\""
}

test "any cells read back as they were" (first: Text, second: Text) {
  cells: List<Text> = ["1", first, second]
  expect csv_reader.rows(line(cells), ',') == [cells]
}
