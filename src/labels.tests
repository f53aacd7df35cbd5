test "labels keep off the link between their dots" {
  labels = arrange([vec2(0.0, 0.0), vec2(500.0, 0.0)], [Pair(0, 1)], [80.0, 80.0])
    else panic("there's room")
  expect labels.map(label => label.center) == [vec2(-50.0, 0.0), vec2(550.0, 0.0)]
}

test "a label that's hemmed in has no place" {
  grid = List.filled_by(9, at => vec2(20.0 * F64(at % 3), 20.0 * F64(at / 3)))
  expect arrange(grid, [], List.filled(9, 80.0)) is none
}

test "a long name keeps both its ends" {
  expect shortened("é".repeat(40)) == "é".repeat(40)
  expect shortened("a{"é".repeat(39)}z") == "a{"é".repeat(19)}…{"é".repeat(18)}z"
}

test "only the names that would read the same are left whole" {
  [first, second, third] = ["{"a".repeat(25)}1", "{"a".repeat(25)}2", "b".repeat(26)].map(
    start => "{start}{"z".repeat(25)}"
  ) else panic("there are three")
  expect captions([first, second, third]) == [first, second, "{"b".repeat(20)}…{"z".repeat(19)}"]
  expect captions([first, shortened(first)]) == [first, shortened(first)]
}

// Chromium draws this name 312 pixels wide.
test "a name in Cyrillic capitals has room" {
  expect text_width("ШИРОКИЙ_ИМПУЛЬС_ММВБ_ФЬЮЧЕРСЫ_19") >= 312.0
}
