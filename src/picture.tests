import vectors { vec2 }

test "no two styles share a color" {
  expect Set.of(List.filled_by(1000, style => color(style))).size == 1000
}

test "a name is held against its dot" {
  area = labels.square(vec2(100.0, 0.0), 30.0)
  expect anchoring(area, 60.0) == ("start", 70.0)
  expect anchoring(area, 100.0) == ("middle", 100.0)
  expect anchoring(area, 140.0) == ("end", 130.0)
}
