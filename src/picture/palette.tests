test "no two styles share a color" {
  expect Set.of(List.filled_by(1000, style => color(style))).size == 1000
}

test "a number is black on a light dot, and white on a dark one" {
  expect ["#f5c518", "#e8820c", "hsl(60.000, 70%, 50%)"].all(fill => ink_on(fill) == "black")
  expect ["#30343f", "#1f6fc4", "hsl(240.000, 70%, 50%)"].all(fill => ink_on(fill) == "white")
  for style in 0..1000 { expect colors.parse(color(style)) is not none }
}
