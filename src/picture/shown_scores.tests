type ShownPlaces = Size where it <= 12

test shown_score {
  0.83, 0.7                           => "0.830"
  0.12349, 0                          => "0.123"
  -0.12351, -20                       => "-0.124"
  0.8125, 0.7                         => "0.812"
  0.69949, 0.7                        => "0.699"
  0.6995, 0.7                         => "0.6995"
  0.699996, 0.7                       => "0.699996"
  0.7004, 0.7                         => "0.700"
  -0.0001, -1                         => "0.000"
  0.71234, 0.7123                     => "0.7123"
  999999.000000000001, 0.000000000001 => "999999.000000000001"
}

test "a shown score is the nearest, and is strong just if the real one is" (
  steps: i16,
  strong_places: ShownPlaces,
  offset: i16,
  offset_places: ShownPlaces,
) {
  strong = Score.units(Int(steps) * 10.pow(12 - strong_places))
  score = Score.units(strong.units + Int(offset) * 10.pow(12 - offset_places))
  text = shown_score(score, strong)
  shown = Total.read(text) else panic("it's a number")
  (_, some(fraction)) = text.cut('.') else panic("it has a point")
  expect fraction.size >= 3 and 2 * (shown - score).units.abs() <= 10.pow(12 - fraction.size)
  expect (shown >= strong) == (score >= strong)
}
