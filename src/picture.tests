import vectors { vec2 }

test "no two styles share a color" {
  expect Set.of(List.filled_by(1000, style => color(style))).size == 1000
}

test "a name is held against its dot" {
  area = labels.square(vec2(100.0, 0.0), 30.0)
  expect anchoring(area, 60.0) == ("start", 70.0)
  expect anchoring(area, 100.0) == ("middle", 100.0)
  expect anchoring(area, 140.0) == ("end", 130.0)
}

test shown_score {
  0.83, 0.7                           => "0.830"
  0.12349, 0                          => "0.123"
  -0.12351, -20                       => "-0.124"
  0.8125, 0.7                         => "0.812"
  -0.0001, -1                         => "0.000"
  0.71234, 0.7123                     => "0.7123"
  999999.000000000001, 0.000000000001 => "999999.000000000001"
}
