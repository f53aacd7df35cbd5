import vectors { vec2 }

// A long, narrow valley whose lowest place is (3, 4).
fn valley(spot: Spot) -> Slope {
  (x, y) = (spot.x - 3.0, spot.y - 4.0)
  Slope { energy: x * x + 1000.0 * y * y, gradient: [vec2(2.0 * x, 2000.0 * y)] }
}

test "the bottom of a narrow valley is found in a few steps" {
  end = descend([vec2(-50.0, 0.0)], 30, spots => valley(spots[0]))
    else panic("the start is allowed")
  expect (end[0] - vec2(3.0, 4.0)).length() < 1e-6
}

test "no step ends where it isn't allowed to" {
  end = descend([vec2(-50.0, 0.0)], 30, spots => if spots[0].x < 1.0 {
    valley(spots[0])
  } else {
    none
  }) else panic("the start is allowed")

  expect -50.0 < end[0].x < 1.0
}

test "a start that isn't allowed leads nowhere" {
  expect descend([vec2(0.0, 0.0)], 30, _ => none) is none
}
