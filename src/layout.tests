import ./mesh { build }
import ./samples { Shape, SmallCount, sample_scores }

fn sample_drawing(shape: Shape, count: Size, seed: u64 = 1) -> Drawing {
  scores = sample_scores(shape, count, seed)
  draw(build(scores), scores)
}

fn distance_to_link(spot: Spot, from: Spot, to: Spot) -> F64 {
  along = ((spot - from).dot(to - from) / (to - from).length_squared()).clamp(0.0, 1.0)
  (spot - from.mix(to, along)).length()
}

// Dots have a radius of 7 pixels.
fn expect_legible(drawing: Drawing) {
  spots = drawing.points.map(point => spot_at(point))
  for strategy, spot in spots {
    for other in spots[..strategy] { expect (spot - other).length() > 25.0 }
    for link in drawing.links {
      if strategy == link.low or strategy == link.high { continue }
      expect distance_to_link(spot, spots[link.low], spots[link.high]) > 7.0
    }
  }
}

test "every mesh can be drawn" (shape: Shape, count: SmallCount, seed: u64) {
  drawing = sample_drawing(shape, count, seed)
  expect drawing.points.size == count
  expect_legible(drawing)
}

test "with a hundred strategies, no dot touches another or a passing link" {
  drawing = sample_drawing(each(Shape.all), 100)
  expect drawing.points.size == 100
  expect_legible(drawing)
}
