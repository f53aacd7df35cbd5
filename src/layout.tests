import ./mesh { build }
import ./samples { Shape, SmallCount, grid_reach, sample_scores }

// Either every dot is plain, or they range up to 20 pixels.
fn sample_radii(count: Size) -> List<F64> {
  sizes = each(1, 14)
  List.filled_by(count, at => F64(7 + at * 5 % sizes))
}

fn sample_layout(shape: Shape, count: Size, seed: u64 = 1, label_width: F64 = 90.0) -> Layout {
  scores = sample_scores(shape, count, seed)
  layout = lay_out(build(scores), scores, 0.7, sample_radii(count), List.filled(count, label_width))

  // The grid would hide a fault in the spreading.
  expect layout.is_spread
  layout
}

fn distance_to_link(spot: Spot, from: Spot, to: Spot) -> F64 {
  along = ((spot - from).dot(to - from) / (to - from).length_squared()).clamp(0.0, 1.0)
  (spot - from.mix(to, along)).length()
}

fn expect_legible(layout: Layout) {
  Layout { drawing, radii, labels: areas, .. } = layout
  spots = drawing.points.map(point => spot_at(point))
  for strategy, spot in spots {
    radius = radii[strategy]
    for at, other in spots[..strategy] {
      expect (spot - other).length() > radius + radii[at] + 11.0
    }

    for area in areas {
      expect (spot - area.center).abs().x > area.half.x + radius - 0.1
        or (spot - area.center).abs().y > area.half.y + radius - 0.1
    }

    for area in areas[..strategy] { expect not area.overlaps(areas[strategy]) }
    for link in drawing.links {
      if strategy == link.low or strategy == link.high { continue }
      expect distance_to_link(spot, spots[link.low], spots[link.high]) > radius
    }
  }
}

test "every mesh can be drawn" (shape: Shape, count: SmallCount, seed: u64) {
  layout = sample_layout(shape, count, seed)
  expect layout.drawing.points.size == count
  expect_legible(layout)
}

test "with a hundred strategies, no dot or label covers another, and links clear the dots" {
  layout = sample_layout(each(Shape.all), 100, label_width: each(90.0, 500.0))
  expect layout.drawing.points.size == 100
  expect_legible(layout)
}

test "a mesh that can't be spread is still legible" (shape: Shape, extra: SmallCount, seed: u64) {
  scores = sample_scores(shape, 2 + extra, seed)
  widths = List.filled_by(scores.count(), at => F64(at * 137 % 500))
  layout =
    lay_out(build(scores), scores, 0.7, sample_radii(scores.count()), widths, reach: grid_reach)
  expect not layout.is_spread and layout.drawing.points.size == scores.count()
  expect layout.labels.map(area => 2.0 * area.half.x) == widths
  expect_legible(layout)
}
