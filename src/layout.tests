import ./mesh { build }
import ./samples { Shape, SmallCount, sample_scores }

test "every mesh can be drawn" (shape: Shape, count: SmallCount, seed: u64) {
  points = draw(build(sample_scores(shape, count, seed))).points
  expect points.size == count and Set.of(points).size == count
}

test "a hundred strategies can be drawn" {
  expect draw(build(sample_scores(each(Shape.all), 100))).points.size == 100
}
