import ./border { choose_border }
import ./mesh { build }
import ./placement { place }
import ./samples { Shape, SmallCount, sample_scores }

const frame = [vec2(400.0, 0.0), vec2(0.0, 600.0), vec2(800.0, 600.0)]

test "the gradient is the energy's" (shape: Shape, extra: SmallCount, seed: u64) {
  scores = sample_scores(shape, 4 + extra, seed)
  mesh = build(scores)
  border = choose_border(mesh, scores, 0.7) else panic("it has triangles")
  inner = mesh.triangles.filter(triangle => triangle != border)
  springs = springs_for(mesh.links, scores)
  spots = place(mesh, border, frame)
  slope = slope_at(spots, inner, springs) else panic("no triangle is turned over")
  for at in 0..spots.size {
    for nudge in [vec2(1e-6, 0.0), vec2(0.0, 1e-6)] {
      var moved = copy spots
      moved[at] += nudge
      after = slope_at(moved, inner, springs) else panic("a nudge turns nothing over")
      expected = slope.gradient[at].dot(nudge)
      expect (after.energy - slope.energy - expected).abs() < 1e-9 + 1e-3 * expected.abs()
    }
  }
}

test "a strategy is drawn toward the corner that it's most like" {
  scores = Scores.of(4, pair => if pair == Pair(1, 3) { 0.9 } else { 0.1 })
  mesh = build(scores)
  border = mesh.triangles.first_where(t => not t.corners().has(3)) else panic("one face lacks it")
  start = place(mesh, border, frame)
  spots = spread(mesh, scores, border, start) else panic("no triangle is turned over")
  expect spots[..3] == start[..3]
  expect (spots[3] - spots[1]).length() < 0.7 * (start[3] - start[1]).length()
}
