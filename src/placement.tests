import ./border { choose_border }
import ./mesh { build }
import ./samples { Shape, SmallCount, sample_scores }

fn expect_equal_areas(mesh: Mesh, border: Triangle) {
  spots = place(mesh, border, [vec2(0.0, 0.0), vec2(0.0, 1.0), vec2(1.0, 0.0)])
  for triangle in mesh.triangles {
    if triangle == border { continue }
    share = (spots[triangle.b] - spots[triangle.a]).cross(spots[triangle.c] - spots[triangle.a])
    expect (share * F64(mesh.triangles.size - 1) - 1.0).abs() < 1e-9
  }
}

test "any triangle can be the border" (shape: Shape, extra: SmallCount, seed: u64) {
  mesh = build(sample_scores(shape, 3 + extra, seed))
  for border in mesh.triangles { expect_equal_areas(mesh, border) }
}

test "a hundred strategies leave every triangle an equal share" {
  scores = sample_scores(each(Shape.all), 100)
  mesh = build(scores)
  expect_equal_areas(mesh, choose_border(mesh, scores, 0.7) else panic("it has triangles"))
}
