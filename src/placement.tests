import ./mesh { build }
import ./samples { Shape, SmallCount, sample_scores }

fn expect_equal_areas(mesh: Mesh, outer: Triangle) {
  spots = place(mesh, outer, [vec2(0.0, 0.0), vec2(0.0, 1.0), vec2(1.0, 0.0)])
  for triangle in mesh.triangles {
    if triangle == outer { continue }
    share = (spots[triangle.b] - spots[triangle.a]).cross(spots[triangle.c] - spots[triangle.a])
    expect (share * F64(mesh.triangles.size - 1) - 1.0).abs() < 1e-9
  }
}

test "any triangle can be the outer one" (shape: Shape, extra: SmallCount, seed: u64) {
  mesh = build(sample_scores(shape, 3 + extra, seed))
  for outer in mesh.triangles { expect_equal_areas(mesh, outer) }
}

test "a hundred strategies leave every triangle an equal share" {
  scores = sample_scores(each(Shape.all), 100)
  mesh = build(scores)
  expect_equal_areas(mesh, outer_triangle(mesh, scores, 0.7) else panic("it has triangles"))
}

test "a chain is opened where it nests less deeply than at its start" {
  scores = sample_scores(:chain, 40)
  mesh = build(scores)
  outer = outer_triangle(mesh, scores, 0.7) else panic("it has triangles")
  expect total_depth(mesh, outer) < total_depth(mesh, mesh.triangles[0])
}

test "of the triangles with the fewest strong links, the border nests least deeply" (
  shape: Shape,
  extra: SmallCount,
  seed: u64,
) {
  scores = sample_scores(shape, 3 + extra, seed)
  mesh = build(scores)
  for strong in [Score(-1), 0.35, 0.7, 0.98, 2] {
    outer = outer_triangle(mesh, scores, strong) else panic("it has triangles")
    ranks = mesh.triangles.map(each => {
      (each.sides().count(side => scores.of_pair(side) >= strong), total_depth(mesh, each))
    })

    expect mesh.triangles.find(outer) == ranks.find(ranks.sorted()[0])
  }
}
