import ./mesh { build }
import ./samples { Shape, SmallCount, sample_scores }

test "a chain is opened where it nests less deeply than at its start" {
  scores = sample_scores(:chain, 40)
  mesh = build(scores)
  border = choose_border(mesh, scores, 0.7) else panic("it has triangles")
  expect total_depth(mesh, border) < total_depth(mesh, mesh.triangles[0])
}

test "of the triangles with the fewest strong links, the border nests least deeply" (
  shape: Shape,
  extra: SmallCount,
  seed: u64,
) {
  scores = sample_scores(shape, 3 + extra, seed)
  mesh = build(scores)
  for strong in [Score(-1), 0.35, 0.7, 0.98, 2] {
    border = choose_border(mesh, scores, strong) else panic("it has triangles")
    ranks = mesh.triangles.map(each => {
      (each.sides().count(side => scores.of_pair(side) >= strong), total_depth(mesh, each))
    })

    expect mesh.triangles.find(border) == ranks.find(ranks.sorted()[0])
  }
}
