import ./mesh { build }
import ./samples { Shape, SmallCount, sample_scores }

test "a mesh that's grown again from any triangle has the same links and triangles" (
  shape: Shape,
  extra: SmallCount,
  seed: u64,
) {
  mesh = build(sample_scores(shape, 3 + extra, seed))
  for border in mesh.triangles {
    regrown = regrow(mesh, border)
    expect regrown.triangles[0] == border and Set.of(regrown.links) == Set.of(mesh.links)
    for Triangle { a, b, c } in mesh.triangles {
      expect regrown.triangles.count(triangle => runs(triangle, a, b, c)) == 1
    }
  }
}
