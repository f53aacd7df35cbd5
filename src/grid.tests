import ./mesh { build }
import ./samples { Shape, SmallCount, sample_scores }

// With no crossings, the border is the only triangle that appears turned over.
fn expect_flat_within(mesh: Mesh, border: Triangle?) {
  points = draw(mesh, border, 7, 3).points
  expect Set.of(points).size == mesh.members.size
  expect points.all(point => point.x % 7 == 0 and point.y % 3 == 0)
  for triangle in mesh.triangles {
    Triangle { a, b, c } = triangle
    expect turn(points[a], points[b], points[c]).sign() == if triangle == border { -1 } else { 1 }
  }
}

fn expect_laid_flat(mesh: Mesh) {
  if mesh.triangles.is_empty() { expect_flat_within(mesh, none) }
  for border in mesh.triangles { expect_flat_within(mesh, border) }
}

test "a mesh of any shape lies flat on the grid" (shape: Shape, count: SmallCount, seed: u64) {
  expect_laid_flat(build(sample_scores(shape, count, seed)))
}

test "a hundred strategies lie flat on the grid" {
  expect_laid_flat(build(sample_scores(each(Shape.all), 100)))
}

test "every way to insert four strategies lies flat on the grid" {
  var mesh = Mesh.of_base([2, 0, 1])
  for step, at in [each(0..2), each(0..4), each(0..6), each(0..8)] {
    mesh.insert(Insertion { strategy: 3 + step, at })
  }

  expect_laid_flat(mesh)
}

test "cells shrink until the grid fits" {
  mesh = build(sample_scores(:chain, 10))
  points = draw(mesh, mesh.triangles[0], 1 << 40, 1 << 40).points
  expect Set.of(points).size == 10
}
