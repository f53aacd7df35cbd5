// Chooses the border: the triangle that's drawn around all the others. Any triangle can be opened
// out to hold the rest, so the choice is only about how easy the picture is to read.
import ./grid { max_strategies }
import ./mesh { Mesh, Triangle }
import ./nesting { total_depth }
import ./scores { Score, Scores }

// The border's corners are drawn furthest apart, so this picks a triangle with the fewest strong
// links. Triangles that lie deep inside many others come out thin, so of those, it picks the one
// that leaves the strategies least deeply nested. Fewer than three strategies have no border.
pub fn choose_border(mesh: Mesh, scores: Scores, strong: Score) -> Triangle? {
  proved require mesh.is_numbered(), mesh.members.size <= max_strategies
  proved require scores.count() == mesh.members.size
  claim never panics
  claim mesh.can_have_border(result)
  claim if result is some(border) { is_weakest(border, mesh, scores, strong) }

  mesh.triangles.min_by(triangle => {
    strong_sides = triangle.sides().count(side => scores.are_alike(side.low, side.high, strong))
    (strong_sides, total_depth(mesh, triangle))
  })
}

// Whether it's one of the mesh's triangles, and none of them has fewer strong links.
pub spec fn is_weakest(triangle: Triangle, mesh: Mesh, scores: Scores, strong: Score) -> Bool {
  mesh.triangles.has(triangle) and every other in mesh.triangles {
    strong_links(triangle, scores, strong) <= strong_links(other, scores, strong)
  }
}

spec fn strong_links(triangle: Triangle, scores: Scores, strong: Score) -> Int {
  Triangle { a, b, c } = triangle
  (if scores.is_strong(a, b, strong) { 1 } else { 0 })
    + (if scores.is_strong(b, c, strong) { 1 } else { 0 })
    + (if scores.is_strong(c, a, strong) { 1 } else { 0 })
}
