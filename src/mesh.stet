// The mesh of triangles, which is known as a triangulated maximally filtered graph.
//
// It covers a closed surface, as the faces of a tetrahedron do, so no triangle is the outer one
// until it's drawn, and a strategy can be inserted into any of them.
import ./scores { Pair, Scores, Strategy, Total }
import ./seed

// All of a mesh's triangles list their corners in the same direction around its surface.
pub data Triangle { a: Strategy, b: Strategy, c: Strategy } where a != b and b != c and c != a

pub fn Triangle.corners(self) -> [Strategy; 3] { [@a, @b, @c] }

pub fn Triangle.sides(self) -> [Pair; 3] { [Pair(@a, @b), Pair(@b, @c), Pair(@c, @a)] }

pub type Mesh {
  pub readonly members: List<Strategy>,  // in the order that they joined
  pub readonly links: List<Pair>,
  pub readonly triangles: List<Triangle>,
}
  // No strategy joins twice, and no link is counted twice.
  claim @members.all_distinct(member => member)
  claim @links.all_distinct(link => link)
  claim every link in @links { @members.has(link.low) and @members.has(link.high) }
  claim every triangle in @triangles {
    @members.has(triangle.a) and @members.has(triangle.b) and @members.has(triangle.c)
  }
  claim every triangle in @triangles {
    every side in triangle.sides() { @links.has(side) }
  }
  claim if @members.size >= 3 {
    @links.size == 3 * @members.size - 6 and @triangles.size == 2 * @members.size - 4
  }

pub fn build(scores: Scores) -> Mesh {
  claim result.members.size == scores.count()
  claim every strategy in 0..scores.count() { result.members.has(strategy) }
  claim if scores.count() >= 4 { result.links.size == 3 * scores.count() - 6 }

  var mesh = fully_linked(seed.closest_four(scores))
  while mesh.members.size < scores.count() { _ = mesh.insert_best(scores) }
  proof pigeonhole_in_range(mesh.members, member => member, 0, scores.count())
  mesh
}

fn fully_linked(members: [Strategy]) -> Mesh {
  proved require members.size <= 4, members.all_distinct(member => member)
  claim result.members == members

  (links, triangles): (List<Pair>, List<Triangle>) = match members {
    [a, b, c, d] => (
      [Pair(a, b), Pair(a, c), Pair(b, c), Pair(a, d), Pair(b, d), Pair(c, d)],
      [triangle_of(a, c, b), triangle_of(a, b, d), triangle_of(b, c, d), triangle_of(c, a, d)],
    )
    [a, b, c] =>
      ([Pair(a, b), Pair(a, c), Pair(b, c)], [triangle_of(a, c, b), triangle_of(a, b, c)])
    [a, b] => ([Pair(a, b)], [])
    else => ([], [])
  }

  Mesh { members, links, triangles }
}

fn triangle_of(a: Strategy, b: Strategy, c: Strategy) -> Triangle { Triangle { a, b, c } }

// A strategy, the position of the triangle that it goes into, and its total similarity to that
// triangle's corners.
data Insertion { strategy: Strategy, at: Size, total: Total }

// The total similarity of a strategy to a triangle's corners, in a Total's units.
spec fn total_units(scores: Scores, strategy: Strategy, triangle: Triangle) -> Int {
  scores.units(strategy, triangle.a)
    + scores.units(strategy, triangle.b)
    + scores.units(strategy, triangle.c)
}

// Whether the insertion can be made, and its total is the true one.
spec fn is_available(mesh: Mesh, scores: Scores, chosen: Insertion) -> Bool {
  chosen.strategy < scores.count()
    and not mesh.members.has(chosen.strategy)
    and chosen.at < mesh.triangles.size
    and chosen.total.units == total_units(scores, chosen.strategy, mesh.triangles[chosen.at])
}

// Whether no remaining strategy has a greater total than this, in any triangle.
spec fn is_greatest(mesh: Mesh, scores: Scores, total: Total) -> Bool {
  every other in 0..scores.count() {
    mesh.members.has(other)
      or every triangle in mesh.triangles { total_units(scores, other, triangle) <= total.units }
  }
}

// Whether one triangle has given way to the three around the hub, and the others have stayed.
spec fn is_split(before: [Triangle], at: Size, hub: Strategy, after: [Triangle]) -> Bool {
  Triangle { a, b, c } = before[at]
  after.map(triangle => (triangle.a, triangle.b, triangle.c))
    == before.map(triangle => (triangle.a, triangle.b, triangle.c)).with_item_at(at, (a, b, hub))
      + [(b, c, hub), (c, a, hub)]
}

// This is the only function that changes a mesh.
fn Mesh.insert_best(edit self, scores: Scores) -> Insertion {
  proved require every member in @members { member < scores.count() }
  claim is_available(old self, scores, result) and is_greatest(old self, scores, result.total)
  claim @members == old @members + [result.strategy]
  claim @links == old @links + spokes(result.strategy, (old @triangles)[result.at])
  claim is_split(old @triangles, result.at, result.strategy, @triangles)

  best = @best_insertion(scores) else panic("a strategy remains, and there's a triangle for it")
  strategy = best.strategy
  host = @triangles[best.at]
  @members.push(strategy)
  @links.extend(spokes(strategy, host))
  @triangles[best.at] = triangle_of(host.a, host.b, strategy)
  @triangles.push(triangle_of(host.b, host.c, strategy))
  @triangles.push(triangle_of(host.c, host.a, strategy))
  best
}

fn spokes(hub: Strategy, rim: Triangle) -> [Pair; 3] {
  claim every corner in [rim.a, rim.b, rim.c] {
    any link in result {
      link.low == min(hub, corner) and link.high == max(hub, corner)
    }
  }

  [Pair(hub, rim.a), Pair(hub, rim.b), Pair(hub, rim.c)]
}

fn Mesh.best_insertion(self, scores: Scores) -> Insertion? {
  claim if result is some(chosen) {
    is_available(self, scores, chosen) and is_greatest(self, scores, chosen.total)
  }

  var best: Insertion? = none
  for strategy in 0..scores.count() {
    invariant every other in 0..strategy {
      @members.has(other) or every triangle in @triangles {
        best is some(leader) and total_units(scores, other, triangle) <= leader.total.units
      }
    }

    if @members.has(strategy) { continue }
    offer = best_triangle(scores, strategy, @triangles)
    if best is some(leader) and leader.total >= offer.total { continue }
    best = offer
  }

  best
}

fn best_triangle(scores: Scores, strategy: Strategy, triangles: [Triangle]) -> Insertion {
  require triangles.size > 0
  claim result.strategy == strategy and result.at < triangles.size
  claim result.total.units == total_units(scores, strategy, triangles[result.at])
  claim every triangle in triangles {
    total_units(scores, strategy, triangle) <= result.total.units
  }

  var best = Insertion { strategy, at: 0, total: total_similarity(scores, strategy, triangles[0]) }
  for at, triangle in triangles {
    total = total_similarity(scores, strategy, triangle)
    if total > best.total { best = Insertion { strategy, at, total } }
  }

  best
}

fn total_similarity(scores: Scores, strategy: Strategy, triangle: Triangle) -> Total {
  claim result.units == total_units(scores, strategy, triangle)

  scores.between(strategy, triangle.a)
    + scores.between(strategy, triangle.b)
    + scores.between(strategy, triangle.c)
}
