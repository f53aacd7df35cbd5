// Lays the mesh flat for the first time, with no crossings and no thought for legibility.
import vectors { Vec2, vec2 }
import ./mesh { Mesh, Triangle }
import ./scores { Pair, Strategy }

// A position in pixels.
pub type Spot = Vec2<F64>

// Any triangle can be opened out to hold the rest. Those that lie deep inside many others come out
// thin, so this picks the one that leaves the strategies least deeply nested.
pub fn outer_triangle(mesh: Mesh) -> Triangle {
  require mesh.members.size >= 3

  mesh.triangles.min_by(outer => total_depth(mesh, outer)) else panic("a mesh has triangles")
}

fn total_depth(mesh: Mesh, outer: Triangle) -> Int {
  var depths = List.filled(mesh.members.size, 0)
  for Nested { strategy, around } in reverse peel(mesh, outer) {
    depths[strategy] = 1 + max(depths[around.a], max(depths[around.b], depths[around.c]))
  }

  depths.sum()
}

// Puts the outer triangle's corners at the frame's, and gives all the other triangles equal areas.
// Putting each strategy at its triangle's center would shrink them by a third at every level.
pub fn place(mesh: Mesh, outer: Triangle, frame: [Spot; 3]) -> List<Spot> {
  nested = peel(mesh, outer)

  // How many of the mesh's triangles each larger one holds. Any that isn't here holds just itself.
  var held = Map<[Strategy; 3], Int>()
  for Nested { strategy, around } in nested {
    held[key(around.a, around.b, around.c)] = shares(held, strategy, around).sum()
  }

  var spots = List.filled(mesh.members.size, vec2(0.0, 0.0))
  for at, corner in outer.corners() { spots[corner] = frame[at] }
  for Nested { strategy, around } in reverse nested {
    weights = shares(held, strategy, around)
    for at, corner in around.corners() {
      spots[strategy] += spots[corner].scale(F64(weights[at]) / F64(weights.sum()))
    }
  }

  spots
}

// How many triangles lie between the strategy and the side that's opposite each corner.
fn shares(held: Map<[Strategy; 3], Int>, strategy: Strategy, around: Triangle) -> [Int; 3] {
  [
    held.get(key(strategy, around.b, around.c)) else 1,
    held.get(key(strategy, around.c, around.a)) else 1,
    held.get(key(strategy, around.a, around.b)) else 1,
  ]
}

fn key(a: Strategy, b: Strategy, c: Strategy) -> [Strategy; 3] {
  var corners = [a, b, c]
  corners.sort()
  corners
}

data Nested { strategy: Strategy, around: Triangle }

// Takes the mesh apart, innermost strategies first, until only the outer triangle is left. This
// isn't the order of insertion reversed, since the outer triangle may have been made at any time.
fn peel(mesh: Mesh, outer: Triangle) -> List<Nested> {
  var neighbors = List.filled(mesh.members.size, List<Strategy>())
  for Pair { low, high } in mesh.links {
    neighbors[low].push(high)
    neighbors[high].push(low)
  }

  var nested = List<Nested>()
  var ready = mesh.members.filter(member => neighbors[member].size == 3)
  while ready.pop() is some(strategy) {
    if outer.corners().has(strategy) { continue }
    [a, b, c] =
      neighbors[strategy] else panic("an inner strategy keeps three links until it's peeled")
    around = Triangle { a, b, c }
    nested.push(Nested { strategy, around })
    for corner in around.corners() {
      neighbors[corner].retain(neighbor => neighbor != strategy)
      if neighbors[corner].size == 3 { ready.push(corner) }
    }
  }

  nested
}
