// Lays the mesh flat for the first time, with no crossings and no thought for legibility.
import vectors { Vec2, vec2 }
import ./grid { max_strategies }
import ./mesh { Mesh, Triangle }
import ./scores { Pair, Score, Scores, Strategy }

// A position in pixels.
pub type Spot = Vec2<F64>

// Any triangle can be opened out to hold the rest. Its corners are drawn furthest apart, so this
// picks one with the fewest strong links. Triangles that lie deep inside many others come out thin,
// so of those, it picks the one that leaves the strategies least deeply nested.
pub fn outer_triangle(mesh: Mesh, scores: Scores, strong: Score) -> Triangle? {
  proved require mesh.is_numbered(), mesh.members.size <= max_strategies
  proved require scores.count() == mesh.members.size
  claim never panics
  claim mesh.can_have_border(result)
  claim if result is some(outer) { mesh.is_weakest(outer, scores, strong) }

  mesh.triangles.min_by(outer => {
    strong_links = outer.sides().count(side => scores.are_alike(side.low, side.high, strong))
    (strong_links, total_depth(mesh, outer))
  })
}

fn total_depth(mesh: Mesh, outer: Triangle) -> Int {
  proved require mesh.is_numbered(), mesh.members.size <= max_strategies
  claim never panics

  var depths = List.filled(mesh.members.size, 0), total = 0
  nested = peel(mesh, outer)
  for Nested { strategy, around } in reverse nested {
    depths[strategy] = 1 + max(depths[around[0]], max(depths[around[1]], depths[around[2]]))
    total += depths[strategy]
  }

  total
}

// Puts the outer triangle's corners at the frame's, and gives all the other triangles equal areas.
// Putting each strategy at its triangle's center would shrink them by a third at every level.
pub fn place(mesh: Mesh, outer: Triangle, frame: [Spot; 3]) -> List<Spot> {
  proved require mesh.is_numbered(), mesh.members.size <= max_strategies, mesh.triangles.has(outer)
  claim never panics
  claim result.size == mesh.members.size

  nested = peel(mesh, outer)

  // How many of the mesh's triangles each larger one holds. Any that isn't here holds just itself.
  var held = Map<[Strategy; 3], F64>()
  for Nested { strategy, around } in nested {
    held[key(around[0], around[1], around[2])] = shares(held, strategy, around).sum()
  }

  var spots = List.filled(mesh.members.size, vec2(0.0, 0.0))
  for at, corner in outer.corners() { spots[corner] = frame[at] }
  for Nested { strategy, around } in reverse nested {
    weights = shares(held, strategy, around)
    for at, corner in around {
      spots[strategy] += spots[corner].scale(weights[at] / weights.sum())
    }
  }

  spots
}

// How many triangles lie between the strategy and the side that's opposite each corner.
fn shares(held: Map<[Strategy; 3], F64>, strategy: Strategy, around: [Strategy; 3]) -> [F64; 3] {
  [
    held.get(key(strategy, around[1], around[2])) else 1.0,
    held.get(key(strategy, around[2], around[0])) else 1.0,
    held.get(key(strategy, around[0], around[1])) else 1.0,
  ]
}

fn key(a: Strategy, b: Strategy, c: Strategy) -> [Strategy; 3] {
  var corners = [a, b, c]
  corners.sort()
  corners
}

data Nested { strategy: Strategy, around: [Strategy; 3] }

spec fn is_among(nested: Nested, count: Int) -> Bool {
  nested.strategy < count and every corner in nested.around { corner < count }
}

// Takes the mesh apart, innermost strategies first, until only the outer triangle is left. This
// isn't the order of insertion reversed, since the outer triangle may have been made at any time.
//
// It isn't proved to get that far. The tests see to that, and whatever is made of its result has to
// pass the check for crossings.
fn peel(mesh: Mesh, outer: Triangle) -> List<Nested> {
  proved require mesh.is_numbered(), mesh.members.size <= max_strategies
  claim never panics
  claim result.size <= mesh.members.size
  claim every nested in result { is_among(nested, mesh.members.size) }

  count = mesh.members.size
  var neighbors = List.filled(count, List<Strategy>())
  for Pair { low, high } in mesh.links {
    neighbors[low].push(high)
    neighbors[high].push(low)
  }

  var nested = List<Nested>()
  var ready =
    mesh.members.filter(member => neighbors[member].size == 3 and not outer.corners().has(member))
  for _ in 0..count {
    invariant neighbors.size == count and every list in neighbors {
      every each in list { each < count }
    }

    invariant every each in ready { each < count }

    strategy = ready.pop() else break
    [a, b, c] = neighbors[strategy] else break
    nested.push(Nested { strategy, around: [a, b, c] })
    for corner in [a, b, c] {
      invariant neighbors.size == count and every list in neighbors {
        every each in list { each < count }
      }

      invariant every each in ready { each < count }

      neighbors[corner].retain(neighbor => neighbor != strategy)
      if neighbors[corner].size == 3 and not outer.corners().has(corner) { ready.push(corner) }
    }
  }

  nested
}
