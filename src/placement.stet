// Lays the mesh flat for the first time, with no crossings and no thought for legibility.
import vectors { vec2 }
import ./grid { max_strategies }
import ./mesh { Mesh, Triangle }
import ./nesting { Nested, peel }
import ./scores { Strategy }
import ./shapes { Spot }

// Puts the border's corners at the frame's, and gives all the other triangles equal areas.
// Putting each strategy at its triangle's center would shrink them by a third at every level.
pub fn place(mesh: Mesh, border: Triangle, frame: [Spot; 3]) -> List<Spot> {
  proved require mesh.is_numbered(), mesh.members.size <= max_strategies, mesh.triangles.has(border)
  claim never panics
  claim result.size == mesh.members.size

  nested = peel(mesh, border)

  // How many of the mesh's triangles each larger one holds. Any that isn't here holds just itself.
  var held = Map<[Strategy; 3], F64>()
  for Nested { strategy, around } in nested {
    held[key(around[0], around[1], around[2])] = shares(held, strategy, around).sum()
  }

  var spots = List.filled(mesh.members.size, vec2(0.0, 0.0))
  for at, corner in border.corners() { spots[corner] = frame[at] }
  for Nested { strategy, around } in reverse nested {
    weights = shares(held, strategy, around)
    for at, corner in around {
      spots[strategy] += spots[corner].scale(weights[at] / weights.sum())
    }
  }

  spots
}

// How many triangles lie between the strategy and the side that's opposite each corner.
fn shares(held: Map<[Strategy; 3], F64>, strategy: Strategy, around: [Strategy; 3]) -> [F64; 3] {
  [
    held.get(key(strategy, around[1], around[2])) else 1.0,
    held.get(key(strategy, around[2], around[0])) else 1.0,
    held.get(key(strategy, around[0], around[1])) else 1.0,
  ]
}

fn key(a: Strategy, b: Strategy, c: Strategy) -> [Strategy; 3] {
  var corners = [a, b, c]
  corners.sort()
  corners
}
