// How the strategies lie inside each other's triangles, once one triangle is the border.
import ./grid { max_strategies }
import ./mesh { Mesh, Triangle }
import ./scores { Pair, Strategy }

pub data Nested { strategy: Strategy, around: [Strategy; 3] }

pub spec fn is_among(nested: Nested, count: Int) -> Bool {
  nested.strategy < count and every corner in nested.around { corner < count }
}

// Takes the mesh apart, innermost strategies first, until only the border is left. This isn't the
// order of insertion reversed, since the border may have been made at any time.
//
// It isn't proved to get that far. The tests see to that, and whatever is made of its result has to
// pass the check for crossings. The fallback grid can't rely on a check, so it uses regrowth.stet.
pub fn peel(mesh: Mesh, border: Triangle) -> List<Nested> {
  proved require mesh.is_numbered(), mesh.members.size <= max_strategies
  claim never panics
  claim result.size <= mesh.members.size
  claim every nested in result { is_among(nested, mesh.members.size) }

  count = mesh.members.size
  var neighbors = List.filled(count, List<Strategy>())
  for Pair { low, high } in mesh.links {
    neighbors[low].push(high)
    neighbors[high].push(low)
  }

  var nested = List<Nested>()
  var ready =
    mesh.members.filter(member => neighbors[member].size == 3 and not border.corners().has(member))
  for _ in 0..count {
    invariant neighbors.size == count and every list in neighbors {
      every each in list { each < count }
    }

    invariant every each in ready { each < count }

    strategy = ready.pop() else break
    [a, b, c] = neighbors[strategy] else break
    nested.push(Nested { strategy, around: [a, b, c] })
    for corner in [a, b, c] {
      invariant neighbors.size == count and every list in neighbors {
        every each in list { each < count }
      }

      invariant every each in ready { each < count }

      neighbors[corner].retain(neighbor => neighbor != strategy)
      if neighbors[corner].size == 3 and not border.corners().has(corner) { ready.push(corner) }
    }
  }

  nested
}

// Adds up how many levels of triangles each strategy lies inside.
pub fn total_depth(mesh: Mesh, border: Triangle) -> Int {
  proved require mesh.is_numbered(), mesh.members.size <= max_strategies
  claim never panics

  var depths = List.filled(mesh.members.size, 0), total = 0
  nested = peel(mesh, border)
  for Nested { strategy, around } in reverse nested {
    depths[strategy] = 1 + max(depths[around[0]], max(depths[around[1]], depths[around[2]]))
    total += depths[strategy]
  }

  total
}
