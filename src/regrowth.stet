// Grows the same mesh again, starting from any of its triangles. Only the fallback grid needs this.
//
// The grid draws a mesh by replaying its insertions, each inside a triangle that's already drawn.
// So the border has to be there from the start, and nothing may be inserted into it. But the border
// is chosen for legibility, and may be a triangle that the very last insertion made.
//
// `nesting.peel` also finds an order that starts from the border, for the mesh that's spread. It's
// simpler, and quick enough to try on every triangle, but it isn't proved to reach every strategy.
// Spreading can afford that, since its result is checked. The grid has nothing to fall back on, so
// it needs a whole Mesh that's proved to have every strategy and every link.
part proofs/regrowth

import ./mesh { Insertion, Mesh, Triangle, is_corner, pair_of }
import ./scores { Strategy }

// An insertion, with the triangle itself in place of its position.
data Step { hub: Strategy, host: Triangle }

// Whether it's the mesh's first triangle, and nothing was ever inserted there.
pub spec fn is_grown_inside(mesh: Mesh, border: Triangle) -> Bool {
  mesh.triangles.first() == border and every insertion in mesh.insertions { insertion.at > 0 }
}

pub fn regrow(mesh: Mesh, border: Triangle) -> Mesh {
  proved require mesh.members.size >= 3, mesh.triangles.has(border)
  claim never panics
  claim terminates
  claim is_permutation(result.members, mesh.members)
  claim every link in mesh.links { result.links.has(link) }
  claim is_grown_inside(result, border)

  steps = steps_of(mesh)
  var regrown = reach_base(mesh.base, steps, border)
  for at, step in steps {
    invariant is_partly_grown(regrown, mesh.base, steps, border)
    invariant every earlier in steps[..at] { regrown.members.has(earlier.hub) }

    if regrown.members.has(step.hub) { continue }
    proof host_is_there(regrown, at, mesh.base, steps, border)
    spec before = regrown
    insert(edit regrown, step.hub, step.host)
    proof stays_partly_grown(regrown, before, at, mesh.base, steps, border)
  }

  proof nothing_is_left_out(regrown, mesh, steps, border)
  regrown
}

fn steps_of(mesh: Mesh) -> List<Step> {
  proved require mesh.members.size >= 3
  claim never panics
  claim is_history(result, mesh.base) and leads_to(result, mesh)

  var so_far = Mesh.of_base(mesh.base), steps = List<Step>()
  for at, insertion in mesh.insertions {
    invariant so_far.base == mesh.base and so_far.insertions == mesh.insertions[..at]
    invariant so_far.members == mesh.members[..at + 3]
    invariant is_history(steps, mesh.base) and leads_to(steps, so_far)
    invariant are_different(so_far.triangles)

    steps.push(Step { hub: insertion.strategy, host: so_far.triangles[insertion.at] })
    so_far.insert(insertion)
  }

  steps
}

// The border was split from a larger triangle, and that from another, back to the base. This takes
// those steps in reverse: each adds the corner of the larger triangle that the smaller one lacks.
fn reach_base(base: [Strategy], steps: [Step], border: Triangle) -> Mesh {
  proved require is_history(steps, base), is_made(border, base, steps, steps.size)
  claim never panics
  claim is_partly_grown(result, base, steps, border)

  var regrown = Mesh.of_base([border.a, border.c, border.b]), reached = border
  for at, step in reverse steps {
    invariant has_reached(regrown, reached, at, base, steps, border)

    if reached.c != step.hub { continue }
    far = step.host.corners().first_where(corner => not reached.corners().has(corner))
      else panic("a part has only two of its host's corners")
    back = Triangle { a: reached.b, b: reached.a, c: reached.c }
    spec before = regrown
    insert(edit regrown, far, back)
    proof reaches_host(regrown, before, reached, far, back, at, base, steps, border)
    reached = step.host
  }

  proof base_is_reached(regrown, reached, base, steps, border)
  regrown
}

fn insert(edit mesh: Mesh, hub: Strategy, host: Triangle) {
  proved require has_inner(mesh, host.a, host.b, host.c), not mesh.members.has(hub)
  claim never panics
  claim is_inserted(mesh, old mesh, hub, host)

  found = mesh.triangles[1..].find_where(triangle => runs(triangle, host.a, host.b, host.c))
    else panic("the host is there")
  mesh.insert(Insertion { strategy: hub, at: found + 1 })
}

// Whether the triangle has these corners in this order, starting from any of them.
fn runs(triangle: Triangle, a: Strategy, b: Strategy, c: Strategy) -> Bool {
  corners = (triangle.a, triangle.b, triangle.c)
  corners == (a, b, c) or corners == (b, c, a) or corners == (c, a, b)
}
