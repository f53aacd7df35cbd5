// Why each step of growing a mesh again finds the triangle that it needs.
part of regrowth

spec fn are_same(one: Triangle, other: Triangle) -> Bool { runs(one, other.a, other.b, other.c) }

spec fn are_different(triangles: [Triangle]) -> Bool {
  every later in 0..triangles.size {
    every earlier in 0..later { not are_same(triangles[earlier], triangles[later]) }
  }
}

// Whether it's one of the three triangles that the step splits its host into.
spec fn is_part(t: Triangle, step: Step) -> Bool {
  host = step.host
  t.c == step.hub
    and ((t.a == host.a and t.b == host.b)
      or (t.a == host.b and t.b == host.c)
      or (t.a == host.c and t.b == host.a))
}

// Whether it's one of the base's two triangles, or was made by one of the first `count` steps.
spec fn is_made(t: Triangle, base: [Strategy], steps: [Step], count: Int) -> Bool {
  (base.has(t.a) and base.has(t.b) and base.has(t.c))
    or any at in 0..min(count, steps.size) { is_part(t, steps[at]) }
}

// Whether each step puts a new strategy into a triangle that's been made, and not yet split.
spec fn is_history(steps: [Step], base: [Strategy]) -> Bool {
  base.size == 3 and base.all_distinct(member => member) and every at, step in steps {
    is_made(step.host, base, steps, at)
      and not base.has(step.hub)
      and not is_corner(step.hub, step.host)
      and every earlier in 0..at {
        step.hub != steps[earlier].hub
          and not is_corner(step.hub, steps[earlier].host)
          and not are_same(step.host, steps[earlier].host)
      }
  }
}

// Whether the mesh has nothing but what the steps made, and none of the triangles that they split.
spec fn leads_to(steps: [Step], mesh: Mesh) -> Bool {
  mesh.members == mesh.base + steps.map(step => step.hub)
    and (every step in steps {
      every corner in step.host.corners() { mesh.members.has(corner) }
    })
    and (every link in mesh.links {
      (mesh.base.has(link.low) and mesh.base.has(link.high)) or any step in steps {
        (link.low == step.hub and is_corner(link.high, step.host))
          or (link.high == step.hub and is_corner(link.low, step.host))
      }
    })
    and every t in mesh.triangles {
      is_made(t, mesh.base, steps, steps.size)
        and every step in steps { not are_same(t, step.host) }
    }
}

// Whether it has this triangle, apart from its first.
spec fn has_inner(mesh: Mesh, a: Strategy, b: Strategy, c: Strategy) -> Bool {
  any at in 1..mesh.triangles.size { runs(mesh.triangles[at], a, b, c) }
}

spec fn is_linked(mesh: Mesh, a: Strategy, b: Strategy) -> Bool {
  a != b and mesh.links.has(pair_of(a, b))
}

spec fn has_links(mesh: Mesh, hub: Strategy, host: Triangle) -> Bool {
  is_linked(mesh, hub, host.a) and is_linked(mesh, hub, host.b) and is_linked(mesh, hub, host.c)
}

spec fn is_inserted(after: Mesh, before: Mesh, hub: Strategy, host: Triangle) -> Bool {
  after.members == before.members + [hub]
    and (every link in before.links { after.links.has(link) })
    and has_links(after, hub, host)
    and after.triangles.size > before.triangles.size > 0
    and (not is_grown_inside(before, before.triangles[0])
      or is_grown_inside(after, before.triangles[0]))
    and (every at in 1..before.triangles.size {
      after.triangles[at] == before.triangles[at] or are_same(before.triangles[at], host)
    })
    and has_inner(after, host.a, host.b, hub)
    and has_inner(after, host.b, host.c, hub)
    and has_inner(after, host.c, host.a, hub)
}

// A triangle is there to be inserted into, unless it's the border or its own step has been taken.
spec fn is_kept(
  mesh: Mesh,
  steps: [Step],
  border: Triangle,
  a: Strategy,
  b: Strategy,
  c: Strategy,
) -> Bool {
  has_inner(mesh, a, b, c)
    or runs(border, a, b, c)
    or any step in steps { mesh.members.has(step.hub) and runs(step.host, a, b, c) }
}

// Whether the mesh has the step's three links and its three parts.
spec fn is_taken(step: Step, mesh: Mesh, steps: [Step], border: Triangle) -> Bool {
  Step { hub, host } = step
  has_links(mesh, hub, host)
    and is_kept(mesh, steps, border, host.a, host.b, hub)
    and is_kept(mesh, steps, border, host.b, host.c, hub)
    and is_kept(mesh, steps, border, host.c, host.a, hub)
}

// What holds on the way back to the base, once the steps from `count` on have been looked at.
spec fn has_reached(
  mesh: Mesh,
  reached: Triangle,
  count: Int,
  base: [Strategy],
  steps: [Step],
  border: Triangle,
) -> Bool {
  0 <= count <= steps.size
    and is_grown_inside(mesh, border)
    and is_made(reached, base, steps, count)
    and has_inner(mesh, reached.b, reached.a, reached.c)
    and (reached == border
      or any step in steps { mesh.members.has(step.hub) and step.host == reached })
    and (every member in mesh.members {
      is_corner(member, reached) or any at in count..steps.size { member == steps[at].hub }
    })
    and every at in count..steps.size {
      not mesh.members.has(steps[at].hub) or is_taken(steps[at], mesh, steps, border)
    }
}

// Whether the mesh has the base, and all that comes with each hub that it has.
spec fn is_partly_grown(mesh: Mesh, base: [Strategy], steps: [Step], border: Triangle) -> Bool {
  [a, b, c] = base else return false
  is_grown_inside(mesh, border)
    and is_linked(mesh, a, b)
    and is_linked(mesh, b, c)
    and is_linked(mesh, c, a)
    and is_kept(mesh, steps, border, a, b, c)
    and is_kept(mesh, steps, border, a, c, b)
    and (every member in mesh.members {
      base.has(member) or any step in steps { member == step.hub }
    })
    and every step in steps {
      not mesh.members.has(step.hub) or is_taken(step, mesh, steps, border)
    }
}

proof fn stays_kept(
  after: Mesh,
  before: Mesh,
  hub: Strategy,
  host: Triangle,
  steps: [Step],
  border: Triangle,
  a: Strategy,
  b: Strategy,
  c: Strategy,
) {
  require is_inserted(after, before, hub, host)
  claim if is_kept(before, steps, border, a, b, c) and not runs(host, a, b, c) {
    is_kept(after, steps, border, a, b, c)
  }
}

// An insertion only uses up its own host, which is either a step's, or no part of this one.
proof fn stays_taken(
  step: Step,
  after: Mesh,
  before: Mesh,
  hub: Strategy,
  host: Triangle,
  steps: [Step],
  border: Triangle,
) {
  require is_inserted(after, before, hub, host)
  claim if is_taken(step, before, steps, border)
      and (steps.has(Step { hub, host }) or not is_corner(step.hub, host)) {
    is_taken(step, after, steps, border)
  }

  Triangle { a, b, c } = step.host
  stays_kept(after, before, hub, host, steps, border, a, b, step.hub)
  stays_kept(after, before, hub, host, steps, border, b, c, step.hub)
  stays_kept(after, before, hub, host, steps, border, c, a, step.hub)
}

proof fn sides_are_linked(mesh: Mesh, a: Strategy, b: Strategy, c: Strategy) {
  require has_inner(mesh, a, b, c)
  claim is_linked(mesh, a, b) and is_linked(mesh, b, c) and is_linked(mesh, c, a)
  claim mesh.members.has(a) and mesh.members.has(b) and mesh.members.has(c)
}

proof fn reaches_host(
  after: Mesh,
  before: Mesh,
  reached: Triangle,
  far: Strategy,
  back: Triangle,
  at: Size,
  base: [Strategy],
  steps: [Step],
  border: Triangle,
) {
  require is_history(steps, base), at < steps.size, is_part(reached, steps[at])
  require has_reached(before, reached, at + 1, base, steps, border)
  require is_corner(far, steps[at].host), not is_corner(far, reached)
  require back.a == reached.b, back.b == reached.a, back.c == reached.c
  require is_inserted(after, before, far, back)
  claim has_reached(after, steps[at].host, at, base, steps, border)

  sides_are_linked(before, back.a, back.b, back.c)
  prove is_kept(after, steps, border, reached.a, reached.b, reached.c)
  prove has_links(after, steps[at].hub, steps[at].host)
  prove every later in at + 1..steps.size {
    not after.members.has(steps[later].hub) or is_taken(steps[later], after, steps, border)
  } by {
    stays_taken(steps[later], after, before, far, back, steps, border)
  }
}

proof fn base_is_reached(
  mesh: Mesh,
  reached: Triangle,
  base: [Strategy],
  steps: [Step],
  border: Triangle,
) {
  require is_history(steps, base), has_reached(mesh, reached, 0, base, steps, border)
  claim is_partly_grown(mesh, base, steps, border)

  sides_are_linked(mesh, reached.b, reached.a, reached.c)
}

proof fn host_is_there(mesh: Mesh, at: Size, base: [Strategy], steps: [Step], border: Triangle) {
  require is_history(steps, base), is_partly_grown(mesh, base, steps, border), at < steps.size
  require every earlier in steps[..at] { mesh.members.has(earlier.hub) }
  require not mesh.members.has(steps[at].hub), not are_same(border, steps[at].host)
  claim has_inner(mesh, steps[at].host.a, steps[at].host.b, steps[at].host.c)

  Triangle { a, b, c } = steps[at].host
  prove is_made(steps[at].host, base, steps, at)
  prove is_kept(mesh, steps, border, a, b, c)
}

proof fn stays_partly_grown(
  after: Mesh,
  before: Mesh,
  at: Size,
  base: [Strategy],
  steps: [Step],
  border: Triangle,
) {
  require is_history(steps, base), is_partly_grown(before, base, steps, border), at < steps.size
  require is_inserted(after, before, steps[at].hub, steps[at].host)
  claim is_partly_grown(after, base, steps, border)

  Step { hub, host } = steps[at]
  stays_kept(after, before, hub, host, steps, border, base[0], base[1], base[2])
  stays_kept(after, before, hub, host, steps, border, base[0], base[2], base[1])
  prove every step in steps {
    not after.members.has(step.hub) or is_taken(step, after, steps, border)
  } by {
    stays_taken(step, after, before, hub, host, steps, border)
  }
}

proof fn nothing_is_left_out(regrown: Mesh, mesh: Mesh, steps: [Step], border: Triangle) {
  require leads_to(steps, mesh), is_partly_grown(regrown, mesh.base, steps, border)
  require every step in steps { regrown.members.has(step.hub) }
  claim is_permutation(regrown.members, mesh.members)
  claim every link in mesh.links { regrown.links.has(link) }

  prove every member in regrown.members { mesh.members.has(member) }
  prove every member in mesh.members { regrown.members.has(member) }
}
