// The mesh of triangles, which is known as a triangulated maximally filtered graph.
//
// It covers a closed surface, as the faces of a tetrahedron do, so no triangle is the border until
// it's drawn, and a strategy can be inserted into any of them.
import ./scores { Pair, Scores, Strategy, Total }
import ./seed

// All of a mesh's triangles list their corners in the same direction around its surface.
pub data Triangle { a: Strategy, b: Strategy, c: Strategy } where a != b and b != c and c != a

pub fn Triangle.corners(self) -> [Strategy; 3] { [@a, @b, @c] }

pub fn Triangle.sides(self) -> [Pair; 3] { [Pair(@a, @b), Pair(@b, @c), Pair(@c, @a)] }

pub spec fn is_corner(strategy: Int, triangle: Triangle) -> Bool {
  strategy == triangle.a or strategy == triangle.b or strategy == triangle.c
}

// A strategy, and the position of the triangle that it goes into.
pub data Insertion { strategy: Strategy, at: Size }

// A mesh starts as at most three strategies. Three make two triangles, back to back, and inserting
// a fourth in either one links it to all the others.
pub type Mesh {
  pub readonly base: List<Strategy>,
  pub readonly insertions: List<Insertion>,
  pub readonly members: List<Strategy>,  // in the order that they joined
  pub readonly links: List<Pair>,
  pub readonly triangles: List<Triangle>,
}
  // It's just what its insertions make of its base.
  claim Stage { members: @members, links: @links, triangles: @triangles }
    == grown(@base, @insertions)
  claim @base.size == min(3, @members.size)
  claim @members == @base + @insertions.map(insertion => insertion.strategy)
  claim every step, insertion in @insertions { insertion.at < 2 * step + 2 }

  // No strategy joins twice, and no link is counted twice.
  claim @members.all_distinct(member => member)
  claim @links.all_distinct(link => link)
  claim every link in @links { @members.has(link.low) and @members.has(link.high) }
  claim every triangle in @triangles {
    @members.has(triangle.a) and @members.has(triangle.b) and @members.has(triangle.c)
  }
  claim every triangle in @triangles {
    every side in triangle.sides() { @links.has(side) }
  }
  claim if @members.size >= 3 {
    @links.size == 3 * @members.size - 6 and @triangles.size == 2 * @members.size - 4
  }

// Whether a list with an item for each member can be indexed by strategy.
pub spec fn Mesh.is_numbered(self) -> Bool {
  every member in @members { member < @members.size }
}

// Whether it's one of the triangles, or is none because there are too few strategies for one.
pub spec fn Mesh.can_have_border(self, border: Triangle?) -> Bool {
  if border is some(triangle) {
    @members.size >= 3 and @triangles.has(triangle)
  } else {
    @members.size < 3
  }
}

// Whether the mesh has every strategy, and all the links that it should, and was grown greedily.
pub spec fn is_built_from(mesh: Mesh, scores: Scores) -> Bool {
  count = scores.count()
  mesh.members.size == count
    and mesh.is_numbered()
    and (every strategy in 0..count { mesh.members.has(strategy) })
    and (count < 4 or mesh.links.size == 3 * count - 6)
    and is_greedy(mesh, scores)
}

pub fn build(scores: Scores) -> Mesh {
  claim never panics
  claim terminates
  claim is_built_from(result, scores)
  claim result.members[..min(4, scores.count())] == seed.closest_four(scores)

  first = seed.closest_four(scores)
  var mesh = Mesh.of_base(first.first_items(3))
  if first.get(3) is some(fourth) { mesh.insert(Insertion { strategy: fourth, at: 1 }) }
  while mesh.members.size < scores.count() {
    invariant is_greedy(mesh, scores)
    invariant mesh.members.size >= first.size and mesh.members[..first.size] == first
    invariant every member in mesh.members { member < scores.count() }

    proof some_strategy_is_left(mesh.members, scores.count())
    best = mesh.best_offer(scores) else panic("a strategy remains, and there's a triangle for it")
    mesh.insert(best.insertion)
  }

  proof pigeonhole_in_range(mesh.members, member => member, 0, scores.count())
  mesh
}

proof fn some_strategy_is_left(members: [Strategy], count: Size) {
  require members.size < count
  claim any strategy in 0..count { not members.has(strategy) }

  if every strategy in 0..count { members.has(strategy) } {
    pigeonhole_in_range(
      range_list(0, count),
      strategy => members.find_where(member => member == strategy) else 0,
      0,
      members.size,
    )
  }
}

// Whether every strategy after the first four was the best one to insert, and went to the best
// place.
spec fn is_greedy(mesh: Mesh, scores: Scores) -> Bool {
  every step in 1..mesh.insertions.size {
    is_best(grown(mesh.base, mesh.insertions[..step]), scores, mesh.insertions[step])
  }
}

// Whether no remaining strategy has a greater total in any triangle, and none that's listed earlier
// has an equal one.
spec fn is_best(stage: Stage, scores: Scores, chosen: Insertion) -> Bool {
  if not can_take(stage, chosen) or chosen.strategy >= scores.count() { return false }
  taken = total_units(scores, chosen.strategy, stage.triangles[chosen.at])
  every other in 0..scores.count() {
    stage.members.has(other) or every triangle in stage.triangles {
      total_units(scores, other, triangle) < taken
        or (total_units(scores, other, triangle) == taken and other >= chosen.strategy)
    }
  }
}

// The total similarity of a strategy to a triangle's corners, in a Total's units.
spec fn total_units(scores: Scores, strategy: Strategy, triangle: Triangle) -> Int {
  scores.units(strategy, triangle.a)
    + scores.units(strategy, triangle.b)
    + scores.units(strategy, triangle.c)
}

// A mesh at some point in its growth.
pub spec data Stage { members: List<Strategy>, links: List<Pair>, triangles: List<Triangle> }

pub spec fn can_take(stage: Stage, insertion: Insertion) -> Bool {
  insertion.at < stage.triangles.size and not stage.members.has(insertion.strategy)
}

pub spec fn Mesh.stage(self) -> Stage {
  Stage { members: @members, links: @links, triangles: @triangles }
}

pub spec fn grown(base: [Strategy], insertions: [Insertion]) -> Stage {
  latest = insertions.last() else return fully_linked(base)
  inserted(grown(base, insertions[..insertions.size - 1]), latest)
}

// An insertion links its strategy to the three corners of a triangle, which gives way to the three
// around that strategy.
pub spec fn inserted(before: Stage, insertion: Insertion) -> Stage {
  Insertion { strategy: hub, at } = insertion
  Triangle { a, b, c } = before.triangles.get(at) else return before
  if hub == a or hub == b or hub == c { return before }
  Stage {
    members: before.members + [hub],
    links: before.links + [pair_of(hub, a), pair_of(hub, b), pair_of(hub, c)],
    triangles: before.triangles.with_item_at(at, Triangle { a, b, c: hub })
      + [Triangle { a: b, b: c, c: hub }, Triangle { a: c, b: a, c: hub }],
  }
}

pub spec fn fully_linked(base: [Strategy]) -> Stage {
  match base {
    [a, b, c] if a != b and b != c and c != a => Stage {
      members: base,
      links: [pair_of(a, b), pair_of(a, c), pair_of(b, c)],
      triangles: [Triangle { a, b: c, c: b }, Triangle { a, b, c }],
    }
    [a, b] if a != b => Stage { members: base, links: [pair_of(a, b)], triangles: [] }
    else => Stage { members: base, links: [], triangles: [] }
  }
}

pub spec fn pair_of(a: Strategy, b: Strategy) -> Pair {
  require a != b

  if a < b { Pair { low: a, high: b } } else { Pair { low: b, high: a } }
}

pub fn Mesh.of_base(base: [Strategy]) -> Mesh {
  proved require base.size <= 3, base.all_distinct(member => member)
  claim result.base == base and result.members == base and result.insertions.is_empty()
  claim result.stage() == fully_linked(base)

  (links, triangles): (List<Pair>, List<Triangle>) = match base {
    [a, b, c] =>
      ([Pair(a, b), Pair(a, c), Pair(b, c)], [triangle_of(a, c, b), triangle_of(a, b, c)])
    [a, b] => ([Pair(a, b)], [])
    else => ([], [])
  }

  Mesh { base, insertions: [], members: base, links, triangles }
}

fn triangle_of(a: Strategy, b: Strategy, c: Strategy) -> Triangle { Triangle { a, b, c } }

// This is the only function that changes a mesh.
pub fn Mesh.insert(edit self, insertion: Insertion) {
  proved require @members.size >= 3,
    insertion.at < @triangles.size,
    not @members.has(insertion.strategy)
  claim @base == old @base and @insertions == old @insertions + [insertion]
  claim @members == old @members + [insertion.strategy]
  claim @stage() == inserted((old self).stage(), insertion)

  Insertion { strategy: hub, at } = insertion
  Triangle { a, b, c } = @triangles[at]
  @insertions.push(insertion)
  @members.push(hub)
  @links.extend([Pair(hub, a), Pair(hub, b), Pair(hub, c)])
  @triangles[at] = triangle_of(a, b, hub)
  @triangles.push(triangle_of(b, c, hub))
  @triangles.push(triangle_of(c, a, hub))
}

// An insertion, and its strategy's total similarity to its triangle's corners.
data Offer { insertion: Insertion, total: Total }

fn Mesh.best_offer(self, scores: Scores) -> Offer? {
  proved require @triangles.size > 0, every member in @members { member < scores.count() }
  claim never panics
  claim if result is none {
    every strategy in 0..scores.count() { @members.has(strategy) }
  }

  claim if result is some(offer) { is_best(grown(@base, @insertions), scores, offer.insertion) }

  var best: Offer? = none
  for strategy in 0..scores.count() {
    invariant if best is some(leader) {
      leader.insertion.strategy < strategy
        and not @members.has(leader.insertion.strategy)
        and leader.insertion.at < @triangles.size
        and leader.total.units
          == total_units(scores, leader.insertion.strategy, @triangles[leader.insertion.at])
    }

    invariant every other in 0..strategy {
      @members.has(other) or every triangle in @triangles {
        best is some(leader)
          and total_units(scores, other, triangle) <= leader.total.units
          and (total_units(scores, other, triangle) < leader.total.units
            or other >= leader.insertion.strategy)
      }
    }

    if @members.has(strategy) { continue }
    offer = best_triangle(scores, strategy, @triangles)
    if best is some(leader) and leader.total >= offer.total { continue }
    best = offer
  }

  best
}

fn best_triangle(scores: Scores, strategy: Strategy, triangles: [Triangle]) -> Offer {
  require triangles.size > 0
  claim result.insertion.strategy == strategy and result.insertion.at < triangles.size
  claim result.total.units == total_units(scores, strategy, triangles[result.insertion.at])
  claim every triangle in triangles {
    total_units(scores, strategy, triangle) <= result.total.units
  }

  var best_at = 0, best_total = total_similarity(scores, strategy, triangles[0])
  for at, triangle in triangles {
    total = total_similarity(scores, strategy, triangle)
    if total > best_total { (best_at, best_total) = (at, total) }
  }

  Offer { insertion: Insertion { strategy, at: best_at }, total: best_total }
}

fn total_similarity(scores: Scores, strategy: Strategy, triangle: Triangle) -> Total {
  claim result.units == total_units(scores, strategy, triangle)

  scores.between(strategy, triangle.a)
    + scores.between(strategy, triangle.b)
    + scores.between(strategy, triangle.c)
}
