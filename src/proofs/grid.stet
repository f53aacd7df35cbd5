// Why each strategy on the grid passes, in some direction, every link but its own.
part of grid

spec fn are_in_range(insertions: [Insertion]) -> Bool {
  every step, insertion in insertions { insertion.at < 2 * step + 2 }
}

// The room that each triangle needs, once this many insertions have been made.
spec fn rooms_at(insertions: [Insertion], step: Int) -> [Int] {
  require are_in_range(insertions), 0 <= step <= insertions.size
  decreases insertions.size - step
  claim result.size == 2 * insertions.size + 2
  claim result[..2 * step + 2].sum() == result.size
  claim every room in result { 1 <= room <= result.size }

  if step == insertions.size { return range_list(0, 2 * step + 2).map(_ => 1) }
  later = rooms_at(insertions, step + 1)
  at = insertions[step].at
  later.with_item_at(at, later[at] + later[2 * step + 2] + later[2 * step + 3])
}

spec data Levels { x: Int, y: Int, z: Int }

spec fn levels(p: Point) -> Levels { Levels { x: p.x, y: p.y, z: -p.x - p.y } }

spec fn highest(p: Levels, q: Levels) -> Levels {
  Levels { x: max(p.x, q.x), y: max(p.y, q.y), z: max(p.z, q.z) }
}

spec fn link_top(p: Point, q: Point) -> Levels {
  opaque
  highest(levels(p), levels(q))
}

// No point of a triangle is above its top in any direction.
spec fn top(a: Point, b: Point, c: Point) -> Levels {
  opaque
  highest(levels(a), highest(levels(b), levels(c)))
}

// A triangle's room is what lies above its floor in all three directions.
spec fn floor(a: Point, b: Point, c: Point) -> Levels {
  opaque
  Levels {
    x: median(a.x, b.x, c.x),
    y: median(a.y, b.y, c.y),
    z: median(-a.x - a.y, -b.x - b.y, -c.x - c.y),
  }
}

spec fn median(a: Int, b: Int, c: Int) -> Int { max(min(a, b), min(max(a, b), c)) }

spec fn passes(p: Levels, q: Levels) -> Bool { p.x > q.x or p.y > q.y or p.z > q.z }
spec fn reaches(p: Levels, q: Levels) -> Bool { p.x >= q.x or p.y >= q.y or p.z >= q.z }
spec fn is_under(p: Levels, q: Levels) -> Bool { p.x <= q.x and p.y <= q.y and p.z <= q.z }

spec fn has_room(a: Point, b: Point, c: Point, room: Int) -> Bool {
  opaque
  is_upright(a, b, c, room) or is_upright(b, c, a, room) or is_upright(c, a, b, room)
}

// Whether a leads in x, b in y and c in z, each by at least the room that they enclose.
spec fn is_upright(a: Point, b: Point, c: Point, room: Int) -> Bool {
  (x, y, sum) = (max(b.x, c.x), max(a.y, c.y), min(a.x + a.y, b.x + b.y))
  room >= 1
    and x + y + room == sum
    and a.x >= x + room
    and b.y >= y + room
    and c.x + c.y <= sum - room
}

spec fn top_of(t: Triangle, points: [Point]) -> Levels {
  top(point_of(points, t.a), point_of(points, t.b), point_of(points, t.c))
}

spec fn floor_of(t: Triangle, points: [Point]) -> Levels {
  floor(point_of(points, t.a), point_of(points, t.b), point_of(points, t.c))
}

spec fn top_of_link(link: Pair, points: [Point]) -> Levels {
  link_top(point_of(points, link.low), point_of(points, link.high))
}

spec fn point_of(points: [Point], strategy: Strategy) -> Point {
  points.get(strategy) else Point { x: 0, y: 0 }
}

// Whether each member is further than both ends of any link but its own, in some direction.
spec fn keeps_clear(members: [Strategy], links: [Pair], points: [Point]) -> Bool {
  every member in members {
    every link in links {
      member == link.low
        or member == link.high
        or passes(levels(point_of(points, member)), top_of_link(link, points))
    }
  }
}

// What holds after each insertion. The aim is `keeps_clear`, and the rest lets it last: a new
// strategy lies above its triangle's floor, so it passes all that the floor reaches, and its links
// stay under that triangle's top, so whatever passed the top passes them. Triangle 0 is the border.
spec fn is_sound(stage: Stage, points: [Point], rooms: [Int], side: Int) -> Bool {
  is_wired(stage, points.size)
    and keeps_clear(stage.members, stage.links, points)
    and rooms_clear_links(stage, points)
    and rooms_clear_triangles(stage, points)
    and triangles_are_empty(stage, points)
    and have_rooms(stage, points, rooms)
    and is_framed(stage, points, side)
}

spec fn is_wired(stage: Stage, count: Int) -> Bool {
  stage.triangles.size > 0
    and (every member in stage.members { member < count })
    and (every link in stage.links { stage.members.has(link.low) and stage.members.has(link.high) })
    and every t in stage.triangles {
      stage.members.has(t.a) and stage.members.has(t.b) and stage.members.has(t.c)
    }
}

spec fn rooms_clear_links(stage: Stage, points: [Point]) -> Bool {
  every at in 1..stage.triangles.size {
    every link in stage.links {
      reaches(floor_of(stage.triangles[at], points), top_of_link(link, points))
    }
  }
}

spec fn rooms_clear_triangles(stage: Stage, points: [Point]) -> Bool {
  every at in 1..stage.triangles.size {
    every other in 1..stage.triangles.size {
      at == other
        or reaches(floor_of(stage.triangles[at], points), top_of(stage.triangles[other], points))
    }
  }
}

spec fn triangles_are_empty(stage: Stage, points: [Point]) -> Bool {
  every at in 1..stage.triangles.size {
    every member in stage.members {
      is_corner(member, stage.triangles[at])
        or passes(levels(point_of(points, member)), top_of(stage.triangles[at], points))
    }
  }
}

spec fn has_room_in(t: Triangle, points: [Point], room: Int) -> Bool {
  has_room(point_of(points, t.a), point_of(points, t.b), point_of(points, t.c), room)
}

spec fn have_rooms(stage: Stage, points: [Point], rooms: [Int]) -> Bool {
  0 < stage.triangles.size <= rooms.size
    and every at in 1..stage.triangles.size { has_room_in(stage.triangles[at], points, rooms[at]) }
}

// All else lies beyond the border's apex, and so inside that triangle.
spec fn is_framed(stage: Stage, points: [Point], side: Int) -> Bool {
  border = stage.triangles.first() else return false
  apex = point_of(points, border.c)
  levels(point_of(points, border.a)) == Levels { x: 0, y: side, z: -side }
    and levels(point_of(points, border.b)) == Levels { x: side, y: 0, z: -side }
    and apex.x + apex.y < side
    and (every member in stage.members {
      is_corner(member, border)
        or (point_of(points, member).x > apex.x
          and point_of(points, member).y > apex.y
          and point_of(points, member).x + point_of(points, member).y < side)
    })
    and every at in 1..stage.triangles.size {
      floor_of(stage.triangles[at], points).x >= apex.x
        and floor_of(stage.triangles[at], points).y >= apex.y
    }
}

// Whether the hub is where `inside` should put it, whichever corner leads in x.
spec fn shares_room(
  a: Point,
  b: Point,
  c: Point,
  hub: Point,
  facing_a: Int,
  facing_b: Int,
  facing_c: Int,
) -> Bool {
  opaque
  splits(a, b, c, hub, facing_a, facing_b, facing_c)
    or splits(b, c, a, hub, facing_b, facing_c, facing_a)
    or splits(c, a, b, hub, facing_c, facing_a, facing_b)
}

spec fn splits(
  a: Point,
  b: Point,
  c: Point,
  hub: Point,
  facing_a: Int,
  facing_b: Int,
  facing_c: Int,
) -> Bool {
  facing_a >= 1
    and facing_b >= 1
    and facing_c >= 1
    and is_upright(a, b, c, facing_a + facing_b + facing_c)
    and hub.x == max(b.x, c.x) + facing_a
    and hub.y == max(a.y, c.y) + facing_b
}

// What's known of the new triangle on the side ab.
spec fn is_good_part(
  a: Point,
  b: Point,
  c: Point,
  hub: Point,
  room: Int,
  whole_floor: Levels,
  whole_top: Levels,
) -> Bool {
  has_room(a, b, hub, room)
    and is_under(whole_floor, floor(a, b, hub))
    and is_under(top(a, b, hub), whole_top)
    and passes(levels(c), top(a, b, hub))
    and reaches(floor(a, b, hub), top(b, c, hub))
    and reaches(floor(a, b, hub), top(c, a, hub))
}

proof fn parts_are_good(
  a: Point,
  b: Point,
  c: Point,
  hub: Point,
  facing_a: Int,
  facing_b: Int,
  facing_c: Int,
) {
  require shares_room(a, b, c, hub, facing_a, facing_b, facing_c)
  claim is_good_part(a, b, c, hub, facing_c, floor(a, b, c), top(a, b, c))
  claim is_good_part(b, c, a, hub, facing_a, floor(a, b, c), top(a, b, c))
  claim is_good_part(c, a, b, hub, facing_b, floor(a, b, c), top(a, b, c))
  claim hub.x > floor(a, b, c).x and hub.y > floor(a, b, c).y and -hub.x - hub.y > floor(a, b, c).z
}

proof fn starts_sound(base: [Strategy], points: [Point], rooms: [Int], side: Int) {
  require base.size == 3,
    base.all_distinct(member => member),
    every member in base { member < points.size }
  require rooms.size >= 2, rooms[0] >= 1, rooms[1] >= 1, side == 2 * rooms[0] + rooms[1]
  require points[base[0]].x == 0,
    points[base[0]].y == side,
    points[base[2]].x == side,
    points[base[2]].y == 0
  require points[base[1]].x == rooms[0], points[base[1]].y == rooms[0]
  claim is_sound(fully_linked(base), points, rooms, side)
}

// Whether the hub is where `place` should put it, for an insertion into this triangle.
spec fn is_hub_of(stage: Stage, at: Size, hub: Point, points: [Point], rooms: [Int]) -> Bool {
  count = stage.triangles.size
  if at >= count or count + 2 > rooms.size { return false }
  host = stage.triangles[at]
  (a, b, c) = (point_of(points, host.a), point_of(points, host.b), point_of(points, host.c))
  (facing_a, facing_b) = (rooms[count], rooms[count + 1])
  facing_c = rooms[at] - facing_a - facing_b
  at > 0 and shares_room(a, b, c, hub, facing_a, facing_b, facing_c)
}

spec fn rooms_after(stage: Stage, at: Size, rooms: [Int]) -> [Int] {
  count = stage.triangles.size
  if at >= count or count + 2 > rooms.size { return rooms }
  rooms.with_item_at(at, rooms[at] - rooms[count] - rooms[count + 1])
}

proof fn stays_sound(
  stage: Stage,
  insertion: Insertion,
  hub: Point,
  points: [Point],
  rooms: [Int],
  side: Int,
) {
  require is_sound(stage, points, rooms, side),
    can_take(stage, insertion),
    insertion.strategy < points.size
  require is_hub_of(stage, insertion.at, hub, points, rooms)
  claim is_sound(
    inserted(stage, insertion),
    points.with_item_at(insertion.strategy, hub),
    rooms_after(stage, insertion.at, rooms),
    side,
  )
  claim hub.x + hub.y <= side

  moved = points.with_item_at(insertion.strategy, hub)

  // The hub isn't a member yet, so giving it a point changes nothing that's known.
  ignores_outsiders(stage, insertion.strategy, hub, points, rooms, side)
  inner_stays_sound(stage, insertion, moved, rooms, side)
}

proof fn ignores_outsiders(
  stage: Stage,
  outsider: Strategy,
  point: Point,
  points: [Point],
  rooms: [Int],
  side: Int,
) {
  require is_sound(stage, points, rooms, side),
    outsider < points.size,
    not stage.members.has(outsider)
  claim is_sound(stage, points.with_item_at(outsider, point), rooms, side)
}

proof fn inner_stays_sound(
  stage: Stage,
  insertion: Insertion,
  points: [Point],
  rooms: [Int],
  side: Int,
) {
  require is_sound(stage, points, rooms, side),
    can_take(stage, insertion),
    insertion.strategy < points.size
  require insertion.at > 0,
    is_hub_of(stage, insertion.at, points[insertion.strategy], points, rooms)

  spec after = inserted(stage, insertion)
  claim is_wired(after, points.size)
  claim keeps_clear(after.members, after.links, points)
  claim rooms_clear_links(after, points)
  claim rooms_clear_triangles(after, points)
  claim triangles_are_empty(after, points)
  claim have_rooms(after, points, rooms_after(stage, insertion.at, rooms))
  claim is_framed(after, points, side)

  (host, hub, count) =
    (stage.triangles[insertion.at], points[insertion.strategy], stage.triangles.size)
  (a, b, c) = (point_of(points, host.a), point_of(points, host.b), point_of(points, host.c))
  parts_are_good(
    a,
    b,
    c,
    hub,
    rooms[count],
    rooms[count + 1],
    rooms[insertion.at] - rooms[count] - rooms[count + 1],
  )
}

proof fn frame_is_border(stage: Stage, points: [Point], side: Int) {
  require is_wired(stage, points.size), is_framed(stage, points, side)
  require every at in 0..points.size { stage.members.has(at) }
  claim is_border(stage.triangles[0], points)

  Triangle { a, b, c } = stage.triangles[0]
  prove every at, point in points {
    is_corner(at, stage.triangles[0]) or surround(points[a], points[b], points[c], point)
  } by {
    lies_in_frame(points[a], points[b], points[c], point, side)
  }
}

proof fn lies_in_frame(a: Point, b: Point, apex: Point, point: Point, side: Int) {
  require a.x == 0, a.y == side, b.x == side, b.y == 0
  claim if point.x > apex.x and point.y > apex.y and point.x + point.y < side {
    surround(a, b, apex, point)
  }
}
