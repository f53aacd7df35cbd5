// Why links can't cross if each strategy passes, in some direction, every link but its own.
part of grid

proof fn clear_links_are_uncrossed(members: [Strategy], links: [Pair], points: [Point]) {
  require keeps_clear(members, links, points), links.all_distinct(link => link)
  require every link in links {
    members.has(link.low) and members.has(link.high) and link.high < points.size
  }

  claim is_uncrossed(links, points)

  prove every later in 0..links.size {
    every earlier in 0..later { drawing.are_apart(links[later], links[earlier], points) }
  } by {
    (one, other) = (links[later], links[earlier])
    (a, b, c, d) = (points[one.low], points[one.high], points[other.low], points[other.high])
    passing_links_diverge(a, b, d)
    passing_links_diverge(a, b, c)
    passing_links_diverge(b, a, d)
    passing_links_diverge(b, a, c)
    passing_links_are_disjoint(a, b, c, d)
  }
}

spec fn clears(p: Point, from: Point, to: Point) -> Bool { passes(levels(p), link_top(from, to)) }

proof fn passing_links_diverge(hub: Point, a: Point, b: Point) {
  claim if clears(a, hub, b) and clears(b, hub, a) { diverge(hub, a, b) }

  in_line(hub, a, b)
}

proof fn passing_links_are_disjoint(a: Point, b: Point, c: Point, d: Point) {
  claim if clears(a, c, d) and clears(b, c, d) and clears(c, a, b) and clears(d, a, b) {
    are_disjoint(a, b, c, d)
  }

  // There are four ends and three directions, so both ends of one link pass the other in the same
  // one.
  diagonal_separates(a, b, c, d)
  diagonal_separates(c, d, a, b)
}

proof fn diagonal_separates(a: Point, b: Point, c: Point, d: Point) {
  claim if max(a.x + a.y, b.x + b.y) < min(c.x + c.y, d.x + d.y) { are_disjoint(a, b, c, d) }

  level = max(a.x + a.y, b.x + b.y)
  (past_c, past_d) = (c.x + c.y - level, d.x + d.y - level)
  (short_a, short_b) = (level - a.x - a.y, level - b.x - b.y)

  // If each link straddles the other's line, this can only hold with all four ends in one line.
  prove turn(a, b, c) * past_d - turn(a, b, d) * past_c
    == turn(c, d, a) * short_b - turn(c, d, b) * short_a
  if max(a.x + a.y, b.x + b.y) < min(c.x + c.y, d.x + d.y) and not are_disjoint(a, b, c, d) {
    all_are_zero(
      turn(a, b, c),
      turn(a, b, d),
      turn(c, d, a),
      turn(c, d, b),
      short_a,
      short_b,
      past_c,
      past_d,
    )
    in_line(a, b, c)
    in_line(a, b, d)
    in_line(c, d, a)
  }
}

proof fn all_are_zero(
  c: Int,
  d: Int,
  a: Int,
  b: Int,
  short_a: Int,
  short_b: Int,
  past_c: Int,
  past_d: Int,
) {
  require short_a >= 0, short_b >= 0, past_c > 0, past_d > 0
  require min(c, d) <= 0 <= max(c, d), min(a, b) <= 0 <= max(a, b)
  require c - d == b - a, c * past_d - d * past_c == a * short_b - b * short_a
  claim a == 0 and b == 0 and c == 0 and d == 0
}

// Whether two steps raise and lower the same levels, or the opposite ones, or one is no step at
// all.
spec fn are_aligned(x: Int, y: Int, other_x: Int, other_y: Int) -> Bool {
  (x == 0 and y == 0)
    or (other_x == 0 and other_y == 0)
    or (have_same_sign(x, other_x)
      and have_same_sign(y, other_y)
      and have_same_sign(x + y, other_x + other_y))
    or (have_same_sign(x, -other_x)
      and have_same_sign(y, -other_y)
      and have_same_sign(x + y, -other_x - other_y))
}

spec fn have_same_sign(p: Int, q: Int) -> Bool { (p > 0) == (q > 0) and (p < 0) == (q < 0) }

proof fn in_line(a: Point, b: Point, c: Point) {
  claim if turn(a, b, c) == 0 {
    are_aligned(b.x - a.x, b.y - a.y, c.x - a.x, c.y - a.y)
      and are_aligned(b.x - a.x, b.y - a.y, c.x - b.x, c.y - b.y)
      and are_aligned(c.x - a.x, c.y - a.y, c.x - b.x, c.y - b.y)
  }
}

proof fn stretching_crosses_nothing(
  links: [Pair],
  cells: [Point],
  points: [Point],
  width: Int,
  height: Int,
) {
  require is_uncrossed(links, cells), width > 0, height > 0, points.size == cells.size
  require every at, cell in cells { is_stretched(cell, points[at], width, height) }
  claim is_uncrossed(links, points)

  prove every later in 0..links.size {
    every earlier in 0..later { drawing.are_apart(links[later], links[earlier], points) }
  } by {
    (a, b, c, d) = (links[later].low, links[later].high, links[earlier].low, links[earlier].high)
    stretching_keeps_shape(cells, points, a, b, c, width, height)
    stretching_keeps_shape(cells, points, a, b, d, width, height)
    stretching_keeps_shape(cells, points, c, d, a, width, height)
    stretching_keeps_shape(cells, points, c, d, b, width, height)
  }
}

proof fn stretching_keeps_border(
  border: Triangle,
  cells: [Point],
  points: [Point],
  width: Int,
  height: Int,
) {
  require is_border(border, cells), width > 0, height > 0, points.size == cells.size
  require every at, cell in cells { is_stretched(cell, points[at], width, height) }
  claim is_border(border, points)

  Triangle { a, b, c } = border
  prove every at in 0..points.size {
    is_corner(at, border) or surround(points[a], points[b], points[c], points[at])
  } by {
    stretching_keeps_shape(cells, points, a, b, at, width, height)
    stretching_keeps_shape(cells, points, b, c, at, width, height)
    stretching_keeps_shape(cells, points, c, a, at, width, height)
  }
}

spec fn is_stretched(cell: Point, point: Point, width: Int, height: Int) -> Bool {
  opaque
  point.x == cell.x * width and point.y == cell.y * height
}

proof fn stretching_keeps_shape(
  cells: [Point],
  points: [Point],
  a: Size,
  b: Size,
  c: Size,
  width: Int,
  height: Int,
) {
  require width > 0, height > 0, points.size == cells.size, max(a, max(b, c)) < cells.size
  require every at, cell in cells { is_stretched(cell, points[at], width, height) }
  claim have_same_sign(turn(cells[a], cells[b], cells[c]), turn(points[a], points[b], points[c]))
  claim keeps_order(cells, points, a, b)
    and keeps_order(cells, points, a, c)
    and keeps_order(cells, points, b, c)

  stretched_turn(cells[a], cells[b], cells[c], points[a], points[b], points[c], width, height)
}

spec fn keeps_order(cells: [Point], points: [Point], a: Size, b: Size) -> Bool {
  max(a, b) < min(cells.size, points.size)
    and have_same_sign(cells[a].x - cells[b].x, points[a].x - points[b].x)
    and have_same_sign(cells[a].y - cells[b].y, points[a].y - points[b].y)
}

proof fn stretched_turn(
  a: Point,
  b: Point,
  c: Point,
  far_a: Point,
  far_b: Point,
  far_c: Point,
  width: Int,
  height: Int,
) {
  require width > 0, height > 0
  require is_stretched(a, far_a, width, height),
    is_stretched(b, far_b, width, height),
    is_stretched(c, far_c, width, height)
  claim have_same_sign(turn(a, b, c), turn(far_a, far_b, far_c))

  prove turn(far_a, far_b, far_c) == turn(a, b, c) * (width * height)
}
