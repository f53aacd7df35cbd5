// The algebra behind geometry's lemmas.
part of geometry

proof fn ranges_overlap(a: Int, b: Int, c: Int, d: Int, at: Fractions) {
  require a * at.whole + (b - a) * at.first == c * at.whole + (d - c) * at.second
  claim max(a, b) >= min(c, d) and max(c, d) >= min(a, b)
}

// `turn` is linear along cd, and it's 0 where cd meets ab.
proof fn straddles(a: Point, b: Point, c: Point, d: Point, at: Fractions) {
  require meet(a, b, c, d, at)
  claim not are_on_one_side(a, b, c, d)

  spec across = (c.x - a.x) * at.whole + (d.x - c.x) * at.second
  spec down = (c.y - a.y) * at.whole + (d.y - c.y) * at.second
  parallel(b.x - a.x, b.y - a.y, across, down, at.first)
}

proof fn parallel(x: Int, y: Int, long_x: Int, long_y: Int, scale: Int) {
  require long_x == x * scale, long_y == y * scale
  claim x * long_y - y * long_x == 0
}

// Two vectors that point different ways have no multiple in common but zero.
proof fn equal_multiples(ax: Int, ay: Int, bx: Int, by: Int, first: Int, second: Int) {
  require first >= 0, second >= 0, ax * first == bx * second, ay * first == by * second
  claim if ax * by != ay * bx { first == 0 and second == 0 }
  claim if min(ax, bx) < 0 < max(ax, bx) { first == 0 and second == 0 }
  claim if min(ay, by) < 0 < max(ay, by) { first == 0 and second == 0 }
}
