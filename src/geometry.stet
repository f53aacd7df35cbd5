// Exact tests on points and straight segments.
part proofs/geometry

// This lets a cross product fit in an Int.
pub const max_coordinate = 1_000_000_000

pub type Coordinate = Int where 0 <= it <= max_coordinate

pub data Point { x: Coordinate, y: Coordinate }

// Twice the triangle's area. The sign says which side of the line from a to b has c.
pub fn turn(a: Point, b: Point, c: Point) -> Int {
  (b.x - a.x) * (c.y - a.y) - (b.y - a.y) * (c.x - a.x)
}

// Whether the point is inside the triangle abc, whose own `turn` is then negative.
pub fn surround(a: Point, b: Point, c: Point, point: Point) -> Bool {
  turn(a, b, point) < 0 and turn(b, c, point) < 0 and turn(c, a, point) < 0
}

// Whether the segments ab and cd have no point in common.
pub fn are_disjoint(a: Point, b: Point, c: Point, d: Point) -> Bool {
  max(a.x, b.x) < min(c.x, d.x)
    or max(c.x, d.x) < min(a.x, b.x)
    or max(a.y, b.y) < min(c.y, d.y)
    or max(c.y, d.y) < min(a.y, b.y)
    or are_on_one_side(a, b, c, d)
    or are_on_one_side(c, d, a, b)
}

fn are_on_one_side(a: Point, b: Point, c: Point, d: Point) -> Bool {
  (turn(a, b, c) > 0 and turn(a, b, d) > 0) or (turn(a, b, c) < 0 and turn(a, b, d) < 0)
}

// Whether the segments from the hub to a and to b leave it in different directions.
pub fn diverge(hub: Point, a: Point, b: Point) -> Bool {
  turn(hub, a, b) != 0
    or min(a.x, b.x) < hub.x < max(a.x, b.x)
    or min(a.y, b.y) < hub.y < max(a.y, b.y)
}

// A place on each of two segments: first/whole of the way along one, and second/whole along the
// other. Coordinates are whole numbers, so segments that meet at all meet at such a place.
pub data Fractions { first: Int, second: Int, whole: Int }
  where 0 <= first <= whole and 0 <= second <= whole and whole > 0

// What it means for the segments ab and cd to meet. This owes nothing to the tests above.
pub spec fn meet(a: Point, b: Point, c: Point, d: Point, at: Fractions) -> Bool {
  a.x * at.whole + (b.x - a.x) * at.first == c.x * at.whole + (d.x - c.x) * at.second
    and a.y * at.whole + (b.y - a.y) * at.first == c.y * at.whole + (d.y - c.y) * at.second
}

pub proof fn disjoint_segments_never_meet(a: Point, b: Point, c: Point, d: Point, at: Fractions) {
  require are_disjoint(a, b, c, d)
  claim not meet(a, b, c, d, at)

  if meet(a, b, c, d, at) {
    // Segments that meet overlap from side to side.
    ranges_overlap(a.x, b.x, c.x, d.x, at)

    // They overlap from top to bottom too, and each straddles the other's line.
    ranges_overlap(a.y, b.y, c.y, d.y, at)
    straddles(a, b, c, d, at)
    straddles(c, d, a, b, Fractions { first: at.second, second: at.first, whole: at.whole })
  }
}

pub proof fn only_hub_is_shared(hub: Point, a: Point, b: Point, at: Fractions) {
  require diverge(hub, a, b), meet(hub, a, hub, b, at)
  claim at.first == 0 and at.second == 0

  equal_multiples(a.x - hub.x, a.y - hub.y, b.x - hub.x, b.y - hub.y, at.first, at.second)
}
