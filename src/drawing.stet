// Where each strategy is drawn. A Drawing with links that cross can't be made.
import ./geometry { Fractions, Point, are_disjoint, diverge, meet, surround }
import ./mesh { Triangle }
import ./scores { Pair, Strategy }

pub type Drawing { pub readonly links: List<Pair>, pub readonly points: List<Point> }
  claim is_uncrossed(@links, @points)

// Returns none if two links would cross, touch or overlap.
pub fn Drawing.of(links: [Pair], points: [Point]) -> Drawing? {
  claim never panics
  claim (result is not none) == is_uncrossed(links, points)
  claim if result is some(drawing) { drawing.links == links and drawing.points == points }

  if links.any(link => link.high >= points.size) { return none }
  for at, link in links {
    if not links[..at].all(earlier => are_apart(link, earlier, points)) { return none }
  }

  Drawing { links, points }
}

pub spec fn is_uncrossed(links: [Pair], points: [Point]) -> Bool {
  (every link in links { link.high < points.size }) and every later in 0..links.size {
    every earlier in 0..later { are_apart(links[later], links[earlier], points) }
  }
}

// Whether two links have no point in common, but for a strategy that they share.
pub fn are_apart(one: Pair, other: Pair, points: [Point]) -> Bool {
  require one.high < points.size, other.high < points.size

  (a, b, c, d) = (points[one.low], points[one.high], points[other.low], points[other.high])
  if one.low == other.low { return diverge(a, b, d) }
  if one.low == other.high { return diverge(a, b, c) }
  if one.high == other.low { return diverge(b, a, d) }
  if one.high == other.high { return diverge(b, a, c) }
  are_disjoint(a, b, c, d)
}

// Whether all the other points lie inside this triangle. It then turns the other way from the rest.
pub fn is_border(triangle: Triangle, points: [Point]) -> Bool {
  if max(triangle.a, max(triangle.b, triangle.c)) >= points.size { return false }
  (a, b, c) = (points[triangle.a], points[triangle.b], points[triangle.c])
  every at, point in points { triangle.corners().has(at) or surround(a, b, c, point) }
}

// Whether going part/whole of the way along the link reaches this one of its ends.
spec fn reaches(link: Pair, part: Int, whole: Int, end: Strategy) -> Bool {
  (part == 0 and end == link.low) or (part == whole and end == link.high)
}

spec fn are_both_at(one: Pair, other: Pair, at: Fractions, end: Strategy) -> Bool {
  reaches(one, at.first, at.whole, end) and reaches(other, at.second, at.whole, end)
}

// The harm that a Drawing rules out: two of its links meet only at a strategy that they both end
// at.
pub proof fn links_never_cross(drawing: Drawing, later: Size, earlier: Size, at: Fractions) {
  require earlier < later < drawing.links.size

  spec one = drawing.links[later]
  spec other = drawing.links[earlier]
  spec points = drawing.points
  claim if meet(points[one.low], points[one.high], points[other.low], points[other.high], at) {
    are_both_at(one, other, at, one.low) or are_both_at(one, other, at, one.high)
  }

  (a, b, c, d) = (points[one.low], points[one.high], points[other.low], points[other.high])
  (first, second, whole) = (at.first, at.second, at.whole)
  if not meet(a, b, c, d, at) { return }

  // Where the links share an end, measure along both from there.
  if one.low == other.low {
    geometry.only_hub_is_shared(a, b, d, at)
  } else if one.low == other.high {
    geometry.only_hub_is_shared(a, b, c, Fractions { ..at, second: whole - second })
  } else if one.high == other.low {
    geometry.only_hub_is_shared(b, a, d, Fractions { ..at, first: whole - first })
  } else if one.high == other.high {
    geometry.only_hub_is_shared(b, a, c, Fractions {
      first: whole - first,
      second: whole - second,
      whole,
    })
  } else {
    geometry.disjoint_segments_never_meet(a, b, c, d, at)
  }
}
