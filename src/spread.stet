// Spreads a flat mesh for legibility, by lowering an energy that says what's hard to read.
import vectors { vec2 }
import ./descent { Slope }
import ./mesh { Mesh, Triangle }
import ./scores { Pair, Scores, are_within }
import ./shapes { Spot }

const max_steps = 1500

// Each of these distances, in pixels, is where that fault costs one unit of energy.
const clearance = 22.0   // from a strategy to a link that isn't its own
const elbow_room = 70.0  // from one strategy to another
const tether = 200.0     // along the strongest link

// Names are wider than they're tall, so a gap counts for less from side to side.
const sideways = 0.7

data Spring { link: Pair, stiffness: F64 }

// The border's corners stay where they are, and no triangle is turned over. Returns none if one is
// to begin with.
pub fn spread(mesh: Mesh, scores: Scores, border: Triangle, start: [Spot]) -> List<Spot>? {
  proved require mesh.is_numbered(), mesh.triangles.has(border)
  proved require scores.count() == mesh.members.size, start.size == mesh.members.size
  claim never panics
  claim if result is some(spots) { spots.size == start.size }

  inner = mesh.triangles.filter(triangle => triangle != border)
  springs = springs_for(mesh.links, scores)
  prove are_drawn(inner, springs, start.size)
  descent.descend(start, max_steps, spots => {
    var slope = try slope_at(spots, inner, springs)
    for corner in border.corners() { slope.gradient[corner] = vec2(0.0, 0.0) }
    slope
  })
}

// Stronger links pull harder, whatever scale the scores are on, so alike strategies gather.
fn springs_for(links: [Pair], scores: Scores) -> List<Spring> {
  proved require are_within(links, scores.count())
  claim never panics
  claim every spring in result { spring.link.high < scores.count() }

  ranked = links.map(link => scores.of_pair(link)).sorted()
  links.map(link => {
    weaker = ranked.partition_point(score => score < scores.of_pair(link))
    Spring { link, stiffness: F64(weaker) / F64(links.size) / (tether * tether) }
  })
}

spec fn are_drawn(triangles: [Triangle], springs: [Spring], count: Int) -> Bool {
  (every triangle in triangles { max(triangle.a, max(triangle.b, triangle.c)) < count })
    and every spring in springs { spring.link.high < count }
}

// Returns none if a triangle is flat or turned over.
fn slope_at(spots: [Spot], inner: [Triangle], springs: [Spring]) -> Slope? {
  proved require are_drawn(inner, springs, spots.size)
  claim never panics
  claim if result is some(slope) { slope.gradient.size == spots.size }

  var slope = Slope { energy: 0.0, gradient: List.filled(spots.size, vec2(0.0, 0.0)) }
  for triangle in inner {
    if not (twice_area(spots, triangle) > 0.0) { return none }
    add_thinness(edit slope, spots, triangle)
  }

  for spring in springs { add_stretch(edit slope, spots, spring) }
  add_crowding(edit slope, spots)
  slope
}

fn twice_area(spots: [Spot], triangle: Triangle) -> F64 {
  (spots[triangle.b] - spots[triangle.a]).cross(spots[triangle.c] - spots[triangle.a])
}

// Adds (clearance / height)^2 for each of the triangle's three heights. That grows without limit as
// the triangle flattens, so it walls each strategy off from the links around it.
fn add_thinness(edit slope: Slope, spots: [Spot], triangle: Triangle) {
  corners = triangle.corners()
  (a, b, c) = (spots[triangle.a], spots[triangle.b], spots[triangle.c])
  area = twice_area(spots, triangle)
  weight = (clearance / area).powi(2)
  energy = weight * ((a - b).length_squared() + (b - c).length_squared() + (c - a).length_squared())
  slope.energy += energy
  for at, corner in corners {
    (here, next, last) = (spots[corner], spots[corners[(at + 1) % 3]], spots[corners[(at + 2) % 3]])
    slope.gradient[corner] += (here.scale(2.0) - next - last).scale(2.0 * weight)
      - (last - next).perpendicular().scale(2.0 * energy / area)
  }
}

fn add_stretch(edit slope: Slope, spots: [Spot], spring: Spring) {
  gap = spots[spring.link.high] - spots[spring.link.low]
  slope.energy += spring.stiffness * gap.length_squared()
  slope.gradient[spring.link.high] += gap.scale(2.0 * spring.stiffness)
  slope.gradient[spring.link.low] -= gap.scale(2.0 * spring.stiffness)
}

// Adds (elbow_room / distance)^4 for every two strategies.
fn add_crowding(edit slope: Slope, spots: [Spot]) {
  squash = vec2(sideways * sideways, 1.0)
  for high, spot in spots {
    for low in 0..high {
      gap = spot - spots[low]
      nearness = 1.0 / gap.dot(gap.times(squash))
      energy = (elbow_room * elbow_room * nearness).powi(2)
      push = gap.times(squash).scale(4.0 * energy * nearness)
      slope.energy += energy
      slope.gradient[high] -= push
      slope.gradient[low] += push
    }
  }
}
