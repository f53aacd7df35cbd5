// Moves spots downhill on an energy, by limited-memory BFGS. Plain gradient descent barely moves a
// nest of thin triangles, whose corners can only travel together.
import ./shapes { Spot }

// An energy, and how fast it rises as each spot moves.
pub data Slope { energy: F64, gradient: List<Spot> }

// How the spots and the gradient changed in an earlier step, which shows how the energy curves.
data Step { moved: List<Spot>, turned: List<Spot>, curvature: F64 }

spec fn have_size(history: [Step], size: Int) -> Bool {
  every step in history { step.moved.size == size and step.turned.size == size }
}

const remembered_steps = 12
const max_halvings = 50

// Takes at most `max_steps` steps, each to a lower energy. `slope_at` returns none for spots that
// aren't allowed, and no step ends at those. Returns none if the start is one of them.
pub fn descend(start: [Spot], max_steps: Size, slope_at: fn([Spot]) -> Slope?) -> List<Spot>? {
  var spots = copy start, history = List<Step>()
  var slope = try slope_at(spots)
  for _ in 0..max_steps {
    invariant spots.size == start.size and slope.gradient.size == start.size
    invariant have_size(history, start.size)

    direction = downhill(slope.gradient, history)
    (next, next_slope) = search(spots, slope, direction, slope_at) else break

    moved = plus(next, spots, -1.0)
    turned = plus(next_slope.gradient, slope.gradient, -1.0)
    curvature = dot(moved, turned)
    if curvature > 0.0 { history.push(Step { moved, turned, curvature }) }
    if history.size > remembered_steps { _ = history.remove(0) }
    spots = next
    slope = next_slope
  }

  spots
}

fn downhill(gradient: [Spot], history: [Step]) -> List<Spot> {
  proved require have_size(history, gradient.size)
  claim never panics
  claim result.size == gradient.size

  var direction = gradient.map(part => part.scale(-1.0))
  var shares = List.filled(history.size, 0.0)
  for at, step in reverse history {
    shares[at] = dot(step.moved, direction) / step.curvature
    direction = plus(direction, step.turned, -shares[at])
  }

  if history.last() is some(latest) {
    stride = latest.curvature / dot(latest.turned, latest.turned)
    for edit part in direction { part = part.scale(stride) }
  }

  for at, step in history {
    direction =
      plus(direction, step.moved, shares[at] - dot(step.turned, direction) / step.curvature)
  }

  direction
}

// Halves the stride until it leads somewhere that's allowed and lower. Returns none at the bottom.
fn search(
  spots: [Spot],
  slope: Slope,
  direction: [Spot],
  slope_at: fn([Spot]) -> Slope?,
) -> (List<Spot>, Slope)? {
  var stride = 1.0
  for _ in 0..max_halvings {
    next = plus(spots, direction, stride)
    if slope_at(next) is some(found) and found.energy < slope.energy { return (next, found) }
    stride /= 2.0
  }

  none
}

fn plus(base: [Spot], extra: [Spot], times: F64) -> List<Spot> {
  claim result.size == base.size

  List.filled_by(base.size, at => base[at] + extra[at].scale(times))
}

fn dot(a: [Spot], b: [Spot]) -> F64 {
  var total = 0.0
  for at, part in a { total += part.dot(b[at]) }
  total
}
