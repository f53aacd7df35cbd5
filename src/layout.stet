// Turns a mesh into a Drawing, whose points are exactly the ones that the picture shows.
import vectors { vec2 }
import ./drawing { Drawing }
import ./geometry { Point }
import ./labels { Rectangle }
import ./mesh { Mesh }
import ./placement { Spot }
import ./scores { Scores }
import ./spread

// A Point counts in hundredths of a pixel.
pub type Pixels = Decimal(2)

// The frame grows with the mesh, so that each strategy has about the same room for its name.
const side_per_root_strategy = 170.0
const frame_aspect = 0.7

// In pixels, from a strategy's center to a link that passes it, and to another strategy's center.
const min_clearance = 9.0
const min_distance = 30.0

const zoom_step = 1.1

pub data Layout { drawing: Drawing, labels: List<Rectangle> }

pub fn lay_out(mesh: Mesh, scores: Scores, label_widths: [F64]) -> Layout {
  claim result.drawing.links == mesh.links

  var spots = enlarged(mesh, spread_in_frame(mesh, scores))

  // Labels stay the same size as the mesh grows, so in the end they all fit.
  loop {
    if labels.arrange(spots, mesh.links, label_widths) is some(areas) {
      drawing = Drawing.of(mesh.links, spots.map(spot => point_at(spot)))
        else panic("no triangle is turned over, or thin enough for rounding to turn it")
      return Layout { drawing, labels: areas }
    }

    for edit spot in spots { spot = spot.scale(zoom_step) }
  }
}

fn spread_in_frame(mesh: Mesh, scores: Scores) -> List<Spot> {
  count = mesh.members.size
  side = side_per_root_strategy * F64(count).sqrt()
  if count < 3 {
    return List.filled_by(count, at => vec2(F64(at) * side, 0.0))
  }

  height = side * frame_aspect
  frame = [vec2(side / 2.0, 0.0), vec2(0.0, height), vec2(side, height)]
  outer = placement.outer_triangle(mesh)
  spread.spread(mesh, scores, outer, placement.place(mesh, outer, frame))
}

// However well they're spread, deeply nested triangles need more room than the frame has.
fn enlarged(mesh: Mesh, spots: [Spot]) -> List<Spot> {
  var zoom = 1.0
  for triangle in mesh.triangles {
    (a, b, c) = (spots[triangle.a], spots[triangle.b], spots[triangle.c])
    longest_side = max((a - b).length(), max((b - c).length(), (c - a).length()))
    least_height = (b - a).cross(c - a).abs() / longest_side
    zoom = max(zoom, min_clearance / least_height)
  }

  for at, spot in spots {
    for other in spots[..at] { zoom = max(zoom, min_distance / (spot - other).length()) }
  }

  spots.map(spot => spot.scale(zoom))
}

fn point_at(spot: Spot) -> Point { Point { x: hundredths(spot.x), y: hundredths(spot.y) } }

fn hundredths(pixels: F64) -> Int {
  (pixels * 100.0).round().to_int() else panic("every spot is inside the frame")
}

pub fn spot_at(point: Point) -> Spot { vec2(F64(point.x) / 100.0, F64(point.y) / 100.0) }

// The smallest rectangle that holds all the dots and labels.
pub fn Layout.bounds(self) -> Rectangle {
  var low = vec2(0.0, 0.0), high = vec2(0.0, 0.0)
  dots = @drawing.points.map(point => labels.square(spot_at(point), labels.dot_radius))
  for area in dots + @labels {
    low = low.min(area.center - area.half)
    high = high.max(area.center + area.half)
  }

  Rectangle { center: low.mix(high, 0.5), half: (high - low).scale(0.5) }
}
