// Turns a mesh into a Drawing, whose points are exactly the ones that the picture shows.
import vectors { vec2 }
import ./border { choose_border, is_weakest }
import ./drawing { Drawing, is_border }
import ./geometry { Coordinate, Point, max_coordinate }
import ./grid
import ./labels
import ./mesh { Mesh, Triangle }
import ./pixels { cell_size, points_at, spot_at }
import ./placement
import ./scores { Score, Scores }
import ./shapes { Circle, Rectangle, Spot }
import ./spread

// The frame grows with the mesh, so that each strategy has about the same room for its name.
const side_per_root_strategy = 170.0
const frame_aspect = 0.7

// In pixels, from the edge of a dot to a link that passes it, and to the edge of another dot.
const link_gap = 2.0
const dot_gap = 16.0

// This many steps take the smallest frame past the range of a Coordinate.
const zoom_step = 1.1
const max_zooms = 120

pub data Layout {
  drawing: Drawing,
  border: Triangle?,  // none if there are too few strategies for a triangle
  radii: List<F64>,
  labels: List<Rectangle>,
  is_spread: Bool,
}

// Whether the layout has just the mesh's links, and a point, a radius and a label for each
// strategy.
pub spec fn shows(layout: Layout, mesh: Mesh) -> Bool {
  layout.drawing.links == mesh.links
    and layout.drawing.points.size == mesh.members.size
    and layout.radii.size == mesh.members.size
    and layout.labels.size == mesh.members.size
}

// Whether its border is drawn around all the rest, and is a triangle with the fewest strong links.
pub spec fn has_weakest_border(layout: Layout, mesh: Mesh, scores: Scores, strong: Score) -> Bool {
  border = layout.border else return mesh.members.size < 3
  is_border(border, layout.drawing.points) and is_weakest(border, mesh, scores, strong)
}

// Spreading uses floats, and is only kept if it passes the exact checks of crossings and the
// border, and has no coordinate above `reach`. Otherwise the mesh goes on the grid, which is
// ungainly but can't fail.
//
// The program always leaves `reach` at its default. Spreading succeeds on every sample, so the
// tests pass a tiny one to force the grid.
pub fn lay_out(
  mesh: Mesh,
  scores: Scores,
  strong: Score,
  radii: [F64],
  label_widths: [F64],
  reach: Coordinate = max_coordinate,
) -> Layout {
  proved require mesh.is_numbered(), mesh.members.size <= grid.max_strategies
  proved require scores.count() == mesh.members.size
  proved require radii.size == mesh.members.size, label_widths.size == mesh.members.size
  claim never panics
  claim terminates
  claim shows(result, mesh) and has_weakest_border(result, mesh, scores, strong)

  border = choose_border(mesh, scores, strong)
  spread_out(mesh, scores, border, radii, label_widths, reach)
    else on_grid(mesh, border, radii, label_widths)
}

spec fn has_border(layout: Layout, border: Triangle?) -> Bool {
  layout.border == border
    and if border is some(triangle) { is_border(triangle, layout.drawing.points) } else { true }
}

fn spread_out(
  mesh: Mesh,
  scores: Scores,
  border: Triangle?,
  radii: [F64],
  label_widths: [F64],
  reach: Coordinate,
) -> Layout? {
  proved require mesh.is_numbered(), mesh.members.size <= grid.max_strategies
  proved require scores.count() == mesh.members.size, mesh.can_have_border(border)
  proved require radii.size == mesh.members.size, label_widths.size == mesh.members.size
  claim never panics
  claim if result is some(layout) { shows(layout, mesh) and has_border(layout, border) }

  var spots = enlarged(mesh, try spread_in_frame(mesh, scores, border), radii)

  // Labels stay the same size as the mesh grows, so in the end they all fit.
  for _ in 0..max_zooms {
    if labels.arrange(spots, radii, mesh.links, label_widths) is some(areas) {
      drawing = try Drawing.of(mesh.links, try points_at(spots, reach))
      if border is some(triangle) and not is_border(triangle, drawing.points) { return none }
      return Layout { drawing, border, radii, labels: areas, is_spread: true }
    }

    for edit spot in spots { spot = spot.scale(zoom_step) }
  }

  none
}

// Each cell has room for the largest dot, and the widest label to its right. What's left of the gap
// between dots keeps each label nearest to its own.
fn on_grid(mesh: Mesh, border: Triangle?, radii: [F64], label_widths: [F64]) -> Layout {
  proved require mesh.is_numbered(), mesh.members.size <= grid.max_strategies
  proved require mesh.can_have_border(border)
  proved require radii.size == mesh.members.size, label_widths.size == mesh.members.size
  claim never panics
  claim shows(result, mesh) and has_border(result, border)

  cell_height = 2.0 * (radii.max() else 0.0) + dot_gap
  cell_width = cell_height + (label_widths.max() else 0.0)
  drawing = grid.draw(mesh, border, cell_size(cell_width), cell_size(cell_height))
  dots = dots_at(drawing.points, radii)
  areas = List.filled_by(dots.size, at => labels.to_the_right(dots[at], label_widths[at]))
  Layout { drawing, border, radii, labels: areas, is_spread: false }
}

fn spread_in_frame(mesh: Mesh, scores: Scores, border: Triangle?) -> List<Spot>? {
  proved require mesh.is_numbered(),
    mesh.members.size <= grid.max_strategies,
    scores.count() == mesh.members.size,
    mesh.can_have_border(border)
  claim never panics
  claim if result is some(spots) { spots.size == mesh.members.size }

  count = mesh.members.size
  side = side_per_root_strategy * F64(count).sqrt()
  triangle = border else return List.filled_by(count, at => vec2(F64(at) * side, 0.0))
  height = side * frame_aspect
  frame = [vec2(side / 2.0, 0.0), vec2(0.0, height), vec2(side, height)]
  spread.spread(mesh, scores, triangle, placement.place(mesh, triangle, frame))
}

// However well they're spread, deeply nested triangles need more room than the frame has.
fn enlarged(mesh: Mesh, spots: [Spot], radii: [F64]) -> List<Spot> {
  proved require mesh.is_numbered(), spots.size == mesh.members.size, radii.size == spots.size
  claim never panics
  claim result.size == spots.size

  var zoom = 1.0
  for triangle in mesh.triangles {
    (a, b, c) = (spots[triangle.a], spots[triangle.b], spots[triangle.c])
    twice_area = (b - a).cross(c - a).abs()
    for (corner, base) in [(triangle.a, b - c), (triangle.b, c - a), (triangle.c, a - b)] {
      zoom = max(zoom, (radii[corner] + link_gap) / (twice_area / base.length()))
    }
  }

  for at, spot in spots {
    for other in 0..at {
      zoom = max(zoom, (radii[at] + radii[other] + dot_gap) / (spot - spots[other]).length())
    }
  }

  spots.map(spot => spot.scale(zoom))
}

fn dots_at(points: [Point], radii: [F64]) -> List<Circle> {
  proved require radii.size == points.size
  claim result.size == points.size

  List.filled_by(points.size, at => Circle { center: spot_at(points[at]), radius: radii[at] })
}

// The smallest rectangle that holds all the dots and labels.
pub fn Layout.bounds(self) -> Rectangle {
  proved require @radii.size == @drawing.points.size

  var low = vec2(0.0, 0.0), high = vec2(0.0, 0.0)
  for area in dots_at(@drawing.points, @radii).map(dot => dot.square()) + @labels {
    low = low.min(area.center - area.half)
    high = high.max(area.center + area.half)
  }

  Rectangle { center: low.mix(high, 0.5), half: (high - low).scale(0.5) }
}
