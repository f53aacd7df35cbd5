// Turns a mesh into a Drawing, whose points are exactly the ones that the picture shows.
import vectors { vec2 }
import ./drawing { Drawing }
import ./geometry { Point }
import ./mesh { Mesh }
import ./placement { Spot }

// A Point counts in hundredths of a pixel.
pub type Pixels = Decimal(2)

// The frame grows with the mesh, so that each strategy has about the same room for its name.
const side_per_root_strategy = 190.0

pub fn draw(mesh: Mesh) -> Drawing {
  claim result.links == mesh.links

  side = side_per_root_strategy * F64(mesh.members.size).sqrt()
  height = side * 0.75.sqrt()
  frame = [vec2(side / 2.0, 0.0), vec2(side, height), vec2(0.0, height)]
  spots = if mesh.members.size < 3 {
    List.filled_by(mesh.members.size, at => vec2(F64(at) * side, 0.0))
  } else {
    placement.place(mesh, placement.outer_triangle(mesh), frame)
  }

  Drawing.of(mesh.links, spots.map(spot => point_at(spot)))
    else panic("triangles of equal area are too thick for rounding to fold one")
}

fn point_at(spot: Spot) -> Point { Point { x: hundredths(spot.x), y: hundredths(spot.y) } }

fn hundredths(pixels: F64) -> Int {
  (pixels * 100.0).round().to_int() else panic("every spot is inside the frame")
}

pub fn spot_at(point: Point) -> Spot { vec2(F64(point.x) / 100.0, F64(point.y) / 100.0) }
