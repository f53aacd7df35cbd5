// Converts between pixels and the whole numbers of a Point, which counts in hundredths of a pixel.
import vectors { vec2 }
import ./geometry { Coordinate, Point, max_coordinate }
import ./shapes { Spot }

type Pixels = Decimal(2)

const units_per_pixel = F64(Pixels(1).units)

pub fn spot_at(point: Point) -> Spot {
  vec2(F64(point.x) / units_per_pixel, F64(point.y) / units_per_pixel)
}

// Returns none if a coordinate would be below 0 or above `reach`.
pub fn points_at(spots: [Spot], reach: Coordinate) -> List<Point>? {
  claim never panics
  claim if result is some(points) { points.size == spots.size }

  var points = List<Point>()
  for spot in spots {
    points.push(Point { x: try nearest_units(spot.x, reach), y: try nearest_units(spot.y, reach) })
  }

  points
}

fn nearest_units(pixels: F64, reach: Coordinate) -> Int? {
  (pixels * units_per_pixel).round().to_int(0, reach)
}

// The width or height of a cell of the grid, in a Point's units.
pub fn cell_size(pixels: F64) -> Size {
  (pixels * units_per_pixel).to_int_clamped(1, max_coordinate)
}

// A coordinate in pixels, for the SVG. It isn't rounded, since that could make links cross.
pub fn exact(coordinate: Coordinate) -> Text { Pixels.units(coordinate).text() }
