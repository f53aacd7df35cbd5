// Draws any mesh on a grid, in whole numbers, in a way that's proved to cross no links.
//
// This is Schnyder's method. A point has a level in three directions: x, y and z = -x - y. Each
// strategy is further in one of them than both ends of any link that isn't its own, and that rules
// out a crossing. To keep it so, each triangle reserves room for all that will be inserted into it.
part proofs/grid, proofs/levels

import ./drawing { Drawing, is_border, is_uncrossed }
import ./geometry { Point, are_disjoint, diverge, max_coordinate, surround, turn }
import ./mesh {
  Insertion, Mesh, Stage, Triangle, can_take, fully_linked, inserted, is_corner, pair_of,
}
import ./regrowth { is_grown_inside, regrow }
import ./scores { Pair, Strategy }

// The most cells that the grid needs on each axis, for each strategy.
const cells_per_strategy = 4

// No machine could hold the scores of this many.
pub const max_strategies = max_coordinate / cells_per_strategy

// Gives each strategy a cell of its own. The cells are made smaller if the grid wouldn't fit.
pub fn draw(mesh: Mesh, border: Triangle?, cell_width: Size, cell_height: Size) -> Drawing {
  proved require mesh.is_numbered(),
    mesh.members.size <= max_strategies,
    mesh.can_have_border(border)
  proved require cell_width > 0, cell_height > 0
  claim never panics
  claim terminates
  claim result.links == mesh.links and result.points.size == mesh.members.size
  claim if border is some(triangle) { is_border(triangle, result.points) }

  count = mesh.members.size
  cells = if border is some(triangle) {
    place(regrow(mesh, triangle))
  } else {
    List.filled_by(count, at => Point { x: at, y: 0 })
  }

  largest = max_strategies / max(count, 1)
  (width, height) = (min(cell_width, largest), min(cell_height, largest))

  points = cells.map(cell => Point { x: cell.x * width, y: cell.y * height })
  prove is_uncrossed(mesh.links, cells) by {
    if count >= 3 { clear_links_are_uncrossed(mesh.members, mesh.links, cells) }
  }

  proof stretching_crosses_nothing(mesh.links, cells, points, width, height)
  prove if border is some(triangle) { is_border(triangle, points) } by {
    if border is some(triangle) {
      stretching_keeps_border(triangle, cells, points, width, height)
    }
  }

  Drawing.of(mesh.links, points) else panic("the grid has no crossings")
}

// The first triangle is the border, and two of its corners lie on the axes.
fn place(mesh: Mesh) -> List<Point> {
  proved require 3 <= mesh.members.size <= max_strategies
  proved require mesh.is_numbered(), is_grown_inside(mesh, mesh.triangles[0])
  claim never panics
  claim terminates
  claim result.size == mesh.members.size and keeps_clear(mesh.members, mesh.links, result)
  claim every point in result { point.x + point.y <= cells_per_strategy * mesh.members.size }
  claim is_border(mesh.triangles[0], result)

  var so_far = Mesh.of_base(mesh.base), rooms = rooms_needed(mesh.insertions)
  var points = List.filled(mesh.members.size, Point { x: 0, y: 0 })
  side = 2 * rooms[0] + rooms[1]
  border = so_far.triangles[0]
  points[border.a] = Point { x: 0, y: side }
  points[border.b] = Point { x: side, y: 0 }
  points[border.c] = Point { x: rooms[0], y: rooms[0] }
  proof starts_sound(mesh.base, points, rooms, side)
  for step, insertion in mesh.insertions {
    invariant so_far.base == mesh.base and so_far.insertions == mesh.insertions[..step]
    invariant so_far.members == mesh.members[..step + 3]
    invariant rooms == rooms_at(mesh.insertions, step)

    // This limits the size of the grid.
    invariant points.size == mesh.members.size
      and every point in points { point.x + point.y <= side }
    invariant is_sound(so_far.stage(), points, rooms, side)

    Insertion { strategy, at } = insertion
    host = so_far.triangles[at]
    (a, b, c) = (points[host.a], points[host.b], points[host.c])
    (facing_a, facing_b) = (rooms[2 * step + 2], rooms[2 * step + 3])
    spec before = points
    spec rooms_before = rooms
    rooms[at] -= facing_a + facing_b
    points[strategy] = inside(a, b, c, facing_a, facing_b, rooms[at])

    proof stays_sound(so_far.stage(), insertion, points[strategy], before, rooms_before, side)
    so_far.insert(insertion)
  }

  proof pigeonhole_in_range(mesh.members, member => member, 0, mesh.members.size)
  proof frame_is_border(so_far.stage(), points, side)
  points
}

// For each triangle as it's first made, how many of the finished mesh's triangles lie in it.
fn rooms_needed(insertions: [Insertion]) -> List<Int> {
  proved require insertions.size <= max_strategies, are_in_range(insertions)
  claim never panics
  claim result == rooms_at(insertions, 0)

  var rooms = List.filled(2 * insertions.size + 2, 1)
  for step, insertion in reverse insertions {
    invariant rooms == rooms_at(insertions, step)

    rooms[insertion.at] += rooms[2 * step + 2] + rooms[2 * step + 3]
  }

  rooms
}

// The point that shares a triangle's room among the three that replace it, one facing each corner.
fn inside(a: Point, b: Point, c: Point, facing_a: Int, facing_b: Int, facing_c: Int) -> Point {
  proved require min(facing_a, min(facing_b, facing_c)) >= 1,
    has_room(a, b, c, facing_a + facing_b + facing_c)
  claim never panics
  claim shares_room(a, b, c, result, facing_a, facing_b, facing_c)

  (right, down) = if a.x > max(b.x, c.x) {
    (facing_a, facing_b)
  } else if b.x > c.x {
    (facing_b, facing_c)
  } else {
    (facing_c, facing_a)
  }

  Point { x: middle(a.x, b.x, c.x) + right, y: middle(a.y, b.y, c.y) + down }
}

fn middle(a: Int, b: Int, c: Int) -> Int { max(min(a, b), min(max(a, b), c)) }
