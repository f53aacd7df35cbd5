fn can_draw(links: [(Int, Int)], places: [(Int, Int)]) -> Bool {
  Drawing.of(links.map(((a, b)) => Pair(a, b)), places.map(((x, y)) => Point { x, y })) is not none
}

test "a square has room for only one diagonal" {
  far = each(1, 1_000_000_000)
  square = [(0, 0), (far, 0), (far, far), (0, far)]
  expect can_draw([(0, 1), (1, 2), (2, 3), (3, 0), (0, 2)], square)
  expect not can_draw([(0, 2), (0, 1), (1, 2), (2, 3), (3, 0), (1, 3)], square)
}

test "a link needs a point at each end" { expect not can_draw([(0, 1)], [(0, 0)]) }

// On a grid of three by three, two segments that meet do so at a whole number of 840ths.
fn places_along(from: (Int, Int), to: (Int, Int)) -> Set<(Int, Int)> {
  Set.of(List.filled_by(841, step => {
    (840 * from.0 + (to.0 - from.0) * step, 840 * from.1 + (to.1 - from.1) * step)
  }))
}

fn grid_place(index: Int) -> (Int, Int) { (index % 3, index / 3) }

test "separate links can be drawn just when they share no place" {
  for code in 0..9 * 9 * 9 * 9 {
    places = [code % 9, code / 9 % 9, code / 81 % 9, code / 729].map(index => grid_place(index))
    if places[0] == places[1] or places[2] == places[3] { continue }
    touch = places_along(places[0], places[1]).has_any(places_along(places[2], places[3]))
    expect can_draw([(0, 1), (2, 3)], places) == not touch
  }
}

test "links from one strategy can be drawn just when they share no other place" {
  (hub, a, b) = each((0, 1, 2), (1, 0, 2), (1, 2, 0), (2, 0, 1))
  for code in 0..9 * 9 * 9 {
    places = [code % 9, code / 9 % 9, code / 81].map(index => grid_place(index))
    if Set.of(places).size < 3 { continue }
    common = places_along(places[hub], places[a]).intersection(places_along(places[hub], places[b]))
    expect can_draw([(hub, a), (hub, b)], places) == (common.size == 1)
  }
}

test "a border has every other point inside it, and turns the other way" {
  corners = [Point { x: 0, y: 9 }, Point { x: 9, y: 0 }, Point { x: 0, y: 0 }]
  (point, is_inside) =
    each(((1, 1), true), ((0, 1), false), ((1, 0), false), ((4, 5), false), ((9, 9), false))
  points = corners[..] + [Point { x: point.0, y: point.1 }]
  expect is_border(Triangle { a: 0, b: 1, c: 2 }, points) == is_inside
  expect not is_border(Triangle { a: 0, b: 2, c: 1 }, points)
}
