import ./samples { Shape, SmallCount, sample_scores }

// Replays a mesh by the spec's words, from its members and links alone.
fn expect_greedy_growth(mesh: Mesh, scores: Scores) {
  [a, b, c, d, ..] = mesh.members else panic("the mesh starts with four")
  expect Set.of(mesh.links[..6])
    == Set.of([Pair(a, b), Pair(a, c), Pair(a, d), Pair(b, c), Pair(b, d), Pair(c, d)])

  var faces: List<Set<Strategy>> = [
    Set.of([a, b, c]),
    Set.of([a, b, d]),
    Set.of([a, c, d]),
    Set.of([b, c, d]),
  ]
  for step in 4..mesh.members.size {
    joiner = mesh.members[step]
    new_links = mesh.links[3 * step - 6..3 * step - 3]
    host = Set.of(new_links.map(link => if link.low == joiner { link.high } else { link.low }))
    expect new_links.all(link => link.low == joiner or link.high == joiner)

    taken = model_total(scores, joiner, host)
    for rival in mesh.members[step..] {
      expect faces.all(face => model_total(scores, rival, face) <= taken)
      if rival < joiner {
        expect faces.all(face => model_total(scores, rival, face) < taken)
      }
    }

    _ = faces.remove(faces.find(host) else panic("it went into a triangle"))
    for corner in host {
      faces.push(host.difference(Set.of([corner])).union(Set.of([joiner])))
    }
  }

  expect mesh.triangles.size == faces.size
  expect faces.all(face => mesh.triangles.any(triangle => Set.of(triangle.corners()) == face))
}

fn model_total(scores: Scores, strategy: Strategy, face: Set<Strategy>) -> Int {
  face.keys().sum(corner => scores.between(strategy, corner).units)
}

test "a mesh grows as the spec says" (shape: Shape, extra: SmallCount, seed_number: u64) {
  scores = sample_scores(shape, 4 + extra, seed_number)
  mesh = build(scores)
  expect mesh.members.sorted() == List.filled_by(scores.count(), at => at)
  expect mesh.members[..4] == seed.closest_four(scores)
  expect_greedy_growth(mesh, scores)
}

test "a tie goes to the strategy that's listed first" {
  expect build(Scores.of(8, _ => 0.5)).members == [0, 1, 2, 3, 4, 5, 6, 7]
}

test "a hundred strategies have 294 links" {
  scores = sample_scores(each(Shape.all), 100)
  mesh = build(scores)
  expect mesh.links.size == 294 and Set.of(mesh.links).size == 294
  expect_greedy_growth(mesh, scores)
}

test "the triangles all run the same way" (shape: Shape, extra: SmallCount, seed_number: u64) {
  mesh = build(sample_scores(shape, 3 + extra, seed_number))
  steps = mesh.triangles.flat_map(t => [(t.a, t.b), (t.b, t.c), (t.c, t.a)])
  expect mesh.links.all(
    link => steps.has((link.low, link.high)) and steps.has((link.high, link.low))
  )
}

test "fewer than four strategies are all linked to each other" {
  (count, link_count) = each((0, 0), (1, 0), (2, 1), (3, 3))
  expect build(sample_scores(:scattered, count)).links.size == link_count
}
