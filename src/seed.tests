import ./samples { Shape, SmallCount, sample_scores }

fn total_within(scores: Scores, group: [Strategy]) -> Int {
  var total = 0
  for at, member in group {
    for earlier in group[..at] { total += scores.between(member, earlier).units }
  }

  total
}

// Follows NOTES.md. Of equal groups, max_by returns the first.
fn model_four(scores: Scores) -> List<Strategy> {
  everyone = List.filled_by(scores.count(), at => Strategy(at))
  groups = everyone.map(first => {
    var group: List<Strategy> = [first]
    for _ in 0..3 {
      larger = everyone.filter(other => not group.has(other)).map(other => group + [other])
      group = larger.max_by(choice => total_within(scores, choice)) else panic("one is left")
    }

    group
  })

  groups.max_by(group => total_within(scores, group)) else panic("there are strategies")
}

test "the first four are chosen as the notes say" (shape: Shape, extra: SmallCount, seed: u64) {
  scores = sample_scores(shape, 4 + extra, seed)
  expect closest_four(scores) == model_four(scores)
}
