import ./samples { Shape, SmallCount, sample_leads, sample_scores }

// The rules, step by step and with no thought for speed. Each idea is a list of its members.
fn model(scores: Scores, strong: Score, named: [Strategy]) -> List<List<Strategy>> {
  everyone: List<Strategy> = List.filled_by(scores.count(), strategy => strategy)
  var chosen = copy named
  var left = everyone.filter(each => {
    not named.has(each) and named.all(lead => scores.between(each, lead) < strong)
  })

  while left.first() is some(first) {
    var lead = first
    for each in left {
      if standing(each, left, scores, strong) > standing(lead, left, scores, strong) { lead = each }
    }

    chosen.push(lead)
    left = left.filter(each => each != lead and scores.between(each, lead) < strong)
  }

  var groups = chosen.sorted().map(lead => List.filled(1, lead))
  for strategy in everyone.filter(each => not chosen.has(each)) {
    var at = 0
    for next, members in groups {
      if scores.between(strategy, members[0]) > scores.between(strategy, groups[at][0]) {
        at = next
      }
    }

    lead = groups[at][0]
    higher =
      groups[at][1..].count(each => scores.between(each, lead) >= scores.between(strategy, lead))
    groups[at].insert(1 + higher, strategy)
  }

  groups.sorted_by(members => -members.size)
}

fn standing(of: Strategy, left: [Strategy], scores: Scores, strong: Score) -> (Int, i128) {
  var count = 0, total: i128 = 0
  for other in left {
    if other == of or scores.between(of, other) < strong { continue }
    count += 1
    total += scores.between(of, other).units
  }

  (count, total)
}

fn expect_as_modeled(scores: Scores, wanted: [u8] = []) {
  for strong in [Score(-1_000_000), -0.2, 0, 0.35, 0.7, 0.85, 0.97, 1_000_000] {
    named = sample_leads(wanted, scores, strong)
    expect group(scores, strong, named).map(idea => idea.members()) == model(scores, strong, named)
  }
}

test "the ideas are those of a plain model" (shape: Shape, count: SmallCount, seed: u64) {
  expect_as_modeled(sample_scores(shape, count, seed))
}

test "the ideas among sixty strategies are those of a plain model" {
  expect_as_modeled(sample_scores(each(Shape.all), 60))
}

test "the ideas around named leads are those of a plain model" (
  shape: Shape,
  count: SmallCount,
  seed: u64,
  wanted: List<u8>,
) {
  expect_as_modeled(sample_scores(shape, count, seed), wanted)
}

test "the ideas around named leads, among sixty strategies, are those of a plain model" {
  expect_as_modeled(sample_scores(each(Shape.all), 60), [59, 7, 30, 12, 44])
}

test "a named lead doesn't win a tie, and may end up alone" {
  scores = Scores.of(3, pair => if pair.high - pair.low == 1 { 1 } else { 0 })
  expect group(scores, 1, [2]) == [Idea { lead: 0, others: [1] }, Idea { lead: 2, others: [] }]
}

// 6 has the most strong similarities, so it's chosen before 0, and it's 6 that sets 2 aside.
test "a tie between leads goes to the one listed first, not the one chosen first" {
  scores = Scores.of(7, pair => match (pair.low, pair.high) {
    (0, 1) | (0, 2) | (2..=5, 6) => 1
    else => 0
  })

  expect leads.choose(scores, 1) == [6, 0]
  expect group(scores, 1) == [Idea { lead: 6, others: [3, 4, 5] }, Idea { lead: 0, others: [1, 2] }]
}
