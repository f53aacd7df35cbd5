import ./scores { Pair }

// Every pair that isn't given scores 0.
fn scores_with(count: Size, given: [(Strategy, Strategy, Score)]) -> Scores {
  Scores.of(count, pair => given.first_where(((a, b, _)) => Pair(a, b) == pair)?.2 else 0)
}

test "the most strong similarities win, then the greater total, then the first listed" {
  expect choose(scores_with(5, [(0, 1, 9), (2, 4, 1), (3, 4, 1)]), 1) == [4, 0]
  expect choose(scores_with(4, [(0, 1, 1), (2, 3, 1.000000000001)]), 1) == [2, 0]
  expect choose(scores_with(4, [(0, 3, 1), (1, 2, 1)]), 1) == [0, 1]
}

test "a weak score adds nothing to a total" {
  expect choose(scores_with(3, [(0, 1, 1), (1, 2, 0.9)]), 1) == [0, 2]
}

test "similarities to those that were set aside no longer count" {
  given: List<(Strategy, Strategy, Score)> = [
    (0, 1, 9),
    (0, 2, 9),
    (0, 3, 9),
    (0, 4, 9),
    (1, 5, 2),
    (2, 5, 2),
    (5, 6, 1),
    (6, 7, 1),
  ]
  expect choose(scores_with(8, given), 1) == [0, 6]
}

test "named leads come first, and the rest are chosen from those that they leave" {
  chain = scores_with(7, [(0, 1, 1), (1, 2, 1), (2, 3, 1), (3, 4, 1), (4, 5, 1), (5, 6, 1)])
  expect choose(chain, 1) == [1, 4, 6]
  expect choose(chain, 1, [0]) == [0, 3, 5]
  expect choose(chain, 1, [6, 0]) == [6, 0, 3]
  expect choose(chain, 1, [0, 2, 4, 6]) == [0, 2, 4, 6]
}

test "totals are exact, even beyond the range of an Int" {
  end: Score = each(999_999, -1_000_000)
  scores = Scores.of(30, pair => if pair.high == 29 { end + 0.000000000001 } else { end })
  expect choose(scores, end) == [29]
}
