// How alike each two strategies are.

// A strategy is known by its position in the list of strategies.
pub type Strategy = Size

// Similarities are exact decimals, so that no rounding in a sum decides which total is greatest.
pub type Total = Decimal(12)

// The range lets the six scores among four strategies add up without overflow.
pub type Score = Total where -1_000_000 <= it <= 1_000_000

pub const max_units = 1_000_000_000_000_000_000

pub fn plain(score: Score) -> Text { score.text().without_trailing_zeros() }

// Two different strategies, in no particular order.
pub data Pair { low: Strategy, high: Strategy } where low < high

pub fn Pair.new(a: Strategy, b: Strategy) -> Pair {
  require a != b

  Pair { low: min(a, b), high: max(a, b) }
}

// Whether these are all pairs among the first `count` strategies.
pub spec fn are_within(pairs: [Pair], count: Int) -> Bool {
  every pair in pairs { pair.high < count }
}

// Each pair's score is kept once, at rows[high][low], so it's the same in both directions.
pub type Scores { rows: List<List<Score>> }
  claim every high, row in @rows { row.size == high }

// Asks `score_of` for the score of each pair among `count` strategies.
pub fn Scores.of<E>(count: Size, score_of: fn(Pair) -> Score fails E) -> Scores {
  claim if succeeds { result.count() == count }
  claim if succeeds {
    every pair: Pair {
      pair.high >= count or result.units(pair.low, pair.high) == score_of(pair).units
    }
  }

  var rows = List<List<Score>>()
  for high in 0..count {
    invariant rows.size == high and every at, row in rows { row.size == at }
    invariant every pair: Pair {
      pair.high >= high or (score_of(pair) returns score and rows[pair.high][pair.low] == score)
    }

    var row = List<Score>()
    for low in 0..high {
      invariant row.size == low
      invariant every pair: Pair {
        pair.high != high
          or pair.low >= low
          or (score_of(pair) returns score and row[pair.low] == score)
      }

      row.push(score_of(Pair { low, high }))
    }

    rows.push(row)
  }

  Scores { rows }
}

pub fn Scores.count(self) -> Size { @rows.size }

// Every strategy, as they're listed.
pub fn Scores.strategies(self) -> List<Strategy> {
  claim result == range_list(0, @count())

  List.filled_by(@count(), strategy => strategy)
}

// A pair's score as an exact whole number, for claims. It's 0 for what isn't a pair.
pub spec fn Scores.units(self, a: Int, b: Int) -> Int {
  claim -max_units <= result <= max_units

  if 0 <= min(a, b) < max(a, b) < @rows.size { @rows[max(a, b)][min(a, b)].units } else { 0 }
}

pub fn Scores.between(self, a: Strategy, b: Strategy) -> Score {
  require a != b, a < @count(), b < @count()
  claim result.units == @units(a, b)

  @rows[max(a, b)][min(a, b)]
}

pub fn Scores.of_pair(self, pair: Pair) -> Score {
  require pair.high < @count()

  @between(pair.low, pair.high)
}

// The claims' own account of a strong similarity, which checks `are_alike`.
pub spec fn Scores.is_strong(self, a: Int, b: Int, strong: Score) -> Bool {
  a != b and @units(a, b) >= strong.units
}

// Whether two strategies are strongly alike. Here and everywhere, `strong` is the number that
// --strong gives: the least score that counts as strong.
pub fn Scores.are_alike(self, a: Strategy, b: Strategy, strong: Score) -> Bool {
  require a < @count(), b < @count()
  claim result == @is_strong(a, b, strong)

  a != b and @between(a, b) >= strong
}

test "a score is the same in both directions" {
  scores = Scores.of(4, pair => Score(10 * pair.high + pair.low))
  expect scores.count() == 4
  expect scores.between(1, 3) == 31 and scores.between(3, 1) == 31
  expect scores.of_pair(Pair(2, 0)) == 20
}
