// Gathers the scores that a file gives, whichever format it's in.
import ../scores { Pair, Score, Scores, Strategy, Total, plain }
import ./csv_rows { BadInput, bad_line }
import ./numbers { parse_score, valid_number }
import ./roster { Entry, Roster, is_listed }

// A place where a file gives a score: two names, and the cell that holds it.
pub data Mention { first: Str, second: Str, cell: Str }

// Whether these are the file's scores: it agrees with them throughout, and gives each one exactly.
pub spec fn are_given(mentions: [Mention], strategies: [Entry], scores: Scores) -> Bool {
  all_agree(mentions, strategies, scores) and every pair: Pair {
    pair.high >= strategies.size
      or gives(mentions, strategies, pair, scores.units(pair.low, pair.high))
  }
}

pub spec fn all_agree(mentions: [Mention], strategies: [Entry], scores: Scores) -> Bool {
  every mention in mentions { agrees(mention, strategies, scores) }
}

// 0.000001 in a Score's units. The claims have their own figure, so that they check the code's.
const millionth = 1_000_000

// Whether both names are listed, and the cell holds their score, or one that's less by at most a
// millionth.
spec fn agrees(mention: Mention, strategies: [Entry], scores: Scores) -> Bool {
  are_listed(mention, strategies) and every pair: Pair {
    kept = scores.units(pair.low, pair.high)
    not is_about(mention, strategies, pair) or holds(mention, kept - millionth, kept)
  }
}

spec fn gives(mentions: [Mention], strategies: [Entry], pair: Pair, units: Int) -> Bool {
  any mention in mentions {
    is_about(mention, strategies, pair) and holds(mention, units, units)
  }
}

spec fn holds(mention: Mention, least: Int, greatest: Int) -> Bool {
  parse_score(mention.cell) is some(score) and least <= score.units <= greatest
}

spec fn is_about(mention: Mention, strategies: [Entry], pair: Pair) -> Bool {
  if pair.high >= strategies.size { return false }
  (low, high) = (strategies[pair.low].name, strategies[pair.high].name)
  (mention.first == low and mention.second == high)
    or (mention.first == high and mention.second == low)
}

spec fn are_listed(mention: Mention, strategies: [Entry]) -> Bool {
  is_listed(mention.first, strategies) and is_listed(mention.second, strategies)
}

// Whether every strategy is made more like another than like itself.
pub spec fn are_distances(mentions: [Mention], strategies: [Entry]) -> Bool {
  every entry in strategies { is_more_like_another(mentions, entry.name) }
}

// Whether it has a score with itself, and one with another that's over a millionth above any such.
spec fn is_more_like_another(mentions: [Mention], name: Str) -> Bool {
  (any mention in mentions { own_units(mention, name) is not none }) and any mention in mentions {
    (mention.first == name) != (mention.second == name)
      and parse_score(mention.cell) is some(score)
      and caps_own(mentions, name, score.units - millionth - 1)
  }
}

// Whether none of a strategy's scores with itself is above `limit`.
spec fn caps_own(mentions: [Mention], name: Str, limit: Int) -> Bool {
  every mention in mentions {
    if own_units(mention, name) is some(units) { units <= limit }
  }
}

// The score that a mention gives a strategy with itself, if it gives one.
spec fn own_units(mention: Mention, name: Str) -> Int? {
  if mention.first == name and mention.second == name {
    parse_score(mention.cell)?.units
  } else {
    none
  }
}

// Scores this close count as equal, since 32-bit floats can differ that much by rounding alone.
const tolerance: Total = 0.000001

// The least and the greatest of the scores that one pair has been given.
data Span { least: Score, greatest: Score }

// The scores that have been read so far.
pub type ScoreSheet {
  by_name: Map<Text, Strategy>,
  given: Map<Pair, Span>,
  own: Map<Strategy, Score>,  // each strategy's greatest score with itself
  pub readonly strategies: List<Entry>,
  pub readonly mentions: ProofOnly<List<Mention>>,
}
  claim every name, strategy in @by_name {
    strategy < @strategies.size and @strategies[strategy].name == name
  }
  claim every strategy, entry in @strategies { @by_name.get(entry.name) == strategy }
  claim every mention in @mentions { are_listed(mention, @strategies) }
  claim every pair: Pair { sums_up(@given.get(pair), @mentions, @strategies, pair) }
  claim every strategy, entry in @strategies {
    is_greatest_own(@own.get(strategy), @mentions, entry.name)
  }

spec fn sums_up(given: Span?, mentions: [Mention], strategies: [Entry], pair: Pair) -> Bool {
  Span { least, greatest } = given
    else return every mention in mentions { not is_about(mention, strategies, pair) }
  greatest.units - least.units <= millionth
    and gives(mentions, strategies, pair, least.units)
    and gives(mentions, strategies, pair, greatest.units)
    and every mention in mentions {
      not is_about(mention, strategies, pair) or holds(mention, least.units, greatest.units)
    }
}

spec fn is_greatest_own(own: Score?, mentions: [Mention], name: Str) -> Bool {
  score = own else return every mention in mentions { own_units(mention, name) is none }
  caps_own(mentions, name, score.units)
    and any mention in mentions { own_units(mention, name) == score.units }
}

pub fn ScoreSheet.new(roster: Roster) -> ScoreSheet {
  claim result.strategies == roster.strategies and result.mentions.is_empty()

  var by_name = Map<Text, Strategy>()
  for strategy, entry in roster.strategies { by_name[entry.name] = strategy }
  ScoreSheet {
    by_name,
    given: Map(),
    own: Map(),
    strategies: roster.strategies,
    mentions: proof_only([]),
  }
}

pub fn ScoreSheet.find(self, line: Int, name: Str) -> Strategy {
  claim succeeds == is_listed(name, @strategies)

  @by_name.get(name) else fail bad_line(line, "\"{name}\" isn't in the list of strategies")
}

pub fn ScoreSheet.add_all(edit self, line: Int, mentions: [Mention]) {
  claim @strategies == old @strategies
  claim if succeeds { @mentions == old @mentions + mentions }
  claim every scores: Scores {
    if all_agree(old @mentions, @strategies, scores) and all_agree(mentions, @strategies, scores) {
      succeeds
    }
  }

  for done, mention in mentions {
    invariant @strategies == old @strategies and @mentions == old @mentions + mentions[..done]

    @add(line, mention)
  }
}

fn ScoreSheet.add(edit self, line: Int, mention: Mention) {
  claim @strategies == old @strategies
  claim if succeeds { @mentions == old @mentions + [mention] }
  claim every scores: Scores {
    if all_agree(old @mentions, @strategies, scores) and agrees(mention, @strategies, scores) {
      succeeds
    }
  }

  Mention { first, second, cell } = mention
  (a, b) = (@find(line, first), @find(line, second))
  if a != b {
    score = parse_score(cell) else fail bad_line(line, "\"{cell}\" isn't {valid_number}")

    // Any scores that fit the file are just above both this one and those that came before.
    prove is_about(mention, @strategies, Pair(a, b))
    prove every scores: Scores {
      if agrees(mention, @strategies, scores) { 0 <= scores.units(a, b) - score.units <= millionth }
    }

    prove every scores: Scores {
      if all_agree(@mentions, @strategies, scores) and @given.get(Pair(a, b)) is some(before) {
        scores.units(a, b) - millionth
          <= before.least.units
          <= before.greatest.units
          <= scores.units(a, b)
      }
    }

    edit span = @given.get_or_insert(Pair(a, b), Span { least: score, greatest: score })
    (least, greatest) = (min(span.least, score), max(span.greatest, score))
    if greatest - least > tolerance {
      fail bad_line(
        line,
        "\"{first}\" and \"{second}\" already have a different score: "
          + "theirs run from {plain(least)} to {plain(greatest)}",
      )
    }

    span = Span { least, greatest }
  } else if parse_score(cell) is some(score) {
    edit own = @own.get_or_insert(a, score)
    own = max(own, score)
  }

  @mentions = proof_only(@mentions + [mention])
}

pub fn ScoreSheet.scores(self) -> Scores {
  claim if succeeds {
    result.count() == @strategies.size and are_given(@mentions, @strategies, result)
  }

  claim every scores: Scores {
    if are_given(@mentions, @strategies, scores) { succeeds }
  }

  Scores.of(@strategies.size, pair => {
    @given.get(pair)?.greatest else {
      (low, high) = (@strategies[pair.low].name, @strategies[pair.high].name)
      fail BadInput { message: "there's no score for \"{low}\" and \"{high}\"" }
    }
  })
}

pub fn ScoreSheet.has_distances(self) -> Bool {
  claim result == are_distances(@mentions, @strategies)

  every strategy in 0..@strategies.size { @scores_higher_with_another(strategy) }
}

fn ScoreSheet.scores_higher_with_another(self, strategy: Strategy) -> Bool {
  proved require strategy < @strategies.size
  claim result == is_more_like_another(@mentions, @strategies[strategy].name)

  own = @own.get(strategy) else return false
  any other in 0..@strategies.size {
    other != strategy
      and @given.get(Pair(strategy, other)) is some(span)
      and span.greatest - own > tolerance
  }
}
