// Sorts the strong similarities into those that the mesh shows and those that it had to omit.
import ./scores { Pair, Score, Scores }

// Both lists are strongest first.
pub data Findings { strong: Score, linked: List<Pair>, omitted: List<Pair> }

spec fn is_strong_pair(pair: Pair, scores: Scores, strong: Score) -> Bool {
  pair.high < scores.count() and scores.is_strong(pair.low, pair.high, strong)
}

// Whether each strong pair is in just one list, by whether it's a link, and no other pair is.
pub spec fn are_found(findings: Findings, scores: Scores, links: [Pair]) -> Bool {
  Findings { strong, linked, omitted } = findings
  every pair: Pair {
    linked.has(pair) == (is_strong_pair(pair, scores, strong) and links.has(pair))
      and omitted.has(pair) == (is_strong_pair(pair, scores, strong) and not links.has(pair))
  }
}

pub fn find(scores: Scores, links: [Pair], strong: Score) -> Findings {
  claim never panics
  claim result.strong == strong and are_found(result, scores, links)

  pairs = strong_pairs(scores, strong).sorted_by(pair => -scores.of_pair(pair).units)
  link_set = Set.of(links)
  Findings {
    strong,
    linked: pairs.filter(pair => link_set.has(pair)),
    omitted: pairs.filter(pair => not link_set.has(pair)),
  }
}

fn strong_pairs(scores: Scores, strong: Score) -> List<Pair> {
  claim every pair: Pair { result.has(pair) == is_strong_pair(pair, scores, strong) }

  var pairs = List<Pair>()
  for high in 0..scores.count() {
    for low in 0..high {
      invariant every pair: Pair {
        pairs.has(pair)
          == (is_strong_pair(pair, scores, strong)
            and (pair.high < high or (pair.high == high and pair.low < low)))
      }

      if scores.are_alike(low, high, strong) { pairs.push(Pair { low, high }) }
    }
  }

  pairs
}
