// Sorts the strong similarities into those that the mesh shows and those that it had to omit.
import ./scores { Pair, Score, Scores }

// Both lists are strongest first.
pub data Findings { threshold: Score, linked: List<Pair>, omitted: List<Pair> }

spec fn is_strong(scores: Scores, threshold: Score, pair: Pair) -> Bool {
  pair.high < scores.count() and scores.units(pair.low, pair.high) >= threshold.units
}

// Whether each strong pair is in just one list, by whether it's a link, and no other pair is.
pub spec fn are_found(findings: Findings, scores: Scores, links: [Pair]) -> Bool {
  Findings { threshold, linked, omitted } = findings
  every pair: Pair {
    linked.has(pair) == (is_strong(scores, threshold, pair) and links.has(pair))
      and omitted.has(pair) == (is_strong(scores, threshold, pair) and not links.has(pair))
  }
}

pub fn find(scores: Scores, links: [Pair], threshold: Score) -> Findings {
  claim never panics
  claim result.threshold == threshold and are_found(result, scores, links)

  strong = strong_pairs(scores, threshold).sorted_by(pair => -scores.of_pair(pair).units)
  link_set = Set.of(links)
  Findings {
    threshold,
    linked: strong.filter(pair => link_set.has(pair)),
    omitted: strong.filter(pair => not link_set.has(pair)),
  }
}

fn strong_pairs(scores: Scores, threshold: Score) -> List<Pair> {
  claim every pair: Pair { result.has(pair) == is_strong(scores, threshold, pair) }

  var pairs = List<Pair>()
  for high in 0..scores.count() {
    for low in 0..high {
      invariant every pair: Pair {
        pairs.has(pair)
          == (is_strong(scores, threshold, pair)
            and (pair.high < high or (pair.high == high and pair.low < low)))
      }

      if scores.between(low, high) >= threshold { pairs.push(Pair { low, high }) }
    }
  }

  pairs
}
