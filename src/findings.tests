import ./mesh { build }
import ./samples { Shape, SmallCount, sample_scores }

test "a score of exactly --strong is strong, and the strongest comes first" {
  scores = Scores.of(4, pair => Score(10 * pair.high + pair.low))
  expect find(scores, [Pair(0, 1), Pair(3, 1)], 21)
    == Findings { strong: 21, linked: [Pair(1, 3)], omitted: [Pair(2, 3), Pair(0, 3), Pair(1, 2)] }
}

test "each strong pair is found once" (shape: Shape, count: SmallCount, seed: u64) {
  scores = sample_scores(shape, count, seed)
  findings = find(scores, build(scores).links, 0.7)
  for high in 0..count {
    for low in 0..high {
      times = (findings.linked + findings.omitted).count(pair => pair == Pair(low, high))
      expect times == if scores.between(low, high) >= 0.7 { 1 } else { 0 }
    }
  }
}

test "ten copies of one strategy have 45 strong pairs, and room for 24" {
  scores = Scores.of(10, _ => 1)
  findings = find(scores, build(scores).links, 0.7)
  expect findings.linked.size == 24 and findings.omitted.size == 21
}
