import ./samples { sample_roster }

// Only p and r are alike, with a score of 0.7.
fn find_among_four(names: [Text], strong: Score = 0.7) -> List<Strategy> {
  roster = sample_roster(["p", "q", "r", "café"])
  scores = Scores.of(4, pair => if (pair.low, pair.high) == (0, 2) { 0.7 } else { 0.1 })
  find(names, roster, scores, strong)
}

test "each named strategy is found once, whatever the order" {
  expect find_among_four([]) == []
  expect find_among_four(["café", "p", "café", "q", "p"]) == [0, 1, 3]
}

test "a name has to match exactly" {
  name = each("P", " p", "p ", "", "caf", "cafe\u{301}", "p,q", "strategy")
  expect find_among_four(["q", name, "z"]) fails BadLead {
    message: "\"{name}\" isn't in the list of strategies",
  }
}

test "two that are strongly alike can't both lead" {
  expect find_among_four(["r", "q", "p"]) fails BadLead {
    message: "\"p\" and \"r\" can't both lead, since they're strongly alike, with a score of 0.7. "
      + "Name just one of them, or raise --strong",
  }

  expect find_among_four(["r", "q", "p"], strong: 0.700000000001) == [0, 1, 2]
}

test "a name that isn't listed is reported before two that are alike" {
  expect find_among_four(["p", "r", "z"]) fails BadLead {
    message: "\"z\" isn't in the list of strategies",
  }
}
