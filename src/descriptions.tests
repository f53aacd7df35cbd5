import ./samples { numbered_names, sample_roster }

test "an idea's style takes more than half of its members" {
  roster = sample_roster(numbered_names(4), ["Carry", "Trend", "trend", "Value"])
  expect style_of(Idea { lead: 0, others: [] }, roster) == 0
  expect style_of(Idea { lead: 0, others: [1] }, roster) is none
  expect style_of(Idea { lead: 0, others: [1, 2] }, roster) == 1
  expect style_of(Idea { lead: 1, others: [2, 0, 3] }, roster) is none
}

test "the best has the highest number, and a tie goes to the one listed first" {
  ratings = Ratings { heading: "Sharpe", numbers: [none, -2, 0.5, 0.5, none, -1] }
  expect best_of(Idea { lead: 3, others: [5, 2] }, ratings) == 2
  expect best_of(Idea { lead: 0, others: [1, 5, 4] }, ratings) == 5
  expect best_of(Idea { lead: 4, others: [0] }, ratings) is none
}

test "an idea's lowest score is between any two of its members, and no others" {
  scores = Scores.of(5, pair => Score(10 * pair.high + pair.low))
  expect lowest_score(Idea { lead: 4, others: [3, 2, 1] }, scores) == 21
  expect lowest_score(Idea { lead: 1, others: [4, 3] }, scores) == 31
  expect lowest_score(Idea { lead: 4, others: [] }, scores) is none
}
