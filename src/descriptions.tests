import ./samples { numbered_names, sample_roster }

test "a member has its score with the lead, and is odd unless it claims the idea's style" {
  roster = sample_roster(numbered_names(3), ["Carry", "Trend", "Trend"])
  scores = Scores.of(3, pair => Score(10 * pair.high + pair.low))
  ratings = Ratings { heading: "Sharpe", numbers: [2, 1, none] }
  expect describe(Idea { lead: 1, others: [2, 0] }, roster, scores, ratings) == Description {
    style: 1,
    best: 0,
    members: [
      Member { strategy: 1, score: none, is_odd: false },
      Member { strategy: 2, score: 21, is_odd: false },
      Member { strategy: 0, score: 10, is_odd: true },
    ],
  }
}

test "in an idea with no style, every member is odd" {
  roster = sample_roster(numbered_names(2), ["Carry", "Trend"])
  description = describe(Idea { lead: 0, others: [1] }, roster, Scores.of(2, _ => 1), none)
  expect description.style is none and description.members.all(member => member.is_odd)
}

test "an idea's style takes more than half of its members" {
  roster = sample_roster(numbered_names(4), ["Carry", "Trend", "trend", "Value"])
  expect style_of(Idea { lead: 0, others: [] }, roster) == 0
  expect style_of(Idea { lead: 0, others: [1] }, roster) is none
  expect style_of(Idea { lead: 0, others: [1, 2] }, roster) == 1
  expect style_of(Idea { lead: 1, others: [2, 0, 3] }, roster) is none
}

test "the best has the highest number, and a tie goes to the one listed first" {
  ratings = Ratings { heading: "Sharpe", numbers: [none, -2, 0.5, 0.5, none, -1] }
  expect best_of(Idea { lead: 3, others: [5, 2] }, ratings) == 2
  expect best_of(Idea { lead: 0, others: [1, 5, 4] }, ratings) == 5
  expect best_of(Idea { lead: 4, others: [0] }, ratings) is none
}

test "an idea's lowest score is between any two of its members, and no others" {
  scores = Scores.of(5, pair => Score(10 * pair.high + pair.low))
  expect lowest_score(Idea { lead: 4, others: [3, 2, 1] }, scores) == 21
  expect lowest_score(Idea { lead: 1, others: [4, 3] }, scores) == 31
  expect lowest_score(Idea { lead: 4, others: [] }, scores) is none
}
