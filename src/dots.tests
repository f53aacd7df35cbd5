test "only the dots of an idea of two or more have its number" {
  ideas = [
    Idea { lead: 3, others: [0, 5] },
    Idea { lead: 1, others: [4] },
    Idea { lead: 2, others: [] },
  ]
  expect of_ideas(ideas, 6) == [:member(1), :lead(2), :plain, :lead(1), :member(2), :member(1)]
}

// The dot's white edge takes 0.75 pixels of its radius.
test "a number of any length fits inside its dot" {
  number = each(1, 9, 10, 99, 100, 999, 1000, 125_000_000)
  half_width = F64("{number}".size) * 6.7 / 2.0
  expect half_width.hypot(8.6 / 2.0) < each(Dot.member(number), Dot.lead(number)).radius() - 0.75
}
