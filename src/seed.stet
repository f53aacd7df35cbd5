// Chooses the closely related strategies that the mesh starts with.
import ./scores { Scores, Strategy, Total }

const seed_size = 4

data Group { members: List<Strategy>, total: Total }

// Returns four closely related strategies, or all of them if there are fewer. Trying every four
// would take n^4 steps, so this grows one group from each strategy and keeps the best.
pub fn closest_four(scores: Scores) -> List<Strategy> {
  claim never panics
  claim terminates
  claim result.size == min(seed_size, scores.count())
  claim are_different_strategies(result, scores.count())

  var best: Group? = none
  for first in 0..scores.count() {
    group = grow_group(scores, first)
    if best is some(leader) and leader.total >= group.total { continue }
    best = group
  }

  best?.members else []
}

pub spec fn are_different_strategies(members: [Strategy], count: Int) -> Bool {
  members.all_distinct(member => member) and every member in members { member < count }
}

fn grow_group(scores: Scores, first: Strategy) -> Group {
  require first < scores.count()
  claim never panics
  claim result.members.size == min(seed_size, scores.count())
  claim are_different_strategies(result.members, scores.count())

  var group = Group { members: [first], total: 0 }
  while group.members.size < min(seed_size, scores.count()) {
    invariant group.total.units.abs() <= (group.members.size - 1) * 3_000_000 * Total(1).units

    (next, gain) = closest_outsider(scores, group.members) else panic("some strategy is left")
    group.members.push(next)
    group.total += gain
  }

  group
}

// Returns the strategy with the greatest total similarity to the members, and that total.
fn closest_outsider(scores: Scores, members: [Strategy]) -> (Strategy, Total)? {
  proved require members.size < seed_size, every member in members { member < scores.count() }
  claim never panics
  claim if result is some((outsider, total)) {
    outsider < scores.count() and not members.has(outsider) and -3_000_000 <= total <= 3_000_000
  } else {
    every strategy in 0..scores.count() { members.has(strategy) }
  }

  var best: (Strategy, Total)? = none
  for outsider in 0..scores.count() {
    if members.has(outsider) { continue }
    total: Total = members.sum(member => Total(scores.between(member, outsider)))
    if best is some((_, best_total)) and best_total >= total { continue }
    best = (outsider, total)
  }

  best
}

test "a close four beats a single closer pair" {
  scores =
    Scores.of(7, pair => if pair.high == 1 { 0.99 } else if pair.low >= 3 { 0.8 } else { 0.1 })
  expect closest_four(scores) == [3, 4, 5, 6]
}

test "ties go to the strategies that are listed first" {
  expect closest_four(Scores.of(6, _ => -1_000_000)) == [0, 1, 2, 3]
}

test "fewer than four strategies are all chosen" {
  count = each(0..4)
  expect closest_four(Scores.of(count, _ => 0.5)) == List.filled_by(count, at => at)
}
