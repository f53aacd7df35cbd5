// Chooses the strategies that lead the ideas.
import ./scores { Score, Scores, Strategy, max_units }

// Returns the named leads, and then the rest in the order that they're chosen.
pub fn choose(scores: Scores, strong: Score, named: [Strategy] = []) -> List<Strategy> {
  proved require are_unlike(named, scores, strong)
  claim never panics
  claim terminates
  claim result.size >= named.size and result[..named.size] == named
  claim are_greedy(result, named, scores, strong) and left_after(result, scores, strong).is_empty()
  claim are_unlike(result, scores, strong)
    and every strategy in 0..scores.count() { is_reached(strategy, result, scores, strong) }

  var leads = List<Strategy>()
  var left = scores.strategies()
  var tallies = left.map(strategy => tally(strategy, left, scores, strong))
  while left.size > 0 {
    decreases left.size
    invariant left == left_after(leads, scores, strong) and tallies.size == scores.count()
    invariant are_greedy(leads, named, scores, strong) and are_unlike(leads, scores, strong)
    invariant every each, found in tallies { is_tally(found, each, left, scores, strong) }

    // No named lead sets another aside, so each is still left when its turn comes.
    lead = named.get(leads.size)
      else left.max_by(each => (tallies[each].count, tallies[each].units))
      else panic("a strategy is left")
    prove left.has(lead)
    (aside, rest) = set_aside(lead, left, scores, strong)
    prove rest.size < left.size

    // Counting afresh for each lead would take cubic time when most strategies are alone.
    tallies = List.filled_by(
      scores.count(),
      each => tallies[each].without(tally(each, aside, scores, strong)),
    )
    leads.push(lead)
    left = rest
  }

  leads
}

// Returns the lead with those strongly like it, and the rest.
fn set_aside(
  lead: Strategy,
  left: [Strategy],
  scores: Scores,
  strong: Score,
) -> (List<Strategy>, List<Strategy>) {
  proved require lead < scores.count(), every each in left { each < scores.count() }
  claim never panics
  claim result.1 == left_by(lead, left, scores, strong)
  claim every each in result.0 { each < scores.count() }
  claim every of: Int { add_up(of, result.0, result.1, left, scores, strong) }

  var aside = List<Strategy>(), rest = List<Strategy>()
  for done, each in left {
    invariant every of: Int { add_up(of, aside, rest, left[..done], scores, strong) }

    if each == lead or scores.are_alike(lead, each, strong) {
      aside.push(each)
    } else {
      rest.push(each)
    }
  }

  (aside, rest)
}

spec fn add_up(
  of: Int,
  one: [Int],
  other: [Int],
  whole: [Int],
  scores: Scores,
  strong: Score,
) -> Bool {
  strong_count(of, one, scores, strong) + strong_count(of, other, scores, strong)
      == strong_count(of, whole, scores, strong)
    and strong_total(of, one, scores, strong) + strong_total(of, other, scores, strong)
      == strong_total(of, whole, scores, strong)
}

// How many strong similarities a strategy has, and their total, which can be too large for a Total.
data Tally { count: Int, units: i128 }

fn Tally.without(self, part: Tally) -> Tally {
  Tally { count: @count - part.count, units: @units - part.units }
}

fn tally(strategy: Strategy, others: [Strategy], scores: Scores, strong: Score) -> Tally {
  proved require strategy < scores.count(), every other in others { other < scores.count() }
  claim never panics
  claim is_tally(result, strategy, others, scores, strong)

  var found = Tally { count: 0, units: 0 }
  for other in others {
    if not scores.are_alike(strategy, other, strong) { continue }
    found.count += 1
    found.units += scores.between(strategy, other).units
  }

  found
}

spec fn is_tally(found: Tally, of: Int, others: [Int], scores: Scores, strong: Score) -> Bool {
  found.count == strong_count(of, others, scores, strong)
    and found.units == strong_total(of, others, scores, strong)
}

spec fn strong_count(of: Int, others: [Int], scores: Scores, strong: Score) -> Int {
  others.count(other => scores.is_strong(of, other, strong))
}

spec fn strong_total(of: Int, others: [Int], scores: Scores, strong: Score) -> Int {
  claim -others.size * max_units <= result <= others.size * max_units

  proof sum_bounds(others, other => strong_units(of, other, scores, strong), -max_units, max_units)

  others.sum(other => strong_units(of, other, scores, strong))
}

spec fn strong_units(a: Int, b: Int, scores: Scores, strong: Score) -> Int {
  if scores.is_strong(a, b, strong) { scores.units(a, b) } else { 0 }
}

// Whether these are different strategies, and no two of them are strongly alike.
pub spec fn are_unlike(leads: [Strategy], scores: Scores, strong: Score) -> Bool {
  leads.all_distinct(lead => lead) and every lead in leads {
    lead < scores.count() and every other in leads { not scores.is_strong(lead, other, strong) }
  }
}

// Whether the strategy is one of the leads, or is strongly like one.
pub spec fn is_reached(strategy: Int, leads: [Strategy], scores: Scores, strong: Score) -> Bool {
  any lead in leads { lead == strategy or scores.is_strong(lead, strategy, strong) }
}

// The strategies that these leads haven't set aside, as they're listed.
spec fn left_after(leads: [Strategy], scores: Scores, strong: Score) -> [Int] {
  claim result.strictly_sorted((a, b) => a < b)
  claim every each: Int {
    result.has(each) == (0 <= each < scores.count() and not is_reached(each, leads, scores, strong))
  }

  latest = leads.last() else return range_list(0, scores.count())
  left_by(latest, left_after(leads[..leads.size - 1], scores, strong), scores, strong)
}

spec fn left_by(lead: Int, left: [Int], scores: Scores, strong: Score) -> [Int] {
  left.filter(each => each != lead and not scores.is_strong(lead, each, strong))
}

// Whether the named leads come first, and each later one is the next of those that were left.
spec fn are_greedy(leads: [Strategy], named: [Strategy], scores: Scores, strong: Score) -> Bool {
  every at, lead in leads {
    if at < named.size {
      lead == named[at]
    } else {
      is_next(lead, left_after(leads[..at], scores, strong), scores, strong)
    }
  }
}

// Whether it has the most strong similarities to those left, then the greatest total of them, and
// then is listed first.
spec fn is_next(lead: Int, left: [Int], scores: Scores, strong: Score) -> Bool {
  left.has(lead) and every other in left {
    more = strong_count(lead, left, scores, strong) - strong_count(other, left, scores, strong)
    higher = strong_total(lead, left, scores, strong) - strong_total(other, left, scores, strong)
    more > 0 or (more == 0 and (higher > 0 or (higher == 0 and lead <= other)))
  }
}
