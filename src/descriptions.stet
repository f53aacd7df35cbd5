// What the table and the picture say about an idea. A Description has what they both show. Only the
// picture shows `lowest_score`, and only the table `also_like`, so neither waits for the other's.
import ./ideas { Idea }
import ./input/ratings { Ratings }
import ./input/roster { Roster, Style }
import ./scores { Score, Scores, Strategy }

// The members run from the lead, as the idea's do.
pub data Description { style: Style?, best: Strategy?, members: List<Member> }

pub data Member {
  strategy: Strategy,
  score: Score?,  // with the lead, or none for the lead itself
  is_odd: Bool,
}

pub fn describe(idea: Idea, roster: Roster, scores: Scores, ratings: Ratings?) -> Description {
  proved require scores.count() == roster.strategies.size, idea.is_within(scores.count())
  proved require if ratings is some(given) { given.numbers.size == scores.count() }
  claim never panics
  claim result.style == style_of(idea, roster)
  claim result.best == if ratings is some(given) { best_of(idea, given) } else { none }
  claim result.members.map(member => member.strategy) == idea.members()

  style = style_of(idea, roster)
  best = if ratings is some(given) { best_of(idea, given) } else { none }
  members = idea.members().map(strategy => Member {
    strategy,
    score: if strategy == idea.lead { none } else { scores.between(strategy, idea.lead) },
    is_odd: style != roster.strategies[strategy].style,
  })

  Description { style, best, members }
}

// The style that more than half of the idea's members claim, if any.
fn style_of(idea: Idea, roster: Roster) -> Style? {
  proved require idea.is_within(roster.strategies.size)
  claim never panics
  claim every style: Style {
    (result == style) == is_majority(style, idea.members(), roster)
  }

  styles = idea.members().map(member => roster.strategies[member].style)
  styles.first_where(style => styles.count(each => each == style) > styles.size / 2)
}

spec fn is_majority(style: Style, members: [Strategy], roster: Roster) -> Bool {
  2 * members.count(member => roster.strategies.get(member)?.style == style) > members.size
}

// The member with the highest number, unless all are blank. A tie goes to the one listed first.
fn best_of(idea: Idea, ratings: Ratings) -> Strategy? {
  proved require idea.is_within(ratings.numbers.size)
  claim never panics
  claim (result is none) == every member in idea.members() { ratings.numbers[member] is none }
  claim if result is some(best) {
    idea.has(best) and ratings.numbers[best] is some(highest) and every member in idea.members() {
      if ratings.numbers[member] is some(number) {
        number < highest or (number == highest and best <= member)
      }
    }
  }

  rated =
    idea.members().filter_map(member => ratings.numbers[member].map(number => (number, member)))
  rated.max_by(((number, member)) => (number.units, -member))?.1
}

// The lowest score between any two members, if it has two.
pub fn lowest_score(idea: Idea, scores: Scores) -> Score? {
  proved require idea.is_within(scores.count())
  claim never panics
  claim (result is none) == idea.is_lone()
  claim if result is some(score) {
    (any a in idea.members() {
      any b in idea.members() { a != b and scores.units(a, b) == score.units }
    })
      and every a in idea.members() {
        every b in idea.members() { a == b or scores.units(a, b) >= score.units }
      }
  }

  var lowest = scores.between(idea.lead, try idea.others.first())
  members = idea.members()
  for a in members {
    for b in members {
      if a != b { lowest = min(lowest, scores.between(a, b)) }
    }
  }

  lowest
}

// Maps each member to the strategy outside the idea that it's most like, if it's strongly like any.
// A tie goes to the one listed first. The members are done together, so that the outsiders are only
// found once.
pub fn also_like(idea: Idea, scores: Scores, strong: Score) -> Map<Strategy, Strategy> {
  proved require idea.is_within(scores.count())
  claim never panics
  claim every member in idea.members() {
    is_also_like(result.get(member), member, idea, scores, strong)
  }

  members = idea.members()
  outsiders = scores.strategies().filter(strategy => not members.has(strategy))
  var repeats = Map<Strategy, Strategy>()
  for done, member in members {
    invariant every key, _ in repeats { members[..done].has(key) }
    invariant every earlier in members[..done] {
      is_also_like(repeats.get(earlier), earlier, idea, scores, strong)
    }

    alike = outsiders.filter(other => scores.are_alike(member, other, strong))
    nearest = alike.max_by(other => (scores.between(member, other).units, -other))
    if nearest is some(repeat) { repeats[member] = repeat }
  }

  repeats
}

spec fn is_also_like(
  repeat: Strategy?,
  member: Int,
  idea: Idea,
  scores: Scores,
  strong: Score,
) -> Bool {
  has_none = every other in 0..scores.count() {
    idea.has(other) or not scores.is_strong(member, other, strong)
  }

  nearest = repeat else return has_none
  not has_none and is_nearest_outsider(nearest, member, idea, scores)
}

spec fn is_nearest_outsider(repeat: Int, member: Int, idea: Idea, scores: Scores) -> Bool {
  repeat < scores.count() and not idea.has(repeat) and every other in 0..scores.count() {
    idea.has(other)
      or scores.units(member, repeat) > scores.units(member, other)
      or (scores.units(member, repeat) == scores.units(member, other) and repeat <= other)
  }
}
