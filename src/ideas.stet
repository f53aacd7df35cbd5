// Groups the strategies into ideas, each around a lead.
import ./input/ratings { Ratings }
import ./input/roster { Roster, Style }
import ./leads { are_unlike, is_reached }
import ./scores { Score, Scores, Strategy }

// The others run from the highest score with the lead, and then as they're listed.
pub data Idea { lead: Strategy, others: List<Strategy> }

pub fn Idea.members(self) -> List<Strategy> {
  claim result.size == @others.size + 1 and result[0] == @lead and result[1..] == @others

  [@lead] + @others
}

pub fn Idea.is_lone(self) -> Bool { @others.is_empty() }

pub spec fn Idea.has(self, strategy: Int) -> Bool { strategy == @lead or @others.has(strategy) }

// Whether all its members are among the first `count` strategies, and none is in it twice.
pub spec fn Idea.is_within(self, count: Int) -> Bool {
  @lead < count
    and @others.all_distinct(other => other)
    and every other in @others { other < count and other != @lead }
}

// Returns the ideas in the order that they're numbered.
pub fn group(scores: Scores, strong: Score, named: [Strategy] = []) -> List<Idea> {
  proved require are_unlike(named, scores, strong)
  claim never panics
  claim terminates
  claim are_sound(result, scores, strong)
  claim every lead in named {
    any idea in result { idea.lead == lead }
  }

  claim are_around(result, leads.choose(scores, strong, named), scores) and are_in_order(result)

  chosen = leads.choose(scores, strong, named)
  joined = List.filled_by(scores.count(), strategy => lead_of(strategy, chosen, scores))
  ideas = gather_all(chosen, joined, scores)
  proof joining_the_nearest(ideas, chosen, joined, scores)
  proof nearest_is_strong(ideas, chosen, scores, strong)
  ideas
}

// What must hold of the ideas, however their leads are chosen.
pub spec fn are_sound(ideas: [Idea], scores: Scores, strong: Score) -> Bool {
  is_partition(ideas, scores.count()) and every idea in ideas {
    every rival in ideas {
      not scores.is_strong(idea.lead, rival.lead, strong) and every other in idea.others {
        scores.is_strong(other, idea.lead, strong)
          and scores.units(other, idea.lead) >= scores.units(other, rival.lead)
      }
    }
  }
}

// Whether every strategy is in exactly one idea, once.
pub spec fn is_partition(ideas: [Idea], count: Int) -> Bool {
  (every idea in ideas { idea.is_within(count) }) and every strategy in 0..count {
    (any idea in ideas { idea.has(strategy) }) and every later in 0..ideas.size {
      every earlier in 0..later {
        not (ideas[later].has(strategy) and ideas[earlier].has(strategy))
      }
    }
  }
}

// Whether the leads are just the chosen ones, and each other member is with its nearest, in order.
spec fn are_around(ideas: [Idea], chosen: [Strategy], scores: Scores) -> Bool {
  have_leads(ideas, chosen) and every idea in ideas {
    is_ranked(idea, scores) and every other in idea.others {
      not chosen.has(other) and is_nearest(idea.lead, other, chosen, scores)
    }
  }
}

spec fn have_leads(ideas: [Idea], chosen: [Strategy]) -> Bool {
  (every idea in ideas { chosen.has(idea.lead) }) and every lead in chosen {
    any idea in ideas { idea.lead == lead }
  }
}

spec fn are_in_order(ideas: [Idea]) -> Bool {
  every at, later in ideas {
    every earlier in ideas[..at] {
      (-earlier.others.size, earlier.lead) < (-later.others.size, later.lead)
    }
  }
}

// A lead is its own.
fn lead_of(strategy: Strategy, chosen: [Strategy], scores: Scores) -> Strategy {
  proved require strategy < scores.count(), chosen.size > 0
  proved require every lead in chosen { lead < scores.count() }
  claim never panics
  claim is_lead_of(result, strategy, chosen, scores)

  if chosen.has(strategy) { return strategy }
  chosen.max_by(lead => (scores.between(strategy, lead).units, -lead)) else panic("there's a lead")
}

spec fn is_lead_of(lead: Int, strategy: Int, chosen: [Strategy], scores: Scores) -> Bool {
  chosen.has(lead)
    and if chosen.has(strategy) {
      lead == strategy
    } else {
      is_nearest(lead, strategy, chosen, scores)
    }
}

// Whether the strategy scores no higher with any lead, nor as high with one that's listed earlier.
spec fn is_nearest(lead: Int, strategy: Int, chosen: [Strategy], scores: Scores) -> Bool {
  every rival in chosen {
    scores.units(strategy, lead) > scores.units(strategy, rival)
      or (scores.units(strategy, lead) == scores.units(strategy, rival) and lead <= rival)
  }
}

// `joined` has each strategy's lead.
fn gather_all(chosen: [Strategy], joined: [Strategy], scores: Scores) -> List<Idea> {
  proved require joined.size == scores.count(), every lead in chosen { lead < joined.size }
  proved require chosen.all_distinct(lead => lead)
  claim never panics
  claim have_leads(result, chosen) and result.all_distinct(idea => idea.lead)
  claim every idea in result { is_gathered(idea, joined, scores) }
  claim are_in_order(result)

  chosen.map(lead => gather(lead, joined, scores)).sorted_by(idea => (-idea.others.size, idea.lead))
}

fn gather(lead: Strategy, joined: [Strategy], scores: Scores) -> Idea {
  proved require lead < joined.size, joined.size == scores.count()
  claim never panics
  claim result.lead == lead and is_gathered(result, joined, scores)

  others = scores.strategies().filter(strategy => strategy != lead and joined[strategy] == lead)
  Idea { lead, others: others.sorted_by(other => (-scores.between(other, lead).units, other)) }
}

spec fn is_gathered(idea: Idea, joined: [Strategy], scores: Scores) -> Bool {
  idea.is_within(joined.size) and is_ranked(idea, scores) and every strategy in 0..joined.size {
    idea.others.has(strategy) == (strategy != idea.lead and joined[strategy] == idea.lead)
  }
}

spec fn is_ranked(idea: Idea, scores: Scores) -> Bool {
  every at, later in idea.others {
    every earlier in idea.others[..at] {
      (-scores.units(earlier, idea.lead), earlier) < (-scores.units(later, idea.lead), later)
    }
  }
}

proof fn joining_the_nearest(
  ideas: [Idea],
  chosen: [Strategy],
  joined: [Strategy],
  scores: Scores,
) {
  require every strategy, lead in joined { is_lead_of(lead, strategy, chosen, scores) }
  require have_leads(ideas, chosen), ideas.all_distinct(idea => idea.lead)
  require every idea in ideas { is_gathered(idea, joined, scores) }
  claim is_partition(ideas, joined.size)
  claim are_around(ideas, chosen, scores)
}

// Some lead set each strategy aside, and it scores at least as high with its nearest.
proof fn nearest_is_strong(ideas: [Idea], chosen: [Strategy], scores: Scores, strong: Score) {
  require is_partition(ideas, scores.count()), are_around(ideas, chosen, scores)
  require are_unlike(chosen, scores, strong)
  require every strategy in 0..scores.count() { is_reached(strategy, chosen, scores, strong) }
  claim are_sound(ideas, scores, strong)

  prove every idea in ideas {
    every other in idea.others {
      is_reached(other, chosen, scores, strong) and scores.is_strong(other, idea.lead, strong)
    }
  }
}

// The lowest score between any two members, if it has two.
pub fn Idea.lowest(self, scores: Scores) -> Score? {
  proved require @is_within(scores.count())
  claim never panics
  claim (result is none) == @is_lone()
  claim if result is some(score) {
    (any a in @members() {
      any b in @members() { a != b and scores.units(a, b) == score.units }
    })
      and every a in @members() {
        every b in @members() { a == b or scores.units(a, b) >= score.units }
      }
  }

  var lowest = scores.between(@lead, try @others.first())
  members = @members()
  for a in members {
    for b in members {
      if a != b { lowest = min(lowest, scores.between(a, b)) }
    }
  }

  lowest
}

// For each member, the strategy outside the idea that it's most like, if it's strongly like any. A
// tie goes to the one listed first.
pub fn Idea.also_like(self, scores: Scores, strong: Score) -> List<Strategy?> {
  proved require @is_within(scores.count())
  claim never panics
  claim result.size == @members().size
  claim every at, member in @members() {
    (result[at] is none) == every other in 0..scores.count() {
      @has(other) or not scores.is_strong(member, other, strong)
    }
  }

  claim every at, member in @members() {
    if result[at] is some(repeat) { is_nearest_outsider(repeat, member, self, scores) }
  }

  members = @members()
  outsiders = scores.strategies().filter(strategy => not members.has(strategy))
  members.map(member => {
    alike = outsiders.filter(other => scores.are_alike(member, other, strong))
    alike.max_by(other => (scores.between(member, other).units, -other))
  })
}

spec fn is_nearest_outsider(repeat: Int, member: Int, idea: Idea, scores: Scores) -> Bool {
  repeat < scores.count() and not idea.has(repeat) and every other in 0..scores.count() {
    idea.has(other)
      or scores.units(member, repeat) > scores.units(member, other)
      or (scores.units(member, repeat) == scores.units(member, other) and repeat <= other)
  }
}

// The style that more than half of its members claim, if any.
pub fn Idea.style(self, roster: Roster) -> Style? {
  proved require @is_within(roster.strategies.size)
  claim never panics
  claim every style: Style { (result == style) == is_majority(style, @members(), roster) }

  styles = @members().map(member => roster.strategies[member].style)
  styles.first_where(style => styles.count(each => each == style) > styles.size / 2)
}

spec fn is_majority(style: Style, members: [Strategy], roster: Roster) -> Bool {
  2 * members.count(member => roster.strategies.get(member)?.style == style) > members.size
}

// In an idea with no style, every member is odd.
pub fn is_odd(claimed: Style, idea_style: Style?) -> Bool { idea_style != claimed }

// The member with the highest number, unless all are blank. A tie goes to the one listed first.
pub fn Idea.best(self, ratings: Ratings) -> Strategy? {
  proved require @is_within(ratings.numbers.size)
  claim never panics
  claim (result is none) == every member in @members() { ratings.numbers[member] is none }
  claim if result is some(best) {
    @has(best) and ratings.numbers[best] is some(highest) and every member in @members() {
      if ratings.numbers[member] is some(number) {
        number < highest or (number == highest and best <= member)
      }
    }
  }

  rated = @members().filter_map(member => ratings.numbers[member].map(number => (number, member)))
  rated.max_by(((number, member)) => (number.units, -member))?.1
}
