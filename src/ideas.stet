// Groups the strategies into ideas, each around a lead. descriptions.stet says what each is like.
import ./leads { are_unlike, is_reached }
import ./scores { Score, Scores, Strategy }

// The others run from the highest score with the lead, and then as they're listed.
pub data Idea { lead: Strategy, others: List<Strategy> }

pub fn Idea.members(self) -> List<Strategy> {
  claim result.size == @others.size + 1 and result[0] == @lead and result[1..] == @others

  [@lead] + @others
}

pub fn Idea.is_lone(self) -> Bool { @others.is_empty() }

pub spec fn Idea.has(self, strategy: Int) -> Bool { strategy == @lead or @others.has(strategy) }

// Whether all its members are among the first `count` strategies, and none is in it twice.
pub spec fn Idea.is_within(self, count: Int) -> Bool {
  @lead < count
    and @others.all_distinct(other => other)
    and every other in @others { other < count and other != @lead }
}

// Returns the ideas in the order that they're numbered.
pub fn group(scores: Scores, strong: Score, named: [Strategy] = []) -> List<Idea> {
  proved require are_unlike(named, scores, strong)
  claim never panics
  claim terminates
  claim are_sound(result, scores, strong)
  claim every lead in named {
    any idea in result { idea.lead == lead }
  }

  claim are_around(result, leads.choose(scores, strong, named), scores) and are_in_order(result)

  chosen = leads.choose(scores, strong, named)
  joined = List.filled_by(scores.count(), strategy => lead_of(strategy, chosen, scores))
  ideas = gather_all(chosen, joined, scores)
  proof joining_the_nearest(ideas, chosen, joined, scores)
  proof nearest_is_strong(ideas, chosen, scores, strong)
  ideas
}

// What must hold of the ideas, however their leads are chosen.
pub spec fn are_sound(ideas: [Idea], scores: Scores, strong: Score) -> Bool {
  is_partition(ideas, scores.count()) and every idea in ideas {
    every rival in ideas {
      not scores.is_strong(idea.lead, rival.lead, strong) and every other in idea.others {
        scores.is_strong(other, idea.lead, strong)
          and scores.units(other, idea.lead) >= scores.units(other, rival.lead)
      }
    }
  }
}

// Whether every strategy is in exactly one idea, once.
pub spec fn is_partition(ideas: [Idea], count: Int) -> Bool {
  (every idea in ideas { idea.is_within(count) }) and every strategy in 0..count {
    (any idea in ideas { idea.has(strategy) }) and every later in 0..ideas.size {
      every earlier in 0..later {
        not (ideas[later].has(strategy) and ideas[earlier].has(strategy))
      }
    }
  }
}

// Whether the leads are just the chosen ones, and each other member is with its nearest, in order.
spec fn are_around(ideas: [Idea], chosen: [Strategy], scores: Scores) -> Bool {
  have_leads(ideas, chosen) and every idea in ideas {
    is_ranked(idea, scores) and every other in idea.others {
      not chosen.has(other) and is_nearest(idea.lead, other, chosen, scores)
    }
  }
}

spec fn have_leads(ideas: [Idea], chosen: [Strategy]) -> Bool {
  (every idea in ideas { chosen.has(idea.lead) }) and every lead in chosen {
    any idea in ideas { idea.lead == lead }
  }
}

spec fn are_in_order(ideas: [Idea]) -> Bool {
  every at, later in ideas {
    every earlier in ideas[..at] {
      (-earlier.others.size, earlier.lead) < (-later.others.size, later.lead)
    }
  }
}

// A lead is its own.
fn lead_of(strategy: Strategy, chosen: [Strategy], scores: Scores) -> Strategy {
  proved require strategy < scores.count(), chosen.size > 0
  proved require every lead in chosen { lead < scores.count() }
  claim never panics
  claim is_lead_of(result, strategy, chosen, scores)

  if chosen.has(strategy) { return strategy }
  chosen.max_by(lead => (scores.between(strategy, lead).units, -lead)) else panic("there's a lead")
}

spec fn is_lead_of(lead: Int, strategy: Int, chosen: [Strategy], scores: Scores) -> Bool {
  chosen.has(lead)
    and if chosen.has(strategy) {
      lead == strategy
    } else {
      is_nearest(lead, strategy, chosen, scores)
    }
}

// Whether the strategy scores no higher with any lead, nor as high with one that's listed earlier.
spec fn is_nearest(lead: Int, strategy: Int, chosen: [Strategy], scores: Scores) -> Bool {
  every rival in chosen {
    scores.units(strategy, lead) > scores.units(strategy, rival)
      or (scores.units(strategy, lead) == scores.units(strategy, rival) and lead <= rival)
  }
}

// `joined` has each strategy's lead.
fn gather_all(chosen: [Strategy], joined: [Strategy], scores: Scores) -> List<Idea> {
  proved require joined.size == scores.count(), every lead in chosen { lead < joined.size }
  proved require chosen.all_distinct(lead => lead)
  claim never panics
  claim have_leads(result, chosen) and result.all_distinct(idea => idea.lead)
  claim every idea in result { is_gathered(idea, joined, scores) }
  claim are_in_order(result)

  chosen.map(lead => gather(lead, joined, scores)).sorted_by(idea => (-idea.others.size, idea.lead))
}

fn gather(lead: Strategy, joined: [Strategy], scores: Scores) -> Idea {
  proved require lead < joined.size, joined.size == scores.count()
  claim never panics
  claim result.lead == lead and is_gathered(result, joined, scores)

  others = scores.strategies().filter(strategy => strategy != lead and joined[strategy] == lead)
  Idea { lead, others: others.sorted_by(other => (-scores.between(other, lead).units, other)) }
}

spec fn is_gathered(idea: Idea, joined: [Strategy], scores: Scores) -> Bool {
  idea.is_within(joined.size) and is_ranked(idea, scores) and every strategy in 0..joined.size {
    idea.others.has(strategy) == (strategy != idea.lead and joined[strategy] == idea.lead)
  }
}

spec fn is_ranked(idea: Idea, scores: Scores) -> Bool {
  every at, later in idea.others {
    every earlier in idea.others[..at] {
      (-scores.units(earlier, idea.lead), earlier) < (-scores.units(later, idea.lead), later)
    }
  }
}

proof fn joining_the_nearest(
  ideas: [Idea],
  chosen: [Strategy],
  joined: [Strategy],
  scores: Scores,
) {
  require every strategy, lead in joined { is_lead_of(lead, strategy, chosen, scores) }
  require have_leads(ideas, chosen), ideas.all_distinct(idea => idea.lead)
  require every idea in ideas { is_gathered(idea, joined, scores) }
  claim is_partition(ideas, joined.size)
  claim are_around(ideas, chosen, scores)
}

// Some lead set each strategy aside, and it scores at least as high with its nearest.
proof fn nearest_is_strong(ideas: [Idea], chosen: [Strategy], scores: Scores, strong: Score) {
  require is_partition(ideas, scores.count()), are_around(ideas, chosen, scores)
  require are_unlike(chosen, scores, strong)
  require every strategy in 0..scores.count() { is_reached(strategy, chosen, scores, strong) }
  claim are_sound(ideas, scores, strong)

  prove every idea in ideas {
    every other in idea.others {
      is_reached(other, chosen, scores, strong) and scores.is_strong(other, idea.lead, strong)
    }
  }
}
