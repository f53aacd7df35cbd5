// Finds the strategies that --lead names.
import ./input/roster { Roster, is_listed }
import ./leads { are_unlike }
import ./scores { Score, Scores, Strategy, plain }

// Why the names can't be the leads, in words for the person who gave them.
pub data BadLead { message: Text }

// Returns each named strategy once, as they're listed.
pub fn find(names: [Text], roster: Roster, scores: Scores, strong: Score) -> List<Strategy> {
  proved require scores.count() == roster.strategies.size
  claim never panics
  claim terminates
  claim succeeds == can_lead(names, roster, scores, strong)
  claim if succeeds {
    are_named(result, names, roster) and are_unlike(result, scores, strong)
  }

  for name in names {
    if not roster.strategies.any(entry => entry.name == name) {
      fail BadLead { message: "\"{name}\" isn't in the list of strategies" }
    }
  }

  named = scores.strategies().filter(strategy => names.has(roster.strategies[strategy].name))
  for lead in named {
    if named.first_where(other => scores.are_alike(lead, other, strong)) is some(other) {
      fail BadLead {
        message: "\"{roster.strategies[lead].name}\" and \"{roster.strategies[other].name}\" "
          + "can't both lead, since they're strongly alike, with a score of "
          + "{plain(scores.between(lead, other))}. Name just one of them, or raise --strong",
      }
    }
  }

  named
}

// Whether every name is listed, and no two of them are strongly alike.
spec fn can_lead(names: [Text], roster: Roster, scores: Scores, strong: Score) -> Bool {
  (every name in names { is_listed(name, roster.strategies) })
    and every a, one in roster.strategies {
      every b, other in roster.strategies {
        not (names.has(one.name) and names.has(other.name) and scores.is_strong(a, b, strong))
      }
    }
}

// Whether these are just the strategies that have those names.
spec fn are_named(named: [Strategy], names: [Text], roster: Roster) -> Bool {
  every strategy, entry in roster.strategies { named.has(strategy) == names.has(entry.name) }
}
