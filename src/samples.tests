// Rosters, scores and leads for the other modules' tests.
import random
import ./input/roster { Roster, read_roster }
import ./scores { Score, Scores, Strategy }

pub type SmallCount = Size where it <= 14

// A reach of one pixel. No two strategies can be spread within it, so they go on the grid.
pub const grid_reach = 100

// Each shape of scores leads to a different shape of mesh.
pub type Shape =
  | scattered  // any scores from -1 to 1
  | tied       // only three different scores
  | extreme    // only the ends of the range
  | chain      // each strategy is like its neighbors in the list, so triangles nest deeply
  | hubs       // everything is like the first two strategies, so triangles are thin
  | families   // groups of eight that are alike

// Strategies with these names, which claim the styles in turn.
pub fn sample_roster(names: [Text], styles: [Text] = ["Trend"]) -> Roster {
  rows = List.filled_by(names.size, at => "\"{names[at]}\",\"{styles[at % styles.size]}\"\n")
  read_roster("strategy,style\n{rows.join("")}") catch e { panic("{e.message}") }
}

// The names "0", "1" and so on.
pub fn numbered_names(count: Size) -> List<Text> { List.filled_by(count, at => "{at}") }

pub fn sample_scores(shape: Shape, count: Size, seed: u64 = 1) -> Scores {
  var rng = random.new(seed)
  Scores.of(count, pair => match shape {
    :scattered => thousandths(rng.below(2001) - 1000)
    :tied => thousandths(350 * rng.below(3))
    :extreme => if rng.below(2) == 0 { -1_000_000 } else { 1_000_000 }
    :chain => thousandths(1000 - 10 * (pair.high - pair.low))
    :hubs => thousandths(if pair.low < 2 { 900 } else { rng.below(100) })
    :families => thousandths(rng.below(300) + if pair.low / 8 == pair.high / 8 { 650 } else { 0 })
  })
}

// Strategies that may all be named as leads: the wanted ones, but for any that's like an earlier
// one.
pub fn sample_leads(wanted: [u8], scores: Scores, strong: Score) -> List<Strategy> {
  var named = List<Strategy>()
  if scores.count() == 0 { return named }
  for number in wanted {
    next = Int(number) % scores.count()
    if named.all(lead => lead != next and scores.between(lead, next) < strong) { named.push(next) }
  }

  named
}

fn thousandths(count: Int) -> Score { Score.units(count * 1_000_000_000) }
