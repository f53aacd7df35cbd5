// What each strategy's dot says about its idea, and how much room that takes.
import ./ideas { Idea, is_partition }

// Only a dot in an idea of two or more has a number, or is marked as the lead.
pub type Dot = plain | member(number: Int) | lead(number: Int)

// These are all in pixels.
pub const plain_radius = 7.0
const digit_width = 7.0  // A bold digit in a font of 12 is 6.7 wide and 8.6 high.
const number_padding = 3.0
const min_numbered_radius = 9.0
const ring_room = 3.0

pub fn Dot.number(self) -> Int? {
  match self {
    :plain => none
    :member(number) | :lead(number) => number
  }
}

// A dot is large enough to hold its number, so the number can't cover anything else.
pub fn Dot.radius(self) -> F64 {
  number = @number() else return plain_radius
  max(min_numbered_radius, F64("{number}".size) * digit_width / 2.0 + number_padding)
}

// This includes a lead's ring.
pub fn Dot.outer_radius(self) -> F64 {
  @radius() + if self is :lead(_) { ring_room } else { 0.0 }
}

pub fn of_ideas(ideas: [Idea], count: Size) -> List<Dot> {
  proved require is_partition(ideas, count)
  claim never panics
  claim result.size == count and show_ideas(result, ideas)

  List.filled_by(count, strategy => dot_for(strategy, ideas))
}

pub spec fn show_ideas(dots: [Dot], ideas: [Idea]) -> Bool {
  every strategy, dot in dots { shows_idea(dot, strategy, ideas) }
}

spec fn shows_idea(dot: Dot, strategy: Int, ideas: [Idea]) -> Bool {
  every at, idea in ideas {
    not idea.has(strategy) or match dot {
      :plain => idea.others.is_empty()
      :member(number) => number == at + 1 and strategy != idea.lead
      :lead(number) => number == at + 1 and strategy == idea.lead and not idea.others.is_empty()
    }
  }
}

fn dot_for(strategy: Size, ideas: [Idea]) -> Dot {
  proved require any count: Size { strategy < count and is_partition(ideas, count) }
  claim never panics
  claim shows_idea(result, strategy, ideas)

  for at, idea in ideas {
    if idea.others.has(strategy) { return :member(at + 1) }
    if idea.lead == strategy and not idea.is_lone() { return :lead(at + 1) }
  }

  :plain
}
