// All that the picture shows. A Report whose parts don't belong together can't be made.
import ./dots { Dot, show_ideas }
import ./findings { Findings, are_found }
import ./geometry { Coordinate, max_coordinate }
import ./grid
import ./ideas { Idea, are_sound }
import ./input/ratings { Ratings }
import ./input/roster { Roster }
import ./labels
import ./layout { Layout, has_weakest_border, shows }
import ./leads { are_unlike }
import ./mesh { Mesh, is_built_from }
import ./scores { Score, Scores, Strategy }

pub type Report {
  pub readonly roster: Roster,
  pub readonly scores: Scores,
  pub readonly mesh: Mesh,
  pub readonly findings: Findings,
  pub readonly ideas: List<Idea>,
  pub readonly ratings: Ratings?,
  pub readonly dots: List<Dot>,
  pub readonly captions: List<Text>,  // each strategy's name in the mesh
  pub readonly layout: Layout,
}
  claim @scores.count() == @roster.strategies.size <= grid.max_strategies
  claim is_built_from(@mesh, @scores)
  claim shows(@layout, @mesh)
  claim has_weakest_border(@layout, @mesh, @scores, @findings.strong)

  // Each dot has its own strategy's name, and no other dot's reads the same.
  claim @captions.size == @roster.strategies.size and @captions.all_distinct(caption => caption)
  claim every at, entry in @roster.strategies { labels.is_caption_for(@captions[at], entry.name) }

  // What's omitted goes by the very links that are drawn.
  claim are_found(@findings, @scores, @layout.drawing.links)

  // The ideas go by every score, and by the same `strong` as the findings.
  claim are_sound(@ideas, @scores, @findings.strong)
  claim @dots.size == @scores.count() and show_ideas(@dots, @ideas)
  claim if @ratings is some(given) { given.numbers.size == @scores.count() }

// `named` are made leads first. Only the tests pass `reach`, to force the grid (see `lay_out`).
pub fn Report.of(
  take roster: Roster,
  take scores: Scores,
  strong: Score,
  take ratings: Ratings? = none,
  named: [Strategy] = [],
  reach: Coordinate = max_coordinate,
) -> Report {
  require scores.count() <= grid.max_strategies
  proved require scores.count() == roster.strategies.size
  proved require if ratings is some(given) { given.numbers.size == scores.count() }
  proved require are_unlike(named, scores, strong)
  claim never panics
  claim terminates
  claim result.roster == roster and result.scores == scores and result.findings.strong == strong
  claim result.ideas == ideas.group(scores, strong, named) and result.ratings == ratings

  // The named leads have no say in the links, or in the strong similarities that are listed.
  claim result.mesh.links == mesh.build(scores).links
  claim result.findings == findings.find(scores, result.mesh.links, strong)

  built = mesh.build(scores)
  grouped = ideas.group(scores, strong, named)
  captions = labels.captions(roster.strategies.map(entry => entry.name))
  widths = captions.map(caption => labels.text_width(caption))
  marked = dots.of_ideas(grouped, scores.count())
  radii = marked.map(dot => dot.outer_radius())
  laid_out = layout.lay_out(built, scores, strong, radii, widths, reach)
  found = findings.find(scores, built.links, strong)
  Report {
    roster,
    scores,
    mesh: built,
    findings: found,
    ideas: grouped,
    ratings,
    dots: marked,
    captions,
    layout: laid_out,
  }
}
