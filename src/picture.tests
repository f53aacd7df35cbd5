import vectors { vec2 }
import ./geometry { max_coordinate }
import ./input/numbers { parse_score }
import ./input/ratings { Ratings }
import ./input/score_file { read_scores }
import ./picture/mesh_checks { drawn_border, drawn_shading, expect_names_nearest }
import ./picture/page_checks { expect_faithful }
import ./samples { Shape, SmallCount, grid_reach, sample_leads, sample_roster, sample_scores }
import ./scores { Score, Scores }

type StyleCount = Size where 1 <= it <= 25

// The names differ in width, and some are too long to show whole in the mesh.
fn sample_report(shape: Shape, count: Size, style_count: Size, seed: u64 = 1) -> Report {
  roster = sample_roster(
    List.filled_by(count, at => "{at}-{"n".repeat(at * 17 % 45)}"),
    List.filled_by(style_count, at => "style {at}"),
  )
  numbers: List<Score?> =
    List.filled_by(count, at => if at % 3 == 0 { none } else { Score(at * 7 % 5) })
  ratings: Ratings? = if style_count % 2 == 1 {
    Ratings { heading: "Sharpe", numbers }
  } else {
    none
  }

  Report.of(roster, sample_scores(shape, count, seed), 0.7, ratings)
}

fn report_on(roster: Roster, matrix: Str, strong: Score) -> Report {
  scores = read_scores(matrix, roster) catch e { panic("{e.message}") }
  Report.of(roster, scores, strong, reach: each(max_coordinate, grid_reach))
}

// How each name starts, its style, and its scores with those above it, in hundredths.
const sixteen = [
  ("value_us_0", "Value", ""),
  ("carry_eu_1", "Carry", "30"),
  ("event_us_2", "Event", "26 26"),
  ("trend_us_3", "Trend", "26 12 77"),
  ("mean_eu_4", "Mean reversion", "23 13 20 17"),
  ("mean_eu_5", "Mean reversion", "18 22 32 27 63"),
  ("carry_fx_6", "Carry", "24 84 28 15 12 15"),
  ("carry_oil_7", "Carry", "22 79 23 13 11 16 76"),
  ("carry_us_8", "Carry", "29 82 24 13 17 23 78 76"),
  ("carry_oil_9", "Carry", "20 61 19 07 12 05 63 60 57"),
  ("carry_us_10", "Carry", "25 11 28 34 71 64 09 11 09 11"),
  ("carry_fx_11", "Carry", "19 77 29 16 15 14 74 75 73 58 10"),
  ("value_oil_12", "Value", "74 31 24 28 22 15 29 25 30 12 27 14"),
  ("trend_us_13", "Trend", "22 22 83 63 10 26 22 17 20 11 15 23 15"),
  ("mean_oil_14", "Mean reversion", "18 22 86 68 20 30 25 19 25 20 28 24 19 72"),
  ("volatility_oil_15", "Volatility", "61 24 22 25 29 19 23 24 25 13 33 16 68 18 17"),
]

test "the picture shows its report" (
  shape: Shape,
  extra: SmallCount,
  styles: StyleCount,
  seed: u64,
) {
  expect_faithful(sample_report(shape, 1 + extra, styles, seed))
}

test "the picture shows named leads, which change neither its links nor its lists" (
  shape: Shape,
  extra: SmallCount,
  seed: u64,
  wanted: List<u8>,
) {
  unnamed = sample_report(shape, 1 + extra, 3, seed)
  named_leads = sample_leads(wanted, unnamed.scores, 0.7)
  report = Report.of(unnamed.roster, unnamed.scores, 0.7, unnamed.ratings, named_leads)
  expect report.mesh.links == unnamed.mesh.links and report.findings == unnamed.findings
  expect_faithful(report, named_leads)
}

test "long lists, and a legend of several lines, are all in view" {
  expect_faithful(sample_report(each(:tied, :families), 40, each(1, 3, 25)))
}

test "the picture shows its report when the mesh is on the grid" {
  spread = sample_report(:families, 12, 3)
  report = Report.of(spread.roster, spread.scores, 0.7, reach: grid_reach)
  expect not report.layout.is_spread
  expect_faithful(report)
}

test "the page widens for a lone strategy, a style or a column with a long name" {
  (name, style, heading) = each((300, 1, 1), (1, 300, 1), (1, 1, 300))
  roster = sample_roster(["n".repeat(name), "x", "y"], ["A", "s".repeat(style), "s".repeat(style)])
  scores = Scores.of(3, pair => if pair.low == 1 { 1 } else { 0 })
  ratings = Ratings { heading: "h".repeat(heading), numbers: [1, 1, 2] }
  expect_faithful(Report.of(roster, scores, 0.7, ratings))
}

test "numbers of two digits fit their dots, whether the mesh is spread or on the grid" {
  roster = sample_report(:tied, 25, 25).roster
  scores = Scores.of(25, pair => if pair.low / 2 == pair.high / 2 { 0.9 } else { 0.1 })
  report = Report.of(roster, scores, 0.7, reach: each(grid_reach, max_coordinate))
  expect report.ideas.size == 13
  expect_faithful(report)
}

test "a name is held against its dot" {
  area = Rectangle { center: vec2(100.0, 0.0), half: vec2(30.0, 30.0) }
  expect anchoring(area, 60.0) == ("start", 70.0)
  expect anchoring(area, 100.0) == ("middle", 100.0)
  expect anchoring(area, 140.0) == ("end", 130.0)
}

test "each of sixteen long names is nearest to its own dot" {
  roster = sample_roster(
    sixteen.map(((start, _, _)) => "{start}_equities_ema_20_100_daily"),
    sixteen.map(((_, style, _)) => Text(style)),
  )
  scores = Scores.of(16, pair => {
    hundredths = sixteen[pair.high].2.words().list()[pair.low]
    parse_score("0.{hundredths}") else panic("it's a number")
  })

  report = Report.of(roster, scores, 0.7)
  expect_names_nearest(report, svg(report))
}

test "among sixty names, each is nearest to its own dot, whether the mesh is spread or not" {
  sample = sample_report(each(Shape.all), 60, 3)
  report = Report.of(sample.roster, sample.scores, 0.7, reach: each(grid_reach, max_coordinate))
  expect_names_nearest(report, svg(report))
}

test "three that are alike are shaded, and the unlike one is a corner of the border" {
  matrix = """
    ,w,x,y,z
    w,1,0.9,0.9,0.1
    x,0.9,1,0.9,0.1
    y,0.9,0.9,1,0.1
    z,0.1,0.1,0.1,1
    """
  roster = sample_roster(["w", "x", "y", "z"], ["Trend", "Trend", "Trend", "Value"])
  report = report_on(roster, matrix, 0.7)
  expect drawn_border(report).has(3)
  expect drawn_shading(report) == [("strong", [0, 1, 2])]
}

test "the border has the fewest strong links, going by --strong" {
  matrix = """
    ,v,w,x,y,z
    v,100,90,85,30,20
    w,90,100,70,30,20
    x,85,70,100,30,10
    y,30,30,30,100,50
    z,20,20,10,50,100
    """
  roster = sample_roster(["v", "w", "x", "y", "z"], ["Trend", "Trend", "Carry", "Value", "Event"])
  report = report_on(roster, matrix, 70)
  expect drawn_border(report) is [0 | 1, 3, 4]
  expect drawn_shading(report) == [("mixed", [0, 1, 2])]
}
