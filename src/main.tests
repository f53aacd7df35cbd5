// These tests run the real main on a simulated machine.
import server/scenarios { CommandResult, read_file, run_command, write_file }
import ./end_to_end/inputs {
  five, five_scores, four, seven, seven_rated, seven_scores, traded, traded_scores,
}
import ./svg_reader {
  card_texts, dot_numbers, legend_texts, link_tooltips, list_texts, mesh_part, page_size,
}

pub fn with_tool(scene: fn()) { scenarios.run(main, autostart: false, scene) }

pub fn write_inputs(styles: Str, scores: Str) {
  write_file("styles", styles)
  write_file("scores", scores)
}

// Runs the command on two files with these contents, which are called "styles" and "scores".
pub fn run_on(styles: Str, scores: Str, options: Str = "") -> CommandResult {
  write_inputs(styles, scores)
  run_command("styles scores {options}")
}

// Expects the command to save a picture and print nothing, and returns that picture.
pub fn saved_picture(styles: Str, scores: Str, options: Str = "") -> Text {
  expect run_on(styles, scores, "--out mesh.svg {options}") == CommandResult {}
  read_file("mesh.svg") else panic("the picture was saved")
}

// The result of printing a table with these rows.
pub fn table_of(rows: Str) -> CommandResult {
  header = "idea,strategy,style,lead,similarity,idea_style,odd,also_like,also_similarity"
  CommandResult { stdout: "{header}\n{rows}\n" }
}

test "the picture is printed, or saved" with scenarios {
  with_tool(() => {
    svg = run_on(five, five_scores).stdout
    expect svg.starts_with("<svg ") and svg.ends_with("</svg>\n")
    expect mesh_part(svg).count("<line ") == 9
    expect svg.contains("Carry (2)") and svg.contains(">z</text>")
    expect run_on(five, five_scores, "-o out.svg") == CommandResult {}
    expect read_file("out.svg") == svg
  })
}

test "names can't add markup" with scenarios {
  with_tool(() => {
    svg = run_on("strategy,style\n<script>,R&D\n", "a,b,similarity\n").stdout
    expect svg.contains("&lt;script&gt; (R&amp;D)") and not svg.contains("<script>")
  })
}

test "strong similarities are listed if they're omitted, or link different styles" with scenarios {
  with_tool(() => {
    svg = run_on(five, five_scores).stdout
    expect svg.contains(
      "5 strategies and 9 links. Strong similarities, of 0.7 or more: 9 linked, 1 omitted."
    )
    expect list_texts(svg, "omitted") == ["0.700 y z"]

    stricter = run_on(five, five_scores, "--strong 0.85").stdout
    expect list_texts(stricter, "omitted") == []
    expect list_texts(stricter, "mixed") == ["0.900 v x", "0.900 w x", "0.850 v y", "0.850 w y"]
    expect run_on(five, five_scores, "--strong high").exit_code == 2
  })
}

test "strong links and triangles stand out, most of all between styles" with scenarios {
  with_tool(() => {
    strict = mesh_part(run_on(five, five_scores, "--strong 0.85").stdout)
    expect ["weak", "strong", "mixed"].map(class => strict.count("<line class='{class}'"))
      == [4, 1, 4]

    // Every link is strong, so all six triangles are shaded but the outer one.
    expect run_on(five, five_scores).stdout.count("<polygon class='mixed'") == 5
    expect run_on(five, five_scores, "--strong 0.9").stdout.count("<polygon") == 0
  })
}

test "the page widens for a long style" with scenarios {
  with_tool(() => {
    svg = run_on("strategy,style\nx,{"n".repeat(200)}\n", "a,b,similarity\n").stdout
    expect page_size(svg).x > 200.0 * 8.0
  })
}

test "strategies whose long names differ only in the middle can be told apart" with scenarios {
  with_tool(() => {
    fast = "equity_momentum_global_lookback020_voltarget10_monthly"
    slow = "equity_momentum_global_lookback250_voltarget10_monthly"
    styles = "strategy,style\n{fast},Trend\n{slow},Trend\n"
    drawn = mesh_part(run_on(styles, "a,b,similarity\n{fast},{slow},0.5\n").stdout)
    expect drawn.contains(">{fast}</text>") and drawn.contains(">{slow}</text>")
  })
}

test "a weak link's score doesn't look strong" with scenarios {
  with_tool(() => {
    scores = five_scores.replace("x,z,0.72", "x,z,0.6996").replace("y,z,0.7", "y,z,0.1")
    svg = run_on(five, scores).stdout
    expect svg.contains("of 0.7 or more: 8 linked") and svg.contains("x and z: 0.6996<")
  })
}

test "a matrix whose halves differ by rounding is drawn, with the greater scores" with scenarios {
  with_tool(() => {
    matrix = """
      ,w,x,y,z
      w,1,0.8312345,0.2,0.1
      x,0.83123446,0.99999994,0.3,0.2
      y,0.2,0.3,1,0.7
      z,0.1,0.2,0.699999,1
      """
    svg = saved_picture(four, matrix)
    expect link_tooltips(svg, "mixed") == ["w and x: 0.831"]
      and link_tooltips(svg, "strong") == ["y and z: 0.700"]
    expect link_tooltips(svg, "weak").size == 4
  })
}

test "a low diagonal is drawn if one strategy is as like itself as any other" with scenarios {
  with_tool(() => {
    matrix = """
      ,w,x,y,z
      w,0,0.9,0.2,0.1
      x,0.9,0,0.3,0.2
      y,0.2,0.3,0,0.8
      z,0.1,0.2,0.8,0.799999
      """
    svg = saved_picture(four, matrix)
    expect link_tooltips(svg, "mixed") == ["w and x: 0.900"]
      and link_tooltips(svg, "strong") == ["y and z: 0.800"]
    expect link_tooltips(svg, "weak").size == 4
  })
}

test "scores in percent take a threshold in percent" with scenarios {
  with_tool(() => {
    matrix = ",w,x,y,z\nw,100,90,20,10\nx,90,100,69,20\ny,20,69,100,70\nz,10,20,70,100\n"
    expect saved_picture(four, matrix, "--strong 70").contains("of 70 or more: 2 linked, 0 omitted")
  })
}

// Gives w and x just the threshold, and the other five pairs the next score down.
fn expect_threshold(strong: Score) {
  with_tool(() => {
    weak = Score.of(strong - 0.000000000001) else strong
    matrix = ",x,y,z\nw,{strong},{weak},{weak}\nx,,{weak},{weak}\ny,,,{weak}\n"
    linked = if weak < strong { 1 } else { 6 }
    expect saved_picture(four, matrix, "--strong={strong}")
      .contains("of {strong.text().without_trailing_zeros()} or more: {linked} linked, 0 omitted")
  })
}

test "any --strong in range is the threshold" (strong: Score) with scenarios {
  expect_threshold(strong)
}

test "--strong is the threshold at the ends of its range, and to its last place" with scenarios {
  expect_threshold(each(-1_000_000, -1.5, 0, 0.700000000001, 1_000_000))
}

test "a name of thirty accented letters is shown whole" with scenarios {
  with_tool(() => {
    name = "e\u{301}".repeat(30)
    svg = saved_picture("strategy,style\n{name},Trend\nx,Carry\n", "a,b,similarity\n{name},x,0.5\n")
    expect mesh_part(svg).contains(">{name}</text>")
  })
}

test "the picture lists the ideas, with the lead, the best and the odd marked" with scenarios {
  with_tool(() => {
    svg = saved_picture(seven_rated, seven_scores, "--best Sharpe")
    expect svg.contains(">3 ideas, of which 1 is one strategy alone.<")
    expect svg.contains("member with the highest Sharpe.<")
    expect card_texts(svg) == [
      [
        "Idea 1: 4 strategies",
        "Style: Trend",
        "Lowest score: 0.550",
        "lead mid",
        "0.910 slow",
        "0.880 fast",
        "0.700 cheap odd best",
      ],
      ["Idea 2: 2 strategies", "Style: Carry", "Lowest score: 0.750", "lead fx best", "0.750 bond"],
    ]
    expect list_texts(svg, "lone") == ["gap"]

    // The numbers come in the order of the strategies, and gap has none.
    expect dot_numbers(svg) == ["2", "2", "1", "1", "1", "1"]
    expect mesh_part(svg).count("class='ring'") == 2 and svg.contains(">Lead of that idea<")
    expect not run_on(seven_rated, seven_scores).stdout.replace(".best", "").contains("best")
  })
}

test "a card shows a lack of style, and a weak lowest score doesn't look strong" with scenarios {
  with_tool(() => {
    svg = run_on("strategy,style\nw,A\nx,B\ny,C\n", ",x,y\nw,0.8,0.9\nx,,0.6996\n").stdout
    expect svg.contains(">1 idea, of which 0 are one strategy alone.<")
    expect card_texts(svg) == [
      [
        "Idea 1: 3 strategies",
        "No majority style",
        "Lowest score: 0.6996",
        "lead w odd",
        "0.900 y odd",
        "0.800 x odd",
      ],
    ]
    expect list_texts(svg, "lone") == []
  })
}

test "the picture has the named leads' ideas, with the same links and lists" with scenarios {
  with_tool(() => {
    svg = saved_picture(traded, traded_scores, "--lead slow --lead bond")
    expect svg.contains(">4 ideas, of which 2 are one strategy alone.<")
    expect card_texts(svg) == [
      [
        "Idea 1: 3 strategies",
        "Style: Trend",
        "Lowest score: 0.720",
        "lead slow",
        "0.910 mid",
        "0.720 fast",
      ],
      ["Idea 2: 2 strategies", "Style: Carry", "Lowest score: 0.750", "lead bond", "0.750 fx"],
    ]
    expect list_texts(svg, "lone") == ["cheap", "gap"]

    expect dot_numbers(svg) == ["1", "1", "1", "2", "2"]
    expect mesh_part(svg).count("class='ring'") == 2

    unnamed = run_on(traded, traded_scores).stdout
    for class in ["weak", "strong", "mixed"] {
      expect link_tooltips(svg, class) == link_tooltips(unnamed, class)
    }

    for list in ["mixed", "omitted"] { expect list_texts(svg, list) == list_texts(unnamed, list) }
  })
}

test "naming a strategy that would lead anyway leaves no mark" with scenarios {
  with_tool(() => {
    output = each("--ideas", "")
    expect run_on(traded, traded_scores, "{output} --lead gap --lead mid")
      == run_on(traded, traded_scores, output)
  })
}

test "--help describes --lead" with scenarios {
  with_tool(() => {
    help = run_command("--help").stdout
    expect help.contains("--lead NAME") and help.contains("make this strategy a lead")
  })
}

test "a style is the same however it's spaced, in the table and the picture" with scenarios {
  with_tool(() => {
    styles = "strategy,style\nv,Mean reversion\nw,Mean\u{a0}reversion\nx,mean  reversion\n"
      + "y,Mean \tReversion\nz,Meanreversion\n"
    scores = """
      ,v,w,x,y,z
      v,1,0.9,0.85,0.8,0.1
      w,0.9,1,0.75,0.1,0.1
      x,0.85,0.75,1,0.1,0.1
      y,0.8,0.1,0.1,1,0.1
      z,0.1,0.1,0.1,0.1,1
      """
    rows = """
      1,v,Mean reversion,v,,Mean reversion,no,,
      1,w,Mean reversion,v,0.9,Mean reversion,no,,
      1,x,Mean reversion,v,0.85,Mean reversion,no,,
      1,y,Mean reversion,v,0.8,Mean reversion,no,,
      2,z,Meanreversion,z,,Meanreversion,no,,
      """
    expect run_on(styles, scores, "--ideas") == table_of(rows)

    svg = saved_picture(styles, scores)
    expect legend_texts(svg) == ["Mean reversion (4)", "Meanreversion (1)"]
    expect link_tooltips(svg, "mixed") == [] and not svg.contains(">odd<")
  })
}
