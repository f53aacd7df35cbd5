// These tests run the real main on a simulated machine.
import server/scenarios { CommandResult, read_file, run_command, write_file }
import ./end_to_end/inputs {
  five, five_scores, four, seven, seven_rated, seven_scores, traded, traded_scores,
}
import ./svg_reader {
  card_texts, dot_numbers, legend_texts, link_tooltips, list_texts, mesh_part, page_size,
}

pub fn with_tool(scene: fn()) { scenarios.run(main, autostart: false, scene) }

pub fn write_inputs(styles: Str, scores: Str) {
  write_file("styles", styles)
  write_file("scores", scores)
}

// Runs the command on two files with these contents, which are called "styles" and "scores".
pub fn run_on(styles: Str, scores: Str, options: Str = "") -> CommandResult {
  write_inputs(styles, scores)
  run_command("styles scores {options}")
}

// Expects the command to save a picture and print nothing, and returns that picture.
pub fn saved_picture(styles: Str, scores: Str, options: Str = "") -> Text {
  expect run_on(styles, scores, "--out mesh.svg {options}") == CommandResult {}
  read_file("mesh.svg") else panic("the picture was saved")
}

test "the picture is printed, or saved" with scenarios {
  with_tool(() => {
    svg = run_on(five, five_scores).stdout
    expect svg.starts_with("<svg ") and svg.ends_with("</svg>\n")
    expect mesh_part(svg).count("<line ") == 9
    expect svg.contains("Carry (2)") and svg.contains(">z</text>")
    expect run_on(five, five_scores, "-o out.svg") == CommandResult {}
    expect read_file("out.svg") == svg
  })
}

test "names can't add markup" with scenarios {
  with_tool(() => {
    svg = run_on("strategy,style\n<script>,R&D\n", "a,b,similarity\n").stdout
    expect svg.contains("&lt;script&gt; (R&amp;D)") and not svg.contains("<script>")
  })
}

test "strong similarities are listed if they're omitted, or link different styles" with scenarios {
  with_tool(() => {
    svg = run_on(five, five_scores).stdout
    expect svg.contains(
      "5 strategies and 9 links. Strong similarities, of 0.7 or more: 9 linked, 1 omitted."
    )
    expect list_texts(svg, "omitted") == ["0.700 y z"]

    stricter = run_on(five, five_scores, "--strong 0.85").stdout
    expect list_texts(stricter, "omitted") == []
    expect list_texts(stricter, "mixed") == ["0.900 v x", "0.900 w x", "0.850 v y", "0.850 w y"]
    expect run_on(five, five_scores, "--strong high").exit_code == 2
  })
}

test "strong links and triangles stand out, most of all between styles" with scenarios {
  with_tool(() => {
    strict = mesh_part(run_on(five, five_scores, "--strong 0.85").stdout)
    expect ["weak", "strong", "mixed"].map(class => strict.count("<line class='{class}'"))
      == [4, 1, 4]

    // Every link is strong, so all six triangles are shaded but the outer one.
    expect run_on(five, five_scores).stdout.count("<polygon class='mixed'") == 5
    expect run_on(five, five_scores, "--strong 0.9").stdout.count("<polygon") == 0
  })
}

test "the page widens for a long style" with scenarios {
  with_tool(() => {
    svg = run_on("strategy,style\nx,{"n".repeat(200)}\n", "a,b,similarity\n").stdout
    expect page_size(svg).x > 200.0 * 8.0
  })
}

test "strategies whose long names differ only in the middle can be told apart" with scenarios {
  with_tool(() => {
    fast = "equity_momentum_global_lookback020_voltarget10_monthly"
    slow = "equity_momentum_global_lookback250_voltarget10_monthly"
    styles = "strategy,style\n{fast},Trend\n{slow},Trend\n"
    drawn = mesh_part(run_on(styles, "a,b,similarity\n{fast},{slow},0.5\n").stdout)
    expect drawn.contains(">{fast}</text>") and drawn.contains(">{slow}</text>")
  })
}

test "a weak link's score doesn't look strong" with scenarios {
  with_tool(() => {
    scores = five_scores.replace("x,z,0.72", "x,z,0.6996").replace("y,z,0.7", "y,z,0.1")
    svg = run_on(five, scores).stdout
    expect svg.contains("of 0.7 or more: 8 linked") and svg.contains("x and z: 0.6996<")
  })
}

test "a matrix whose halves differ by rounding is drawn, with the greater scores" with scenarios {
  with_tool(() => {
    matrix = """
      ,w,x,y,z
      w,1,0.8312345,0.2,0.1
      x,0.83123446,0.99999994,0.3,0.2
      y,0.2,0.3,1,0.7
      z,0.1,0.2,0.699999,1
      """
    svg = saved_picture(four, matrix)
    expect link_tooltips(svg, "mixed") == ["w and x: 0.831"]
      and link_tooltips(svg, "strong") == ["y and z: 0.700"]
    expect link_tooltips(svg, "weak").size == 4
  })
}

test "a low diagonal is drawn if one strategy is as like itself as any other" with scenarios {
  with_tool(() => {
    matrix = """
      ,w,x,y,z
      w,0,0.9,0.2,0.1
      x,0.9,0,0.3,0.2
      y,0.2,0.3,0,0.8
      z,0.1,0.2,0.8,0.799999
      """
    svg = saved_picture(four, matrix)
    expect link_tooltips(svg, "mixed") == ["w and x: 0.900"]
      and link_tooltips(svg, "strong") == ["y and z: 0.800"]
    expect link_tooltips(svg, "weak").size == 4
  })
}

test "scores in percent take a threshold in percent" with scenarios {
  with_tool(() => {
    matrix = ",w,x,y,z\nw,100,90,20,10\nx,90,100,69,20\ny,20,69,100,70\nz,10,20,70,100\n"
    expect saved_picture(four, matrix, "--strong 70").contains("of 70 or more: 2 linked, 0 omitted")
  })
}

// Gives w and x just the threshold, and the other five pairs the next score down.
fn expect_threshold(strong: Score) {
  with_tool(() => {
    weak = Score.of(strong - 0.000000000001) else strong
    matrix = ",x,y,z\nw,{strong},{weak},{weak}\nx,,{weak},{weak}\ny,,,{weak}\n"
    linked = if weak < strong { 1 } else { 6 }
    expect saved_picture(four, matrix, "--strong={strong}")
      .contains("of {strong.text().without_trailing_zeros()} or more: {linked} linked, 0 omitted")
  })
}

test "any --strong in range is the threshold" (strong: Score) with scenarios {
  expect_threshold(strong)
}

test "--strong is the threshold at the ends of its range, and to its last place" with scenarios {
  expect_threshold(each(-1_000_000, -1.5, 0, 0.700000000001, 1_000_000))
}

test "a name of thirty accented letters is shown whole" with scenarios {
  with_tool(() => {
    name = "e\u{301}".repeat(30)
    svg = saved_picture("strategy,style\n{name},Trend\nx,Carry\n", "a,b,similarity\n{name},x,0.5\n")
    expect mesh_part(svg).contains(">{name}</text>")
  })
}

fn table_of(rows: Str) -> CommandResult {
  header = "idea,strategy,style,lead,similarity,idea_style,odd,also_like,also_similarity"
  CommandResult { stdout: "{header}\n{rows}\n" }
}

test "the table of ideas is printed, or saved" with scenarios {
  with_tool(() => {
    rows = """
      1,mid,Trend,mid,,Trend,no,,
      1,slow,Trend,mid,0.91,Trend,no,,
      1,fast,Trend,mid,0.88,Trend,no,,
      1,cheap,Value,mid,0.7,Trend,yes,,
      2,fx,Carry,fx,,Carry,no,,
      2,bond,Carry,fx,0.75,Carry,no,,
      3,gap,Event,gap,,Event,no,,
      """
    expect run_on(seven, seven_scores, "--ideas") == table_of(rows)
    expect run_on(seven, seven_scores, "--ideas --out ideas.csv") == CommandResult {}
    expect read_file("ideas.csv") == table_of(rows).stdout
  })
}

test "a chain of similarities makes two ideas" with scenarios {
  with_tool(() => {
    styles = "strategy,style\nd10,Trend\nd20,Trend\nd40,Trend\nd80,Trend\nd160,Trend\n"
    scores = """
      a,b,similarity
      d10,d20,75
      d10,d40,40
      d10,d80,40
      d10,d160,40
      d20,d40,72
      d20,d80,40
      d20,d160,40
      d40,d80,78
      d40,d160,40
      d80,d160,80
      """
    rows = """
      1,d80,Trend,d80,,Trend,no,,
      1,d160,Trend,d80,80,Trend,no,,
      1,d40,Trend,d80,78,Trend,no,d20,72
      2,d10,Trend,d10,,Trend,no,,
      2,d20,Trend,d10,75,Trend,no,d40,72
      """
    expect run_on(styles, scores, "--ideas --strong 70") == table_of(rows)
  })
}

test "a strategy joins its nearest lead, and an idea may have no style" with scenarios {
  with_tool(() => {
    styles =
      "strategy,style\np,Carry\nq,Carry\nr,Value\ns,Value\nt,Trend\nu,Trend\nv,Trend\nw,Value\n"
    scores = """
      ,p,q,r,s,t,u,v,w
      p,1,0.9,0.72,0.71,0.1,0.1,0.95,0.8
      q,0.9,1,0.1,0.1,0.1,0.1,0.1,0.1
      r,0.72,0.1,1,0.1,0.85,0.1,0.1,0.1
      s,0.71,0.1,0.1,1,0.75,0.1,0.1,0.1
      t,0.1,0.1,0.85,0.75,1,0.7,0.1,0.8
      u,0.1,0.1,0.1,0.1,0.7,1,0.1,0.1
      v,0.95,0.1,0.1,0.1,0.1,0.1,1,0.1
      w,0.8,0.1,0.1,0.1,0.8,0.1,0.1,1
      """
    rows = """
      1,p,Carry,p,,,yes,r,0.72
      1,v,Trend,p,0.95,,yes,,
      1,q,Carry,p,0.9,,yes,,
      1,w,Value,p,0.8,,yes,t,0.8
      2,t,Trend,t,,,yes,w,0.8
      2,r,Value,t,0.85,,yes,p,0.72
      2,s,Value,t,0.75,,yes,p,0.71
      2,u,Trend,t,0.7,,yes,,
      """
    expect run_on(styles, scores, "--ideas") == table_of(rows)
  })
}

test "the table quotes only the cells that need it" with scenarios {
  with_tool(() => {
    a = `"a, ""new"""`
    styles = "strategy,style\n{a},Value\nb,\"Carry, FX\"\nc,Trend\nd,Trend\n"
    scores = "a,b,similarity\n{a},b,1\n{a},c,0.1\n{a},d,0.1\nb,c,0.1\nb,d,0.1\nc,d,-0.9\n"
    rows = """
      1,{a},Value,{a},,,yes,,
      1,b,"Carry, FX",{a},1,,yes,,
      2,c,Trend,c,,Trend,no,,
      3,d,Trend,d,,Trend,no,,
      """
    expect run_on(styles, scores, "--ideas") == table_of(rows)
  })
}

test "the table has a score in full" with scenarios {
  with_tool(() => {
    score = each("0.700000000001", "0", "-0.000000000001", "100", "-1000000")
    expect run_on("strategy,style\nw,A\nx,A\n", ",x\nw,{score}\n", "--ideas --strong=-1000000")
      == table_of("1,w,A,w,,A,no,,\n1,x,A,w,{score},A,no,,")
  })
}

test "--best adds each idea's best to the table" with scenarios {
  with_tool(() => {
    expected = """
      idea,strategy,style,lead,similarity,idea_style,odd,also_like,also_similarity,best
      1,mid,Trend,mid,,Trend,no,,,cheap
      1,slow,Trend,mid,0.91,Trend,no,,,cheap
      1,fast,Trend,mid,0.88,Trend,no,,,cheap
      1,cheap,Value,mid,0.7,Trend,yes,,,cheap
      2,fx,Carry,fx,,Carry,no,,,fx
      2,bond,Carry,fx,0.75,Carry,no,,,fx
      3,gap,Event,gap,,Event,no,,,
      """
    expect run_on(seven_rated, seven_scores, "--ideas --best sharpe")
      == CommandResult { stdout: "{expected}\n" }
  })
}

test "the picture lists the ideas, with the lead, the best and the odd marked" with scenarios {
  with_tool(() => {
    svg = saved_picture(seven_rated, seven_scores, "--best Sharpe")
    expect svg.contains(">3 ideas, of which 1 is one strategy alone.<")
    expect svg.contains("member with the highest Sharpe.<")
    expect card_texts(svg) == [
      [
        "Idea 1: 4 strategies",
        "Style: Trend",
        "Lowest score: 0.550",
        "lead mid",
        "0.910 slow",
        "0.880 fast",
        "0.700 cheap odd best",
      ],
      ["Idea 2: 2 strategies", "Style: Carry", "Lowest score: 0.750", "lead fx best", "0.750 bond"],
    ]
    expect list_texts(svg, "lone") == ["gap"]

    // The numbers come in the order of the strategies, and gap has none.
    expect dot_numbers(svg) == ["2", "2", "1", "1", "1", "1"]
    expect mesh_part(svg).count("class='ring'") == 2 and svg.contains(">Lead of that idea<")
    expect not run_on(seven_rated, seven_scores).stdout.replace(".best", "").contains("best")
  })
}

test "a card shows a lack of style, and a weak lowest score doesn't look strong" with scenarios {
  with_tool(() => {
    svg = run_on("strategy,style\nw,A\nx,B\ny,C\n", ",x,y\nw,0.8,0.9\nx,,0.6996\n").stdout
    expect svg.contains(">1 idea, of which 0 are one strategy alone.<")
    expect card_texts(svg) == [
      [
        "Idea 1: 3 strategies",
        "No majority style",
        "Lowest score: 0.6996",
        "lead w odd",
        "0.900 y odd",
        "0.800 x odd",
      ],
    ]
    expect list_texts(svg, "lone") == []
  })
}

test "a named strategy leads its idea, which keeps its place in the order" with scenarios {
  with_tool(() => {
    rows = """
      1,mid,Trend,mid,,Trend,no,,
      1,slow,Trend,mid,0.91,Trend,no,,
      1,fast,Trend,mid,0.85,Trend,no,,
      1,cheap,Value,mid,0.7,Trend,yes,,
      2,bond,Carry,bond,,Carry,no,,
      2,fx,Carry,bond,0.75,Carry,no,,
      3,gap,Event,gap,,Event,no,,
      """
    expect run_on(traded, traded_scores, "--ideas --lead bond") == table_of(rows)
  })
}

test "a strategy that isn't strongly like the named lead is left out of its idea" with scenarios {
  with_tool(() => {
    rows = """
      1,slow,Trend,slow,,Trend,no,,
      1,mid,Trend,slow,0.91,Trend,no,cheap,0.7
      1,fast,Trend,slow,0.72,Trend,no,,
      2,fx,Carry,fx,,Carry,no,,
      2,bond,Carry,fx,0.75,Carry,no,,
      3,cheap,Value,cheap,,Value,no,mid,0.7
      4,gap,Event,gap,,Event,no,,
      """
    expect run_on(traded, traded_scores, "--ideas --lead slow") == table_of(rows)
  })
}

test "a named lead ends up alone if those like it are more like another lead" with scenarios {
  with_tool(() => {
    rows = """
      1,fast,Trend,fast,,Trend,no,,
      1,mid,Trend,fast,0.85,Trend,no,cheap,0.7
      1,slow,Trend,fast,0.72,Trend,no,,
      2,fx,Carry,fx,,Carry,no,,
      2,bond,Carry,fx,0.75,Carry,no,,
      3,cheap,Value,cheap,,Value,no,mid,0.7
      4,gap,Event,gap,,Event,no,,
      """
    expect run_on(traded, traded_scores, "--ideas --lead cheap") == table_of(rows)
  })
}

test "several leads may be named, and a name that's given twice counts once" with scenarios {
  with_tool(() => {
    expected = """
      idea,strategy,style,lead,similarity,idea_style,odd,also_like,also_similarity,best
      1,slow,Trend,slow,,Trend,no,,,mid
      1,mid,Trend,slow,0.91,Trend,no,cheap,0.7,mid
      1,fast,Trend,slow,0.72,Trend,no,,,mid
      2,bond,Carry,bond,,Carry,no,,,fx
      2,fx,Carry,bond,0.75,Carry,no,,,fx
      3,cheap,Value,cheap,,Value,no,mid,0.7,cheap
      4,gap,Event,gap,,Event,no,,,
      """
    options = "--ideas --lead gap --lead slow --lead bond --lead slow --best Sharpe"
    expect run_on(traded, traded_scores, options) == CommandResult { stdout: "{expected}\n" }
  })
}

test "a tie between named leads goes to the one listed first, not named first" with scenarios {
  with_tool(() => {
    styles = """
      strategy,style,Sharpe
      "oil, v2",Trend,1
      blend,Trend,1
      gold live,Carry,1
      silver,Carry,1
      """
    scores = """
      ,"oil, v2",blend,gold live,silver
      "oil, v2",1,0.8,0.4,0.1
      blend,0.8,1,0.8,0.7
      gold live,0.4,0.8,1,0.9
      silver,0.1,0.7,0.9,1
      """
    rows = """
      1,"oil, v2",Trend,"oil, v2",,Trend,no,,
      1,blend,Trend,"oil, v2",0.8,Trend,no,gold live,0.8
      2,gold live,Carry,gold live,,Carry,no,blend,0.8
      2,silver,Carry,gold live,0.9,Carry,no,blend,0.7
      """
    expect run_on(styles, scores, "--ideas --lead 'gold live' --lead 'oil, v2'") == table_of(rows)
  })
}

test "more leads are chosen by their similarities to those that the named ones leave"
    with scenarios {
  with_tool(() => {
    styles = """
      strategy,style,Sharpe
      live,Trend,1
      p,Trend,1
      q,Trend,1
      x,Value,1
      y,Value,1
      z,Value,1
      """
    scores = """
      ,live,p,q,x,y,z
      live,1,0.9,0.9,0.75,0.1,0.1
      p,0.9,1,0.85,0.82,0.1,0.1
      q,0.9,0.85,1,0.82,0.1,0.1
      x,0.75,0.82,0.82,1,0.8,0.5
      y,0.1,0.1,0.1,0.8,1,0.84
      z,0.1,0.1,0.1,0.5,0.84,1
      """
    rows = """
      1,live,Trend,live,,Trend,no,,
      1,p,Trend,live,0.9,Trend,no,x,0.82
      1,q,Trend,live,0.9,Trend,no,x,0.82
      2,y,Value,y,,Value,no,,
      2,z,Value,y,0.84,Value,no,,
      2,x,Value,y,0.8,Value,no,p,0.82
      """
    expect run_on(styles, scores, "--ideas --lead live --strong 0.8") == table_of(rows)
  })
}

test "a lead's name may start with a dash" with scenarios {
  with_tool(() => {
    expect run_on("strategy,style\nw,A\n-x,A\n", ",-x\nw,0.8\n", "--ideas --lead -x")
      == table_of("1,-x,A,-x,,A,no,,\n1,w,A,-x,0.8,A,no,,")
  })
}

test "the picture has the named leads' ideas, with the same links and lists" with scenarios {
  with_tool(() => {
    svg = saved_picture(traded, traded_scores, "--lead slow --lead bond")
    expect svg.contains(">4 ideas, of which 2 are one strategy alone.<")
    expect card_texts(svg) == [
      [
        "Idea 1: 3 strategies",
        "Style: Trend",
        "Lowest score: 0.720",
        "lead slow",
        "0.910 mid",
        "0.720 fast",
      ],
      ["Idea 2: 2 strategies", "Style: Carry", "Lowest score: 0.750", "lead bond", "0.750 fx"],
    ]
    expect list_texts(svg, "lone") == ["cheap", "gap"]

    expect dot_numbers(svg) == ["1", "1", "1", "2", "2"]
    expect mesh_part(svg).count("class='ring'") == 2

    unnamed = run_on(traded, traded_scores).stdout
    for class in ["weak", "strong", "mixed"] {
      expect link_tooltips(svg, class) == link_tooltips(unnamed, class)
    }

    for list in ["mixed", "omitted"] { expect list_texts(svg, list) == list_texts(unnamed, list) }
  })
}

test "naming a strategy that would lead anyway leaves no mark" with scenarios {
  with_tool(() => {
    output = each("--ideas", "")
    expect run_on(traded, traded_scores, "{output} --lead gap --lead mid")
      == run_on(traded, traded_scores, output)
  })
}

test "--help describes --lead" with scenarios {
  with_tool(() => {
    help = run_command("--help").stdout
    expect help.contains("--lead NAME") and help.contains("make this strategy a lead")
  })
}

test "each row names the strategy in another idea that it's most like" with scenarios {
  with_tool(() => {
    styles =
      "strategy,style\nfast,Trend\nmid,Trend\nslow,Trend\ncheap,Value\ntail,Trend\ngap,Event\n"
    scores = """
      ,fast,mid,slow,cheap,tail,gap
      fast,1,0.85,0.72,0.1,0.1,0.699999999999
      mid,0.85,1,0.91,0.75,0.1,0.1
      slow,0.72,0.91,1,0.1,0.7360,0.1
      cheap,0.1,0.75,0.1,1,0.71,0.1
      tail,0.1,0.1,0.7360,0.71,1,0.1
      gap,0.699999999999,0.1,0.1,0.1,0.1,1
      """
    rows = """
      1,mid,Trend,mid,,Trend,no,,
      1,slow,Trend,mid,0.91,Trend,no,tail,0.736
      1,fast,Trend,mid,0.85,Trend,no,,
      1,cheap,Value,mid,0.75,Trend,yes,tail,0.71
      2,tail,Trend,tail,,Trend,no,slow,0.736
      3,gap,Event,gap,,Event,no,,
      """
    expect run_on(styles, scores, "--ideas") == table_of(rows)
  })
}

test "a named lead that's alone shows its repeat, and a tie goes to the one listed first"
    with scenarios {
  with_tool(() => {
    styles = """
      strategy,style,Sharpe
      "oil, live",Trend,0.9
      bond,Trend,1.2
      gold,Trend,1
      silver,Trend,0.4
      fx,Carry,0.7
      rates,Carry,
      """
    scores = """
      ,"oil, live",bond,gold,silver,fx,rates
      "oil, live",1,0.82,0.1,0.82,0.1,0.1
      bond,0.82,1,0.9,0.1,0.1,0.8
      gold,0.1,0.9,1,0.95,0.1,0.79
      silver,0.82,0.1,0.95,1,0.1,0.1
      fx,0.1,0.1,0.1,0.1,1,0.85
      rates,0.1,0.8,0.79,0.1,0.85,1
      """
    expected = """
      idea,strategy,style,lead,similarity,idea_style,odd,also_like,also_similarity,best
      1,gold,Trend,gold,,Trend,no,,,bond
      1,silver,Trend,gold,0.95,Trend,no,"oil, live",0.82,bond
      1,bond,Trend,gold,0.9,Trend,no,"oil, live",0.82,bond
      2,fx,Carry,fx,,Carry,no,,,fx
      2,rates,Carry,fx,0.85,Carry,no,bond,0.8,fx
      3,"oil, live",Trend,"oil, live",,Trend,no,bond,0.82,"oil, live"
      """
    expect run_on(styles, scores, "--ideas --lead 'oil, live' --best Sharpe --strong 0.8")
      == CommandResult { stdout: "{expected}\n" }
  })
}

test "a style is the same however it's spaced, in the table and the picture" with scenarios {
  with_tool(() => {
    styles = "strategy,style\nv,Mean reversion\nw,Mean\u{a0}reversion\nx,mean  reversion\n"
      + "y,Mean \tReversion\nz,Meanreversion\n"
    scores = """
      ,v,w,x,y,z
      v,1,0.9,0.85,0.8,0.1
      w,0.9,1,0.75,0.1,0.1
      x,0.85,0.75,1,0.1,0.1
      y,0.8,0.1,0.1,1,0.1
      z,0.1,0.1,0.1,0.1,1
      """
    rows = """
      1,v,Mean reversion,v,,Mean reversion,no,,
      1,w,Mean reversion,v,0.9,Mean reversion,no,,
      1,x,Mean reversion,v,0.85,Mean reversion,no,,
      1,y,Mean reversion,v,0.8,Mean reversion,no,,
      2,z,Meanreversion,z,,Meanreversion,no,,
      """
    expect run_on(styles, scores, "--ideas") == table_of(rows)

    svg = saved_picture(styles, scores)
    expect legend_texts(svg) == ["Mean reversion (4)", "Meanreversion (1)"]
    expect link_tooltips(svg, "mixed") == [] and not svg.contains(">odd<")
  })
}
