// The picture that the command gives: its names, its links, what's strong, and then its ideas.
import server/scenarios
import ../main { run_on, saved_picture, with_tool }
import ../scores { Score }
import ../svg_reader { card_texts, dot_numbers, link_tooltips, list_texts, mesh_part, page_size }
import ./inputs { five, five_scores, four, seven_rated, seven_scores, traded, traded_scores }

// Gives w and x just the threshold, and the other five pairs the next score down.
fn expect_threshold(strong: Score) {
  with_tool(() => {
    weak = Score.of(strong - 0.000000000001) else strong
    matrix = ",x,y,z\nw,{strong},{weak},{weak}\nx,,{weak},{weak}\ny,,,{weak}\n"
    linked = if weak < strong { 1 } else { 6 }
    expect saved_picture(four, matrix, "--strong={strong}")
      .contains("of {strong.text().without_trailing_zeros()} or more: {linked} linked, 0 omitted")
  })
}

test "names can't add markup" with scenarios {
  with_tool(() => {
    svg = run_on("strategy,style\n<script>,R&D\n", "a,b,similarity\n").stdout
    expect svg.contains("&lt;script&gt; (R&amp;D)") and not svg.contains("<script>")
  })
}

test "the page widens for a long style" with scenarios {
  with_tool(() => {
    svg = run_on("strategy,style\nx,{"n".repeat(200)}\n", "a,b,similarity\n").stdout
    expect page_size(svg).x > 200.0 * 8.0
  })
}

test "strategies whose long names differ only in the middle can be told apart" with scenarios {
  with_tool(() => {
    fast = "equity_momentum_global_lookback020_voltarget10_monthly"
    slow = "equity_momentum_global_lookback250_voltarget10_monthly"
    styles = "strategy,style\n{fast},Trend\n{slow},Trend\n"
    drawn = mesh_part(run_on(styles, "a,b,similarity\n{fast},{slow},0.5\n").stdout)
    expect drawn.contains(">{fast}</text>") and drawn.contains(">{slow}</text>")
  })
}

test "a name of thirty accented letters is shown whole" with scenarios {
  with_tool(() => {
    name = "e\u{301}".repeat(30)
    svg = saved_picture("strategy,style\n{name},Trend\nx,Carry\n", "a,b,similarity\n{name},x,0.5\n")
    expect mesh_part(svg).contains(">{name}</text>")
  })
}

test "a matrix whose halves differ by rounding is drawn, with the greater scores" with scenarios {
  with_tool(() => {
    matrix = """
      ,w,x,y,z
      w,1,0.8312345,0.2,0.1
      x,0.83123446,0.99999994,0.3,0.2
      y,0.2,0.3,1,0.7
      z,0.1,0.2,0.699999,1
      """
    svg = saved_picture(four, matrix)
    expect link_tooltips(svg, "mixed") == ["w and x: 0.831"]
      and link_tooltips(svg, "strong") == ["y and z: 0.700"]
    expect link_tooltips(svg, "weak").size == 4
  })
}

test "a low diagonal is drawn if one strategy is as like itself as any other" with scenarios {
  with_tool(() => {
    matrix = """
      ,w,x,y,z
      w,0,0.9,0.2,0.1
      x,0.9,0,0.3,0.2
      y,0.2,0.3,0,0.8
      z,0.1,0.2,0.8,0.799999
      """
    svg = saved_picture(four, matrix)
    expect link_tooltips(svg, "mixed") == ["w and x: 0.900"]
      and link_tooltips(svg, "strong") == ["y and z: 0.800"]
    expect link_tooltips(svg, "weak").size == 4
  })
}

test "strong similarities are listed if they're omitted, or link different styles" with scenarios {
  with_tool(() => {
    svg = run_on(five, five_scores).stdout
    expect svg.contains(
      "5 strategies and 9 links. Strong similarities, of 0.7 or more: 9 linked, 1 omitted."
    )
    expect list_texts(svg, "omitted") == ["0.700 y z"]

    stricter = run_on(five, five_scores, "--strong 0.85").stdout
    expect list_texts(stricter, "omitted") == []
    expect list_texts(stricter, "mixed") == ["0.900 v x", "0.900 w x", "0.850 v y", "0.850 w y"]
    expect run_on(five, five_scores, "--strong high").exit_code == 2
  })
}

test "strong links and triangles stand out, most of all between styles" with scenarios {
  with_tool(() => {
    strict = mesh_part(run_on(five, five_scores, "--strong 0.85").stdout)
    expect ["weak", "strong", "mixed"].map(class => strict.count("<line class='{class}'"))
      == [4, 1, 4]

    // Every link is strong, so all six triangles are shaded but the border.
    expect run_on(five, five_scores).stdout.count("<polygon class='mixed'") == 5
    expect run_on(five, five_scores, "--strong 0.9").stdout.count("<polygon") == 0
  })
}

test "a weak link's score doesn't look strong" with scenarios {
  with_tool(() => {
    scores = five_scores.replace("x,z,0.72", "x,z,0.6996").replace("y,z,0.7", "y,z,0.1")
    svg = run_on(five, scores).stdout
    expect svg.contains("of 0.7 or more: 8 linked") and svg.contains("x and z: 0.6996<")
  })
}

test "scores in percent take a threshold in percent" with scenarios {
  with_tool(() => {
    matrix = ",w,x,y,z\nw,100,90,20,10\nx,90,100,69,20\ny,20,69,100,70\nz,10,20,70,100\n"
    expect saved_picture(four, matrix, "--strong 70").contains("of 70 or more: 2 linked, 0 omitted")
  })
}

test "any --strong in range is the threshold" (strong: Score) with scenarios {
  expect_threshold(strong)
}

test "--strong is the threshold at the ends of its range, and to its last place" with scenarios {
  expect_threshold(each(-1_000_000, -1.5, 0, 0.700000000001, 1_000_000))
}

test "the picture lists the ideas, with the lead, the best and the odd marked" with scenarios {
  with_tool(() => {
    svg = saved_picture(seven_rated, seven_scores, "--best Sharpe")
    expect svg.contains(">3 ideas, of which 1 is one strategy alone.<")
    expect svg.contains("member with the highest Sharpe.<")
    expect card_texts(svg) == [
      [
        "Idea 1: 4 strategies",
        "Style: Trend",
        "Lowest score: 0.550",
        "lead mid",
        "0.910 slow",
        "0.880 fast",
        "0.700 cheap odd best",
      ],
      ["Idea 2: 2 strategies", "Style: Carry", "Lowest score: 0.750", "lead fx best", "0.750 bond"],
    ]
    expect list_texts(svg, "lone") == ["gap"]

    // The numbers come in the order of the strategies, and gap has none.
    expect dot_numbers(svg) == ["2", "2", "1", "1", "1", "1"]
    expect mesh_part(svg).count("class='ring'") == 2 and svg.contains(">Lead of that idea<")
    expect not run_on(seven_rated, seven_scores).stdout.replace(".best", "").contains("best")
  })
}

test "a card shows a lack of style, and a weak lowest score doesn't look strong" with scenarios {
  with_tool(() => {
    svg = run_on("strategy,style\nw,A\nx,B\ny,C\n", ",x,y\nw,0.8,0.9\nx,,0.6996\n").stdout
    expect svg.contains(">1 idea, of which 0 are one strategy alone.<")
    expect card_texts(svg) == [
      [
        "Idea 1: 3 strategies",
        "No majority style",
        "Lowest score: 0.6996",
        "lead w odd",
        "0.900 y odd",
        "0.800 x odd",
      ],
    ]
    expect list_texts(svg, "lone") == []
  })
}

test "the picture has the named leads' ideas, with the same links and lists" with scenarios {
  with_tool(() => {
    svg = saved_picture(traded, traded_scores, "--lead slow --lead bond")
    expect svg.contains(">4 ideas, of which 2 are one strategy alone.<")
    expect card_texts(svg) == [
      [
        "Idea 1: 3 strategies",
        "Style: Trend",
        "Lowest score: 0.720",
        "lead slow",
        "0.910 mid",
        "0.720 fast",
      ],
      ["Idea 2: 2 strategies", "Style: Carry", "Lowest score: 0.750", "lead bond", "0.750 fx"],
    ]
    expect list_texts(svg, "lone") == ["cheap", "gap"]

    expect dot_numbers(svg) == ["1", "1", "1", "2", "2"]
    expect mesh_part(svg).count("class='ring'") == 2

    unnamed = run_on(traded, traded_scores).stdout
    for class in ["weak", "strong", "mixed"] {
      expect link_tooltips(svg, class) == link_tooltips(unnamed, class)
    }

    for list in ["mixed", "omitted"] { expect list_texts(svg, list) == list_texts(unnamed, list) }
  })
}
