// The table that --ideas gives: first by itself, and then with --best and with --lead.
import server/scenarios { CommandResult, read_file }
import ../main { run_on, table_of, with_tool }
import ./inputs { seven, seven_rated, seven_scores, three, three_scores, traded, traded_scores }

test "the table of ideas is printed, or saved" with scenarios {
  with_tool(() => {
    rows = """
      1,mid,Trend,mid,,Trend,no,,
      1,slow,Trend,mid,0.91,Trend,no,,
      1,fast,Trend,mid,0.88,Trend,no,,
      1,cheap,Value,mid,0.7,Trend,yes,,
      2,fx,Carry,fx,,Carry,no,,
      2,bond,Carry,fx,0.75,Carry,no,,
      3,gap,Event,gap,,Event,no,,
      """
    expect run_on(seven, seven_scores, "--ideas") == table_of(rows)
    expect run_on(seven, seven_scores, "--ideas --out ideas.csv") == CommandResult {}
    expect read_file("ideas.csv") == table_of(rows).stdout
  })
}

test "a chain of similarities makes two ideas" with scenarios {
  with_tool(() => {
    styles = "strategy,style\nd10,Trend\nd20,Trend\nd40,Trend\nd80,Trend\nd160,Trend\n"
    scores = """
      a,b,similarity
      d10,d20,75
      d10,d40,40
      d10,d80,40
      d10,d160,40
      d20,d40,72
      d20,d80,40
      d20,d160,40
      d40,d80,78
      d40,d160,40
      d80,d160,80
      """
    rows = """
      1,d80,Trend,d80,,Trend,no,,
      1,d160,Trend,d80,80,Trend,no,,
      1,d40,Trend,d80,78,Trend,no,d20,72
      2,d10,Trend,d10,,Trend,no,,
      2,d20,Trend,d10,75,Trend,no,d40,72
      """
    expect run_on(styles, scores, "--ideas --strong 70") == table_of(rows)
  })
}

test "a strategy joins its nearest lead, and an idea may have no style" with scenarios {
  with_tool(() => {
    styles =
      "strategy,style\np,Carry\nq,Carry\nr,Value\ns,Value\nt,Trend\nu,Trend\nv,Trend\nw,Value\n"
    scores = """
      ,p,q,r,s,t,u,v,w
      p,1,0.9,0.72,0.71,0.1,0.1,0.95,0.8
      q,0.9,1,0.1,0.1,0.1,0.1,0.1,0.1
      r,0.72,0.1,1,0.1,0.85,0.1,0.1,0.1
      s,0.71,0.1,0.1,1,0.75,0.1,0.1,0.1
      t,0.1,0.1,0.85,0.75,1,0.7,0.1,0.8
      u,0.1,0.1,0.1,0.1,0.7,1,0.1,0.1
      v,0.95,0.1,0.1,0.1,0.1,0.1,1,0.1
      w,0.8,0.1,0.1,0.1,0.8,0.1,0.1,1
      """
    rows = """
      1,p,Carry,p,,,yes,r,0.72
      1,v,Trend,p,0.95,,yes,,
      1,q,Carry,p,0.9,,yes,,
      1,w,Value,p,0.8,,yes,t,0.8
      2,t,Trend,t,,,yes,w,0.8
      2,r,Value,t,0.85,,yes,p,0.72
      2,s,Value,t,0.75,,yes,p,0.71
      2,u,Trend,t,0.7,,yes,,
      """
    expect run_on(styles, scores, "--ideas") == table_of(rows)
  })
}

test "each row names the strategy in another idea that it's most like" with scenarios {
  with_tool(() => {
    styles =
      "strategy,style\nfast,Trend\nmid,Trend\nslow,Trend\ncheap,Value\ntail,Trend\ngap,Event\n"
    scores = """
      ,fast,mid,slow,cheap,tail,gap
      fast,1,0.85,0.72,0.1,0.1,0.699999999999
      mid,0.85,1,0.91,0.75,0.1,0.1
      slow,0.72,0.91,1,0.1,0.7360,0.1
      cheap,0.1,0.75,0.1,1,0.71,0.1
      tail,0.1,0.1,0.7360,0.71,1,0.1
      gap,0.699999999999,0.1,0.1,0.1,0.1,1
      """
    rows = """
      1,mid,Trend,mid,,Trend,no,,
      1,slow,Trend,mid,0.91,Trend,no,tail,0.736
      1,fast,Trend,mid,0.85,Trend,no,,
      1,cheap,Value,mid,0.75,Trend,yes,tail,0.71
      2,tail,Trend,tail,,Trend,no,slow,0.736
      3,gap,Event,gap,,Event,no,,
      """
    expect run_on(styles, scores, "--ideas") == table_of(rows)
  })
}

test "the table quotes only the cells that need it" with scenarios {
  with_tool(() => {
    a = `"a, ""new"""`
    styles = "strategy,style\n{a},Value\nb,\"Carry, FX\"\nc,Trend\nd,Trend\n"
    scores = "a,b,similarity\n{a},b,1\n{a},c,0.1\n{a},d,0.1\nb,c,0.1\nb,d,0.1\nc,d,-0.9\n"
    rows = """
      1,{a},Value,{a},,,yes,,
      1,b,"Carry, FX",{a},1,,yes,,
      2,c,Trend,c,,Trend,no,,
      3,d,Trend,d,,Trend,no,,
      """
    expect run_on(styles, scores, "--ideas") == table_of(rows)
  })
}

test "the table has a score in full" with scenarios {
  with_tool(() => {
    score = each("0.700000000001", "0", "-0.000000000001", "100", "-1000000")
    expect run_on("strategy,style\nw,A\nx,A\n", ",x\nw,{score}\n", "--ideas --strong=-1000000")
      == table_of("1,w,A,w,,A,no,,\n1,x,A,w,{score},A,no,,")
  })
}

test "a spreadsheet's export and half a matrix in another order make a table" with scenarios {
  with_tool(() => {
    styles = "\u{feff}Desk,Style,STRATEGY\r\nquant, Trend ,fast\r\n,,\r\nquant,trend, slow \r\n"
      + "macro,Carry,fx\r\nmacro,Value,cheap\r\n"
    scores = "name,cheap,fx,slow,fast\r\ncheap,,,,\r\nfx,0.1,,,\r\nslow,0.72,0.2,,\r\n"
      + "fast,0.3,0.1,8.5e-1,\r\n"
    rows = """
      1,slow,Trend,slow,,Trend,no,,
      1,fast,Trend,slow,0.85,Trend,no,,
      1,cheap,Value,slow,0.72,Trend,yes,,
      2,fx,Carry,fx,,Carry,no,,
      """
    expect run_on(styles, scores, "--ideas") == table_of(rows)
  })
}

test "a score is rounded to twelve places before it's judged strong" with scenarios {
  with_tool(() => {
    styles = "strategy,style\nw,Trend\nx,Trend\ny,Trend\nz,Trend\n"
    scores = """
      a,b,similarity
      w,x,0.6999999999995
      w,y,0.7000000000005
      w,z,0.69999999999949
      x,y,0.1
      x,z,0.1
      y,z,0.1
      """
    rows = """
      1,w,Trend,w,,Trend,no,,
      1,x,Trend,w,0.7,Trend,no,,
      1,y,Trend,w,0.7,Trend,no,,
      2,z,Trend,z,,Trend,no,,
      """
    expect run_on(styles, scores, "--ideas") == table_of(rows)
  })
}

test "the greatest of a pair's repeated scores decides whether it's strong" with scenarios {
  with_tool(() => {
    scores = """
      Similarity,days,B,A
      0.699999,250,long,fx
      0.7,250,fx,long
      0.6999995,120,long,fx
      0.1,250,short,long
      0.1,250,short,fx
      nan,250,fx,fx
      """
    rows = """
      1,long,Trend,long,,,yes,,
      1,fx,Carry,long,0.7,,yes,,
      2,short,Trend,short,,Trend,no,,
      """
    expect run_on(three, scores, "--ideas") == table_of(rows)
  })
}

test "a single strategy needs no scores, and is an idea" with scenarios {
  with_tool(() => {
    expect run_on("strategy,style\nonly,Event\n", "a,b,similarity\n", "--ideas")
      == table_of("1,only,Event,only,,Event,no,,")
  })
}

test "--strong may be negative, and a score of minus zero is written as 0" with scenarios {
  with_tool(() => {
    rows = """
      1,fx,Carry,fx,,Trend,yes,,
      1,short,Trend,fx,0,Trend,no,,
      1,long,Trend,fx,-0.2,Trend,no,,
      """
    expect run_on(three, three_scores, "--ideas --strong=-0.2") == table_of(rows)
  })
}

test "--best adds each idea's best to the table" with scenarios {
  with_tool(() => {
    expected = """
      idea,strategy,style,lead,similarity,idea_style,odd,also_like,also_similarity,best
      1,mid,Trend,mid,,Trend,no,,,cheap
      1,slow,Trend,mid,0.91,Trend,no,,,cheap
      1,fast,Trend,mid,0.88,Trend,no,,,cheap
      1,cheap,Value,mid,0.7,Trend,yes,,,cheap
      2,fx,Carry,fx,,Carry,no,,,fx
      2,bond,Carry,fx,0.75,Carry,no,,,fx
      3,gap,Event,gap,,Event,no,,,
      """
    expect run_on(seven_rated, seven_scores, "--ideas --best sharpe")
      == CommandResult { stdout: "{expected}\n" }
  })
}

test "a named strategy leads its idea, which keeps its place in the order" with scenarios {
  with_tool(() => {
    rows = """
      1,mid,Trend,mid,,Trend,no,,
      1,slow,Trend,mid,0.91,Trend,no,,
      1,fast,Trend,mid,0.85,Trend,no,,
      1,cheap,Value,mid,0.7,Trend,yes,,
      2,bond,Carry,bond,,Carry,no,,
      2,fx,Carry,bond,0.75,Carry,no,,
      3,gap,Event,gap,,Event,no,,
      """
    expect run_on(traded, traded_scores, "--ideas --lead bond") == table_of(rows)
  })
}

test "a strategy that isn't strongly like the named lead is left out of its idea" with scenarios {
  with_tool(() => {
    rows = """
      1,slow,Trend,slow,,Trend,no,,
      1,mid,Trend,slow,0.91,Trend,no,cheap,0.7
      1,fast,Trend,slow,0.72,Trend,no,,
      2,fx,Carry,fx,,Carry,no,,
      2,bond,Carry,fx,0.75,Carry,no,,
      3,cheap,Value,cheap,,Value,no,mid,0.7
      4,gap,Event,gap,,Event,no,,
      """
    expect run_on(traded, traded_scores, "--ideas --lead slow") == table_of(rows)
  })
}

test "a named lead ends up alone if those like it are more like another lead" with scenarios {
  with_tool(() => {
    rows = """
      1,fast,Trend,fast,,Trend,no,,
      1,mid,Trend,fast,0.85,Trend,no,cheap,0.7
      1,slow,Trend,fast,0.72,Trend,no,,
      2,fx,Carry,fx,,Carry,no,,
      2,bond,Carry,fx,0.75,Carry,no,,
      3,cheap,Value,cheap,,Value,no,mid,0.7
      4,gap,Event,gap,,Event,no,,
      """
    expect run_on(traded, traded_scores, "--ideas --lead cheap") == table_of(rows)
  })
}

test "several leads may be named, and a name that's given twice counts once" with scenarios {
  with_tool(() => {
    expected = """
      idea,strategy,style,lead,similarity,idea_style,odd,also_like,also_similarity,best
      1,slow,Trend,slow,,Trend,no,,,mid
      1,mid,Trend,slow,0.91,Trend,no,cheap,0.7,mid
      1,fast,Trend,slow,0.72,Trend,no,,,mid
      2,bond,Carry,bond,,Carry,no,,,fx
      2,fx,Carry,bond,0.75,Carry,no,,,fx
      3,cheap,Value,cheap,,Value,no,mid,0.7,cheap
      4,gap,Event,gap,,Event,no,,,
      """
    options = "--ideas --lead gap --lead slow --lead bond --lead slow --best Sharpe"
    expect run_on(traded, traded_scores, options) == CommandResult { stdout: "{expected}\n" }
  })
}

test "a tie between named leads goes to the one listed first, not named first" with scenarios {
  with_tool(() => {
    styles = """
      strategy,style,Sharpe
      "oil, v2",Trend,1
      blend,Trend,1
      gold live,Carry,1
      silver,Carry,1
      """
    scores = """
      ,"oil, v2",blend,gold live,silver
      "oil, v2",1,0.8,0.4,0.1
      blend,0.8,1,0.8,0.7
      gold live,0.4,0.8,1,0.9
      silver,0.1,0.7,0.9,1
      """
    rows = """
      1,"oil, v2",Trend,"oil, v2",,Trend,no,,
      1,blend,Trend,"oil, v2",0.8,Trend,no,gold live,0.8
      2,gold live,Carry,gold live,,Carry,no,blend,0.8
      2,silver,Carry,gold live,0.9,Carry,no,blend,0.7
      """
    expect run_on(styles, scores, "--ideas --lead 'gold live' --lead 'oil, v2'") == table_of(rows)
  })
}

test "more leads are chosen by their similarities to those that the named ones leave"
    with scenarios {
  with_tool(() => {
    styles = """
      strategy,style,Sharpe
      live,Trend,1
      p,Trend,1
      q,Trend,1
      x,Value,1
      y,Value,1
      z,Value,1
      """
    scores = """
      ,live,p,q,x,y,z
      live,1,0.9,0.9,0.75,0.1,0.1
      p,0.9,1,0.85,0.82,0.1,0.1
      q,0.9,0.85,1,0.82,0.1,0.1
      x,0.75,0.82,0.82,1,0.8,0.5
      y,0.1,0.1,0.1,0.8,1,0.84
      z,0.1,0.1,0.1,0.5,0.84,1
      """
    rows = """
      1,live,Trend,live,,Trend,no,,
      1,p,Trend,live,0.9,Trend,no,x,0.82
      1,q,Trend,live,0.9,Trend,no,x,0.82
      2,y,Value,y,,Value,no,,
      2,z,Value,y,0.84,Value,no,,
      2,x,Value,y,0.8,Value,no,p,0.82
      """
    expect run_on(styles, scores, "--ideas --lead live --strong 0.8") == table_of(rows)
  })
}

test "a named lead that's alone shows its repeat, and a tie goes to the one listed first"
    with scenarios {
  with_tool(() => {
    styles = """
      strategy,style,Sharpe
      "oil, live",Trend,0.9
      bond,Trend,1.2
      gold,Trend,1
      silver,Trend,0.4
      fx,Carry,0.7
      rates,Carry,
      """
    scores = """
      ,"oil, live",bond,gold,silver,fx,rates
      "oil, live",1,0.82,0.1,0.82,0.1,0.1
      bond,0.82,1,0.9,0.1,0.1,0.8
      gold,0.1,0.9,1,0.95,0.1,0.79
      silver,0.82,0.1,0.95,1,0.1,0.1
      fx,0.1,0.1,0.1,0.1,1,0.85
      rates,0.1,0.8,0.79,0.1,0.85,1
      """
    expected = """
      idea,strategy,style,lead,similarity,idea_style,odd,also_like,also_similarity,best
      1,gold,Trend,gold,,Trend,no,,,bond
      1,silver,Trend,gold,0.95,Trend,no,"oil, live",0.82,bond
      1,bond,Trend,gold,0.9,Trend,no,"oil, live",0.82,bond
      2,fx,Carry,fx,,Carry,no,,,fx
      2,rates,Carry,fx,0.85,Carry,no,bond,0.8,fx
      3,"oil, live",Trend,"oil, live",,Trend,no,bond,0.82,"oil, live"
      """
    expect run_on(styles, scores, "--ideas --lead 'oil, live' --best Sharpe --strong 0.8")
      == CommandResult { stdout: "{expected}\n" }
  })
}

test "a lead's name may start with a dash" with scenarios {
  with_tool(() => {
    expect run_on("strategy,style\nw,A\n-x,A\n", ",-x\nw,0.8\n", "--ideas --lead -x")
      == table_of("1,-x,A,-x,,A,no,,\n1,w,A,-x,0.8,A,no,,")
  })
}
