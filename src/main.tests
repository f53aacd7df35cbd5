// Runs the real main on a simulated machine. The tests here are of the command as a whole, and
// end_to_end/ has those of its pictures, its tables and its refusals.
import server/scenarios { CommandResult, read_file, run_command, write_file }
import ./end_to_end/inputs { five, five_scores, traded, traded_scores }
import ./svg_reader { legend_texts, link_tooltips, mesh_part }

pub fn with_tool(scene: fn()) { scenarios.run(main, autostart: false, scene) }

pub fn write_inputs(styles: Str, scores: Str) {
  write_file("styles", styles)
  write_file("scores", scores)
}

// Runs the command on two files with these contents, which are called "styles" and "scores".
pub fn run_on(styles: Str, scores: Str, options: Str = "") -> CommandResult {
  write_inputs(styles, scores)
  run_command("styles scores {options}")
}

// Expects the command to save a picture and print nothing, and returns that picture.
pub fn saved_picture(styles: Str, scores: Str, options: Str = "") -> Text {
  expect run_on(styles, scores, "--out mesh.svg {options}") == CommandResult {}
  read_file("mesh.svg") else panic("the picture was saved")
}

// The result of printing a table with these rows.
pub fn table_of(rows: Str) -> CommandResult {
  header = "idea,strategy,style,lead,similarity,idea_style,odd,also_like,also_similarity"
  CommandResult { stdout: "{header}\n{rows}\n" }
}

test "the picture is printed, or saved" with scenarios {
  with_tool(() => {
    svg = run_on(five, five_scores).stdout
    expect svg.starts_with("<svg ") and svg.ends_with("</svg>\n")
    expect mesh_part(svg).count("<line ") == 9
    expect svg.contains("Carry (2)") and svg.contains(">z</text>")
    expect run_on(five, five_scores, "-o out.svg") == CommandResult {}
    expect read_file("out.svg") == svg
  })
}

test "naming a strategy that would lead anyway leaves no mark" with scenarios {
  with_tool(() => {
    output = each("--ideas", "")
    expect run_on(traded, traded_scores, "{output} --lead gap --lead mid")
      == run_on(traded, traded_scores, output)
  })
}

test "a style is the same however it's spaced, in the table and the picture" with scenarios {
  with_tool(() => {
    styles = "strategy,style\nv,Mean reversion\nw,Mean\u{a0}reversion\nx,mean  reversion\n"
      + "y,Mean \tReversion\nz,Meanreversion\n"
    scores = """
      ,v,w,x,y,z
      v,1,0.9,0.85,0.8,0.1
      w,0.9,1,0.75,0.1,0.1
      x,0.85,0.75,1,0.1,0.1
      y,0.8,0.1,0.1,1,0.1
      z,0.1,0.1,0.1,0.1,1
      """
    rows = """
      1,v,Mean reversion,v,,Mean reversion,no,,
      1,w,Mean reversion,v,0.9,Mean reversion,no,,
      1,x,Mean reversion,v,0.85,Mean reversion,no,,
      1,y,Mean reversion,v,0.8,Mean reversion,no,,
      2,z,Meanreversion,z,,Meanreversion,no,,
      """
    expect run_on(styles, scores, "--ideas") == table_of(rows)

    svg = saved_picture(styles, scores)
    expect legend_texts(svg) == ["Mean reversion (4)", "Meanreversion (1)"]
    expect link_tooltips(svg, "mixed") == [] and not svg.contains(">odd<")
  })
}

test "--help describes --lead" with scenarios {
  with_tool(() => {
    help = run_command("--help").stdout
    expect help.contains("--lead NAME") and help.contains("make this strategy a lead")
  })
}
