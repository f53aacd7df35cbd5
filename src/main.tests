// These tests run the real main on a simulated machine.
import server/scenarios { CommandResult, read_file, run_command, write_file }

const strategies = "strategy,style\nv,Trend\nw,Trend\nx,Carry\ny,Carry\nz,Value\n"

// Five strategies have room for nine of their ten pairs, and y and z are the pair left out.
const pairs = """
  a,b,similarity
  v,w,0.95
  v,x,0.9
  v,y,0.85
  w,x,0.9
  w,y,0.85
  x,y,0.8
  v,z,0.8
  w,z,0.75
  x,z,0.72
  y,z,0.7
  """

fn with_tool(scene: fn()) {
  scenarios.run(main, autostart: false, files: [("styles", strategies), ("pairs", pairs)], scene)
}

test "the picture is printed, or saved" with scenarios {
  with_tool(() => {
    svg = run_command("styles pairs").stdout
    expect svg.starts_with("<svg ") and svg.ends_with("</svg>\n")
    expect svg.count("<line ") == 9
    expect svg.contains("Carry (2)") and svg.contains(">z</text>")
    expect run_command("styles pairs -o out.svg") == CommandResult {}
    expect read_file("out.svg") == svg
  })
}

test "names can't add markup" with scenarios {
  with_tool(() => {
    write_file("styles", "strategy,style\n<script>,R&D\n")
    write_file("pairs", "a,b,similarity\n")
    svg = run_command("styles pairs").stdout
    expect svg.contains("&lt;script&gt; (R&amp;D)") and not svg.contains("<script>")
  })
}

test "bad input is named, and nothing is saved" with scenarios {
  with_tool(() => {
    write_file("few", "a,b,similarity\nv,w,1\n")
    expect run_command("styles few -o out.svg")
      == CommandResult { exit_code: 1, stderr: "mesh: few: there's no score for \"v\" and \"x\"\n" }
    expect run_command("styles absent -o out.svg")
      == CommandResult { exit_code: 2, stderr: "mesh: \"absent\": no such file or folder\n" }
    expect read_file("out.svg") is none
  })
}

test "an input is never overwritten" with scenarios {
  with_tool(() => {
    expect run_command("styles pairs -o {each("styles", "./pairs")}")
      == CommandResult { exit_code: 2, stderr: "mesh: --out names one of the input files\n" }
    expect read_file("styles") == strategies and read_file("pairs") == pairs
  })
}
