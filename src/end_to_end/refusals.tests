// What the command refuses: mistakes in the files, and then in the command line.
import server/scenarios { CommandResult, read_file, run_command }
import ../main { run_on, with_tool, write_inputs }
import ./inputs { five, five_scores, four, three, three_scores, traded, traded_scores }

const distance_matrix = """
  ,w,x,y,z
  w,0,0.1,0.8,0.9
  x,0.1,0,0.7,0.8
  y,0.8,0.7,0,0.2
  z,0.9,0.8,0.2,0
  """

const distance_pairs = """
  a,b,similarity
  w,w,0
  x,x,1.5e-08
  y,y,0.0003
  z,z,0
  w,x,0.447
  w,y,1.265
  w,z,1.342
  x,y,1.183
  x,z,1.265
  y,z,0.632
  """

test "bad input is named, and nothing is saved" with scenarios {
  with_tool(() => {
    expect run_on(five, "a,b,similarity\nv,w,1\n", "-o out.svg") == CommandResult {
      exit_code: 1,
      stderr: "mesh: scores: there's no score for \"v\" and \"x\"\n",
    }

    expect run_on(five_scores, five_scores, "-o out.svg") == CommandResult {
      exit_code: 1,
      stderr: "mesh: styles: line 1: no column is called \"strategy\"\n",
    }

    write_inputs(five, five_scores)
    expect run_command("styles absent -o out.svg")
      == CommandResult { exit_code: 2, stderr: "mesh: \"absent\": no such file or folder\n" }
    expect read_file("out.svg") is none
  })
}

test "a real conflict is refused, with the least and the greatest score" with scenarios {
  with_tool(() => {
    repeats = "w,x,0.8300005\nx,w,0.83\nw,x,0.8300011"
    others = "w,y,0.2\nw,z,0.1\nx,y,0.3\nx,z,0.2\ny,z,0.8"
    expect run_on(four, "a,b,similarity\n{repeats}\n{others}\n", "--out mesh.svg")
      == CommandResult {
        exit_code: 1,
        stderr: "mesh: scores: line 4: \"w\" and \"x\" already have a different score: "
          + "theirs run from 0.83 to 0.8300011\n",
      }

    expect read_file("mesh.svg") is none
  })
}

test "distances are refused, in either format" with scenarios {
  with_tool(() => {
    expect run_on(four, each(distance_matrix, distance_pairs), "--out mesh.svg") == CommandResult {
      exit_code: 1,
      stderr: "mesh: scores: these look like distances, since every strategy scores higher with "
        + "another than with itself. If they're similarities, leave the diagonal blank\n",
    }

    expect read_file("mesh.svg") is none
  })
}

test "a matrix with the wrong names is refused, with what each format needs" with scenarios {
  with_tool(() => {
    matrix = """
      ,w_ret,x_ret,y_ret,z_ret
      w_ret,1,0.9,0.2,0.1
      x_ret,0.9,1,0.3,0.2
      y_ret,0.2,0.3,1,0.8
      z_ret,0.1,0.2,0.8,1
      """
    expect run_on(four, matrix, "--out mesh.svg") == CommandResult {
      exit_code: 1,
      stderr: "mesh: scores: line 1: \"w_ret\" isn't in the list of strategies, "
        + "and a file of pairs needs the columns a, b and similarity\n",
    }

    expect read_file("mesh.svg") is none
  })
}

test "a bad column for --best is refused, and only if it's asked for" with scenarios {
  with_tool(() => {
    styles = "strategy,style,Sharpe\nw,Trend,1.1\noil-7,Carry,n/a\n"
    scores = ",w,oil-7\nw,1,0.8\noil-7,0.8,1\n"
    output = each("--ideas", "")
    expect run_on(styles, scores, "{output} --best Sharpe") == CommandResult {
      exit_code: 1,
      stderr: "mesh: styles: line 3: \"oil-7\" has \"n/a\" under \"Sharpe\", "
        + "which isn't a number from -1000000 to 1000000\n",
    }

    expect run_on(styles, scores, "{output} --best Calmar") == CommandResult {
      exit_code: 1,
      stderr: "mesh: styles: line 1: no column is called \"Calmar\"\n",
    }

    expect run_on(styles, scores, output).exit_code == 0
  })
}

test "the table is refused just as the picture is" with scenarios {
  with_tool(() => {
    styles = "strategy,style\nw,Trend\nx,Carry\ny,Value\n"
    (scores, options, problem) = each(
      (",w,x,y\nw,0,0.1,0.9\nx,0.1,0,0.9\ny,0.9,0.9,0\n", "", "distances"),
      (",x,y\nw,0.1,0.9\n", "", "no score"),
      (",x,y\nw,0.1,0.9\nx,,0.9\n", "--out scores", "one of the input files"),
    )
    refusal = run_on(styles, scores, "--ideas {options}")
    expect refusal.stdout == "" and refusal.stderr.contains(problem)
    expect refusal.exit_code == if options == "" { 1 } else { 2 }
    expect refusal == run_on(styles, scores, options)
  })
}

test "an input is never overwritten" with scenarios {
  with_tool(() => {
    expect run_on(five, five_scores, "-o {each("styles", "./scores")}")
      == CommandResult { exit_code: 2, stderr: "mesh: --out names one of the input files\n" }
    expect read_file("styles") == five and read_file("scores") == five_scores
  })
}

test "--out can't name the scores by another path" with scenarios {
  with_tool(() => {
    expect run_on(three, three_scores, "--out ./scores")
      == CommandResult { exit_code: 2, stderr: "mesh: --out names one of the input files\n" }
  })
}

test "an empty --best doesn't pick a column with no heading" with scenarios {
  with_tool(() => {
    styles = ",strategy,style,Sharpe\n0,w,Trend,1.4\n1,x,Trend,0.2\n"
    refusal = run_on(styles, ",w,x\nw,1,0.9\nx,0.9,1\n", "--ideas --best ''")
    expect refusal.exit_code == 2 and refusal.stdout == "" and refusal.stderr.contains("--best")
  })
}

test "an empty --best is a bad command line, whatever the files hold" with scenarios {
  with_tool(() => {
    write_inputs(each(five, ",strategy,style\n0,v,A\n1,w,A\n2,x,A\n3,y,A\n4,z,A\n"), five_scores)
    files = each("styles scores", "scores styles", "absent absent")
    options = "{each("--best ''", "--best=")} {each("--ideas", "")} {each("--out saved", "")}"
    expect run_command("{files} {options}")
      == CommandResult { exit_code: 2, stderr: "mesh: --best: can't be empty (see --help)\n" }
    expect read_file("saved") is none
  })
}

test "a bad --lead is refused, and nothing is printed or saved" with scenarios {
  with_tool(() => {
    (leads, problem) = each(
      ("--lead bond --lead Slow", "\"Slow\" isn't in the list of strategies"),
      ("--lead ' slow'", "\" slow\" isn't in the list of strategies"),
      ("--lead ''", "\"\" isn't in the list of strategies"),
      (
        "--lead slow --lead bond --lead fast",
        "\"fast\" and \"slow\" can't both lead, since they're strongly alike, with a score of 0.72. "
          + "Name just one of them, or raise --strong",
      ),
    )
    expect run_on(traded, traded_scores, "{leads} {each("--ideas", "")} {each("--out saved", "")}")
      == CommandResult { exit_code: 2, stderr: "mesh: --lead: {problem}\n" }
    expect read_file("saved") is none
  })
}

test "two named leads that score exactly --strong are refused, with that score" with scenarios {
  with_tool(() => {
    scores = ",short,fx\nlong,0.1,0.820\nshort,,0.1\n"
    expect run_on(three, scores, "--ideas --lead fx --lead long --strong 0.82") == CommandResult {
      exit_code: 2,
      stderr: "mesh: --lead: \"long\" and \"fx\" can't both lead, since they're strongly alike, "
        + "with a score of 0.82. Name just one of them, or raise --strong\n",
    }
  })
}

test "a mistake in either file is reported before a bad --lead" with scenarios {
  with_tool(() => {
    (styles, scores, options) = each(
      ("strategy,style\nw,A\nw,A\n", ",w\n", ""),
      (four, distance_matrix, "--best Sharpe"),
      (four, "a,b,similarity\nw,x,0.9\n", ""),
      (four, distance_matrix, ""),
    )
    refusal = run_on(styles, scores, "{options} --lead absent")
    expect refusal.exit_code == 1 and refusal == run_on(styles, scores, options)
  })
}

test "a missing score is named, even if a --lead isn't listed" with scenarios {
  with_tool(() => {
    expect run_on(three, "a,b,similarity\nlong,short,0.9\nlong,fx,0.1\n", "--lead absent")
      == CommandResult {
        exit_code: 1,
        stderr: "mesh: scores: there's no score for \"short\" and \"fx\"\n",
      }
  })
}
