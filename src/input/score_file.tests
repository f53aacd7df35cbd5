import ../samples { sample_roster }
import ../scores { Score }

fn xyz() -> Roster { sample_roster(["x", "y", "z"]) }

fn scores_problem(text: Str) -> Text {
  _ = read_scores(text, xyz()) catch e { return e.message }
  "none"
}

// Scores on either side of the limit, and at it.
fn near_half() -> Score {
  each(0.5, 0.500000000001, 0.500001, 0.500001000001, 0.500002)
}

fn is_taken_for_distances(text: Str, names: [Text] = ["x", "y", "z"]) -> Bool {
  _ = read_scores(text, sample_roster(names)) catch e {
    expect e.message.starts_with("these look like distances")
    return true
  }

  false
}

// The cells that give a strategy its score with itself, and the greatest valid one.
fn own_cells() -> (List<Text>, Score?) {
  each(
    ([], none),
    (["", "NaN", "-1000001"], none),
    (["0", "-", "1000001"], 0),
    (["0.499998999999"], 0.499998999999),
    (["0", "0.499999", "-1"], 0.499999),
    (["0.8", "0.1"], 0.8),
  )
}

// Gives each pair's score a row of its own, which is otherwise blank.
fn as_matrix(pairs: Str) -> Text {
  rows = pairs.lines()[1..].map(line => {
    [first, second, cell] = line.split(',').list() else panic("a row has three cells")
    cells = ["z", "x", "y"].map(name => if name == second { cell } else { "" })
    "{first},{cells.join(",")}\n"
  })

  ",z,x,y\n{rows.join("")}"
}

// A blank, a strategy, a wrong name, and each column of pairs.
fn any_heading() -> Text { each("", "x", "x_ret", "A", "b", "Similarity") }

// What's wrong with a file of pairs that has only this header, on its second line.
fn problem_as_pairs(header: [Text]) -> Text {
  for column in ["a", "b", "similarity"] {
    copies = header.count(cell => cell.lower_ascii() == column)
    if copies == 0 { return "line 2: no column is called \"{column}\"" }
    if copies > 1 { return "line 2: two columns are called \"{column}\"" }
  }

  "there's no score for \"x\" and \"y\""
}

table BadPairs | rows: Str                     | problem: Str {
  missing      | "x,y,1\ny,z,1"                | "there's no score for \"x\" and \"z\""
  unknown      | "x,w,1"                       | "line 2: \"w\" isn't in the list of strategies"
  conflict     | "x,y,0.5\ny,x,0.500001000001" | "line 3: \"y\" and \"x\" already have a different score: theirs run from 0.5 to 0.500001000001"
  blank        | "x,y,"                        | "line 2: \"\" isn't a number from -1000000 to 1000000"
  nan          | "x,y,NaN"                     | "line 2: \"NaN\" isn't a number from -1000000 to 1000000"
  huge         | "x,y,1000000.1"               | "line 2: \"1000000.1\" isn't a number from -1000000 to 1000000"
}

test "pairs come in any order, and may be repeated" {
  text = "a,b,similarity\nz,x,-0.25\nx,x,1\nx,y,0.5\ny,z,1e-2\ny,x,.50\n"
  scores = read_scores(text, xyz())
  expect scores.between(0, 1) == 0.5
    and scores.between(0, 2) == -0.25
    and scores.between(1, 2) == 0.01
}

test "float noise isn't a disagreement" {
  text = "a,b,similarity\nx,y,0.1000000000004999\ny,x,0.1000000000005001\nx,z,0\ny,z,0\n"
  expect read_scores(text, xyz()).between(0, 1) == 0.100000000001
}

test "a score can't creep, a millionth at a time" {
  rows = "x,y,0.5\nx,y,0.500001\nx,y,0.500002\nx,y,0.500003\nx,z,0\ny,z,0"
  expect scores_problem("a,b,similarity\n{rows}")
    == "line 4: \"x\" and \"y\" already have a different score: theirs run from 0.5 to 0.500002"
}

test "repeats are judged together, whatever their order" {
  repeats = [near_half(), near_half(), near_half(), near_half()]
  rows = repeats.map(score => "x,y,{score}\n").join("")
  text = "a,b,similarity\n{rows}x,z,0\ny,z,0\n"
  [least, _, _, greatest] = repeats.sorted() else panic("there are four")
  if greatest - least > 0.000001 {
    expect scores_problem(text).contains("already have a different score")
  } else {
    expect read_scores(text, xyz()).between(0, 1) == greatest
  }
}

test "a conflict shows the least and the greatest so far, without trailing zeros" {
  (rows, range) = each(
    ("x,y,100.0\nx,y,100.0000005\nx,y,0.00\nx,y,-5", "0 to 100.0000005"),
    ("x,y,-0.5000005\nx,y,-0.50\nx,y,1e1\nx,y,20", "-0.5000005 to 10"),
  )
  expect scores_problem("a,b,similarity\n{rows}")
    == "line 4: \"x\" and \"y\" already have a different score: theirs run from {range}"
}

test "no score is made up" {
  bad = each(BadPairs.all)
  expect scores_problem("a,b,similarity\n{bad.rows}") == bad.problem
}

test "a file of scores needs its header" {
  expect scores_problem("") == "it's empty"
  expect scores_problem("a,b,score\nx,y,1\n") == "line 1: no column is called \"similarity\""
}

test "damaged scores never panic" (position: u8, new_char: Char) {
  var chars = "a,b,similarity\nx,y,0.5\n\"x\",z,-1e3\ny,z,1\n".char_list()
  chars[Int(position) % chars.size] = new_char
  _ = scores_problem(chars.map(c => "{c}").join(""))
}

test "a matrix, or either half of one, is read by its names" {
  matrix = each(
    ",x,y,z\nx,1,0.5,-0.25\ny,0.5,1,0.01\nz,-0.25,0.01,1\n",
    "name,z,x,y\ny,0.01,0.5,\nx,-0.25,,\nz,,,\n",
    ",x,y,z\nx,-,,\ny,0.5,-,\nz,-0.25,0.01,-\n",
  )
  scores = read_scores(matrix, xyz())
  expect [scores.between(0, 1), scores.between(0, 2), scores.between(1, 2)] == [0.5, -0.25, 0.01]
}

test "a matrix with a gap, a wrong name or halves that differ is refused" {
  expect scores_problem(",x,y,z\nx,,1,1\n") == "there's no score for \"y\" and \"z\""
  expect scores_problem(",x,y,w\nx,,1,1\n") == "line 1: \"w\" isn't in the list of strategies"
  expect scores_problem(",x,y,z\nx,1,0.5,0\ny,0.6,1,0\n")
    == "line 3: \"y\" and \"x\" already have a different score: theirs run from 0.5 to 0.6"
}

test "strategies can be named like the columns" {
  roster = sample_roster(["a", "b"])
  expect read_scores(each("a,b,similarity\na,b,0.5", ",a,b\na,1,0.5"), roster).between(0, 1) == 0.5
}

test "pairs aren't taken for a matrix, whatever the order of their columns" {
  roster = sample_roster(["a", "b", "c"])
  scores = read_scores("similarity,a,b\n0.5,a,b\n0.6,a,c\n0.7,b,c\n", roster)
  expect [scores.between(0, 1), scores.between(0, 2), scores.between(1, 2)] == [0.5, 0.6, 0.7]
}

test "a wrong guess at the format doesn't hide the real mistake" {
  expect scores_problem("similarity,x,y,w\nx,,1,1\n")
    == "line 1: \"w\" isn't in the list of strategies"
  expect scores_problem("a;b;similarity\nx;y;1\nx;z;1\ny;z;1\n")
    == "line 1: no column is called \"a\""
}

test "a matrix is read even if its header has all the columns of pairs" {
  roster = sample_roster(["a", "b"])
  expect read_scores("similarity,a,b\na,1,0.5\nb,0.5,1\n", roster).between(0, 1) == 0.5
}

test "a file that's good in both formats is read as pairs, even if they differ by rounding" {
  roster = sample_roster(["b", "similarity", "1"])
  rows = "b,similarity,1\nb,1,1\nsimilarity,1,0.5\nsimilarity,1,0.5000001\n1,1,0.3\n"
  text = "a,b,similarity\n{rows}"
  expect read_scores_as(read_rows(text), roster, :matrix).scores.between(1, 2) == 0.3
  expect read_scores(text, roster).between(1, 2) == 0.5000001
}

test "scores are distances just if each strategy's own is over a millionth below another" {
  (pairs, closest): (Str, [Score; 3]) = each(
    ("x,y,0.5\nz,x,0.9\ny,z,-2\n", [0.9, 0.5, 0.9]),
    ("x,y,0.499999\ny,x,0.5\nx,y,0.499999\nx,z,-1\ny,z,0.000001\n", [0.5, 0.5, 0.000001]),
  )
  var as_pairs = "a,b,similarity\n", are_all_below = true
  for at, name in ["x", "y", "z"] {
    (cells, own) = own_cells()
    for cell in cells { as_pairs.add("{name},{name},{cell}\n") }
    if not (own is some(score) and closest[at] - score > 0.000001) { are_all_below = false }
  }

  as_pairs.add(pairs)
  expect is_taken_for_distances(as_pairs) == are_all_below
  expect is_taken_for_distances(as_matrix(as_pairs)) == are_all_below
}

test "a lone strategy has no other to be more like" {
  expect not is_taken_for_distances(",x\nx,-1\n", ["x"])
}

test "other mistakes are reported before distances" {
  expect scores_problem(",x,y,z\nx,0,1,1\ny,,0,\nz,,,0\n") == "there's no score for \"y\" and \"z\""
  expect scores_problem(",x,y,z\nx,0,1,1\ny,,0,1\nz,,,0\nw,1,1,1\n")
    == "line 5: \"w\" isn't in the list of strategies"
}

test "distances are named as such if the first guess at their format was wrong" {
  expect is_taken_for_distances("similarity,a,b\na,0,0.5\nb,0.5,0\n", ["a", "b"])
}

test "a header is blamed for what it was most likely meant to be" {
  header = List.filled_by(each(1..=4), _ => any_heading())
  problem = scores_problem("\n{header.join(",")}\n")
  names = header[1..]
  columns = ["A", "b", "Similarity"].count(column => header.has(column))
  if header.all(cell => cell.is_empty()) {
    expect problem == "it's empty"
  } else if columns == 0 and not names.is_empty() and not names.has("x") {
    expect problem
      == "line 2: \"{names[0]}\" isn't in the list of strategies, "
        + "and a file of pairs needs the columns a, b and similarity"
  } else if columns < 3 and names.has("x") {
    expect problem == match names.first_where(name => name != "x") {
      some(wrong) => "line 2: \"{wrong}\" isn't in the list of strategies"
      none => "there's no score for \"x\" and \"y\""
    }
  } else {
    expect problem == problem_as_pairs(header)
  }
}
