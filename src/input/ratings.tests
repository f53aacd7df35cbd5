fn ratings_problem(text: Str) -> Text {
  _ = read_ratings(text, "sharpe") catch e { return e.message }
  "none"
}

test "ratings are read as scores are, and may be blank" {
  text = "Sharpe ,strategy,style\n 1e-2 ,w,A\n,,\n ,x,A\n-0.1234567890126,y,A\n"
  expect read_ratings(text, each("Sharpe", "SHARPE"))
    == Ratings { heading: "Sharpe", numbers: [0.01, none, -0.123456789013] }
}

test "a missing or repeated column of ratings is named" {
  expect ratings_problem("strategy,style\nw,A\n") == "line 1: no column is called \"sharpe\""
  expect ratings_problem("strategy,style,Sharpe,SHARPE\nw,A,1,1\n")
    == "line 1: two columns are called \"sharpe\""
}

test "a bad rating's strategy is named" {
  cell = each("n/a", "NaN", "12%", "1000001")
  expect ratings_problem("strategy,style,Sharpe\nw,A,1\nx,A,{cell}\n")
    == "line 3: \"x\" has \"{cell}\" under \"Sharpe\", which isn't a number from -1000000 to 1000000"
}
