#!/bin/sh
# The table needs no mesh, so 2,500 strategies take seconds, whether they're one idea or all alone.
set -eu

awk 'BEGIN { print "strategy,style"; for (i = 0; i < 2500; i++) print "s" i ",Trend" }' > strategies.csv

# Each five in a row score 0.8 with each other, and 0.1 with the rest.
awk 'BEGIN {
  print "a,b,similarity"
  for (i = 0; i < 2500; i++)
    for (j = 0; j < i; j++) print "s" i ",s" j "," (int(i / 5) == int(j / 5) ? "0.8" : "0.1")
}' > scores.csv

# check STRONG LAST_ROW [LEADS]
check() {
  timeout 30 "$PROGRAM" strategies.csv scores.csv --ideas --strong "$1" --out ideas.csv ${3-}
  test "$(wc -l < ideas.csv)" -eq 2501
  test "$(tail -n 1 ideas.csv)" = "$2"
}

check 0.1 1,s2499,Trend,s0,0.1,Trend,no,,
check 0.7 500,s2499,Trend,s2495,0.8,Trend,no,,
check 0.9 2500,s2499,Trend,s2499,,Trend,no,,

# The last of each five is named, and then every strategy.
check 0.7 500,s2498,Trend,s2499,0.8,Trend,no,, "$(seq -f '--lead s%g' 4 5 2499)"
check 0.9 2500,s2499,Trend,s2499,,Trend,no,, "$(seq -f '--lead s%g' 0 2499)"
