#!/bin/sh
# Runs the built program on made-up backtests, and checks the pictures and tables that it saves.
set -eu
here=$(dirname "$0")

# check STRATEGIES SCORES [--lead NAME]...
check() {
  "$PROGRAM" "$@" --out mesh.svg
  python3 "$here/check_picture.py" mesh.svg "$1" "$2"
  "$PROGRAM" "$@" --ideas > ideas.csv
  python3 "$here/check_ideas.py" ideas.csv mesh.svg "$@"
}

# Scores with one decimal place make many ties.
python3 "$here/sample.py" 100 2 1
check strategies.csv scores.csv

# Scores with six have to be rounded, and four of these links are only just weak.
python3 "$here/sample.py" 100 17 6
check strategies.csv scores.csv

# Names of about 27 letters reach past other dots.
python3 "$here/sample.py" 100 15
for file in strategies scores; do
  sed -E 's/(-[0-9]+),/\1_ema_20_100_day,/g' "$file.csv" > "long_$file.csv"
done
check long_strategies.csv long_scores.csv

for count in 4 5 100 400; do
  python3 "$here/sample.py" "$count"
  check strategies.csv scores.csv
done

# The same input gives the same picture, whether it's printed or saved.
"$PROGRAM" strategies.csv scores.csv > printed.svg
cmp mesh.svg printed.svg

check "$here/../example/strategies.csv" "$here/../example/scores.csv"
grep -q '24 strategies and 66 links' mesh.svg

# None of these three would lead unless it were named.
check "$here/../example/strategies.csv" "$here/../example/scores.csv" \
  --lead vol-gold-17 --lead trend-oil-2 --lead revert-eu-3
