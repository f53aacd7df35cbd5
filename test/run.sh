#!/bin/sh
# Runs the built program on made-up backtests, and checks the pictures that it saves.
set -eu
here=$(dirname "$0")

for count in 4 5 100 400; do
  python3 "$here/sample.py" "$count"
  "$PROGRAM" strategies.csv scores.csv --out mesh.svg
  python3 "$here/check_picture.py" mesh.svg strategies.csv scores.csv
done

# The same input gives the same picture, whether it's printed or saved.
"$PROGRAM" strategies.csv scores.csv > printed.svg
cmp mesh.svg printed.svg

"$PROGRAM" "$here/../example/strategies.csv" "$here/../example/scores.csv" --out example.svg
grep -q '24 strategies and 66 links' example.svg
