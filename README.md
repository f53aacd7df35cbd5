# Strategy Similarity Mesh

Shows which of your supposedly different trading strategies are the same idea. It keeps their
strongest similarities as a mesh of triangles with no crossings, and draws that as an SVG.

    stet build -o tmp/mesh
    tmp/mesh example/strategies.csv example/scores.csv --out tmp/mesh.svg
    tmp/mesh example/strategies.csv example/scores.csv --strong 0.8 > tmp/strict.svg

Each dot is a strategy, colored by its claimed style. **Look for pink:** it marks a strong link
between different styles. Those links are listed below the mesh, and so is every strong similarity
that the mesh had to omit. In a browser, point at a link to see its score.

A score is strong from 0.7 up, unless you set `--strong`. A hundred strategies take under a tenth of
a second, a thousand about five seconds, and 2,500 about a minute.

## Input
The first CSV file has the columns `strategy` and `style`. The second gives a score for every pair,
where higher means more alike. It's either a matrix with the names along its top and down its side,
as in example/scores.csv, or a row for each pair:

    a,b,similarity
    trend-us-7,trend-oil-2,0.83

The exit code is 1 for a mistake in a file, and 2 for a bad command line or a file that can't be
read or written.

## What's proved
- Every strategy is in the mesh once. With n of them, four or more, it has exactly 3n - 6 different
  links.
- Each insertion has the greatest total similarity of any remaining strategy in any triangle. It
  links the strategy to all three corners, and splits that triangle in three.
- The strong similarities that are found as omitted are exactly those that aren't links.
- A drawing that passes the crossing check has no two links that meet, except at a strategy that
  they share. No drawing can be made without passing it.

## What's checked on every run
Spreading uses floats, and refuses any step that turns a triangle over. That this avoids crossings
isn't proved, so its result goes through the exact check above, at the very coordinates that the SVG
holds. If that ever failed, the command would stop and write no picture.

## What's only tested
Reading the files, how close the first four are, that dots and names keep clear of each other, and
writing the SVG with its colors and lists. test/run.sh checks the built program's pictures with
separate code, in Python.
