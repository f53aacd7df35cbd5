# Strategy Similarity Mesh

Shows which of your supposedly different trading strategies are the same idea. It keeps their
strongest similarities as a mesh of triangles with no crossings, and draws that as an SVG.

    stet build -o tmp/mesh
    tmp/mesh example/strategies.csv example/scores.csv --out tmp/mesh.svg
    tmp/mesh example/strategies.csv example/scores.csv --strong 0.8 > tmp/strict.svg

Each dot is a strategy, colored by its claimed style. **Look for pink:** it marks a strong link
between different styles. Those links are listed below the mesh, and so is every strong similarity
that the mesh had to omit. In a browser, point at a link to see its score. Twenty styles have
hand-picked colors. Styles past twenty get their own too, but may look alike, so point at a dot to
see its style.

A score is strong from 0.7 up, unless you set `--strong`. A hundred strategies take under a tenth of
a second, a thousand about five seconds, and 2,500 about a minute.

## Input
The first CSV file has the columns `strategy` and `style`. The second gives a score for every pair,
where higher means more alike. It's either a matrix with the names along its top and down its side,
as in example/scores.csv, or a row for each pair:

    a,b,similarity
    trend-us-7,trend-oil-2,0.83

Distances, such as one minus the correlations, are refused. They're recognized by the diagonal: every
strategy has a score with itself, and it's more than 0.000001 below its score with some other. So
**distances with no diagonal can't be recognized,** and are drawn as if they were similarities. If
yours are similarities with 0 on the diagonal, leave it blank.

The exit code is 1 for a mistake in a file, and 2 for a bad command line or a file that can't be
read or written.

## What's proved
- **The input.** Each strategy has the name and the style in its row. Each pair's score is one that
  the file gives it, and any other that it gives is the same, or less by at most 0.000001.
  Scores that the diagonal shows to be distances are never accepted. Any other file with the right
  columns and no mistake in its rows is never refused. These proofs start from the cells: splitting
  the CSV, reading a cell as a number, and what a refusal says are only tested.
- **The mesh.** Every strategy is in it once. With n of them, four or more, it has exactly 3n - 6
  different links, which are those among the first four and those that the insertions made.
- **The insertions.** Each one has the greatest total similarity of any remaining strategy in any
  triangle, and a tie goes to the strategy that's listed first. It links the strategy to all three
  corners, and splits that triangle in three. How close the first four are is only tested.
- **No crossings.** The drawing has just the mesh's links, and a point for every strategy. No two of
  its links meet, except at a strategy that they share.
- **The names.** Each dot gets its own strategy's name, or a short form of it, and no two get the same.
  How a name is shortened is only tested.
- **What's omitted.** It's exactly the strong similarities that aren't links of that drawing. They go
  by the scores that were read, and by the threshold that `--strong` was read as.
- **There's always a picture.** Reading the files' text, growing the mesh, laying it out and making
  the SVG all come to an end, and none of them can crash. That supposes enough memory, at most 250
  million strategies, and that Stet's libraries do what they say.

The proofs about what's shown stop at the `Report` in src/report.stet, from which the SVG is written.

## What's checked on every run
Spreading uses floats, and isn't itself proved to avoid crossings. Its result goes through an exact
check, at the very coordinates that the SVG holds. If it fails, or is too large, the mesh is drawn on
a plain grid instead, which is proved to pass that check, and the picture says so. The tests expect
spreading to succeed on all their samples, and have to force the grid.

## What's only tested
- That the SVG shows its report: each dot, name, color, link, tooltip and row, with the lists in
  order, free of repeats and all in view, and that rounding never makes a weak score look strong.
- That dots and names keep clear of each other, and that dots keep clear of links. The room for a
  name is tested against a browser's widths for Latin, Greek and Cyrillic letters, in one font.
- The command line, opening the files and saving the picture.

test/run.sh checks the built program's pictures against the input files with separate code, in
Python, which also grows each mesh again.
