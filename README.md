# Strategy Similarity Mesh

Shows which of your supposedly different trading strategies are the same idea. It keeps their
strongest similarities as a mesh of triangles with no crossings, and draws that as an SVG. It also
groups the strategies into ideas, which it shows in the picture or gives as a table.

    stet build -o tmp/mesh
    tmp/mesh example/strategies.csv example/scores.csv --out tmp/mesh.svg
    tmp/mesh example/strategies.csv example/scores.csv --strong 0.8 > tmp/strict.svg
    tmp/mesh example/strategies.csv example/scores.csv --ideas > tmp/ideas.csv
    tmp/mesh example/strategies.csv example/scores.csv --ideas --lead trend-oil-2 --lead carry-em-9

Each dot is a strategy, colored by its claimed style, and each name belongs to the dot that it's
nearest. **Look for pink:** it marks a strong link between different styles. Those links are listed
below the mesh, and so is every strong similarity that the mesh had to omit. In a browser, point at a
link to see its score. Twenty styles have hand-picked colors. Styles past twenty get their own too, but
may look alike, so point at a dot to see its style.

The mesh's border is one of its triangles with the fewest strong links, since its corners are drawn
furthest apart. Every other triangle is shaded if its three links are strong.

A score is strong from 0.7 up, unless you set `--strong`. A hundred strategies take under a tenth of
a second, a thousand about five seconds, and 2,500 about a minute.

## Ideas
The strategy with the most strong similarities becomes a **lead**, and is set aside with those strongly
like it. That's repeated on the rest. Then every other strategy joins the lead with which it scores
highest, and a lead and those who join it are an idea. NOTES.md says how ties are settled.

- An idea's style is the one that more than half of its members claim. A member is **odd** unless it
  claims that style, so if there's none, all are odd.
- Members are strongly like their lead, but needn't be like each other. An idea's **lowest score**
  shows how loose it is.
- `--best Sharpe` names each idea's **best**: the member with the highest number in that column of
  the strategies file. A cell may be blank. This never changes the ideas.

In the mesh, the dots of an idea of two or more hold its number, and its lead has a ring. The ideas
are listed below the mesh. `--ideas` gives this table in place of the picture, with a last column for
`--best` if you ask for that. It takes about a second for 2,500 strategies.

    idea,strategy,style,lead,similarity,idea_style,odd,also_like,also_similarity
    1,mid,Trend,mid,,Trend,no,,
    1,slow,Trend,mid,0.91,Trend,no,tail,0.736
    1,cheap,Value,mid,0.7,Trend,yes,,
    2,tail,Trend,tail,,Trend,no,slow,0.736

Strategies in different ideas can still be strongly alike, so **look at `also_like` before you keep one
from each.** Of the strategies in other ideas that a row's is strongly like, it names the one with which
it scores highest, and `also_similarity` is that score. Both are blank if there's none.

### Naming the leads
To see which candidates repeat the strategies that you already trade, give `--lead NAME` once for each,
with the picture or the table. Those become leads first, and are set aside with the strategies strongly
like any of them. More leads are then chosen from the rest.

- A named lead gets no other preference or mark. Every other strategy still joins the lead with which
  it scores highest, so a named lead may end up alone, even if some are strongly like it. Its
  `also_like` then names the closest of them.
- A name has to match one in the strategies file exactly, and one that's given twice counts once.
- No two leads are ever strongly alike, so **naming two that are is refused,** with their score. Name
  just one of them, or raise `--strong` above that score.
- The links and the two lists of strong similarities stay the same, though the dots may move.

## Input
The first CSV file has the columns `strategy` and `style`. The second gives a score for every pair,
where higher means more alike. It's either a matrix with the names along its top and down its side,
as in example/scores.csv, or a row for each pair:

    a,b,similarity
    trend-us-7,trend-oil-2,0.83

Strategies' names have to match exactly. Styles match whatever their case, any run of Unicode white space
counts as one space, and the first spelling is the one shown. Case follows Unicode's default, so Turkish
`ı` and `I` differ. An invisible character that isn't white space, such as a zero-width space or a soft
hyphen, still makes a new style.

Distances, such as one minus the correlations, are refused. They're recognized by the diagonal: every
strategy has a score with itself, and it's more than 0.000001 below its score with some other. So
**distances with no diagonal can't be recognized,** and are drawn as if they were similarities. If
yours are similarities with 0 on the diagonal, leave it blank.

The exit code is 1 for a mistake in a file, and 2 for a bad command line or a file that can't be
read or written. An empty `--best` gives 2, whatever the files hold. A `--lead` that's refused gives 2,
but a mistake in either file is reported first.

## What's proved
These rules hold from the files' cells and the options, once those are read, up to what the picture or
the table should show. That the SVG and the CSV then show it correctly is only tested.

- **The input.** Each strategy has the name and the style in its row. Each pair gets the greatest score
  that the file gives it, and no other that it gives is more than 0.000001 lower. Scores that the
  diagonal shows to be distances are always refused. Any other file with the right columns and no
  mistake in its rows is accepted.
- **The mesh.** Every strategy is in it once. With n strategies, four or more, it has exactly 3n - 6
  different links: those among the first four, and those that the insertions made.
- **The insertions.** Each one has the greatest total similarity of any remaining strategy in any
  triangle, and a tie goes to the strategy that's listed first. It links the strategy to all three
  corners, and splits that triangle in three. How close the first four are is only tested.
- **No crossings.** The drawing has just the mesh's links, and a point for every strategy. No two of
  its links meet, except at a strategy that they share.
- **The border.** With three or more strategies, one of the mesh's triangles has all the other points
  inside it, and no triangle has fewer strong links. Which of the equally weak ones it is, and which
  triangles are shaded, are only tested.
- **The names.** Each dot gets its own strategy's name, or a short form of it, and no two get the same
  text. Two can still look the same, as when one only has an extra space. How a name is shortened is
  only tested.
- **What's omitted.** The omitted pairs are exactly those that score at least `--strong` and aren't
  links in the drawing.
- **The ideas.** Every strategy is in exactly one. Each member but the lead is strongly like its lead,
  and no more like another lead. No two leads are strongly alike. The leads, who joins them and the
  order of ideas and members all follow the rules, ties included. The picture and the table are
  written from the same ideas, and each dot is given its own idea's number, unless it's alone.
- **Named leads.** Each strategy that's named leads an idea, and every other lead is chosen by the rules
  from the strategies left. The names are refused if one isn't listed or two are strongly alike, and
  for no other reason. Naming leads never changes the mesh's links, or which strong similarities are
  omitted.
- **Repeats in other ideas.** A strategy has no `also_like` just when it's strongly like none in another
  idea. Otherwise it gets the one there with which it scores highest, and a tie goes to the one listed
  first. That its row then has that name and their score is only tested.
- **An idea's style, best and lowest score** are worked out as described above. Who's marked as odd is
  only tested.
- **The column for `--best`.** Each strategy gets the number in its row. The column is refused if it's
  missing or repeated, or has a bad cell, and for no other reason. That the picture and the table then
  use the column that you asked for is only tested.
- **No crash, and no endless loop,** in reading the files' text, grouping the ideas, growing the mesh,
  laying it out, or making the SVG or the CSV. That supposes enough memory, at most 250 million
  strategies, and that Stet's libraries do what they say.

## What's checked on every run
Spreading uses floats, and isn't itself proved to avoid crossings or to stay inside the border. Its
result goes through an exact check of both, at the very coordinates that the SVG holds. If it fails, or
is too large, the mesh is drawn on a plain grid instead, which is proved to pass that check, and the
picture says so. The tests expect spreading to succeed on all their samples, and have to force the grid.

## What's only tested
- Splitting a CSV file into cells, reading a cell as a number, and which spellings are one style.
- What a refusal says, its exit code, and which mistake is reported first.
- That the SVG shows what was worked out: each dot, name, color, link, tooltip and row, with the lists
  in order, free of repeats and all in view, and that rounding never makes a weak score look strong.
- That the table's rows and quoting are right, and that the picture's list of ideas, numbers and rings
  say what the table does.
- That a number fits inside its dot, in a color that can be read there.
- That dots and names keep clear of each other, that each name is nearest to its own dot, and that dots
  keep clear of links. The room for a name is tested against a browser's widths for Latin, Greek and
  Cyrillic letters, in one font.
- Reading the command line, including that no `--lead` is dropped, opening the files, and saving the
  picture or the table.

test/run.sh checks the built program's pictures and tables against the input files with separate code,
in Python, which also grows each mesh and groups the ideas again. test/large_table.sh runs `--ideas`
on 2,500 strategies. Both do so with and without `--lead`.
