# Strategy Similarity Mesh

This command shows a research team which of its supposedly different trading strategies are really
the same idea. You give it each strategy's claimed style, and a similarity score for every pair, such
as the correlation of their returns. It draws the strongest similarities as a mesh of triangles with no
crossings, in an SVG picture. It also groups the strategies into ideas, which it shows in the picture
or gives as a CSV table.

## Running it
From the top of the project, build the program and draw the 24 made-up strategies in example/:

    stet build -o tmp/mesh
    tmp/mesh example/strategies.csv example/scores.csv --out tmp/mesh.svg

Then open tmp/mesh.svg in a browser. To get the ideas as a table in place of the picture, add `--ideas`:

    $ tmp/mesh example/strategies.csv example/scores.csv --ideas
    idea,strategy,style,lead,similarity,idea_style,odd,also_like,also_similarity
    1,carry-jp-14,Carry,carry-jp-14,,Carry,no,,
    1,carry-bond-6,Carry,carry-jp-14,0.898,Carry,no,,
    1,carry-oil-15,Carry,carry-jp-14,0.878,Carry,no,,
    1,carry-oil-18,Carry,carry-jp-14,0.826,Carry,no,,
    1,vol-gold-17,Volatility,carry-jp-14,0.783,Carry,yes,,
    1,carry-em-9,Carry,carry-jp-14,0.766,Carry,no,,
    1,carry-fx-20,Carry,carry-jp-14,0.757,Carry,no,,
    1,event-fx-12,Event,carry-jp-14,0.741,Carry,yes,,
    2,revert-us-1,Mean reversion,revert-us-1,,Mean reversion,no,,
    2,revert-em-19,Mean reversion,revert-us-1,0.905,Mean reversion,no,,
    2,trend-bond-10,Trend,revert-us-1,0.896,Mean reversion,yes,,
    2,revert-us-16,Mean reversion,revert-us-1,0.864,Mean reversion,no,,
    2,revert-jp-11,Mean reversion,revert-us-1,0.832,Mean reversion,no,,
    2,revert-fx-8,Mean reversion,revert-us-1,0.821,Mean reversion,no,,
    2,revert-eu-3,Mean reversion,revert-us-1,0.764,Mean reversion,no,,
    3,trend-bond-5,Trend,trend-bond-5,,Trend,no,,
    3,trend-gold-23,Trend,trend-bond-5,0.821,Trend,no,,
    3,trend-oil-2,Trend,trend-bond-5,0.721,Trend,no,,
    4,value-oil-22,Value,value-oil-22,,Value,no,,
    4,value-eu-24,Value,value-oil-22,0.865,Value,no,,
    4,carry-fx-21,Carry,value-oil-22,0.812,Value,yes,,
    5,revert-jp-4,Mean reversion,revert-jp-4,,Mean reversion,no,,
    6,trend-us-7,Trend,trend-us-7,,Trend,no,,
    7,revert-us-13,Mean reversion,revert-us-13,,Mean reversion,no,,

So these 24 strategies are seven ideas. Four of them are marked as odd, such as trend-bond-10, which
claims to follow trends but behaves like the mean reversion strategies.

| Option | What it does |
|-|-|
| `--out FILE` | It saves the picture or the table, which is otherwise printed. |
| `--strong SCORE` | It sets the least score that counts as **strong**, which is otherwise 0.7. |
| `--ideas` | It gives the table in place of the picture. |
| `--best COLUMN` | It names each idea's best member, by a column of the strategies file. |
| `--lead NAME` | It builds an idea around this strategy. You can give it more than once. |

The exit code is 1 for a mistake in a file. It's 2 for a bad command line, including a `--lead` that's
refused, and for a file that can't be read or written.

## Your own files
The first CSV file has the columns `strategy` and `style`. The second gives a score for every pair,
where higher means more alike. It's either a matrix with the names along its top and down its side,
as example/scores.csv is, or it has a row for each pair:

    a,b,similarity
    trend-oil-2,trend-bond-5,0.721

A strategy's name has to match exactly in both files. Styles match whatever their case, any run of
Unicode white space in one counts as one space, and the first spelling is the one shown.

Distances, such as one minus the correlations, are refused. They're recognized by the diagonal: every
strategy has a score with itself, and it's more than 0.000001 below its score with some other. If yours
are similarities with 0 on the diagonal, leave the diagonal blank.

## Reading the picture
Each dot is a strategy, colored by its claimed style, and each name belongs to the dot that it's
nearest. **Look for pink,** which marks a strong link between different styles. Those links are listed
below the mesh, and so is every strong similarity that the mesh had to omit. In a browser, you can point
at a link to see its score, or at a dot to see its full name and its style.

The **border** is the triangle that's drawn around all the rest. It's one with the fewest strong links,
since its corners are drawn furthest apart. Every other triangle is shaded if its three links are strong.

The dots of an idea of two or more hold its number, and its lead has a ring. The ideas are listed below
the mesh.

## Ideas
The strategy with the most strong similarities becomes a **lead**, and is set aside with those strongly
like it. That's repeated on the rest. Then every other strategy joins the lead with which it scores
highest, and a lead and those who join it are an idea. NOTES.md says how ties are settled.

- In the table, `similarity` is a member's score with its lead. Members are strongly like their lead,
  but needn't be like each other, so the picture gives the **lowest score** between any two of them.
- An idea's style is the one that more than half of its members claim. A member is **odd** unless it
  claims that style, so if there's none, all are odd.
- With `--best Sharpe`, an idea's **best** is the member with the highest number in the column Sharpe,
  whose cells may be blank. The picture marks it, and the table names it in a last column.
- Strategies in different ideas can still be strongly alike, so **look at `also_like` before you keep
  one from each.** Of the strategies in other ideas that a row's is strongly like, it names the one with
  which it scores highest, and `also_similarity` is that score. Both are blank if there's none.

### Naming the leads
To see which candidates repeat the strategies that you already trade, give `--lead NAME` once for each.
Those become leads first, and are set aside with the strategies strongly like any of them. More leads
are then chosen from the rest. The links and the two lists of strong similarities stay the same, though
the dots may move.

A named lead gets no other preference or mark. Every other strategy still joins the lead with which it
scores highest, so a named lead may end up alone even if some are strongly like it. Its `also_like` then
names the closest of them:

    $ tmp/mesh example/strategies.csv example/scores.csv --ideas --lead trend-oil-2 | grep trend-oil-2
    4,trend-bond-5,Trend,trend-gold-23,0.821,Trend,no,trend-oil-2,0.721
    5,trend-oil-2,Trend,trend-oil-2,,Trend,no,trend-bond-5,0.721

## Limits
**Scores**
- Scores, and the numbers for `--best`, run from -1,000,000 to 1,000,000.
- Scores in percent need a `--strong` in percent, such as `--strong 70`, and get no warning without it.
  The tolerance of 0.000001, for the diagonal and for a pair that's given twice, doesn't scale with them.
- A strategy and its mirror image are unlike, since a score of -0.9 is taken as it's given. If you see
  them as one idea, supply absolute values.
- Distances can only be recognized by a whole diagonal. Having no diagonal, one blank on it, or one row
  of zeros lets them through, and they're then taken for similarities.

**Files and names**
- A file that's cut inside its last cell looks whole, so a score of `0.9` that's cut to `0.` is read as 0.
- The table writes a name such as `=1+1` as it is, and a spreadsheet may run it as a formula.
- Case follows Unicode's default, so styles with the Turkish `ı` and `I` differ. An invisible character
  that isn't white space, such as a zero-width space or a soft hyphen, makes a new style too.
- Two strategies' names that differ only in their spacing can look the same in the picture.
- No two leads are ever strongly alike, so naming two that are is refused, with their score. Name just
  one of them, or raise `--strong` above that score.

**The picture**
- A hundred strategies take under a tenth of a second, a thousand about five seconds, and 2,500 up to
  about a minute. The table takes about a second for 2,500.
- A long sweep of one parameter, or many exact copies, makes a huge picture. A sweep of a thousand was
  140,000 pixels wide, and a thousand copies made a file of 130 MB.
- With four or more strategies, the border is never shaded, even if its three links are strong.
- Twenty styles have hand-picked colors. Styles past twenty get their own too, but they may look alike.
- Names are given room for Arial's widths, so they may overlap in a wider font.

## What's proved
Stet's compiler proves the rules below for every input. They start from the files' cells and the
options, once those are read, and end at what the picture or the table should show. That the SVG and
the CSV then show it correctly is only tested.

- **The input.** Each strategy has the name and the style in its row. Each pair gets the greatest score
  that the file gives it, and no other that it gives is more than 0.000001 lower. Scores that the
  diagonal shows to be distances are always refused. Any other file with the right columns and no
  mistake in its rows is accepted.
- **The mesh.** Every strategy is in it once. With n strategies, four or more, it has exactly 3n - 6
  different links: those among the first four, and those that the insertions made.
- **The insertions.** Each one has the greatest total similarity of any remaining strategy in any
  triangle, and a tie goes to the strategy that's listed first. It links the strategy to all three
  corners, and splits that triangle in three. How close the first four are is only tested.
- **No crossings.** The drawing has just the mesh's links, and a point for every strategy. No two of
  its links meet, except at a strategy that they share.
- **The border.** With three or more strategies, one of the mesh's triangles has all the other points
  inside it, and no triangle has fewer strong links. Which of the equally weak ones it is, and which
  triangles are shaded, are only tested.
- **The names.** Each dot gets its own strategy's name, or a short form of it, and no two get the same
  text. Two can still look the same, as when one only has an extra space. How a name is shortened is
  only tested.
- **What's omitted.** The omitted pairs are exactly those that score at least `--strong` and aren't
  links in the drawing.
- **The ideas.** Every strategy is in exactly one. Each member but the lead is strongly like its lead,
  and no more like another lead. No two leads are strongly alike. The leads, who joins them and the
  order of ideas and members all follow the rules, ties included. The picture and the table are
  written from the same ideas, and each dot is given its own idea's number, unless it's alone.
- **Named leads.** Each strategy that's named leads an idea, and every other lead is chosen by the rules
  from the strategies left. The names are refused if one isn't listed or two are strongly alike, and
  for no other reason. Naming leads never changes the mesh's links, or which strong similarities are
  omitted.
- **Repeats in other ideas.** A strategy has no `also_like` just when it's strongly like none in another
  idea. Otherwise it gets the one there with which it scores highest, and a tie goes to the one listed
  first. That its row then has that name and their score is only tested.
- **An idea's style, best and lowest score** are worked out as described above. Who's marked as odd is
  only tested.
- **The column for `--best`.** Each strategy gets the number in its row. The column is refused if it's
  missing or repeated, or has a bad cell, and for no other reason. That the picture and the table then
  use the column that you asked for is only tested.
- **No crash, and no endless loop.** Neither can happen while the program reads the files' text, groups
  the ideas, grows the mesh, lays it out, or makes the SVG or the CSV. That supposes enough memory, at
  most 250 million strategies, and that Stet's libraries do what they say.

## What's checked on every run
Spreading the dots out for legibility uses floats, and isn't itself proved to avoid crossings or to
stay inside the border. Its result goes through an exact check of both, at the very coordinates that
the SVG holds. If it fails, or is too large, the mesh is drawn on a plain grid instead, which is proved
to pass that check, and the picture says so. The tests expect spreading to succeed on all their
samples, and have to force the grid.

## What's only tested
- **Reading.** Tests cover splitting a CSV file into cells, reading a cell as a number, and which
  spellings are one style.
- **Refusals.** They cover what a refusal says, its exit code, and which mistake is reported first.
- **The SVG.** They read back each dot, name, color, link, tooltip and row. They check that the lists
  are in order, free of repeats and all in view, and that rounding never makes a weak score look strong.
- **The table.** They check its rows and its quoting, and that the picture's list of ideas, its numbers
  and its rings say what the table does.
- **Legibility.** They check that dots and names keep clear of each other, that each name is nearest to
  its own dot, and that dots keep clear of links. They check that a number fits inside its dot, in a
  color that can be read there. The room for a name is tested against a browser's widths for Latin,
  Greek and Cyrillic letters, in one font.
- **The command.** They cover reading the command line, including that no `--lead` is dropped, opening
  the files, and saving the picture or the table.

## Working on it
Run `stet prove --thorough` for the proofs, and `stet test --thorough --scripts` for the tests. SPEC.md
is the brief, and NOTES.md has the rules that must always hold and the details that this page leaves out.

Start reading at src/main.stet. It reads the files with the modules in src/input/, and then writes the
table with src/idea_table.stet or the picture with src/picture.stet. src/report.stet works out all that
the picture shows. A module's tests are beside it, and those of the whole command are in src/main.tests
and src/end_to_end/.

The scripts in test/ run the built program. run.sh checks its pictures and tables with separate code, in
Python, which also grows each mesh and groups the ideas again. large_table.sh runs `--ideas` on 2,500
strategies. Both do so with and without `--lead`. readme.sh checks the output that this page shows.
