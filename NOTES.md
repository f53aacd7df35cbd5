# Notes

## Open questions
None.

## Rules that must always hold
1. Every strategy is in the mesh, once.
2. With at least four strategies, the mesh has exactly three times their number minus six links.
   None is counted twice, and none joins a strategy to itself.
3. Each insertion takes the greatest available total similarity, and links the strategy to all three
   corners of its triangle.
4. No two links cross, however the points are spread.
5. No strong similarity goes unseen: it's either a link or listed as omitted, and never both.
6. No score is made up: each is one that the file gives. One that's missing, unreadable or in real
   conflict with another is refused.
7. Valid input always gets a picture, in which each strategy has its own name and its style's color.
8. Distances never get a picture or a table. Scores are distances if every strategy has a score with
   itself that's more than 0.000001 below its score with some other. Of repeats, the greatest counts.
9. Every strategy is in exactly one idea. Each member but the lead is strongly like its lead, and no
   more like another lead.
10. No two leads are strongly alike, whether they're named or chosen. Naming two that are is refused.
11. The picture and the table give the same ideas, and `--best` never changes them.
12. `--lead` never changes the mesh's links or the two lists of strong similarities.
13. A row's `also_like` is blank just when that strategy is strongly like none in another idea.
14. Each name in the mesh is nearer to its own dot than to any other, from the edge of its text to the
    edge of the dot, as a browser draws it with Arial's widths. Only a squeezed grid is excused.
15. No triangle of the mesh has fewer strong links than the border, even on the grid. Every other
    triangle is shaded just when its three links are strong.

## Other rules
- Scores are taken as given, so -0.9 is very unlike. A team that sees a strategy and its inverse as
  one idea should supply absolute values.
- The first four are grown greedily. A group is grown from each strategy, by three times adding
  whichever other is closest to the group, and the group with the greatest total wins.
- One to three strategies are all linked to each other. A list with none is refused.
- A tie goes to the strategy that's listed first, and the same files always give the same picture.
- Any triangle may take an insertion, including the one that ends up as the picture's border. Of
  triangles that tie, the first that's found wins, so exact copies all hang from the same two.
- Of the triangles with the fewest strong links, the border is the one that leaves the strategies least
  deeply nested. It's never shaded, even if every link in the mesh is strong.
- A score is from -1,000,000 to 1,000,000 and is rounded to 12 decimal places, so that sums are exact.
  Halves round to the even digit, there and in the picture.
- A pair may be given more than once if no two of its scores differ by more than 0.000001, and the
  greatest is kept. If they do differ, the message shows the least and the greatest so far.
- Half of a matrix may be blank. A strategy's score with itself only serves to recognize distances.
  One that's blank or isn't a valid score counts as none, and repeats of it needn't agree.
- Any other mistake in a file is reported before distances are.
- Columns may come in any order. A file of scores that's good in both formats is read as pairs.
- If the scores' first row has two or more cells, no column of pairs and no listed strategy after its
  first cell, the message quotes its second cell as unlisted, and names the columns that pairs need.
- Cells are trimmed, and blank rows are skipped. Extra columns are ignored, except in a matrix.
- A strategy's name has to match exactly in both files. Styles match whatever their case, and any run of
  Unicode white space in one counts as one space. The first spelling is the one shown.
- In the mesh, a name of over 40 letters loses its middle, unless it would then read the same as
  another. It's counted and cut in letters as a reader sees them. Lists and tooltips have all of it.
- The lists are never cut short, and run strongest first. They show three decimal places, or as many
  as `--strong` has. So do tooltips, with more for a weak score that would round up to a strong one.
- The picture grows until no dot touches another dot or a passing link, no names overlap, and each name
  is nearest to its own dot, with or without a lead's ring. That goes by an estimate of their widths
  that's generous for Arial. A name may lie over a link.
- If spreading fails, or would take the mesh past ten million pixels, the mesh is drawn on a plain
  grid, and the picture says so. If even that is too large, it's squeezed, and names may overlap
  each other, or dots and their numbers, or be nearer to another dot.
- Ideas go by every score, linked or omitted. The strategies that `--lead` names become leads first, and
  are set aside with those strongly like any of them. Of the strategies left, the one with the most
  strong similarities to others left becomes a lead, and is set aside with those, until none is left.
  A tie goes to the greater total of those scores, and then to the one listed first.
- Every other strategy then joins the lead with which it scores highest, named or not, and whichever
  set it aside. A named lead gets no other preference or mark, and may end up alone.
- `--lead` takes the next argument as one name, untrimmed, even if it has a comma or starts with a dash.
  Repeats and the order of the names make no difference to the ideas.
- A mistake in either file is reported first, then the first `--lead` that isn't exactly a listed name,
  and then two named leads that are strongly alike. Nothing is printed or saved.
- Ideas are numbered from 1, largest first, and then by the lead listed first. Members run from the
  lead, then by score with it, highest first, and then as listed.
- "Listed first" always means in the strategies file, even among leads that were chosen in another order.
- An idea's style is the one that more than half of its members claim. A member is odd unless it claims
  that style, so in an idea with no style, all are odd.
- `--best` names a column as the other headings are matched, whatever the case of A to Z. Its cells are
  read as scores are, or are blank. An idea's best has its highest number, and if all are blank it has
  none. A missing or repeated column, or a bad cell, is refused before the scores are read. An empty
  `--best` is a bad command line, and is refused before either file is read.
- Of the strategies in other ideas that a row's is strongly like, `also_like` is the one with which it
  scores highest, and `also_similarity` is that score. A tie goes to the one listed first.
- In the table, a score is in full without trailing zeros, and styles are spelled as in the legend. Only
  a cell with a comma, a quote, a CR or an LF is quoted, and lines end in LF.
- The picture counts the ideas, and those of one strategy alone. Above its two lists, it shows each idea
  of two or more, with its lowest score and all its members, and then the lone strategies, unmarked.
- In the mesh, a dot of an idea of two or more is large enough to hold that idea's number, and its
  lead's has a ring. A number covers no name, other dot or other number.
- `--out` replaces its file all at once, and may not name an input.
