# Notes

## Open questions
None.

## Rules that must always hold
1. Every strategy is in the mesh, once. With at least four, the mesh has exactly three times their
   number minus six links. None is counted twice, and none joins a strategy to itself.
2. Each insertion takes the greatest available total similarity, and links the strategy to all three
   corners of its triangle.
3. No two links cross, however the points are spread.
4. No triangle of the mesh has fewer strong links than the border, even on the grid. The border isn't
   shaded, and every other triangle is shaded just when its three links are strong.
5. No strong similarity goes unseen. In the picture, it's either a link or listed as omitted, and never
   both. In the table, `also_like` is blank just when a strategy is strongly like none in another idea.
6. No score is made up: each is one that the file gives. One that's missing, unreadable or in real
   conflict with another is refused.
7. Scores whose diagonal shows them to be distances never get a picture or a table.
8. Valid input always gets a picture, in which each strategy has its own name and its style's color.
   Each name in the mesh is nearer to its own dot than to any other, from the edge of its text to the
   edge of the dot, as a browser draws it with Arial's widths. Only a squeezed grid is excused from that.
9. Every strategy is in exactly one idea. Each member but the lead is strongly like its lead, and no
   more like another lead. No two leads are strongly alike, whether they're named or chosen.
10. The picture and the table give the same ideas. `--best` has no say in the ideas, and `--lead` has
    none in the mesh's links or the two lists of strong similarities.

## Other rules
These are the ones that neither SPEC.md nor README.md gives.

### Ties
- A tie goes to the strategy that's listed first in the strategies file, even among leads that were
  named or chosen in another order. The same files always give the same picture.
- A lead is chosen by its strong similarities to the strategies that haven't been set aside. If two have
  equally many, the greater total of those scores wins, and only then the one that's listed first.
- Of triangles that tie for an insertion, the first that's found wins, so exact copies all hang from
  the same two.
- Of the triangles with the fewest strong links, the border is the one that leaves the strategies least
  deeply nested.

### The files
- Cells are trimmed, and blank rows are skipped. Columns may come in any order, and their headings match
  whatever the case of A to Z, as does `--best`. Extra columns are ignored, except in a matrix.
- A list with no strategies is refused.
- Half of a matrix may be blank. A file of scores that's good in both formats is read as pairs.
- A score, or a number for `--best`, is rounded to 12 decimal places, so that sums are exact. Halves
  round to the even digit, there and in the picture.
- A pair may be given more than once if no two of its scores differ by more than 0.000001, and the
  greatest is kept. If they do differ, the message shows the least and the greatest so far.
- A strategy's score with itself only serves to recognize distances. One that's blank or isn't a valid
  score counts as none. Repeats of it needn't agree, and the greatest counts.
- If the scores' first row has two or more cells, no column of pairs and no listed strategy after its
  first cell, the message quotes its second cell as unlisted, and names the columns that pairs need.

### The command line
- `--lead` takes the next argument as one name, untrimmed, even if it has a comma or starts with a dash.
  It has to match a listed name exactly. Repeats and the order of the names make no difference.
- `--out` replaces its file all at once, and may not name an input.
- After a refusal, nothing is printed or saved but the message. Mistakes are reported in this order:
  1. A bad command line, such as an empty `--best`, whatever the files hold.
  2. A mistake in the strategies file, including a missing or repeated column for `--best`, or a bad
     cell there.
  3. A mistake in the file of scores, with distances last.
  4. The first `--lead` that isn't a listed name, and then two named leads that are strongly alike.

### The mesh
- The first four are grown greedily. A group is grown from each strategy, by three times adding
  whichever other is closest to the group, and the group with the greatest total wins.
- One to three strategies are all linked to each other.
- Any triangle may take an insertion, including the one that ends up as the picture's border.

### The ideas and the table
- Ideas go by every score, linked or omitted.
- Ideas are numbered from 1, largest first, and then by the lead listed first. Members run from the
  lead, then by score with it, highest first, and then as listed.
- An idea whose cells for `--best` are all blank has no best.
- In the table, a score is in full without trailing zeros. Only a cell with a comma, a quote, a CR or an
  LF is quoted, and lines end in LF.

### The picture
- It counts the ideas, and those of one strategy alone. Above its two lists, it shows each idea of two
  or more, with its lowest score and all its members, and then the lone strategies, unmarked.
- The lists are never cut short, and run strongest first. They show three decimal places, or as many
  as `--strong` has. So do tooltips, with more for a weak score that would round up to a strong one.
- In the mesh, a name of over 40 letters loses its middle, unless it would then read the same as
  another. It's counted and cut in letters as a reader sees them. Lists and tooltips have all of it.
- A numbered dot is large enough to hold its number, so a number covers no name, other dot or other
  number.
- The picture grows until no dot touches another dot or a passing link, no names overlap, and each name
  is nearest to its own dot, with or without a lead's ring. That goes by an estimate of their widths
  that's generous for Arial. A name may lie over a link.
- A mesh that would spread past ten million pixels goes on the grid. If even that is too large, it's
  squeezed, and names may overlap each other, or dots and their numbers, or be nearer to another dot.
