# Notes

## Open questions
- **What counts as a strong similarity?** The spec doesn't say. Here it's a score of at least 0.7,
  which suits correlations, and `--strong` changes it.
- **Is a strategy similar to its mirror image?** Scores are taken as given, so -0.9 is very unlike.
  A team that sees a strategy and its inverse as one idea should supply absolute values.
- **Which four start the mesh?** The spec only asks that they're closely related. A group is grown
  from each strategy, by three times adding whichever other is closest to the group, and the group
  with the greatest total wins. That isn't always the best of all possible fours.

## Rules that must always hold
1. Every strategy is in the mesh, once.
2. With at least four strategies, the mesh has exactly three times their number minus six links.
   None is counted twice, and none joins a strategy to itself.
3. Each insertion takes the greatest available total similarity, and links the strategy to all three
   corners of its triangle.
4. No two links cross, however the points are spread.
5. No strong similarity goes unseen: it's either a link or listed as omitted, and never both.
6. No score is made up. One that's missing, unreadable or given two ways is refused.

## Other rules
