# Reviews

## 2027-01-09, at 8f78b1a
**No bug was found.**

### For the owner to decide
Each of these was seen in the built program. None is clearly against its rules, but each could hurt.

1. **Two strategies that you trade can't both be named if they're strongly alike.** On example/,
   `--lead trend-bond-5 --lead trend-gold-23` (0.821) gives exit code 2 and no table. The ticket makes
   every named strategy a lead, and an earlier one says that no two leads are strongly alike. This is
   the open question in NOTES.md, and you're likely to meet it. In a made-up hundred
   (`test/sample.py 100 5`), 15% of random sets of three names have such a pair, 46% of five, and 94% of
   ten. Raising `--strong` gets past it, but changes the other ideas and both lists too.
2. **A named lead that's alone may still have repeats.** With README.md's `--lead trend-oil-2 --lead
   carry-em-9`, trend-oil-2 is alone. Yet trend-bond-5 scores 0.721 with it, and joins trend-gold-23 at
   0.821. That's the ticket's rule, but nothing in the table shows that a candidate repeats what you trade.
3. **One blank on the diagonal lets distances through.** The matrix `,w,x` / `w,0,.9` / `x,.9,nan` is
   read as similarities, with no warning, and so is one with that last cell blank. The other strategies'
   zeros don't count unless every strategy has a score with itself.
4. **Text that differs only in its spacing looks the same, but isn't.** The styles `Mean reversion` and
   the same with a no-break space are two styles, so two alike strategies that claim them are both marked
   odd. A doubled space does that too, and gives a pink link and two legend entries that read the same.
   Strategies named `a b` with one space and with two both show as "a b" in a browser.
5. **Turkish capitals make a second style.** `Yatırım` and `YATIRIM` don't match, though NOTES.md says
   that styles match whatever their case. This is Unicode's default. `Été` and `éTÉ` do match.
6. **A file that's cut inside its last cell is accepted,** since a last line needs no line end. `w,x,0.9`
   cut to `w,x,0.` scores 0, and the style `Trend` cut to `Tre` is a new style.
7. **`--best ""` picks a column with no heading,** such as the row numbers that pandas writes. So an unset
   shell variable names each idea's last row as its best, with no warning.
8. **A long sweep of one parameter makes a huge picture.** With scores of exp(-|i - j| / 10), it's 3,700
   pixels wide for 100 strategies, 141,000 for 1,000 and 699,000 for 2,500. And since the lists are never
   cut short, 1,000 exact copies make a file of 152 MB.

### What was tried
- 3,000 random inputs of 1 to 35 strategies, against a model written for this review. They had both
  formats, half matrices, ties, scores at the threshold and at the ends of the range, odd names, `--best`
  and up to three `--lead`s. Every table and refusal matched. In each picture, the link count, the omitted
  list, the rings and the ideas' members were right, no links crossed, and `--lead` changed no link or list.
- Nine shapes of scores, such as chains, copies and hubs, at 100, 300 and 1,000 strategies, and three of
  them at 2,500. The slowest picture took 57 s, and no table took over a second, even with 2,500 named
  leads. None fell back to the grid, so that drawing wasn't seen.
- Three pictures in Chromium, one with markup, emoji, Hebrew, Arabic and control characters in its names.
  There was no font for Japanese or Tamil, so the room for those wasn't judged.
- Odd numbers and command lines, files that were cut short or given twice over, pipes, the table fed back
  in, `--out` through links and onto an input, six saves at once, and a full disk on standard output.

## 2027-01-09, a second review, at 80d5384
**No bug was found.** This one looked where the first didn't: mostly at the picture as a browser draws
it, at files as other programs export them, and at saving.

### For the owner to decide
These are besides the eight above. Each was seen in the built program, and none breaks a rule in
SPEC.md, README.md or NOTES.md. The "twenty samples" are `test/sample.py 100 1` to `100 20`.

1. **Near copies can be in different ideas, and "alone" doesn't mean unlike the rest,** even without
   `--lead`. In 16 of the twenty samples, a lone strategy has a strong similarity: in the first,
   revert-us-99 is alone, but scores 0.736 with revert-jp-91. With a hundred mixes of two factors, two that
   score 0.999999 went to different leads. That follows the rules, but the table gives no hint of it, so
   keeping one strategy from each idea can keep the same one twice.
2. **Strategies that are strongly alike are often drawn furthest apart.** In 8 of the twenty samples, the
   mesh's three outer corners are all strongly alike (0.894 to 0.926 in the eleventh). That triangle is
   never shaded, though the key says "A triangle is shaded if all three of its links are strong". With
   w, x and y at 0.9 to each other and 0.1 to z, they get the corners, z is in the middle, and nothing
   is shaded. The links and the lists are right, and the key does warn that a strong link can be long.
3. **A name can be nearer to another strategy's dot than to its own.** Nothing overlaps, but it can be read
   as that dot's. It happened in 14 of 44 pictures of a hundred, mostly with long names, and to 7 names at
   worst. It didn't happen in the twenty samples. Pointing at a dot gives the right name.
4. **Scores on another scale get no warning.** Percentages of 90, 10 and 2, with 100 on the diagonal and no
   `--strong`, make one idea. And the tolerance of 0.000001 doesn't shrink with the scores: halves that
   give one pair 9e-7 and -1e-7 are accepted, as are distances that small.
5. **One row of zeros lets distances through,** as when a flat strategy's missing values were filled with
   0. `,w,x,y` / `w,0,.9,0` / `x,.9,0,0` / `y,0,0,0` makes w and x one idea. It's like the first review's
   gap 3, but here the diagonal is complete.
6. **The table doesn't guard against formulas.** A strategy named `=1+1` is written as it is, which the
   ticket's quoting asks for, and a spreadsheet may run it.

### What was tried
- 74 pictures were measured in Chromium, with eleven shapes of scores, six kinds of names and up to 30
  styles. No text or dot overlapped another, or left its card or the page. With DejaVu Sans in place of
  Arial's widths, a few did overlap in both pictures that were tried.
- 400 inputs of 3 to 60 strategies, with `--strong` at one of their scores. Every inner triangle's shading
  was right, and every dot cleared the links that pass it. A matrix and its shuffled pairs gave the same
  bytes. Rescaling the scores and `--strong` together, or adding `--best`, left the mesh as it was.
- 20,000 scores of up to 40 places, many near a half, rounded just as Python's decimals do.
- About 80 odd files and options: byte-order marks, UTF-16, Windows-1252, CR line ends, semicolons, stray
  quotes, and matrices as R and pandas write them. Apart from the gaps above, each was read rightly or
  refused, but for a matrix with no names down its side, whose scores of 0 and 1 were also strategies' names.
- Saving over a private file, through hard, dangling and looping links, and past a limit on file size, an
  interrupt during the work, and inputs emptied during it. Nothing was lost. A missing folder for `--out`
  is only noticed after all the work.
- Eight more pictures of 2,500 strategies took 40 to 80 s, four at a time, and about 415 MB each. A table
  from 1.1 GB of pairs took 8 s and 3.3 GB.
- No input reached the fallback grid, even with names of over a million letters. So it was forced in a
  scratch copy, where five pictures passed the same checks of overlaps and shading.
