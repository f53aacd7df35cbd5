# Reviews

## 2027-01-09, at 8f78b1a
**No bug was found.**

### For the owner to decide
Each of these was seen in the built program. None is clearly against its rules, but each could hurt.

1. **Two strategies that you trade can't both be named if they're strongly alike.** On example/,
   `--lead trend-bond-5 --lead trend-gold-23` (0.821) gives exit code 2 and no table. The ticket makes
   every named strategy a lead, and an earlier one says that no two leads are strongly alike. This is
   the open question in NOTES.md, and you're likely to meet it. In a made-up hundred
   (`test/sample.py 100 5`), 15% of random sets of three names have such a pair, 46% of five, and 94% of
   ten. Raising `--strong` gets past it, but changes the other ideas and both lists too.
2. **A named lead that's alone may still have repeats.** With README.md's `--lead trend-oil-2 --lead
   carry-em-9`, trend-oil-2 is alone. Yet trend-bond-5 scores 0.721 with it, and joins trend-gold-23 at
   0.821. That's the ticket's rule, but nothing in the table shows that a candidate repeats what you trade.
3. **One blank on the diagonal lets distances through.** The matrix `,w,x` / `w,0,.9` / `x,.9,nan` is
   read as similarities, with no warning, and so is one with that last cell blank. The other strategies'
   zeros don't count unless every strategy has a score with itself.
4. **Text that differs only in its spacing looks the same, but isn't.** The styles `Mean reversion` and
   the same with a no-break space are two styles, so two alike strategies that claim them are both marked
   odd. A doubled space does that too, and gives a pink link and two legend entries that read the same.
   Strategies named `a b` with one space and with two both show as "a b" in a browser.
5. **Turkish capitals make a second style.** `Yatırım` and `YATIRIM` don't match, though NOTES.md says
   that styles match whatever their case. This is Unicode's default. `Été` and `éTÉ` do match.
6. **A file that's cut inside its last cell is accepted,** since a last line needs no line end. `w,x,0.9`
   cut to `w,x,0.` scores 0, and the style `Trend` cut to `Tre` is a new style.
7. **`--best ""` picks a column with no heading,** such as the row numbers that pandas writes. So an unset
   shell variable names each idea's last row as its best, with no warning.
8. **A long sweep of one parameter makes a huge picture.** With scores of exp(-|i - j| / 10), it's 3,700
   pixels wide for 100 strategies, 141,000 for 1,000 and 699,000 for 2,500. And since the lists are never
   cut short, 1,000 exact copies make a file of 152 MB.

### What was tried
- 3,000 random inputs of 1 to 35 strategies, against a model written for this review. They had both
  formats, half matrices, ties, scores at the threshold and at the ends of the range, odd names, `--best`
  and up to three `--lead`s. Every table and refusal matched. In each picture, the link count, the omitted
  list, the rings and the ideas' members were right, no links crossed, and `--lead` changed no link or list.
- Nine shapes of scores, such as chains, copies and hubs, at 100, 300 and 1,000 strategies, and three of
  them at 2,500. The slowest picture took 57 s, and no table took over a second, even with 2,500 named
  leads. None fell back to the grid, so that drawing wasn't seen.
- Three pictures in Chromium, one with markup, emoji, Hebrew, Arabic and control characters in its names.
  There was no font for Japanese or Tamil, so the room for those wasn't judged.
- Odd numbers and command lines, files that were cut short or given twice over, pipes, the table fed back
  in, `--out` through links and onto an input, six saves at once, and a full disk on standard output.
