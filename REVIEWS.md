# Reviews

## 2027-01-08, a second look after `--space`
I found no new bug. The code hasn't changed, so the bug and the two questions in the review below are still open.

### What I tried
- 600 random jobs, each run in about fifteen ways that should agree: lists that mean the same, `--space` against a redrawn chart, `--space` by 0 or of a motif that's ruled out, naming the bands that it chose and then opening some of their places, and the hint about more bands against really adding them.
- 64 yokes, each knitted again in seven other sizes with all its bands named. A separate model agreed on all 448: whether they fit, that the offers work, that the offered counts and depth are the nearest, and that no offer is missing where NOTES.md promises one.
- Collections of up to 1,000 motifs, and 600 random jobs with up to 30 `--band`s and 2,000 stitches. None panicked. The slowest took 20 s, and the slowest of the random jobs up to 700 stitches took 8 s.
- 300 saves with a full disk, a disk error, a kill or Ctrl-C at one chosen system call, and 25 times sixteen runs at once in one folder. No drawing was cut short, no two disagreed, and the next save always cleared the drafts.
- A folder, a pipe, a hard link or a dangling link in a drawing's place, a file of my own named `.yoke-turn`, a drawing piped in as the collection, and closed standard streams. I couldn't try files that I may not write, since I ran as root.
- One red in eight spellings, other encodings and line endings, and the ways of giving options and paths.
- The drawings in Chromium: a lopsided motif faces the same way in both, and the labels of 40 charts of built-in motifs stay on the page in two fonts.

### For the owner to decide
**1. Should my own bands get an offer when both the stitches and the depth have to change?** README.md says to knit a yoke in another size by naming all its bands, and that "if your bands don't fit, you're offered counts that work with them". These are the bands of `--chest 288 --neck 96 --depth 56 --max-run 5 --variation 5`, in a child's size:

    tmp/main --chest 176 --neck 72 --depth 34 --max-run 5 \
      --band 'noughts and crosses' --band checks --band snowflakes --band seeds \
      --band lozenges --band waves --band peaks --band buds

It's refused with no counts to try, though `--chest 180 --neck 72 --depth 47` works. The advice is "Narrower or shorter motifs fit more easily", and doesn't say that these bands need at least 46 rounds. Of the 327 refusals in other sizes, 48 had no offer, all at least three of my eight sizes away from their own. I don't count it as a bug, since NOTES.md says that there may be none. But it isn't only for one or two large motifs, as in question 2 below. So either README.md's sentence should allow for it, or the offers should go further.

### Blemishes, too small to count
- `--chest 172 --neck 46 --depth 31 --max-run 3 --band pines` ends with "Every motif was left out.", which is true only of the motifs that were named.
- A name that's written from right to left draws the count away from its word in the chart. A band of `כוכב` shows as the count, a colon, the name, and then `repeats of 2 = 98 sts`.
- A name of 74 characters, half of them `m` or `w`, pushed its label's yarn off the chart's edge.

## 2027-01-08, after `--space`
One small bug, about time. I found no wrong count, panic or lost file.

### What I tried
- 2,500 random jobs, with built-in and random collections, `--band`, `--without` and `--space`. A separate script knitted each pattern from its words, and checked the counts, repeats, curve, runs, spaces and order of bands. Every offer was run and checked in the same way. None failed.
- Collections with CRLF, stray byte order marks, markup, emoji and other scripts in names, a comment inside a chart, a missing name, a file cut short, and bad UTF-8. Odd colors and numbers.
- A collection from a pipe, through a link, and named `yoke.svg`. `--out` as a link, a file and `..`. A full standard output, and 150 runs with a kill timed at random, which never left two drawings that disagree.
- Both drawings of a spaced yoke with odd stitches at each end, by eye.
- The smallest yoke, and the largest with and without bands (9 s at most). A search for slow jobs inside the ten-second limits.

### Bugs
**1. A refusal with many spaced motifs takes more than the promised ten seconds.**

    tmp/main --chest 431 --neck 192 --depth 38 --max-run 2 \
      --band key --band tulips --band hearts --band birds --band waves --band ... \
      --band feathers --band 'noughts and crosses' --band ... --band ladder --band ... --band . \
      --space seeds=4 --space checks=5 --space ladder=1 --space pickets=10 --space crosses=2 \
      --space chain=7 --space teeth=4 --space buds=6 --space waves=9 --space hearts=1 \
      --space lozenges=11 --space tulips=5 --space birds=3 --space key=11 --space diamonds=10 \
      --space pines=8 --space feathers=8 --space snowflakes=12 --space roses=10 --space stars=5 \
      --space 'noughts and crosses=7'

- Right answer: one within ten seconds, which README.md promises for the built-in motifs, up to 460 stitches, 85 rounds and twelve `--band`s.
- What it did: it refused, with no offers, after 9.9 to 12.1 s of processor time on an idle machine, as built by `stet build`. Eleven of twelve runs took over ten seconds.
- The miss is narrow, and it took a search to find. But three searches from other starts reached 6 to 10 s with all cores busy, so there may be slower jobs. All of the slow ones space nearly every motif. No random job took over 3 s.

### For the owner to decide
**1. Should `--max-run` count the place where one round ends and the next begins?** Today each row is measured only against itself. But the yarn goes straight on into the next round, so once in a round a float can be longer than the limit, with no warning. README.md's first command, `--chest 288 --neck 96 --depth 56 --max-run 5`, gives:

    Round 26:  (k1 CC1, k5 MC, k3 CC1, k5 MC) 16 times
    Round 27:  (k2 MC, k4 CC1, k1 MC, k1 CC1, k1 MC, k4 CC1, k1 MC) 16 times

At the center back, CC1 is carried behind 5 + 2 = 7 stitches. 224 of the 940 random jobs that fitted had such a place. Rule 4 in NOTES.md says "I never carry a yarn behind more stitches than I allowed, even where one repeat meets the next". I don't count it as a bug, since one of your own examples expects an offer with `--band stars` and `--max-run 5`, and that has this same float. So either rule 4 should leave this place out, or the program and that example should change.

**2. Should a large motif get an offer, however far away?** With one motif of 24 stitches by 20 rounds, `--chest 288 --neck 96 --depth 56 --max-run 5` is refused with no counts to try. NOTES.md allows that, but SPEC.md says that nearby counts are offered. 341 of the 1,560 random refusals had none, though many of those jobs were far from a real sweater.
