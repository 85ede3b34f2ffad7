# Notes

## Open questions about the spec
None.

## Rules that must always hold
1. No motif is ever cut short: each band's repeat divides its stitches exactly, and the bands line up in every wedge.
2. I start with my chest count, knit as many rounds as I asked for, and end with exactly my neck count.
3. I never decrease inside a band, and a decrease round uses up exactly the stitches on my needle.
4. Within a band, I never carry a yarn behind more stitches than I allowed without knitting or catching it, even where one repeat meets the next, or from one round into another. I'm told to catch a yarn only where it would otherwise float too far.
5. A refusal is true. I'm told that nothing fits, or that my bands don't, only when that's so. Any counts that I'm offered work, with my bands if I chose them. No yoke with my bands has fewer rounds than I'm told they need.
6. The words, the chart and the picture all show the same yoke. The words alone tell me the yarn for every stitch, and it's the one that the drawings show. The words and the chart agree on where to catch a yarn.
7. The bands that I knit are the ones that I listed, in my order, with others only in the places that I left open, and none that I ruled out.
8. Every band of a motif that I spaced has exactly the stitches that I added between its repeats, and no other motif changes.
9. A run never changes or removes any file of mine but the two drawings.

## Other rules that a user would notice

### Motifs
- A motif needs both colors, and a name that no other has.
- Only rows with both colors are measured against `--max-run`. A row of one color is knitted with one yarn, so nothing floats behind it.
- A symmetrical motif's repeat is turned to start on the mirror line nearest to its edge, so that the bands line up to within half a stitch. Other motifs start as they were drawn.
- A motif is spaced before it's measured or turned. So spacing can let one in by parting a run of the contrast at its join, and a row that was all contrast then has both colors, and is measured. A motif that's spaced past 2,000 stitches just fits nowhere.
- A "Left out" line is given once for each motif with an overlong run, as spaced, that might have been used: never for one in `--without`, and only for those that I named if my list has no open place.

### The stack
- The only decrease is k2tog. The yoke never increases, so a neck that's larger than the chest is refused.
- Among the stacks that fit, the choice favors a close fit, narrow wedges, no odd stitches, two plain rounds between bands, tall and short motifs in turn, and no motif twice. It's a good stack, and not always the best one. The same input always gives the same stack.
- The open places in my list are filled by the same tastes. They may reuse a motif that I named, and "no motif twice" counts my bands above as well as below.
- A variation favors the same motifs whatever I list, rule out or space, so spacing a motif that's in `--without` has no effect.
- Lists that mean the same, such as `... .` and `. ... ...`, give the same pattern. `--band ...` alone gives the same pattern as no list.

### When nothing fits
- The offers are up to three pairs of chest and neck counts, within 24 stitches in all, and the nearest depth. If none of those is within 12 stitches and rounds in all, the nearest change of both that is within 12 is added. If there's still no offer, all three are changed by whole tenths, up to three. The shortest longer run that would work is offered too. If that leaves nothing, I get the offers for the shortest longer run that has any. "Nearby" goes no further, so I may get no offer, or only a depth that's far from mine.
- A refusal says these things, in this order. It speaks of my bands if I gave any `--band` or `--without`.
  1. It begins `No stack of bands fits`, or `No stack of your bands fits`.
  2. It lists the offers. If there's none, and every motif that might have been used has an overlong run, it says `Every motif was left out.`, or `Every motif that your bands could use was left out.` If there's none for another reason, it advises narrower or shorter motifs.
  3. It says `Your counts would fit with more bands: put --band ... around and between yours.` exactly when my own counts would fit that way.
  4. It says `Your bands need at least 46 rounds.`, or whatever the figure is, exactly when my list has a name or a `.` and that figure is more than `--depth`. It's the bands' heights, plus one plain round for each band, plus one. A `.` counts as the shortest motif that isn't in `--without`, whatever its runs, and `...` counts for nothing. That many rounds may still be too few.

### Mistakes in the options
- A contrast that's the same yarn as the main color is refused even if no stack fits, or no band would reach it. No pattern is printed, and nothing is saved.
- Only the first of these that applies is reported: a name in `--band` or `--without` that the collection doesn't have (`no motif named`, with the names that it has), a motif that's in `both` options, and a `--without` that leaves `no motifs left`.
- A `--space` is refused if it has no `=` or its N is out of range (`0 to 12`), if the collection doesn't have the name before its last `=` (`no motif named`), or if that motif was already spaced, even by 0 (`twice`). N is digits alone, so `02` is 2 and `+2` is refused.

### The pattern and the chart
- The pattern goes to standard output, and all else to standard error. Its rounds wrap at 80 characters.
- The yarns are `cream (#f4ecdc)`, with `navy (#1f3a5f)` and `rust (#b0452b)`, unless others are given. A contrast that I give twice takes both its turns.
- A yarn is given as I first typed it, except that a line break inside it becomes a space. Several contrasts are numbered in the order that they're first knitted, and one that no band reaches has no name.
- A long float from one round into another doesn't leave a motif out. Take two rounds of one band that knit a yarn, main or contrast, with none between that does. I'm told to catch it, behind the later round's first stitch, if the stitches after its last in the earlier round and those before its first in the later come to more than `--max-run`.
- The chart's notes go in the order of the rounds, so the catches come between the notes for odd stitches at the two ends.
- The chart's key has one square for each contrast yarn, with its name, and takes more rows if it needs them. With several yarns, each band's label ends with its own, as in `, in CC2`.
- From left to right, a band's label in the chart shows its name, a colon and its counts, whatever the name's script. The name itself reads in the direction of its first letter. The printed pattern has the name just as I typed it.

### Saving
- The drawings replace any earlier `yoke.svg` and `chart.svg`, but never the collection or a symbolic link. They're replaced together: if either can't be written, both old ones stay, and runs in the same folder take turns. A crash or a disk error at the last moment can leave a drawing missing, but never two that disagree.
- A run leaves nothing new but the drawings and the folders that `--out` needs. A crash or a failing disk can leave hidden temporary files beside the drawings, with names like `.yoke.svg.f9d0bac00b6e15e9.saving~`. They're safe to delete, and the next save there removes them.
