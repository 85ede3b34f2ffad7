# Notes

## Open questions about the spec
None.

## Rules that must always hold
1. No motif is ever cut short: each band's repeat divides its stitches exactly, and the bands line up in every wedge.
2. I start with my chest count, knit as many rounds as I asked for, and end with exactly my neck count.
3. I never decrease inside a band, and a decrease round uses up exactly the stitches on my needle.
4. Within a band, I never carry a yarn behind more stitches than I allowed without knitting or catching it, even where one repeat meets the next, or from one round into another.
5. I'm told that nothing fits only when nothing does, and any counts that I'm offered work.
6. The picture, the chart and the written rounds all show the same yoke.
7. The words alone tell me the yarn for every stitch, and it's the one that the picture and the chart show.
8. A run never changes or removes any file of mine but the two drawings.
9. The bands that I knit are the ones that I listed, in my order, with others only in the places that I left open, and none that I ruled out.
10. I'm told that my bands don't fit only when they can't, and any counts that I'm offered work with them.
11. Every band of a motif that I spaced has exactly the stitches that I added between its repeats, and no other motif changes.
12. I'm told to catch a yarn only where it would float too far, and the words and the chart agree on where.
13. No yoke with my bands has fewer rounds than I'm told they need.

## Other rules that a user would notice
- The depth is in rounds. The chest count is all the stitches at the base of the yoke, body and sleeves together.
- The bands line up when the yoke divides into four or more equal wedges, and every band has a whole number of repeats in each.
- To fit, a stack's bands also have to stay near a shoulder's curve, with one to four plain rounds around each.
- A motif's row that's all one color isn't an overlong run. It's knitted with one yarn, like the plain rounds, so nothing floats behind it. Only rows with both colors are measured.
- A long float from one round into another doesn't leave a motif out. Take two rounds of one band that knit a yarn, main or contrast, with none between that does. If the stitches after its last in the earlier round and those before its first in the later come to more than `--max-run`, a line such as `Catch CC1 behind the first stitch of round 27.` stands just above the later round. Each band starts afresh. The chart's notes have the same sentences, in the order of the rounds, so they come between the notes for odd stitches at the two ends.
- The yoke is knitted from the chest up, with k2tog as the only decrease. It never increases, so a neck that's larger than the chest is refused.
- Among the stacks that fit, the choice favors a close fit, narrow wedges, no odd stitches, two plain rounds between bands, tall and short motifs in turn, and no motif twice. It's a good stack, and not always the best one. The same input always gives the same stack.
- `--band` lists the whole stack from the chest up: a name is one band of that motif, `.` is one band of the program's choosing, and `...` is any number of them, or none. No band uses a motif that's in `--without`. Every rule of when a stack fits holds for my bands too, so if I name a motif with an overlong run, nothing fits.
- Open places are filled by the same tastes. They may reuse a motif that I named, and "no motif twice" counts my bands above as well as below. A variation favors the same motifs whatever I list, rule out or space.
- Lists that mean the same, such as `... .` and `. ... ...`, give the same pattern. `--band ...` alone gives the same as no list.
- A "Left out" line is given once for each motif with an overlong run that might have been used: never for one in `--without`, and only for those that I named if my list has no open place.
- These are refused with exit 2, and only the first that applies is reported: a name that the collection doesn't have (`no motif named`, with the names that it has), a motif that's in `both` options, and a `--without` that leaves `no motifs left`.
- `--space NAME=N` adds N stitches of the main color, from 0 to 12, at the left edge of every row of that motif's chart, before it's turned. They're part of its repeat in every band of it. Spacing a motif doesn't ask for a band of it, and has no effect on one in `--without`.
- A spaced motif's runs are measured with its added stitches, so spacing can leave a motif out, or let one in by parting a run of the contrast at its join. A row that was all contrast now has both colors, and is measured. The "Left out" lines and the offers are for the spaced motifs.
- A motif can be spaced past 2,000 stitches. Like any that's too wide, it just fits nowhere.
- A `--space` is refused with exit 2 if it has no `=` or any other N (`0 to 12`), if the collection doesn't have the name before its last `=` (`no motif named`), or if that motif was already spaced, even by 0 (`twice`). N is digits alone, so `02` is 2 and `+2` is refused.
- A symmetrical motif's repeat is turned to start on the mirror line nearest to its edge, so that the bands line up to within half a stitch. Other motifs start as they were drawn.
- A motif needs both colors, and a name that no other has.
- The offers are up to three pairs of chest and neck counts, within 24 stitches in all, and the nearest depth. If none of those is within 12 stitches and rounds in all, the nearest change of both that is within 12 is added. If there's still no offer, all three are changed by whole tenths, up to three. The shortest longer run that would work is offered too. If that leaves nothing, I get the offers for the shortest longer run that has any. There may still be none.
- "Nearby" goes no further than those offers. So a collection of only one or two large motifs, or a list of bands in a much different size, may get no offer, or only a depth that's far from the one asked for.
- With `--band` or `--without`, the refusal begins `No stack of your bands fits`, and the offers are the nearest that work with the same two options. It ends with `Your counts would fit with more bands: put --band ... around and between yours.` exactly when my own counts would fit that way.
- If there's no offer, and every motif that might have been used has an overlong run, the refusal says `Every motif was left out.` With `--band` or `--without`, it says `Every motif that your bands could use was left out.`
- A refusal ends with `Your bands need at least 46 rounds.`, or whatever the figure is, exactly when my list has a name or a `.` and that figure is more than `--depth`, with or without offers. It's the bands' heights, plus one plain round for each band, plus one. A `.` counts as the shortest motif that isn't in `--without`, whatever its runs, and `...` counts for nothing. That many rounds may still be too few.
- The yarns are `cream (#f4ecdc)`, with `navy (#1f3a5f)` and `rust (#b0452b)`, unless others are given. The bands take the contrasts in turn, repeats included.
- Two colors are one yarn if their red, green and blue are equal. It's given as I first typed it, except that a line break inside it becomes a space.
- A contrast that's the same yarn as the main color is refused, even if it's a default, no stack fits or no band would reach it. No pattern is printed, and nothing is saved.
- If the bands use one contrast yarn, it's `CC`. Several are `CC1`, `CC2` and so on, in the order that they're first knitted. The pattern begins with a line for each yarn that's knitted, and a contrast that no band reaches has no name. Rounds wrap at 80 characters.
- The chart's key has one square for each contrast yarn, with its name, and takes more rows if it needs them. With several yarns, each band's label ends with its own, as in `, in CC2`.
- From left to right, a band's label in the chart shows its name, a colon and its counts, whatever the name's script. The name itself reads in the direction of its first letter. The printed pattern has the name just as I typed it.
- The drawings replace any earlier `yoke.svg` and `chart.svg`, but never the collection or a symbolic link. They're replaced together: if either can't be written, both old ones stay, and runs in the same folder take turns. A crash or a disk error at the last moment can leave a drawing missing, but never two that disagree.
- A run leaves nothing new but the drawings and the folders that `--out` needs. A crash or a failing disk can leave hidden temporary files beside the drawings, with names like `.yoke.svg.f9d0bac00b6e15e9.saving~`. They're safe to delete, and the next save there removes them.
- The pattern goes to standard output, and all else to standard error.
