# Notes

## Open questions about the spec
- **Is a motif's row that's all one color an overlong run?** Taken as no. It's knitted with one yarn, like the plain rounds, so nothing floats behind it. Only rows with both colors are measured.
- **What does "lines up" ask for?** Taken as: the yoke divides into four or more equal wedges, and every band has a whole number of repeats in each.
- **What else does a stack need in order to "fit"?** The spec sets no bound on shape or spacing, and without one a single band on a funnel would fit. Taken as: bands stay near a shoulder's curve, with one to four plain rounds around each.
- **What are the units?** The depth is in rounds. The chest count is all the stitches at the base of the yoke, body and sleeves together.

## Rules that must always hold
1. No motif is ever cut short: each band's repeat divides its stitches exactly, and the bands line up in every wedge.
2. I start with my chest count, knit as many rounds as I asked for, and end with exactly my neck count.
3. I never decrease inside a band, and a decrease round uses up exactly the stitches on my needle.
4. I never carry a yarn behind more stitches than I allowed, even where one repeat meets the next.
5. I'm told that nothing fits only when nothing does, and any counts that I'm offered work.
6. The picture, the chart and the written rounds all show the same yoke.
