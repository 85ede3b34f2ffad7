// Spreads decreases: around one round, and over several rounds.

// What makes one stitch of a plain round. A k2tog knits two stitches together.
pub table Step | uses: Int {
  knit         | 1
  k2tog        | 2
}

// The fewest stitches that one round may leave. It takes away at most a third, as "k1, k2tog" does,
// since more than that puckers.
pub fn fewest_after_round(stitches: Size) -> Size { stitches - stitches / 3 }

pub fn fewest_after(stitches: Size, rounds: Size) -> Size {
  var left = stitches
  for _ in 0..rounds { left = fewest_after_round(left) }
  left
}

// Returns the stitches that are left after each of `rounds` plain rounds, which share the decreases
// as evenly as the limit on a round allows.
pub fn taper(from: Size, to: Size, rounds: Size) -> List<Size> {
  require fewest_after(from, rounds) <= to <= from

  var counts = List<Size>(), stitches = from
  for later in reverse 0..rounds {
    share = (stitches - to).ceil_div(later + 1)
    stitches = max(stitches - share, fewest_after_round(stitches))

    // Later rounds are smaller, and may not have room for an equal share.
    while fewest_after(stitches, later) > to { stitches -= 1 }
    counts.push(stitches)
  }

  counts
}

// Returns the steps of a round that turns `before` stitches into `after`. Each decrease is in the
// middle of its share of the round, so that the round doesn't pull to one side.
pub fn spread(before: Size, after: Size) -> List<Step> {
  require 0 < after <= before <= 2 * after
  claim result.size == after
  claim result.sum(step => step.uses) == before

  lost = before - after
  var steps = List<Step>(), owed = (after - 1) / 2
  for made in 0..after {
    invariant steps.size == made and 0 <= owed < after
    invariant (steps.sum(step => step.uses) - made) * after + owed == made * lost + (after - 1) / 2

    owed += lost
    if owed >= after {
      owed -= after
      steps.push(:k2tog)
    } else {
      steps.push(:knit)
    }
  }

  steps
}
