// Spreads decreases: around one round, and over several rounds.

// What makes one stitch of a plain round. A k2tog knits two stitches together.
pub table Step | uses: Int {
  knit         | 1
  k2tog        | 2
}

// The fewest stitches that one round may leave. It takes away at most a third, as "k1, k2tog" does,
// since more than that puckers.
pub fn fewest_after_round(stitches: Size) -> Size { stitches - stitches / 3 }

// The most stitches that one round can bring down to `left`. This undoes the limit of a third,
// since what's taken away is then at most half of what's left.
pub fn most_before_round(left: Size) -> Int {
  claim every stitches: Size {
    (stitches <= result) == (fewest_after_round(stitches) <= left)
  }

  left + left / 2
}

// Whether one plain round can turn `before` stitches into `after`.
pub spec fn is_gentle(before: Int, after: Int) -> Bool {
  after <= before and 3 * after >= 2 * before
}

// What's left when each of `rounds` rounds takes away all that it may.
pub spec fn shrunk(stitches: Int, rounds: Int) -> Int {
  claim if stitches >= 0 { 0 <= result <= stitches }

  if rounds <= 0 { stitches } else { shrunk(stitches - stitches / 3, rounds - 1) }
}

pub fn fewest_after(stitches: Size, rounds: Size) -> Size {
  claim result == shrunk(stitches, rounds)

  var left = stitches
  for done in 0..rounds {
    invariant shrunk(left, rounds - done) == shrunk(stitches, rounds)

    left = fewest_after_round(left)
  }

  left
}

// Returns the stitches that are left after each of `rounds` plain rounds, which share the decreases
// as evenly as the limit on a round allows.
pub fn taper(from: Size, to: Size, rounds: Size) -> List<Size> {
  require fewest_after(from, rounds) <= to <= from
  claim result.size == rounds
  claim if rounds > 0 { is_gentle(from, result[0]) and result[rounds - 1] == to }
  claim every at in 1..rounds { is_gentle(result[at - 1], result[at]) }
  claim every count in result { to <= count <= from }

  var counts = List<Size>(), stitches = from
  for later in reverse 0..rounds {
    invariant shrunk(stitches, later) <= to <= stitches <= from
    invariant stitches == (counts.last() else from)
    invariant if counts.size > 0 { is_gentle(from, counts[0]) }
    invariant every at in 1..counts.size { is_gentle(counts[at - 1], counts[at]) }

    share = (stitches - to).ceil_div(later + 1)
    stitches = max(stitches - share, fewest_after_round(stitches))

    // Later rounds are smaller, and may not have room for an equal share.
    while fewest_after(stitches, later) > to { stitches -= 1 }

    counts.push(stitches)
  }

  counts
}

pub spec fn is_even_share(steps: [Step], before: Int, after: Int) -> Bool {
  -after <= 2 * (steps.sum(step => step.uses) * after - steps.size * before) <= after
}

// Returns the steps of a round that turns `before` stitches into `after`. Each decrease is in the
// middle of its share of the round, so that the round doesn't pull to one side.
pub fn spread(before: Size, after: Size) -> List<Step> {
  require 0 < after <= before <= 2 * after
  claim result.size == after
  claim result.sum(step => step.uses) == before

  // All along the round, the decreases so far are within half of one of an even share.
  claim every made in 0..=after { is_even_share(result[..made], before, after) }

  lost = before - after
  var steps = List<Step>(), owed = (after - 1) / 2
  for made in 0..after {
    invariant steps.size == made and 0 <= owed < after
    invariant (steps.sum(step => step.uses) - made) * after + owed == made * lost + (after - 1) / 2
    invariant every upto in 0..=made { is_even_share(steps[..upto], before, after) }

    owed += lost
    if owed >= after {
      owed -= after
      steps.push(:k2tog)
    } else {
      steps.push(:knit)
    }
  }

  steps
}

pub proof fn shrinks_again(stitches: Int, rounds: Int) {
  require rounds >= 0
  claim shrunk(stitches, rounds + 1) == shrunk(stitches, rounds) - shrunk(stitches, rounds) / 3
}
