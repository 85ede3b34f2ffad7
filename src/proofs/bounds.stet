part of bounds

spec fn Survey.course(self) -> Course {
  Course { request: @request, frame: @frame, motifs: @motifs, stages: @stages }
}

spec fn is_in(range: RoundRange, round: Int) -> Bool { range.first <= round <= range.last }

spec fn is_tight_before(request: Request, stitches: Int, first: Int) -> Bool {
  every round in 0..first { is_too_tight(request, round, stitches) }
}

spec fn is_loose_after(request: Request, stitches: Int, last: Int) -> Bool {
  every round in last + 1..request.depth { is_too_loose(request, round, stitches) }
}

spec fn covers_the_curve(ranges: [RoundRange], request: Request) -> Bool {
  every stitches, range in ranges {
    is_tight_before(request, stitches, range.first)
      and is_loose_after(request, stitches, range.last)
  }
}

spec fn is_roomy(course: Course, round: Int, stitches: Int) -> Bool {
  frame = course.frame
  round >= 0
    and not is_too_tight(course.request, frame.rounds_below + round, stitches * frame.wedges)
}

spec fn can_start(course: Course, round: Int, stitches: Int, motif: Motif) -> Bool {
  is_roomy(course, round, stitches) and has_room(course, round, stitches, motif)
}

// Whether `gaps` has every place at this stage that leads to the neck.
spec fn covers(gaps: [RoundRange], course: Course, stage: Int) -> Bool {
  every stitches in course.frame.top..gaps.size {
    every round in 0..course.frame.rounds {
      if gap_leads_on(course, stage, round, stitches) { is_in(gaps[stitches], round) }
    }
  }
}

// Whether a gap from here ends at the neck, or at a good band with fewer than `limit` stitches.
spec fn leads_below(course: Course, stage: Int, round: Int, stitches: Int, limit: Int) -> Bool {
  can_finish(course, stage, round, stitches) or any plain in 1..most_plain_rounds + 1 {
    any left in course.frame.top..limit {
      tapers_to(course, round, stitches, plain, left)
        and band_leads_on(course, stage, round + plain, left)
    }
  }
}

spec fn covers_below(gaps: [RoundRange], course: Course, stage: Int, limit: Int) -> Bool {
  every stitches in course.frame.top..gaps.size {
    every round in 0..course.frame.rounds {
      if leads_below(course, stage, round, stitches, limit) { is_in(gaps[stitches], round) }
    }
  }
}

// Whether `bands` has the start of every band that ends this stage on one of `ends`.
spec fn has_last_bands(
  bands: RoundRange,
  course: Course,
  stage: Stage,
  stitches: Int,
  ends: RoundRange,
) -> Bool {
  every motif in course.motifs {
    every round in 0..course.frame.rounds {
      if stage.is_ended_by(motif)
          and can_start(course, round, stitches, motif)
          and is_in(ends, round + motif.rows.size) {
        is_in(bands, round)
      }
    }
  }
}

// Whether `bands` has the start of every band that's followed by one of `gaps`, or one of its own.
spec fn has_extra_bands(
  bands: RoundRange,
  course: Course,
  stitches: Int,
  gaps: RoundRange,
) -> Bool {
  every motif in course.motifs {
    every round in 0..course.frame.rounds {
      end = round + motif.rows.size
      if can_start(course, round, stitches, motif)
          and (is_in(gaps, end) or bands.first - most_plain_rounds <= end < bands.last) {
        is_in(bands, round)
      }
    }
  }
}

proof fn band_is_covered(
  course: Course,
  stage: Int,
  above: [RoundRange],
  gaps: [RoundRange],
  bands: RoundRange,
  round: Int,
  stitches: Int,
) {
  require 0 <= stage < course.stages.size,
    0 < course.frame.top <= stitches < gaps.size,
    above.size == gaps.size
  require covers(above, course, stage + 1), covers_below(gaps, course, stage, stitches)
  require has_last_bands(bands, course, course.stages[stage], stitches, above[stitches])
  require not course.stages[stage].is_open
    or has_extra_bands(bands, course, stitches, gaps[stitches])
  require is_roomy(course, round, stitches), band_leads_on(course, stage, round, stitches)
  decreases course.frame.rounds - round
  claim is_in(bands, round)

  prove every later in round + 1..course.frame.rounds {
    if is_roomy(course, later, stitches) and band_leads_on(course, stage, later, stitches) {
      is_in(bands, later)
    }
  } by {
    band_is_covered(course, stage, above, gaps, bands, later, stitches)
  }

  prove every end in round + 1..course.frame.rounds {
    if gap_leads_on(course, stage, end, stitches) {
      leads_below(course, stage, end, stitches, stitches)
        or bands.first - most_plain_rounds <= end < bands.last
    }
  }
}

// Whether some place at this stage, on round `first` or later, leads to the neck.
spec fn is_passable(course: Course, stage: Int, first: Int) -> Bool {
  any stitches in course.frame.top..course.frame.bottom + 1 {
    any round in first..course.frame.rounds { gap_leads_on(course, stage, round, stitches) }
  }
}

// Whether `rounds` starts at 0, and puts no stage later than a plain round and a band could get
// there.
spec fn are_earliest(rounds: [Int], motifs: [Motif], stages: [Stage]) -> Bool {
  rounds.size == max(stages.size, 1)
    and rounds[0] == 0
    and rounds.all(round => round >= 0)
    and every stage in 0..stages.size - 1 {
      every motif in motifs {
        if stages[stage].is_ended_by(motif) {
          rounds[stage + 1] <= rounds[stage] + 1 + motif.rows.size
        }
      }
    }
}

// A way to the neck goes through every later stage, and takes a band and a round to leave each.
proof fn no_stage_is_skipped(
  course: Course,
  earliest: [Int],
  stage: Int,
  round: Int,
  stitches: Int,
  later: Int,
) {
  require are_earliest(earliest, course.motifs, course.stages)
  require gap_leads_on(course, stage, round, stitches)
  require 0 <= stage <= later < course.stages.size,
    course.frame.top <= stitches <= course.frame.bottom
  require round >= earliest[stage]
  decreases course.frame.rounds - round
  claim is_passable(course, later, earliest[later])

  if later > stage {
    prove every next in stage..stage + 2 {
      every end in max(round + 1, earliest[next])..course.frame.rounds {
        every left in course.frame.top..stitches + 1 {
          if gap_leads_on(course, next, end, left) { is_passable(course, later, earliest[later]) }
        }
      }
    } by {
      no_stage_is_skipped(course, earliest, next, end, left, later)
    }
  }
}

proof fn every_stage_is_passed(course: Course, earliest: [Int]) {
  require are_earliest(earliest, course.motifs, course.stages)
  require gap_leads_on(course, 0, 0, course.frame.bottom), course.frame.top <= course.frame.bottom
  claim every stage in 0..course.stages.size { is_passable(course, stage, earliest[stage]) } by {
    no_stage_is_skipped(course, earliest, 0, 0, course.frame.bottom, stage)
  }

  claim earliest[earliest.size - 1] < course.frame.rounds
}
