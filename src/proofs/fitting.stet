part of fitting

proof fn gap_takes_any_motif(course: Course, other: Course, stage: Int, round: Int, stitches: Int) {
  require course.request == other.request,
    course.frame == other.frame,
    course.stages == other.stages
  require can_replace_all(other.motifs, course.motifs, course.stages)
  decreases course.frame.rounds - round
  claim if gap_leads_on(course, stage, round, stitches) {
    gap_leads_on(other, stage, round, stitches)
  }

  prove every plain in 1..5 {
    every left in course.frame.top..stitches + 1 {
      if tapers_to(course, round, stitches, plain, left)
          and band_leads_on(course, stage, round + plain, left) {
        tapers_to(other, round, stitches, plain, left)
          and band_leads_on(other, stage, round + plain, left)
      }
    }
  } by {
    band_takes_any_motif(course, other, stage, round + plain, left)
  }
}

proof fn band_takes_any_motif(
  course: Course,
  other: Course,
  stage: Int,
  round: Int,
  stitches: Int,
) {
  require course.request == other.request,
    course.frame == other.frame,
    course.stages == other.stages
  require can_replace_all(other.motifs, course.motifs, course.stages)
  decreases course.frame.rounds - round
  claim if band_leads_on(course, stage, round, stitches) {
    band_leads_on(other, stage, round, stitches)
  }

  prove every motif in course.motifs {
    every next in stage..stage + 2 {
      if has_room(course, round, stitches, motif)
          and can_move(course.stages, stage, motif, next)
          and gap_leads_on(course, next, round + motif.rows.size, stitches) {
        band_leads_on(other, stage, round, stitches)
      }
    }
  } by {
    gap_takes_any_motif(course, other, next, round + motif.rows.size, stitches)
  }
}

spec fn has_a_band_from(yoke: Yoke, at: Int) -> Bool {
  any later in at..yoke.sections.size { yoke.sections[later] is :band(_) }
}

// The first section of the frame is a plain round, and the bands come after it.
proof fn frame_starts(yoke: Yoke, at: Int) {
  require at == min(yoke.request.chest % yoke.wedges, 1)
  claim at < yoke.sections.size and is_spacer(yoke.sections[at], yoke.wedges)
  claim yoke.sections[at].before() == yoke.request.chest / yoke.wedges * yoke.wedges
  claim rounds_below(yoke.sections, at) == at and has_a_band_from(yoke, at + 1)

  (sections, wedges) = (yoke.sections, yoke.wedges)
  prove sections[0] is :plain(_) and sections.size > 2
  prove sections[1].before() == sections[0].after()
}

// One more plain round leaves no fewer stitches in a wedge than the search allows for.
proof fn spacer_shrinks(yoke: Yoke, at: Int, stitches: Int, plain: Int, left: Int) {
  require 0 <= at < yoke.sections.size, is_spacer(yoke.sections[at], yoke.wedges)
  require yoke.sections[at].before() == left * yoke.wedges
  require plain >= 0, stitches >= 0, shrunk(stitches, plain) <= left

  spec next = yoke.sections[at].after() / yoke.wedges
  claim yoke.sections[at].after() == next * yoke.wedges
  claim shrunk(stitches, plain + 1) <= next <= left
  claim rounds_below(yoke.sections, at + 1) == rounds_below(yoke.sections, at) + 1

  prove 3 * next >= 2 * left and next <= left
}

// Follows a yoke up from its section at `at`. Below that are `plain` plain rounds, which started
// on the frame's `round` with `stitches` in a wedge, and have left `left`.
proof fn follow(
  yoke: Yoke,
  course: Course,
  at: Int,
  plain: Int,
  stage: Int,
  round: Int,
  stitches: Int,
  left: Int,
) {
  require course.request == yoke.request, is_made_from(yoke, course.motifs, course.stages)
  require course.frame.wedges == yoke.wedges, has_measures_of(course.frame, yoke.request)
  require 1 <= plain <= at <= yoke.sections.size, round >= 0, stitches >= 0
  require every below in at - plain..at { is_spacer(yoke.sections[below], yoke.wedges) }
  require rounds_below(yoke.sections, at) == course.frame.rounds_below + round + plain
  require yoke.sections[at - 1].after() == left * yoke.wedges
  require shrunk(stitches, plain) <= left <= stitches
  require round > 0 or has_a_band_from(yoke, at)
  require completes(bands_in(yoke.sections[at..]), course.stages, stage)
  decreases yoke.sections.size - at
  claim gap_leads_on(course, stage, round, stitches)
  claim course.frame.top <= left and round + plain <= course.frame.rounds

  (sections, wedges, frame) = (yoke.sections, yoke.wedges, course.frame)
  if at < sections.size and sections[at] is :band(band) {
    end = round + plain + band.motif.rows.size
    spacer_shrinks(yoke, at + 1, left, 0, left)
    stays =
      course.stages[stage].is_open and completes(bands_in(sections[at + 2..]), course.stages, stage)
    next = if stays { stage } else { stage + 1 }
    follow(yoke, course, at + 2, 1, next, end, left, sections[at + 1].after() / wedges)
    band_has_room(yoke, course, at, round + plain, left)
    prove tapers_to(course, round, stitches, plain, left)
    prove band_leads_on(course, stage, round + plain, left)
  } else if at < sections.size and is_spacer(sections[at], wedges) {
    spacer_shrinks(yoke, at, stitches, plain, left)
    follow(yoke, course, at + 1, plain + 1, stage, round, stitches, sections[at].after() / wedges)
  } else {
    frame_ends(yoke, at, left)

    // The yoke's last plain rounds are a way to finish.
    prove can_finish(course, stage, round, stitches)
  }
}

proof fn band_has_room(yoke: Yoke, course: Course, at: Int, round: Int, stitches: Int) {
  require course.request == yoke.request, is_made_from(yoke, course.motifs, course.stages)
  require course.frame.wedges == yoke.wedges
  require 0 <= at < yoke.sections.size, yoke.sections[at] is :band(_)
  require yoke.sections[at].before() == stitches * yoke.wedges
  require rounds_below(yoke.sections, at) == course.frame.rounds_below + round
  require round + yoke.sections[at].height() < course.frame.rounds
  claim not is_too_tight(course.request, course.frame.rounds_below + round, stitches * yoke.wedges)
  claim any motif in course.motifs {
    has_room(course, round, stitches, motif)
      and yoke.sections[at] is :band(band)
      and can_replace(motif, band.motif, course.stages)
  }

  if yoke.sections[at] is :band(band) {
    prove is_on_the_shoulder(yoke.sections, at, yoke.request)
    prove band.stitches / yoke.wedges == stitches
  }
}

// After the last round of the frame comes the neck, or a round for its odd stitches.
proof fn frame_ends(yoke: Yoke, at: Int, left: Int) {
  require 0 < at <= yoke.sections.size, yoke.sections[at - 1].after() == left * yoke.wedges
  require at == yoke.sections.size
    or (yoke.sections[at] is :plain(_) and not is_spacer(yoke.sections[at], yoke.wedges))
  claim left == yoke.request.neck.ceil_div(yoke.wedges) and not has_a_band_from(yoke, at)
  claim rounds_below(yoke.sections, at)
    == yoke.request.depth - min(yoke.request.neck % yoke.wedges, 1)
}
