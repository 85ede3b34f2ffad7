// When a stack fits, for proofs. The search is proved to answer just as this does.
part proofs/fitting

import ./motif { Motif, floats_past }
import ./plan { Plan, Stage, can_move, completes }
import ./request { Request }
import ./shaping { shrunk }
import ./shoulder { is_too_loose, is_too_tight }
import ./stack { Frame, has_measures_of, is_frame_of }
import ./yoke {
  Yoke, bands_in, is_in_step, is_knittable, is_on_the_shoulder, is_spacer, is_well_spaced,
  rounds_below,
}

// One frame, the motifs that may be stacked in it, and the stages that they have to go through.
pub spec data Course { request: Request, frame: Frame, motifs: [Motif], stages: [Stage] }

// Whether `plain` rounds from here end at the neck. There has to be a band below them.
pub spec fn ends_after(course: Course, round: Int, stitches: Int, plain: Int) -> Bool {
  round + plain == course.frame.rounds
    and shrunk(stitches, plain) <= course.frame.top
    and not (round == 0 and stitches == course.frame.bottom)
}

// Whether `plain` rounds from here can leave `left` stitches for a band.
pub spec fn tapers_to(course: Course, round: Int, stitches: Int, plain: Int, left: Int) -> Bool {
  frame = course.frame
  round + plain < frame.rounds
    and max(shrunk(stitches, plain), frame.top) <= left <= stitches
    and not is_too_tight(course.request, frame.rounds_below + round + plain, left * frame.wedges)
}

pub spec fn has_room(course: Course, round: Int, stitches: Int, motif: Motif) -> Bool {
  frame = course.frame
  end = round + motif.rows.size
  end < frame.rounds
    and stitches % motif.width() == 0
    and not is_too_loose(course.request, frame.rounds_below + end - 1, stitches * frame.wedges)
}

pub spec fn can_finish(course: Course, stage: Int, round: Int, stitches: Int) -> Bool {
  stage == course.stages.size - 1
    and ends_after(course, round, stitches, course.frame.rounds - round)
    and 1 <= course.frame.rounds - round <= 4
}

// Whether plain rounds from here can be followed by a band, and so on to the neck.
pub spec fn can_go_on(course: Course, stage: Int, round: Int, stitches: Int) -> Bool {
  decreases course.frame.rounds - round

  any plain in 1..5 {
    any left in course.frame.top..stitches + 1 {
      tapers_to(course, round, stitches, plain, left)
        and band_leads_on(course, stage, round + plain, left)
    }
  }
}

// Whether a band can start here, and lead on to the neck.
pub spec fn band_leads_on(course: Course, stage: Int, round: Int, stitches: Int) -> Bool {
  decreases course.frame.rounds - round

  any motif in course.motifs {
    any next in stage..stage + 2 {
      has_room(course, round, stitches, motif)
        and can_move(course.stages, stage, motif, next)
        and (can_finish(course, next, round + motif.rows.size, stitches)
          or can_go_on(course, next, round + motif.rows.size, stitches))
    }
  }
}

pub spec fn gap_leads_on(course: Course, stage: Int, round: Int, stitches: Int) -> Bool {
  can_finish(course, stage, round, stitches) or can_go_on(course, stage, round, stitches)
}

pub spec fn fits_in(frame: Frame, request: Request, motifs: [Motif], stages: [Stage]) -> Bool {
  gap_leads_on(Course { request, frame, motifs, stages }, 0, 0, frame.bottom)
}

// Whether any stack of these motifs fits, and goes through the stages. Their runs aren't looked at.
pub spec fn fits(request: Request, motifs: [Motif], stages: [Stage]) -> Bool {
  any frame: Frame {
    is_frame_of(frame, request) and fits_in(frame, request, motifs, stages)
  }
}

pub spec fn usable(collection: [Motif], plan: Plan, max_run: Int) -> [Motif] {
  collection.filter(
    motif => plan.might_use(motif) and every row in motif.rows { not floats_past(row, max_run) }
  )
}

// Whether a stack fits and follows the plan, of those motifs that have no overlong run.
pub spec fn has_a_stack(request: Request, collection: [Motif], plan: Plan) -> Bool {
  fits(request, usable(collection, plan, request.max_run), plan.stages)
}

// Whether `one` can be knitted wherever `other` can.
pub spec fn can_replace(one: Motif, other: Motif, stages: [Stage]) -> Bool {
  one.width() == other.width() and one.rows.size == other.rows.size and every stage in stages {
    if stage.is_ended_by(other) { stage.is_ended_by(one) }
  }
}

pub spec fn can_replace_all(motifs: [Motif], others: [Motif], stages: [Stage]) -> Bool {
  every other in others {
    any motif in motifs { can_replace(motif, other, stages) }
  }
}

pub proof fn replacements_fit(request: Request, motifs: [Motif], others: [Motif], stages: [Stage]) {
  require can_replace_all(others, motifs, stages)
  claim if fits(request, motifs, stages) { fits(request, others, stages) }

  prove every frame: Frame {
    if fits_in(frame, request, motifs, stages) { fits_in(frame, request, others, stages) }
  } by {
    gap_takes_any_motif(
      Course { request, frame, motifs, stages },
      Course { request, frame, motifs: others, stages },
      0,
      0,
      frame.bottom,
    )
  }
}

// Whether each of the yoke's bands has the size of one of these motifs, and its name too if a stage
// asks for that.
pub spec fn is_made_from(yoke: Yoke, motifs: [Motif], stages: [Stage]) -> Bool {
  every section in yoke.sections {
    if section is :band(band) {
      any motif in motifs { can_replace(motif, band.motif, stages) }
    }
  }
}

// Any yoke that keeps the rules, however it was thought of, shows that a stack fits its request.
pub proof fn no_yoke_is_missed(yoke: Yoke, motifs: [Motif], stages: [Stage]) {
  require is_made_from(yoke, motifs, stages), completes(bands_in(yoke.sections), stages, 0)
  claim fits(yoke.request, motifs, stages)

  Request { chest, neck, depth, .. } = yoke.request
  wedges = yoke.wedges
  below = min(chest % wedges, 1)
  frame = Frame {
    wedges,
    bottom: chest / wedges,
    top: neck.ceil_div(wedges),
    rounds_below: below,
    rounds: depth - below - min(neck % wedges, 1),
  }

  frame_starts(yoke, below)
  spacer_shrinks(yoke, below, frame.bottom, 0, frame.bottom)
  follow(
    yoke,
    Course { request: yoke.request, frame, motifs, stages },
    below + 1,
    1,
    0,
    0,
    frame.bottom,
    yoke.sections[below].after() / wedges,
  )
}
