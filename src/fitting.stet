// When a stack fits, for proofs. The search is proved to answer just as this does.
part proofs/fitting

import ./motif { Motif, floats_past }
import ./request { Request }
import ./shaping { shrunk }
import ./shoulder { is_too_loose, is_too_tight }
import ./stack { Frame, has_measures_of, is_frame_of }
import ./yoke {
  Yoke, is_in_step, is_knittable, is_on_the_shoulder, is_spacer, is_well_spaced, rounds_below,
}

// One frame, and the motifs that may be stacked in it.
pub spec data Course { request: Request, frame: Frame, motifs: [Motif] }

// Whether `plain` rounds from here end at the neck. There has to be a band below them.
pub spec fn ends_after(course: Course, round: Int, stitches: Int, plain: Int) -> Bool {
  round + plain == course.frame.rounds
    and shrunk(stitches, plain) <= course.frame.top
    and not (round == 0 and stitches == course.frame.bottom)
}

// Whether `plain` rounds from here can leave `left` stitches for a band.
pub spec fn tapers_to(course: Course, round: Int, stitches: Int, plain: Int, left: Int) -> Bool {
  frame = course.frame
  round + plain < frame.rounds
    and max(shrunk(stitches, plain), frame.top) <= left <= stitches
    and not is_too_tight(course.request, frame.rounds_below + round + plain, left * frame.wedges)
}

pub spec fn has_room(course: Course, round: Int, stitches: Int, motif: Motif) -> Bool {
  frame = course.frame
  end = round + motif.rows.size
  end < frame.rounds
    and stitches % motif.width() == 0
    and not is_too_loose(course.request, frame.rounds_below + end - 1, stitches * frame.wedges)
}

pub spec fn can_finish(course: Course, round: Int, stitches: Int) -> Bool {
  ends_after(course, round, stitches, course.frame.rounds - round)
    and 1 <= course.frame.rounds - round <= 4
}

// Whether plain rounds from here can be followed by a band, and so on to the neck.
pub spec fn can_go_on(course: Course, round: Int, stitches: Int) -> Bool {
  decreases course.frame.rounds - round

  any plain in 1..5 {
    any left in course.frame.top..stitches + 1 {
      tapers_to(course, round, stitches, plain, left) and band_leads_on(course, round + plain, left)
    }
  }
}

// Whether a band can start here, and lead on to the neck.
pub spec fn band_leads_on(course: Course, round: Int, stitches: Int) -> Bool {
  decreases course.frame.rounds - round

  any motif in course.motifs {
    has_room(course, round, stitches, motif)
      and (can_finish(course, round + motif.rows.size, stitches)
        or can_go_on(course, round + motif.rows.size, stitches))
  }
}

pub spec fn gap_leads_on(course: Course, round: Int, stitches: Int) -> Bool {
  can_finish(course, round, stitches) or can_go_on(course, round, stitches)
}

pub spec fn fits_in(frame: Frame, request: Request, motifs: [Motif]) -> Bool {
  gap_leads_on(Course { request, frame, motifs }, 0, frame.bottom)
}

// Whether any stack of these motifs fits. Their runs aren't looked at.
pub spec fn fits(request: Request, motifs: [Motif]) -> Bool {
  any frame: Frame {
    is_frame_of(frame, request) and fits_in(frame, request, motifs)
  }
}

pub spec fn usable(collection: [Motif], max_run: Int) -> [Motif] {
  collection.filter(motif => every row in motif.rows { not floats_past(row, max_run) })
}

// Whether a stack fits, of those motifs that have no overlong run.
pub spec fn has_a_stack(request: Request, collection: [Motif]) -> Bool {
  fits(request, usable(collection, request.max_run))
}

pub spec fn is_same_size(one: Motif, other: Motif) -> Bool {
  one.width() == other.width() and one.rows.size == other.rows.size
}

pub spec fn has_sizes_of(motifs: [Motif], others: [Motif]) -> Bool {
  every other in others {
    any motif in motifs { is_same_size(motif, other) }
  }
}

pub proof fn only_sizes_matter(request: Request, motifs: [Motif], others: [Motif]) {
  require has_sizes_of(others, motifs)
  claim if fits(request, motifs) { fits(request, others) }

  prove every frame: Frame {
    if fits_in(frame, request, motifs) { fits_in(frame, request, others) }
  } by {
    gap_takes_any_motif(
      Course { request, frame, motifs },
      Course { request, frame, motifs: others },
      0,
      frame.bottom,
    )
  }
}

// Whether each of the yoke's bands has the size of one of these motifs.
pub spec fn is_made_from(yoke: Yoke, motifs: [Motif]) -> Bool {
  every section in yoke.sections {
    if section is :band(band) {
      any motif in motifs { is_same_size(motif, band.motif) }
    }
  }
}

// Any yoke that keeps the rules, however it was thought of, shows that a stack fits its request.
pub proof fn no_yoke_is_missed(yoke: Yoke, motifs: [Motif]) {
  require is_made_from(yoke, motifs)
  claim fits(yoke.request, motifs)

  Request { chest, neck, depth, .. } = yoke.request
  wedges = yoke.wedges
  below = min(chest % wedges, 1)
  frame = Frame {
    wedges,
    bottom: chest / wedges,
    top: neck.ceil_div(wedges),
    rounds_below: below,
    rounds: depth - below - min(neck % wedges, 1),
  }

  frame_starts(yoke, below)
  spacer_shrinks(yoke, below, frame.bottom, 0, frame.bottom)
  follow(
    yoke,
    Course { request: yoke.request, frame, motifs },
    below + 1,
    1,
    0,
    frame.bottom,
    yoke.sections[below].after() / wedges,
  )
}
