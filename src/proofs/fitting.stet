part of fitting

proof fn gap_takes_any_motif(course: Course, other: Course, round: Int, stitches: Int) {
  require course.request == other.request, course.frame == other.frame
  require has_sizes_of(other.motifs, course.motifs)
  decreases course.frame.rounds - round
  claim if gap_leads_on(course, round, stitches) { gap_leads_on(other, round, stitches) }

  prove every plain in 1..5 {
    every left in course.frame.top..stitches + 1 {
      if tapers_to(course, round, stitches, plain, left)
          and band_leads_on(course, round + plain, left) {
        tapers_to(other, round, stitches, plain, left) and band_leads_on(other, round + plain, left)
      }
    }
  } by {
    band_takes_any_motif(course, other, round + plain, left)
  }
}

proof fn band_takes_any_motif(course: Course, other: Course, round: Int, stitches: Int) {
  require course.request == other.request, course.frame == other.frame
  require has_sizes_of(other.motifs, course.motifs)
  decreases course.frame.rounds - round
  claim if band_leads_on(course, round, stitches) { band_leads_on(other, round, stitches) }

  prove every motif in course.motifs {
    if has_room(course, round, stitches, motif)
        and gap_leads_on(course, round + motif.rows.size, stitches) {
      band_leads_on(other, round, stitches)
    }
  } by {
    gap_takes_any_motif(course, other, round + motif.rows.size, stitches)
  }
}
