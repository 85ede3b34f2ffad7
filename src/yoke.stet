// A yoke that can be knitted. Everything that's printed or drawn comes from one.
import ./motif { Motif, floats_past }
import ./request { Request, Stitches }

// A round in the main color, which decreases if `after` is less than `before`.
pub data Plain { before: Stitches, after: Stitches }

// A motif that's knitted around the yoke, with no decreases.
pub data Band { motif: Motif, stitches: Stitches }

pub type Section = plain(Plain) | band(Band)

pub fn Band.repeats(self) -> Int { @stitches / @motif.width() }

pub fn Section.before(self) -> Stitches {
  match self {
    :plain(plain) => plain.before
    :band(band) => band.stitches
  }
}

pub fn Section.after(self) -> Stitches {
  match self {
    :plain(plain) => plain.after
    :band(band) => band.stitches
  }
}

pub fn Section.height(self) -> Int {
  match self {
    :plain(_) => 1
    :band(band) => band.motif.height()
  }
}

// The sections go from the chest up to the neck.
pub type Yoke {
  pub readonly request: Request,
  pub readonly wedges: Stitches,
  pub readonly sections: List<Section>,
}
  // It runs from the chest count to the neck count, in as many rounds as were asked for.
  claim @sections.size > 0
  claim @sections[0].before() == @request.chest
  claim @sections[@sections.size - 1].after() == @request.neck
  claim @sections.sum(section => section.height()) == @request.depth
  // No stitch appears or vanishes between one round and the next.
  claim every at in 1..@sections.size { @sections[at].before() == @sections[at - 1].after() }
  claim every section in @sections { is_knittable(section, @wedges, @request.max_run) }

spec fn is_knittable(section: Section, wedges: Stitches, max_run: Int) -> Bool {
  match section {
    :plain(plain) => plain.after <= plain.before and 3 * plain.after >= 2 * plain.before
    :band(band) => every row in band.motif.rows {
      band.stitches % wedges == 0
        and (band.stitches / wedges) % row.size == 0
        and not floats_past(row, max_run)
    }
  }
}

fn Section.keeps_the_rules(self, wedges: Stitches, max_run: Stitches) -> Bool {
  claim result == is_knittable(self, wedges, max_run)

  match self {
    :plain(plain) => 0 <= plain.before - plain.after <= plain.before / 3
    :band(band) => band.stitches % wedges == 0
      and (band.stitches / wedges) % band.motif.width() == 0
      and band.motif.is_allowed(max_run)
  }
}

// Returns none if the sections break a rule.
pub fn Yoke.of(request: Request, wedges: Stitches, take sections: List<Section>) -> Yoke? {
  if sections.is_empty() { return none }
  if sections[0].before() != request.chest { return none }
  if sections[sections.size - 1].after() != request.neck { return none }
  if sections.sum(section => section.height()) != request.depth { return none }
  for at in 1..sections.size {
    if sections[at].before() != sections[at - 1].after() { return none }
  }

  if not sections.all(section => section.keeps_the_rules(wedges, request.max_run)) { return none }
  Yoke { request, wedges, sections }
}
