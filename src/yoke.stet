// A yoke that can be knitted. Everything that's printed or drawn comes from one.
import ./motif { Motif, floats_past }
import ./request { Request, Stitches }
import ./shaping { is_gentle }
import ./shoulder { follows_the_curve }

// A round in the main color, which decreases if `after` is less than `before`.
pub data Plain { before: Stitches, after: Stitches }

// A motif that's knitted around the yoke, with no decreases.
pub data Band { motif: Motif, stitches: Stitches }

pub type Section = plain(Plain) | band(Band)

pub fn Band.repeats(self) -> Int { @stitches / @motif.width() }

pub fn Section.before(self) -> Stitches {
  match self {
    :plain(plain) => plain.before
    :band(band) => band.stitches
  }
}

pub fn Section.after(self) -> Stitches {
  match self {
    :plain(plain) => plain.after
    :band(band) => band.stitches
  }
}

pub fn Section.height(self) -> Int {
  match self {
    :plain(_) => 1
    :band(band) => band.motif.height()
  }
}

// The sections go from the chest up to the neck.
pub type Yoke {
  pub readonly request: Request,
  pub readonly wedges: Stitches,
  pub readonly sections: List<Section>,
}
  // It runs from the chest count to the neck count, in as many rounds as were asked for.
  claim @sections.size > 0
  claim @sections[0].before() == @request.chest
  claim @sections[@sections.size - 1].after() == @request.neck
  claim @sections.sum(section => section.height()) == @request.depth
  // No stitch appears or vanishes between one round and the next.
  claim every at in 1..@sections.size { @sections[at].before() == @sections[at - 1].after() }
  claim every section in @sections { is_knittable(section, @wedges, @request.max_run) }
  // It has four or more wedges, each at least two stitches wide, and at least one band.
  claim 4 <= @wedges and 2 * @wedges <= @request.neck
  claim any section in @sections { section is :band(_) }
  // Plain rounds decrease alike in every wedge, apart from one at each end for the odd stitches.
  claim every at in 0..@sections.size { is_in_step(@sections, at, @wedges) }
  // One to four plain rounds lie below and above each band, not counting those for odd stitches.
  claim every at in 0..@sections.size { is_well_spaced(@sections, at, @wedges) }
  // Every round of every band is near the shoulder's curve.
  claim every at in 0..@sections.size { is_on_the_shoulder(@sections, at, @request) }

pub fn Yoke.band_count(self) -> Size { @sections.count(section => section is :band(_)) }

// Each band's motif, from the chest up.
pub spec fn bands_in(sections: [Section]) -> [Motif] {
  claim every section in sections {
    if section is :band(band) { result.has(band.motif) }
  }

  sections.filter_map(section => if section is :band(band) { band.motif } else { none })
}

pub spec fn is_knittable(section: Section, wedges: Stitches, max_run: Int) -> Bool {
  match section {
    :plain(plain) => is_gentle(plain.before, plain.after)
    :band(band) => every row in band.motif.rows {
      band.stitches % wedges == 0
        and (band.stitches / wedges) % row.size == 0
        and not floats_past(row, max_run)
    }
  }
}

// Whether it's a plain round that starts and ends with equal wedges.
pub spec fn is_spacer(section: Section, wedges: Stitches) -> Bool {
  section is :plain(plain) and plain.before % wedges == 0 and plain.after % wedges == 0
}

pub spec fn is_in_step(sections: [Section], at: Int, wedges: Stitches) -> Bool {
  :plain(plain) = sections[at] else return true
  is_spacer(sections[at], wedges)
    or (at == 0 and plain.after % wedges == 0 and plain.before - plain.after < wedges)
    or (at == sections.size - 1
      and plain.before % wedges == 0
      and plain.before - plain.after < wedges)
}

pub spec fn is_well_spaced(sections: [Section], at: Int, wedges: Stitches) -> Bool {
  if sections[at] is :band(_) {
    0 < at < sections.size - 1
      and is_spacer(sections[at - 1], wedges)
      and is_spacer(sections[at + 1], wedges)
  } else {
    at < 4 or any near in at - 4..=at { not is_spacer(sections[near], wedges) }
  }
}

// How many rounds are knitted before the section at `at`.
pub spec fn rounds_below(sections: [Section], at: Int) -> Int {
  sections[..at].sum(section => section.height())
}

pub spec fn is_on_the_shoulder(sections: [Section], at: Int, request: Request) -> Bool {
  :band(band) = sections[at] else return true
  follows_the_curve(request, rounds_below(sections, at), band.motif.rows.size, band.stitches)
}

fn Section.keeps_the_rules(self, wedges: Stitches, max_run: Stitches) -> Bool {
  claim result == is_knittable(self, wedges, max_run)

  match self {
    :plain(plain) => 0 <= plain.before - plain.after <= plain.before / 3
    :band(band) => band.stitches % wedges == 0
      and (band.stitches / wedges) % band.motif.width() == 0
      and band.motif.is_allowed(max_run)
  }
}

fn Section.is_alike_in(self, wedges: Stitches) -> Bool {
  claim result == is_spacer(self, wedges)

  self is :plain(_) and @before() % wedges == 0 and @after() % wedges == 0
}

fn has_its_place(sections: [Section], at: Size, wedges: Stitches) -> Bool {
  require at < sections.size
  claim result == (is_in_step(sections, at, wedges) and is_well_spaced(sections, at, wedges))

  (is_first, is_last) = (at == 0, at == sections.size - 1)
  match sections[at] {
    :band(_) => not (is_first or is_last)
      and sections[at - 1].is_alike_in(wedges)
      and sections[at + 1].is_alike_in(wedges)
    :plain(_) if sections[at].is_alike_in(wedges) =>
      at < 4 or not sections[at - 4..at].all(below => below.is_alike_in(wedges))
    :plain(plain) => plain.before - plain.after < wedges
      and ((is_first and plain.after % wedges == 0) or (is_last and plain.before % wedges == 0))
  }
}

fn hugs_the_shoulder(sections: [Section], request: Request) -> Bool {
  claim if sections.sum(section => section.height()) == request.depth {
    result == every at in 0..sections.size { is_on_the_shoulder(sections, at, request) }
  }

  var round = 0
  for section in sections {
    if section is :band(band) {
      if not shoulder.suits(request, round, section.height(), band.stitches) { return false }
    }

    round += section.height()
  }

  true
}

// Returns none if the sections break a rule.
pub fn Yoke.of(request: Request, wedges: Stitches, take sections: List<Section>) -> Yoke? {
  claim if result is some(yoke) {
    yoke.request == request and yoke.wedges == wedges and yoke.sections == old sections
  }

  claim every yoke: Yoke {
    if yoke.request == request and yoke.wedges == wedges and yoke.sections == old sections {
      result is not none
    }
  }

  if wedges < 4 or 2 * wedges > request.neck { return none }
  if not sections.any(section => section is :band(_)) { return none }
  if sections[0].before() != request.chest { return none }
  if sections[sections.size - 1].after() != request.neck { return none }
  if sections.sum(section => section.height()) != request.depth { return none }
  for at in 1..sections.size {
    if sections[at].before() != sections[at - 1].after() { return none }
  }

  for at in 0..sections.size {
    if not has_its_place(sections, at, wedges) { return none }
  }

  if not sections.all(section => section.keeps_the_rules(wedges, request.max_run)) { return none }
  if not hugs_the_shoulder(sections, request) { return none }
  Yoke { request, wedges, sections }
}
