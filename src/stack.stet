// A stack of bands in one wedge, and how it becomes a whole yoke.
import ./motif { Motif }
import ./request { Request }
import ./shaping
import ./yoke { Band, Plain, Section, Yoke, bands_in }

// With fewer wedges than this, the eye doesn't see the bands as lining up.
const min_wedges = 4

// The most plain rounds that may come together in a frame. There's always at least one.
pub const most_plain_rounds = 4

// The part of a yoke that divides into equal wedges. If the chest or the neck count doesn't divide,
// one round at that end is left outside the frame, to take up the odd stitches.
pub data Frame {
  wedges: Int,
  bottom: Int,  // A wedge's stitches at the chest.
  top: Int,     // A wedge's stitches at the neck.
  rounds_below: Int,
  rounds: Int,
}

// A band in a frame. `round` counts from 0 at the frame's bottom, and `stitches` are one wedge's.
pub data Tier { motif: Size, round: Int, stitches: Int }

pub data Stack { frame: Frame, tiers: List<Tier> }

pub spec fn has_measures_of(frame: Frame, request: Request) -> Bool {
  Frame { wedges, bottom, top, rounds_below, rounds } = frame
  4 <= wedges <= request.neck / 2
    and bottom == request.chest / wedges
    and top == request.neck.ceil_div(wedges)
    and rounds_below == min(request.chest % wedges, 1)
    and rounds == request.depth - rounds_below - min(request.neck % wedges, 1)
}

pub spec fn is_frame_of(frame: Frame, request: Request) -> Bool {
  has_measures_of(frame, request) and frame.rounds > 0 and 0 < frame.top <= frame.bottom
}

// Every way to divide the yoke into wedges that are at least two stitches wide at the neck.
pub fn frames(request: Request) -> List<Frame> {
  claim every frame: Frame { result.has(frame) == is_frame_of(frame, request) }

  var found = List<Frame>()
  for wedges in min_wedges..request.neck / 2 + 1 {
    invariant every other: Frame {
      found.has(other) == (is_frame_of(other, request) and other.wedges < wedges)
    }

    rounds_below = if request.chest % wedges == 0 { 0 } else { 1 }
    rounds_above = if request.neck % wedges == 0 { 0 } else { 1 }
    frame = Frame {
      wedges,
      bottom: request.chest / wedges,
      top: request.neck.ceil_div(wedges),
      rounds_below,
      rounds: request.depth - rounds_below - rounds_above,
    }

    if frame.rounds > 0 and frame.top <= frame.bottom { found.push(frame) }
  }

  found
}

pub spec fn uses_only(sections: [Section], motifs: [Motif]) -> Bool {
  every section in sections {
    if section is :band(band) { motifs.has(band.motif) }
  }
}

pub spec fn motifs_of(tiers: [Tier], motifs: [Motif]) -> [Motif] {
  tiers.filter_map(tier => if tier.motif < motifs.size { motifs[tier.motif] } else { none })
}

// Fills the rounds around the bands with plain ones, which share the decreases.
pub fn Stack.lay_out(self, request: Request, motifs: [Motif]) -> Yoke {
  claim result.request == request
  claim uses_only(result.sections, motifs)
  claim bands_in(result.sections) == motifs_of(@tiers, motifs)

  Frame { wedges, bottom, top, rounds, .. } = @frame
  var sections = List<Section>(), round = 0, stitches = bottom
  sections.append(evening_out(request.chest, bottom * wedges))
  for at, tier in @tiers {
    invariant bands_in(sections) == motifs_of(@tiers[..at], motifs)
    invariant uses_only(sections, motifs)

    motif = motifs[tier.motif]
    sections.append(@frame.plain_rounds(stitches, tier.stitches, tier.round - round))
    sections.push(:band(Band { motif, stitches: tier.stitches * wedges }))
    round = tier.round + motif.height()
    stitches = tier.stitches
  }

  sections.append(@frame.plain_rounds(stitches, top, rounds - round))
  prove bands_in(sections) == motifs_of(@tiers, motifs)
  sections.append(evening_out(top * wedges, request.neck))
  prove bands_in(sections) == motifs_of(@tiers, motifs)
  Yoke.of(request, wedges, sections) else panic("the search proposed a stack that breaks a rule")
}

fn evening_out(before: Int, after: Int) -> List<Section> {
  claim bands_in(result).size == 0

  if before == after { [] } else { [:plain(Plain { before, after })] }
}

fn Frame.plain_rounds(self, from: Int, to: Int, rounds: Int) -> List<Section> {
  claim every section in result { section is :plain(_) }
  claim bands_in(result).size == 0

  var sections = List<Section>(), before = from
  for after in shaping.taper(from, to, rounds) {
    sections.push(:plain(Plain { before: before * @wedges, after: after * @wedges }))
    before = after
  }

  sections
}
