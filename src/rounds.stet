// A yoke stitch by stitch. The written pattern, the chart and the picture all read these rounds.
import ./floats { is_well_caught }
import ./motif { Row, Yarn, floats_past }
import ./palette { NamedYarn, Palette }
import ./request { Request, Stitches }
import ./shaping { is_gentle }
import ./yoke { Band, Plain, Section, Yoke, is_knittable, is_spacer, rounds_below }

// A k2tog is in the main color.
pub type Stitch = main | contrast | k2tog

// A round is its `repeat`, knitted `times` over. A yarn may be caught behind its first stitch.
pub data Round { number: Int, repeat: List<Stitch>, times: Int, caught: Yarn? }

// One plain round, or all the rounds of a band. Bands are numbered from 1, at the chest.
pub type Part =
  | plain(Round)
  | band(number: Int, band: Band, contrast: NamedYarn, rounds: List<Round>)

pub fn yarn_of(stitch: Stitch) -> Yarn {
  if stitch is :contrast { :contrast } else { :main }
}

pub spec fn takes(stitch: Stitch) -> Int {
  if stitch is :k2tog { 2 } else { 1 }
}

// The stitches that a round takes off the needle, and those that it leaves there.
pub spec fn used_by(round: Round) -> Int { round.repeat.sum(stitch => takes(stitch)) * round.times }
pub spec fn made_by(round: Round) -> Int { round.repeat.size * round.times }

pub spec fn rounds_in(part: Part) -> [Round] {
  match part {
    :plain(round) => [round]
    :band(_, _, _, rounds) => rounds
  }
}

pub spec fn knits_plain(round: Round, plain: Plain) -> Bool {
  used_by(round) == plain.before
    and made_by(round) == plain.after
    and not round.repeat.has(:contrast)
    and is_evenly_spread(round.repeat)
    and round.caught is none
}

// All along the repeat, the decreases so far are within half of one of an even share.
pub spec fn is_evenly_spread(repeat: [Stitch]) -> Bool {
  used = repeat.sum(stitch => takes(stitch))
  every made in 0..=repeat.size {
    2 * (repeat[..made].sum(stitch => takes(stitch)) * repeat.size - made * used).abs()
      <= repeat.size
  }
}

pub spec fn knits_row(round: Round, row: [Yarn], stitches: Int) -> Bool {
  used_by(round) == stitches
    and made_by(round) == stitches
    and not round.repeat.has(:k2tog)
    and round.repeat.map(stitch => yarn_of(stitch)) == row
}

// Whether the part knits the yoke's section at `at`, under the right numbers. Only a round for odd
// stitches may differ from wedge to wedge.
pub spec fn knits(part: Part, yoke: Yoke, at: Int) -> Bool {
  first = rounds_below(yoke.sections, at) + 1
  match yoke.sections[at] {
    :plain(plain) => part is :plain(round)
      and round.number == first
      and knits_plain(round, plain)
      and (round.times % yoke.wedges == 0 or not is_spacer(yoke.sections[at], yoke.wedges))
    :band(band) => part is :band(number, shown, _, rounds)
      and number == yoke.sections[..at].count(section => section is :band(_)) + 1
      and shown == band
      and rounds.size == band.motif.rows.size
      and every up, round in rounds {
        round.number == first + up
          and knits_row(round, band.motif.rows[up], band.stitches)
          and round.times % yoke.wedges == 0
      }
  }
}

// Whether a knitter who starts with the chest's stitches can work these rounds one after another.
// This doesn't look at the yoke, but only at what's on her needle.
pub spec fn can_follow(rounds: [Round], request: Request) -> Bool {
  every at, round in rounds {
    round.number == at + 1
      and used_by(round) == on_the_needle(rounds[..at], request)
      and lies_flat(round, request.max_run)
  }
}

pub spec fn on_the_needle(knitted: [Round], request: Request) -> Int {
  if knitted.size == 0 { request.chest } else { made_by(knitted[knitted.size - 1]) }
}

// It neither puckers, nor carries a yarn too far, nor decreases among colored stitches.
pub spec fn lies_flat(round: Round, max_run: Int) -> Bool {
  is_gentle(used_by(round), made_by(round))
    and not floats_past(round.repeat.map(stitch => yarn_of(stitch)), max_run)
    and not (round.repeat.has(:contrast) and round.repeat.has(:k2tog))
}

pub spec fn all_rounds(parts: [Part]) -> [Round] { parts.flat_map(part => rounds_in(part)) }

pub fn Part.rounds(self) -> List<Round> {
  claim result == rounds_in(self)

  match self {
    :plain(round) => [round]
    :band(_, _, _, rounds) => rounds
  }
}

// A plain round has none.
pub fn Part.contrast(self) -> NamedYarn? {
  if self is :band(_, _, contrast, _) { contrast } else { none }
}

// The stitches on the needle after the round.
pub fn Round.stitches(self) -> Int {
  claim result == made_by(self)

  @repeat.size * @times
}

pub fn Round.decrease_count(self) -> Int {
  claim result == used_by(self) - made_by(self)

  @repeat.count(stitch => stitch is :k2tog) * @times
}

// Whether knitting `stitches` so many times over makes the same round, stitch for stitch.
pub spec fn fills(stitches: [Stitch], times: Int, round: Round) -> Bool {
  stitches.size * times == made_by(round) and every at in 0..made_by(round) {
    stitches[at % stitches.size] == round.repeat[at % round.repeat.size]
  }
}

// Returns none for a round that takes up odd stitches, and so differs from wedge to wedge.
pub fn Round.in_one_wedge(self, wedges: Int) -> List<Stitch>? {
  require wedges > 0
  claim (result is not none) == (@times % wedges == 0)
  claim if result is some(wedge) { fills(wedge, wedges, self) }

  if @times % wedges != 0 { return none }
  @repeated(@times / wedges)
}

pub fn Round.in_full(self) -> List<Stitch> {
  claim fills(result, 1, self)

  @repeated(@times)
}

fn Round.repeated(self, times: Int) -> List<Stitch> {
  List.filled_by(@repeat.size * times, at => @repeat[at % @repeat.size])
}

pub fn parts(yoke: Yoke, palette: Palette) -> List<Part> {
  claim result.size == yoke.sections.size
  claim every at, part in result { knits(part, yoke, at) }

  // Following them takes the knitter from her chest count to her neck count, in her depth.
  claim can_follow(all_rounds(result), yoke.request)
  claim all_rounds(result).size == yoke.request.depth
  claim on_the_needle(all_rounds(result), yoke.request) == yoke.request.neck

  // Within a band she never carries a yarn too far, and only catches one where she otherwise would.
  claim every part in result {
    if part is :band(_, _, _, rounds) { is_well_caught(rounds, yoke.request.max_run) }
  }

  // Each band has the contrast whose turn it is.
  claim every part in result {
    if part is :band(number, _, contrast, _) { contrast.shade.color == palette.contrast(number) }
  }

  yarns = palette.knitted(yoke.band_count())
  var parts = List<Part>(), number = 1, bands = 0
  for index, section in yoke.sections {
    invariant parts.size == index and number == rounds_below(yoke.sections, index) + 1
    invariant bands == yoke.sections[..index].count(below => below is :band(_))

    match section {
      :plain(plain) => parts.push(:plain(plain_round(number, plain)))
      :band(band) => {
        bands += 1
        proof repeats_are_whole(band, yoke.wedges, yoke.request.max_run)
        contrast = palette.yarn_for(bands, yarns)
        parts.push(:band(bands, band, contrast, band_rounds(number, band, yoke.request.max_run)))
      }
    }

    number += section.height()
  }

  proof parts_join_up(parts, yoke, parts.size)
  parts
}

fn plain_round(number: Int, plain: Plain) -> Round {
  claim result.number == number and knits_plain(result, plain)
  claim every wedges: Stitches {
    if plain.before % wedges == 0 and plain.after % wedges == 0 { result.times % wedges == 0 }
  }

  times = plain.before.gcd(plain.after)
  steps = shaping.spread(plain.before / times, plain.after / times)
  repeat = steps.map(step => if step is :k2tog { Stitch.k2tog } else { Stitch.main })
  prove repeat.sum(stitch => takes(stitch)) == plain.before / times
  prove every made in 0..=repeat.size {
    repeat[..made].sum(stitch => takes(stitch)) == steps[..made].sum(step => step.uses)
  }

  Round { number, repeat, times, caught: none }
}

fn band_rounds(first: Int, band: Band, max_run: Stitches) -> List<Round> {
  proved require band.repeats() > 0
    and every row in band.motif.rows { not floats_past(row, max_run) }
  claim is_well_caught(result, max_run)
  claim result.size == band.motif.rows.size
  claim every up, round in result {
    round.number == first + up
      and round.times == band.repeats()
      and knits_row(round, band.motif.rows[up], band.motif.width() * band.repeats())
  }

  rows = band.motif.rows
  rounds = List.filled_by(rows.size, at => {
    caught = floats.yarn_to_catch(rows[..at], rows[at], max_run)
    band_round(first + at, rows[at], band.repeats(), caught)
  })

  proof floats.catches_suffice(rounds, rows, max_run)
  rounds
}

fn band_round(number: Int, row: Row, times: Int, caught: Yarn?) -> Round {
  claim result.number == number and result.times == times and result.caught == caught
  claim knits_row(result, row, row.size * times)

  repeat = row.map(yarn => if yarn is :contrast { Stitch.contrast } else { Stitch.main })
  Round { number, repeat, times, caught }
}

proof fn repeats_are_whole(band: Band, wedges: Stitches, max_run: Int) {
  require is_knittable(:band(band), wedges, max_run)
  claim band.motif.width() * band.repeats() == band.stitches and band.repeats() % wedges == 0

  width = band.motif.width()
  in_wedge = band.stitches / wedges / width
  prove band.stitches == in_wedge * wedges * width
}

proof fn parts_join_up(parts: [Part], yoke: Yoke, count: Int) {
  require parts.size == yoke.sections.size, 0 <= count <= parts.size
  require every at, part in parts { knits(part, yoke, at) }
  claim can_follow(all_rounds(parts[..count]), yoke.request)
  claim all_rounds(parts[..count]).size == rounds_below(yoke.sections, count)
  claim on_the_needle(all_rounds(parts[..count]), yoke.request)
    == if count == 0 { yoke.request.chest } else { yoke.sections[count - 1].after() }

  if count > 0 {
    at = count - 1
    parts_join_up(parts, yoke, at)
    part_follows_on(all_rounds(parts[..at]), parts[at], yoke, at)
  }
}

proof fn part_follows_on(below: [Round], part: Part, yoke: Yoke, at: Int) {
  require 0 <= at < yoke.sections.size, knits(part, yoke, at)
  require can_follow(below, yoke.request), below.size == rounds_below(yoke.sections, at)
  require on_the_needle(below, yoke.request) == yoke.sections[at].before()
  claim can_follow(below + rounds_in(part), yoke.request)
  claim rounds_in(part).size == yoke.sections[at].height()
  claim on_the_needle(below + rounds_in(part), yoke.request) == yoke.sections[at].after()

  section = yoke.sections[at]
  prove is_knittable(section, yoke.wedges, yoke.request.max_run)
  prove rounds_in(part).size == section.height()
  prove every up, round in rounds_in(part) {
    round.number == below.size + up + 1
      and used_by(round) == section.before()
      and made_by(round) == section.after()
  }

  prove every round in rounds_in(part) { lies_flat(round, yoke.request.max_run) }
}
