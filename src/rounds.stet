// A yoke stitch by stitch. The written pattern, the chart and the picture all read these rounds.
import ./motif { Row, Yarn, floats_past }
import ./request { Stitches }
import ./shaping
import ./yoke { Band, Plain, Section, Yoke, is_knittable, is_spacer, rounds_below }

// A k2tog is in the main color.
pub type Stitch = main | contrast | k2tog

// A round is its `repeat`, knitted `times` over.
pub data Round { number: Int, repeat: List<Stitch>, times: Int }

// One plain round, or all the rounds of a band. Bands are numbered from 1, at the chest.
pub type Part = plain(Round) | band(number: Int, band: Band, rounds: List<Round>)

pub spec fn yarn_of(stitch: Stitch) -> Yarn {
  if stitch is :contrast { :contrast } else { :main }
}

pub spec fn takes(stitch: Stitch) -> Int {
  if stitch is :k2tog { 2 } else { 1 }
}

// The stitches that a round takes off the needle, and those that it leaves there.
pub spec fn used_by(round: Round) -> Int { round.repeat.sum(stitch => takes(stitch)) * round.times }
pub spec fn made_by(round: Round) -> Int { round.repeat.size * round.times }

pub spec fn rounds_in(part: Part) -> [Round] {
  match part {
    :plain(round) => [round]
    :band(_, _, rounds) => rounds
  }
}

pub spec fn knits_plain(round: Round, plain: Plain) -> Bool {
  used_by(round) == plain.before
    and made_by(round) == plain.after
    and not round.repeat.has(:contrast)
}

pub spec fn knits_row(round: Round, row: [Yarn], stitches: Int) -> Bool {
  used_by(round) == stitches
    and made_by(round) == stitches
    and not round.repeat.has(:k2tog)
    and round.repeat.map(stitch => yarn_of(stitch)) == row
}

// Whether the part knits the yoke's section at `at`, under the right numbers. Only a round for odd
// stitches may differ from wedge to wedge.
pub spec fn knits(part: Part, yoke: Yoke, at: Int) -> Bool {
  first = rounds_below(yoke.sections, at) + 1
  match yoke.sections[at] {
    :plain(plain) => part is :plain(round)
      and round.number == first
      and knits_plain(round, plain)
      and (round.times % yoke.wedges == 0 or not is_spacer(yoke.sections[at], yoke.wedges))
    :band(band) => part is :band(number, shown, rounds)
      and number == yoke.sections[..at].count(section => section is :band(_)) + 1
      and shown == band
      and rounds.size == band.motif.rows.size
      and every up, round in rounds {
        round.number == first + up
          and knits_row(round, band.motif.rows[up], band.stitches)
          and round.times % yoke.wedges == 0
      }
  }
}

pub fn Part.rounds(self) -> List<Round> {
  claim result == rounds_in(self)

  match self {
    :plain(round) => [round]
    :band(_, _, rounds) => rounds
  }
}

// The stitches on the needle after the round.
pub fn Round.stitches(self) -> Int {
  claim result == made_by(self)

  @repeat.size * @times
}

pub fn Round.decrease_count(self) -> Int {
  claim result == used_by(self) - made_by(self)

  @repeat.count(stitch => stitch is :k2tog) * @times
}

// Whether knitting `stitches` so many times over makes the same round, stitch for stitch.
pub spec fn fills(stitches: [Stitch], times: Int, round: Round) -> Bool {
  stitches.size * times == made_by(round) and every at in 0..made_by(round) {
    stitches[at % stitches.size] == round.repeat[at % round.repeat.size]
  }
}

// Returns none for a round that takes up odd stitches, and so differs from wedge to wedge.
pub fn Round.in_one_wedge(self, wedges: Int) -> List<Stitch>? {
  require wedges > 0
  claim (result is not none) == (@times % wedges == 0)
  claim if result is some(wedge) { fills(wedge, wedges, self) }

  if @times % wedges != 0 { return none }
  @repeated(@times / wedges)
}

pub fn Round.in_full(self) -> List<Stitch> {
  claim fills(result, 1, self)

  @repeated(@times)
}

fn Round.repeated(self, times: Int) -> List<Stitch> {
  List.filled_by(@repeat.size * times, at => @repeat[at % @repeat.size])
}

pub fn parts(yoke: Yoke) -> List<Part> {
  claim result.size == yoke.sections.size
  claim every at, part in result { knits(part, yoke, at) }

  var parts = List<Part>(), number = 1, bands = 0
  for index, section in yoke.sections {
    invariant parts.size == index and number == rounds_below(yoke.sections, index) + 1
    invariant bands == yoke.sections[..index].count(below => below is :band(_))
    invariant every at, part in parts { knits(part, yoke, at) }

    match section {
      :plain(plain) => parts.push(:plain(plain_round(number, plain)))
      :band(band) => {
        bands += 1
        proof repeats_are_whole(band, yoke.wedges, yoke.request.max_run)
        parts.push(:band(bands, band, band_rounds(number, band)))
      }
    }

    prove knits(parts[index], yoke, index)
    number += section.height()
  }

  parts
}

fn plain_round(number: Int, plain: Plain) -> Round {
  claim result.number == number and knits_plain(result, plain)
  claim every wedges: Stitches {
    if plain.before % wedges == 0 and plain.after % wedges == 0 { result.times % wedges == 0 }
  }

  times = plain.before.gcd(plain.after)
  steps = shaping.spread(plain.before / times, plain.after / times)
  repeat = steps.map(step => if step is :k2tog { Stitch.k2tog } else { Stitch.main })
  Round { number, repeat, times }
}

fn band_rounds(first: Int, band: Band) -> List<Round> {
  claim result.size == band.motif.rows.size
  claim every up, round in result {
    round.number == first + up
      and round.times == band.repeats()
      and knits_row(round, band.motif.rows[up], band.motif.width() * band.repeats())
  }

  rows = band.motif.rows
  List.filled_by(rows.size, at => band_round(first + at, rows[at], band.repeats()))
}

fn band_round(number: Int, row: Row, times: Int) -> Round {
  claim result.number == number and result.times == times
  claim knits_row(result, row, row.size * times)

  repeat = row.map(yarn => if yarn is :contrast { Stitch.contrast } else { Stitch.main })
  Round { number, repeat, times }
}

proof fn repeats_are_whole(band: Band, wedges: Stitches, max_run: Int) {
  require is_knittable(:band(band), wedges, max_run)
  claim band.motif.width() * band.repeats() == band.stitches and band.repeats() % wedges == 0

  width = band.motif.width()
  in_wedge = band.stitches / wedges / width
  prove band.stitches == in_wedge * wedges * width
  prove band.repeats() == in_wedge * wedges
}
