// A yoke stitch by stitch. The written pattern, the chart and the picture all read these rounds.
import ./motif { Row }
import ./shaping
import ./yoke { Band, Plain, Yoke }

// A k2tog is in the main color.
pub type Stitch = main | contrast | k2tog

// A round is its `repeat`, knitted `times` over.
pub data Round { number: Int, repeat: List<Stitch>, times: Int }

// One plain round, or all the rounds of a band. Bands are numbered from 1, at the chest.
pub type Part = plain(Round) | band(number: Int, band: Band, rounds: List<Round>)

pub fn Part.rounds(self) -> List<Round> {
  match self {
    :plain(round) => [round]
    :band(_, _, rounds) => rounds
  }
}

// The stitches on the needle after the round.
pub fn Round.stitches(self) -> Int { @repeat.size * @times }

pub fn Round.decrease_count(self) -> Int { @repeat.count(stitch => stitch is :k2tog) * @times }

// Returns none for a round that takes up odd stitches, and so differs from wedge to wedge.
pub fn Round.in_one_wedge(self, wedges: Int) -> List<Stitch>? {
  if @times % wedges != 0 { return none }
  @repeated(@times / wedges)
}

pub fn Round.in_full(self) -> List<Stitch> { @repeated(@times) }

fn Round.repeated(self, times: Int) -> List<Stitch> {
  List.filled_by(@repeat.size * times, at => @repeat[at % @repeat.size])
}

pub fn parts(yoke: Yoke) -> List<Part> {
  var parts = List<Part>(), number = 1, bands = 0
  for section in yoke.sections {
    match section {
      :plain(plain) => parts.push(:plain(plain_round(number, plain)))
      :band(band) => {
        bands += 1
        rows = band.motif.rows
        rounds = List.filled_by(rows.size, at => band_round(number + at, rows[at], band.repeats()))
        parts.push(:band(bands, band, rounds))
      }
    }

    number += section.height()
  }

  parts
}

fn plain_round(number: Int, plain: Plain) -> Round {
  times = plain.before.gcd(plain.after)
  steps = shaping.spread(plain.before / times, plain.after / times)
  repeat = steps.map(step => if step is :k2tog { Stitch.k2tog } else { Stitch.main })
  Round { number, repeat, times }
}

fn band_round(number: Int, row: Row, times: Int) -> Round {
  repeat = row.map(yarn => if yarn is :contrast { Stitch.contrast } else { Stitch.main })
  Round { number, repeat, times }
}
