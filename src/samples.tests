// Small motifs, plans and yokes that several modules' tests share.
import ./collection
import ./motif { Motif }
import ./plan { Plan }
import ./request { Request }
import ./yoke { Band, Plain, Section, Yoke }

// The chart's rows go from the top down, with a space between them.
pub fn drawn(name: Str, chart: Str) -> Motif {
  motifs = collection.parse("{name}\n{chart.replace(" ", "\n")}") catch _ { panic("a bad sample") }
  motifs[0]
}

// The plan of a knitter who leaves it all to the program.
pub const any_bands: Plan = Plan([:any_number], [])

pub fn plain(before: Int, after: Int) -> Section { :plain(Plain { before, after }) }

pub fn band(motif: Motif, stitches: Int) -> Section { :band(Band { motif, stitches }) }

pub const small_request: Request = Request { chest: 34, neck: 19, depth: 9, max_run: 3 }

// Neither end divides into its four wedges.
pub fn small_sections() -> List<Section> {
  [
    plain(34, 32),
    plain(32, 32),
    band(drawn("hooks", "##.. #..."), 32),
    plain(32, 28),
    plain(28, 24),
    band(drawn("dots", ".#."), 24),
    plain(24, 20),
    plain(20, 19),
  ]
}

pub fn small_yoke() -> Yoke {
  Yoke.of(small_request, 4, small_sections()) else panic("a bad sample")
}
