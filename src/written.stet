// The pattern in words, a round at a time.
import unicode/wrapping
import ./motif { Yarn }
import ./palette { NamedYarn, Palette }
import ./rounds { Round, yarn_of }
import ./yoke { Band, Yoke }

const page_width = 80
const label_width = 11

pub fn summary(yoke: Yoke) -> Text {
  request = yoke.request
  "{request.chest} to {request.neck} sts in {request.depth} rounds, in {yoke.wedges} wedges"
}

pub fn pattern(yoke: Yoke, palette: Palette) -> Text {
  var text = """
    Round yoke: {summary(yoke)}
    Knit from the chest up. Rounds begin at the center back. Plain rounds are in MC.
    MC: {palette.main}

    """
  for yarn in palette.knitted(yoke.band_count()) { text.add("{yarn.name}: {yarn.shade}\n") }

  var is_after_band = true
  for part in rounds.parts(yoke, palette) {
    if is_after_band or part is :band(..) { text.add("\n") }
    is_after_band = part is :band(..)
    match part {
      :plain(round) => text.add(line(round, plain_words(round)))
      :band(number, band, contrast, band_rounds) => {
        text.add("Band {number}, {band.motif.name}: {band_counts(band)}\n")
        for round in band_rounds {
          if round.caught is some(yarn) { text.add("{catch_words(round, yarn, contrast)}\n") }
          text.add(line(round, band_words(round, contrast)))
        }
      }
    }
  }

  text
}

pub fn band_counts(band: Band) -> Text {
  "{band.repeats()} repeats of {band.motif.width()} = {band.stitches} sts"
}

pub fn plain_words(round: Round) -> Text {
  if round.decrease_count() == 0 { return "k{round.stitches()}" }

  var steps = List<Text>()
  for run in round.repeat.chunks_by(stitch => stitch) {
    if run[0] is :k2tog { steps.grow_by(run.size, "k2tog") } else { steps.push("k{run.size}") }
  }

  "{repeated(steps, round.times)}; {round.stitches()} sts remain"
}

fn band_words(round: Round, contrast: NamedYarn) -> Text {
  yarns = round.repeat.map(stitch => yarn_of(stitch))
  runs = yarns.chunks_by(yarn => yarn).map(run => (run.size, yarn_name(run[0], contrast)))
  if runs is [(_, yarn)] { return "k{round.stitches()} {yarn}" }
  repeated(runs.map(((count, yarn)) => "k{count} {yarn}"), round.times)
}

pub fn catch_words(round: Round, yarn: Yarn, contrast: NamedYarn) -> Text {
  "Catch {yarn_name(yarn, contrast)} behind the first stitch of round {round.number}."
}

fn yarn_name(yarn: Yarn, contrast: NamedYarn) -> Text {
  if yarn is :contrast { contrast.name } else { "MC" }
}

fn repeated(steps: [Text], times: Int) -> Text {
  if times == 1 { steps.join(", ") } else { "({steps.join(", ")}) {times} times" }
}

fn line(round: Round, words: Str) -> Text {
  label = "Round {round.number}:".pad_end(label_width)
  rows = wrapped(words, page_width - label_width)
  "{label}{rows.join("\n{" ".repeat(label_width)}")}\n"
}

pub fn wrapped(text: Str, width: Int) -> List<Text> {
  wrapping.at_spaces(text, F64(width), word => F64(word.char_count()))
}
