// The working chart: one wedge, read from the bottom up and from right to left. It has a square for
// each stitch that a round makes, so it steps in from the left as the yoke narrows.
import colors { Color }
import markup
import ./palette { NamedYarn, Palette, hex }
import ./rounds { Part, Round, Stitch }
import ./written
import ./yoke { Yoke }

const cell = 20
const margin = 30
const grid_top = 96
const labels_offset = 44  // From the grid's right edge, past the round numbers.
const key_words_offset = cell + 8
const key_gap = 12  // Between its entries, both across and down.
const line_height = 20
const note_chars = 84
const char_width = 7  // A generous guess, for sizing the page.

data Grid { columns: Int, rounds: Int }

fn Grid.right(self) -> Int { margin + @columns * cell }

fn Grid.bottom(self) -> Int { grid_top + @rounds * cell }

// The left edge of a stitch, counted from 1 at the right.
fn Grid.x(self, stitch: Int) -> Int { @right() - stitch * cell }

// The top edge of a round.
fn Grid.y(self, round: Int) -> Int { @bottom() - round * cell }

pub fn draw(yoke: Yoke, palette: Palette) -> Text {
  grid = Grid { columns: yoke.request.chest / yoke.wedges, rounds: yoke.request.depth }
  main = palette.main.color
  yarns = palette.knitted(yoke.band_count())
  parts = rounds.parts(yoke, palette)
  rows = parts.flat_map(part => grid.rows(part, yoke.wedges, main))
  labels = parts.filter_map(part => label_for(part, yoke.wedges, names_yarn: yarns.size > 1))
  marks = labels.map(label => grid.mark(label))
  width = width_for(grid, labels)

  (key_entries, key_bottom) = key(grid.bottom() + 2 * cell, width, main, yarns)
  lines = notes(parts, yoke.wedges).flat_map(note => written.wrapped(note, note_chars))
  notes_top = key_bottom + cell + 8
  note_lines =
    List.filled_by(lines.size, at => text(margin, notes_top + at * line_height, lines[at]))
  height = notes_top + lines.size * line_height + margin
  svg: Html = """
    <svg xmlns="http://www.w3.org/2000/svg" width="{width}" height="{height}"
      viewBox="0 0 {width} {height}" font-family="sans-serif" font-size="13" fill="#222">
    <title>Round yoke chart</title>
    <rect width="{width}" height="{height}" fill="#fff"/>
    <text x="{margin}" y="44" font-size="20" font-weight="bold">Round yoke: one wedge</text>
    {text(margin, 68, written.summary(yoke))}{rows}{marks}{grid.stitch_numbers()}
    {key_entries}{note_lines}</svg>

    """
  svg.xml()
}

// The page has room for the notes, and for every label beside the grid.
fn width_for(grid: Grid, labels: [Label]) -> Int {
  widest_label = labels.map(label => label.width()).max() else panic("every yoke has a band")
  max(2 * margin + note_chars * char_width, grid.right() + labels_offset + widest_label + margin)
}

// How to read the chart, and then what it can't show, in the order of the rounds.
fn notes(parts: [Part], wedges: Int) -> List<Text> {
  reading: List<Text> = [
    "Knit from the bottom up, and read every round from right to left.",
    "Work each row of the chart {wedges} times to make one round.",
  ]
  reading + parts.flat_map(part => notes_for(part, wedges))
}

fn notes_for(part: Part, wedges: Int) -> List<Text> {
  match part {
    :plain(round) if round.in_one_wedge(wedges) is none => [
      "Round {round.number}, once around: {written.plain_words(round)}.",
    ]
    :plain(_) => []
    :band(_, _, contrast, band_rounds) =>
      band_rounds.filter_map(round => written.catch_words(round, try round.caught, contrast))
  }
}

// The words beside a part. A band's begin with its motif's name, and a plain round's have no name.
data Label { part: read Part, name: Text = "", rest: Text }

// A plain round only has a label if it decreases.
fn label_for(part: Part, wedges: Int, names_yarn: Bool) -> Label? {
  match part {
    :band(_, band, contrast, _) => {
      yarn = if names_yarn { ", in {contrast.name}" } else { "" }
      Label { part, name: band.motif.name, rest: ": {written.band_counts(band)}{yarn}" }
    }
    :plain(round) if round.decrease_count() == 0 => none
    :plain(round) => {
      pointer = if round.in_one_wedge(wedges) is none { " (see below)" } else { "" }
      Label { part, rest: "decrease {round.decrease_count()}, to {round.stitches()} sts{pointer}" }
    }
  }
}

fn Label.words(self) -> Text { set_apart(@name) + @rest }

fn Label.width(self) -> Int { text_width(@name) + text_width(@rest) }

// A browser draws a number that follows a Hebrew or Arabic name to its left, as if it were part of
// it. These two invisible marks keep the name's direction from reaching the rest of its line.
const start_isolate = '\u{2068}'
const end_isolate = '\u{2069}'

fn set_apart(name: Str) -> Text {
  is_needed = name.char_list().any(char => is_right_to_left(char))
  if is_needed { "{start_isolate}{name}{end_isolate}" } else { name }
}

// Unicode keeps these ranges for the scripts that are written from right to left.
fn is_right_to_left(char: Char) -> Bool {
  Int(char) is 0x590..=0x8ff | 0xfb1d..=0xfdff | 0xfe70..=0xfeff | 0x10800..=0x10fff
    | 0x1e800..=0x1efff
}

// Capitals and other scripts get extra room, or a motif's name could push its yarn off the page.
fn text_width(words: Str) -> Int {
  chars = words.char_list()
  wide_chars = chars.count(char => char is 'A'..='Z' or char.utf8_size() > 1)
  (chars.size + wide_chars) * char_width
}

fn Grid.rows(self, part: Part, wedges: Int, main: Color) -> List<Html> {
  contrast = part.contrast()?.shade.color
  part.rounds().map(round => match round.in_one_wedge(wedges) {
    some(stitches) => @row(round, stitches, main, contrast)
    none => @uncharted_row(round, round.stitches().ceil_div(wedges))
  })
}

fn Grid.row(self, round: Round, stitches: [Stitch], main: Color, contrast: Color?) -> Html {
  squares = List.filled_by(stitches.size, at => {
    color = if stitches[at] is :contrast {
      contrast else panic("only a band has contrast stitches")
    } else {
      main
    }

    square(@x(at + 1), @y(round.number), stitches[at], color)
  })

  """
    <g id="round-{round.number}">{squares}{@round_number(round)}</g>

    """
}

fn Grid.uncharted_row(self, round: Round, columns: Int) -> Html {
  """
    <g id="round-{round.number}"><rect x="{@x(columns)}" y="{@y(round.number)}" width="{columns * cell}"
      height="{cell}" fill="#e4e4e4" stroke="#888" stroke-dasharray="3"/>{@round_number(round)}</g>

    """
}

fn Grid.round_number(self, round: Round) -> Html {
  small_number(@right() + 16, @y(round.number) + 14, round.number)
}

fn Grid.stitch_numbers(self) -> List<Html> {
  List.filled_by(@columns, at => small_number(@x(at + 1) + cell / 2, @bottom() + 14, at + 1))
}

// Labels a part. A band also gets a bracket, and a box around its first repeat.
fn Grid.mark(self, label: Label) -> Html {
  part_rounds = label.part.rounds()
  height = part_rounds.size * cell
  top = @y(part_rounds[0].number) + cell - height
  words = text(@right() + labels_offset, top + height / 2 + 4, label.words())
  :band(_, band, _, _) = label.part else return words
  width = band.motif.width()
  """
    <rect x="{@x(width)}" y="{top}" width="{width * cell}" height="{height}" fill="none"
      stroke="#e6007e" stroke-width="2.5"/>
    <path d="M{@right() + 31} {top + 2}h5v{height - 4}h-5" fill="none" stroke="#888"/>
    <g font-weight="bold">{words}</g>

    """
}

// Sets the key in as many rows as the page's width needs. Returns it, and its bottom edge.
fn key(top: Int, page_width: Int, main: Color, yarns: [NamedYarn]) -> (List<Html>, Int) {
  var stitches: List<(Stitch, Color, Text)> = [(:main, main, "knit in MC")]
  for yarn in yarns {
    stitches.push((:contrast, yarn.shade.color, "knit in {yarn.name}"))
  }

  stitches.push((:k2tog, main, "k2tog in MC"))

  longest = stitches.map(((_, _, words)) => words.size).max() else panic("the key isn't empty")
  column_width = key_words_offset + longest * char_width + key_gap
  var entries = List<Html>(), x = margin, y = top
  for (stitch, color, words) in stitches {
    entries.push("{square(x, y, stitch, color)}{key_words(x, y, words)}")
    x += column_width
    if x + column_width > page_width - margin {
      x = margin
      y += cell + key_gap
    }
  }

  entries.push("""
    <rect x="{x}" y="{y}" width="{cell}" height="{cell}" fill="none"
      stroke="#e6007e" stroke-width="2.5"/>{key_words(x, y, "one repeat")}
    """)
  (entries, y + cell)
}

fn key_words(x: Int, y: Int, words: Str) -> Html { text(x + key_words_offset, y + 14, words) }

// A contrast stitch has a dot as well as its color, so that the chart can be printed in gray.
fn square(x: Int, y: Int, stitch: Stitch, color: Color) -> Html {
  (lightness, _, _) = color.to_oklab()
  ink = if lightness > 0.6 { "#222" } else { "#fff" }
  symbol: Html = match stitch {
    :main => ""
    :contrast => "<circle cx='{x + cell / 2}' cy='{y + cell / 2}' r='2' fill='{ink}'/>"
    :k2tog =>
      "<path d='M{x + 4} {y + 16}l12-12m-6 6l6 6' fill='none' stroke='{ink}' stroke-width='1.6'/>"
  }

  "<rect x='{x}' y='{y}' width='{cell}' height='{cell}' fill='{hex(color)}' stroke='#999'/>{symbol}"
}

fn text(x: Int, y: Int, words: Str) -> Html { "<text x='{x}' y='{y}'>{words}</text>\n" }

fn small_number(x: Int, y: Int, number: Int) -> Html {
  "<text x='{x}' y='{y}' font-size='10' text-anchor='middle'>{number}</text>"
}
