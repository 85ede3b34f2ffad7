// Reads a knitter's collection of motifs. Each is a name and then a chart, with a blank line
// between one motif and the next.
import ./motif { Motif, Row, Yarn }
import ./request { max_rounds, max_stitches }

pub table Problem | message: Text {
  no_name         | "a motif needs a name on the line above its chart"
  bad_name        | "a name can't hold control characters"
  repeated_name   | "an earlier motif has this name"
  no_chart        | "a name needs a chart right below it"
  bad_stitch      | "a chart has only . and #, and a blank line comes before the next name"
  ragged          | "this row isn't as wide as the motif's first"
  too_large       | "this motif is larger than the largest yoke"
  one_color       | "a motif needs both colors"
}

pub data BadLine { number: Int, problem: Problem }

data Line { number: Int, text: Str }

pub fn parse(text: Str) -> List<Motif> {
  var lines = List<Line>()
  for index, line in text.trim_prefix("\u{feff}").lines() {
    if not line.trim().starts_with("//") {
      lines.push(Line { number: index + 1, text: line.trim() })
    }
  }

  var motifs = List<Motif>(), names = Set<Text>()
  for block in lines.split_where(line => line.text.is_empty()) {
    heading = block.first() else continue
    if names.has(heading.text) { fail heading.error(:repeated_name) }
    names.add(heading.text)
    motifs.push(parse_motif(heading, block[1..]))
  }

  motifs
}

fn Line.error(self, problem: Problem) -> BadLine { BadLine { number: @number, problem } }

fn Line.is_chart_row(self) -> Bool { @text.bytes.all(mark => mark is '.' | '#') }

fn parse_motif(heading: Line, chart: [Line]) -> Motif {
  if heading.is_chart_row() { fail heading.error(:no_name) }
  if heading.text.char_list().any(char => char.is_unsafe_to_print()) {
    fail heading.error(:bad_name)
  }

  if chart.is_empty() { fail heading.error(:no_chart) }
  if chart.size > max_rounds or chart[0].text.size > max_stitches { fail heading.error(:too_large) }

  // A chart is knitted from the bottom up, and from right to left.
  var rows = List<Row>()
  for line in chart {
    if not line.is_chart_row() { fail line.error(:bad_stitch) }
    if line.text.size != chart[0].text.size { fail line.error(:ragged) }
    rows.push(line.text.bytes.reversed().map(yarn_of))
  }

  rows.reverse()
  if not Yarn.all.all(yarn => rows.any(row => row.has(yarn))) { fail heading.error(:one_color) }
  Motif { name: heading.text, rows }
}

fn yarn_of(mark: u8) -> Yarn {
  if mark == '#' { :contrast } else { :main }
}

// The motifs for a knitter who brings none.
pub const built_in: List<Motif> = parse(built_in_text) catch _ {
  panic("motifs.txt is a valid collection")
}

const built_in_text: Str = embed "motifs.txt"
