// A two-color motif, and the runs of one color that it makes when it's repeated around a round.
import ./request { Stitches, max_rounds, max_stitches }

pub type Yarn = main | contrast

// One repeat of one round, in the order that it's knitted.
pub type Row = List<Yarn> where 1 <= it.size <= max_stitches

// The first row is the first to be knitted, so it's the bottom one on a chart.
pub data Motif { name: Text, rows: List<Row> }
  where 1 <= rows.size <= max_rounds, every row in rows { row.size == rows[0].size }

pub fn Motif.width(self) -> Stitches { @rows[0].size }

pub fn Motif.height(self) -> Int { @rows.size }

// Whether `length` stitches from `start` share a color, when the row is knitted over and over.
pub spec fn is_run(row: [Yarn], start: Int, length: Int) -> Bool {
  0 <= start < row.size and every at in start..start + length { row[at % row.size] == row[start] }
}

// Whether the row makes a yarn float behind more than `limit` stitches. A row of one color doesn't,
// since the other yarn isn't carried.
pub spec fn floats_past(row: [Yarn], limit: Int) -> Bool {
  row.has(:main)
    and row.has(:contrast)
    and any start in 0..row.size { is_run(row, start, limit + 1) }
}

fn run_from(row: Row, start: Size) -> Int {
  require start < row.size, row.has(:main), row.has(:contrast)
  claim result >= 1 and is_run(row, start, result)
  claim row[(start + result) % row.size] != row[start]

  var end = start + 1
  while row[end % row.size] == row[start] { end += 1 }

  end - start
}

fn longest_run_in(row: Row) -> Int {
  claim result >= 0
  claim every limit: Size { (result > limit) == floats_past(row, limit) }

  if not (row.has(:main) and row.has(:contrast)) { return 0 }
  var longest = 0
  for start in 0..row.size { longest = max(longest, run_from(row, start)) }
  longest
}

// The longest run of one color that the other yarn floats behind, counting across the joins.
pub fn Motif.longest_run(self) -> Int {
  claim every limit: Size {
    (result > limit) == any row in @rows { floats_past(row, limit) }
  }

  var longest = 0
  for row in @rows { longest = max(longest, longest_run_in(row)) }
  longest
}

pub fn Motif.is_allowed(self, max_run: Stitches) -> Bool {
  claim result == every row in @rows { not floats_past(row, max_run) }

  @longest_run() <= max_run
}

// Turns a symmetrical motif so that its repeat starts on a mirror line: either the middle of its
// first stitch, or the edge before that. Every band then mirrors about the same lines of the yoke.
// The line that's nearest to the edge of the chart is used, so a figure that was drawn whole stays
// so.
pub fn Motif.centered(self) -> Motif {
  width = @width()
  for distance in 0..=width / 2 {
    // The edge is half a stitch before the middle of the first stitch.
    for line in [-1 + distance, -1 - distance] {
      if @mirrors_about(line) {
        first = line.ceil_div(2).floor_mod(width)
        return Motif { name: @name, rows: @rows.map(row => row[first..] + row[..first]) }
      }
    }
  }

  self
}

// The line's position is in half stitches, from the middle of the first stitch.
fn Motif.mirrors_about(self, line: Int) -> Bool {
  for at in 0..@width() {
    opposite = (line - at).floor_mod(@width())
    if @rows.any(row => row[at] != row[opposite]) { return false }
  }

  true
}
