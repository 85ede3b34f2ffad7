// A two-color motif, and the runs of one color that it makes when it's repeated around a round.
import ./request { Stitches, max_rounds, max_stitches }

pub type Yarn = main | contrast

// How many stitches the knitter adds between one repeat and the next.
pub const max_space = 12
pub type Space = Int where 0 <= it <= max_space

// Even the widest chart can be spaced.
const max_width = max_stitches + max_space
pub type Width = Int where 1 <= it <= max_width

// One repeat of one round, in the order that it's knitted.
pub type Row = List<Yarn> where 1 <= it.size <= max_width

// The first row is the first to be knitted, so it's the bottom one on a chart.
pub data Motif { name: Text, rows: List<Row> }
  where 1 <= rows.size <= max_rounds, every row in rows { row.size == rows[0].size }

pub fn Motif.width(self) -> Width { @rows[0].size }

pub fn Motif.height(self) -> Int { @rows.size }

// Whether `spaced` is the same motif, with `space` stitches of the main color after every row.
pub spec fn is_spaced_by(spaced: Motif, motif: Motif, space: Int) -> Bool {
  spaced.name == motif.name
    and spaced.rows.size == motif.rows.size
    and spaced.width() == motif.width() + space
    and every number, row in spaced.rows {
      every at, yarn in row {
        if at < motif.width() { yarn == motif.rows[number][at] } else { yarn is :main }
      }
    }
}

// The stitches go at the left edge of the chart, which is the last to be knitted.
pub fn Motif.spaced(self, space: Space) -> Motif {
  require @width() + space <= max_width
  claim is_spaced_by(result, self, space)
  claim if space == 0 { result == self }

  Motif { name: @name, rows: @rows.map(row => row + List.filled(space, Yarn.main)) }
}

// Whether `length` stitches from `start` share a color, when the row is knitted over and over.
pub spec fn is_run(row: [Yarn], start: Int, length: Int) -> Bool {
  0 <= start < row.size and every at in start..start + length { row[at % row.size] == row[start] }
}

// Whether the row makes a yarn float behind more than `limit` stitches. A row of one color doesn't,
// since the other yarn isn't carried.
pub spec fn floats_past(row: [Yarn], limit: Int) -> Bool {
  row.has(:main)
    and row.has(:contrast)
    and any start in 0..row.size { is_run(row, start, limit + 1) }
}

fn run_from(row: Row, start: Size) -> Int {
  require start < row.size, row.has(:main), row.has(:contrast)
  claim result >= 1 and is_run(row, start, result)
  claim row[(start + result) % row.size] != row[start]

  var end = start + 1
  while row[end % row.size] == row[start] { end += 1 }

  end - start
}

fn longest_run_in(row: Row) -> Int {
  claim result >= 0
  claim every limit: Size { (result > limit) == floats_past(row, limit) }

  if not (row.has(:main) and row.has(:contrast)) { return 0 }
  var longest = 0
  for start in 0..row.size { longest = max(longest, run_from(row, start)) }
  longest
}

// The longest run of one color that the other yarn floats behind, counting across the joins.
pub fn Motif.longest_run(self) -> Int {
  claim every limit: Size {
    (result > limit) == any row in @rows { floats_past(row, limit) }
  }

  var longest = 0
  for row in @rows { longest = max(longest, longest_run_in(row)) }
  longest
}

pub fn Motif.is_allowed(self, max_run: Stitches) -> Bool {
  claim result == every row in @rows { not floats_past(row, max_run) }

  @longest_run() <= max_run
}

// Whether `turned` is the same motif, with every row started `first` stitches further on.
pub spec fn is_turned_by(turned: Motif, motif: Motif, first: Int) -> Bool {
  turned.name == motif.name
    and turned.rows.size == motif.rows.size
    and turned.width() == motif.width()
    and every number, row in motif.rows {
      every at in 0..row.size {
        turned.rows[number][at] == row[(first + at).floor_mod(row.size)]
      }
    }
}

// Whether the two knit the same fabric, and differ at most in where the repeat starts.
pub spec fn is_turn_of(turned: Motif, motif: Motif) -> Bool {
  any first in 0..motif.width() { is_turned_by(turned, motif, first) }
}

// The line's position is in half stitches, from the middle of the first stitch.
pub spec fn is_mirror(motif: Motif, line: Int) -> Bool {
  every row in motif.rows {
    every at in 0..row.size { row[at] == row[(line - at).floor_mod(row.size)] }
  }
}

// Turns a symmetrical motif so that its repeat starts on a mirror line: either the middle of its
// first stitch, or the edge before that. Every band then mirrors about the same lines of the yoke.
// The line that's nearest to the edge of the chart is used, so a figure that was drawn whole stays
// so.
pub fn Motif.centered(self) -> Motif {
  claim is_turn_of(result, self)
  claim if any line in 0..@width() { is_mirror(self, line) } {
    is_mirror(result, 0) or is_mirror(result, -1)
  } else {
    result == self
  }

  line = @nearest_mirror() else return self

  first = line.ceil_div(2).floor_mod(@width())
  turned = Motif { name: @name, rows: @rows.map(row => row[first..] + row[..first]) }
  proof mirror_turns_too(turned, self, line, line.ceil_div(2))
  turned
}

fn Motif.nearest_mirror(self) -> Int? {
  claim match result {
    some(line) => is_mirror(self, line) and any same in 0..@width() { is_mirror(self, same) }
    none => every line in 0..@width() { not is_mirror(self, line) }
  }

  for distance in 0..@width() / 2 + 1 {
    // Every line that's nearer to the edge has been tried.
    invariant every line in -distance..distance - 1 { not is_mirror(self, line) }

    // The edge is half a stitch before the middle of the first stitch.
    (inside, outside) = (-1 + distance, -1 - distance)
    proof mirror_comes_again(self, outside + @width())
    if @mirrors_about(inside) { return inside }
    if @mirrors_about(outside) { return outside }
  }

  none
}

fn Motif.mirrors_about(self, line: Int) -> Bool {
  claim result == is_mirror(self, line)

  for at in 0..@width() {
    opposite = (line - at).floor_mod(@width())
    if @rows.any(row => row[at] != row[opposite]) { return false }
  }

  true
}

// Mirror lines are half a repeat apart.
proof fn mirror_comes_again(motif: Motif, line: Int) {
  claim is_mirror(motif, line) == is_mirror(motif, line - motif.width())
}

proof fn mirror_turns_too(turned: Motif, motif: Motif, line: Int, start: Int) {
  require is_turned_by(turned, motif, start.floor_mod(motif.width())), is_mirror(motif, line)
  claim is_mirror(turned, line - 2 * start)

  width = motif.width()
  prove every number, row in turned.rows {
    every at in 0..width { row[at] == row[(line - 2 * start - at).floor_mod(width)] }
  } by {
    same_opposite(width, line, start, at)
    from = (start.floor_mod(width) + at).floor_mod(width)
    prove row[at] == motif.rows[number][from]
  }
}

proof fn same_opposite(width: Int, line: Int, start: Int, at: Int) {
  require width > 0
  claim (start.floor_mod(width) + (line - 2 * start - at).floor_mod(width)).floor_mod(width)
    == (line - (start.floor_mod(width) + at).floor_mod(width)).floor_mod(width)
}
