import ./samples { drawn }

fn row_of(text: Str) -> Row {
  text.bytes.map(mark => if mark == '#' { Yarn.contrast } else { Yarn.main })
}

fn motif_of(rows: [Str]) -> Motif { Motif { name: "sample", rows: rows.map(row => row_of(row)) } }

test "a run is counted in either color, and in every row" {
  expect motif_of(["#."]).longest_run() == 1
  expect motif_of(["#...#."]).longest_run() == 3
  expect motif_of(["#.#.#.", ".####."]).longest_run() == 4
}

test "a run carries on across the join" {
  motif = motif_of(["...#..."])
  expect motif.longest_run() == 6
  expect motif.is_allowed(6) and not motif.is_allowed(5)
}

test "a row of one color has no float" {
  expect motif_of(["####", "#..#", "...."]).longest_run() == 2
}

test "the longest run is the one seen in three repeats side by side" (yarns: List<Yarn>) {
  row: Row = [Yarn.main, Yarn.contrast] + yarns.first_items(40)
  knitted = row + row + row
  var longest = 1, run = 1
  for at in 1..knitted.size {
    run = if knitted[at] == knitted[at - 1] { run + 1 } else { 1 }
    longest = max(longest, run)
  }

  expect longest_run_in(row) == longest
}

test "space goes on every row, at the left edge of the chart" {
  flags = drawn("flags", "### ##. ...")
  expect flags.spaced(2) == drawn("flags", "..### ..##. .....")
  expect flags.spaced(0) == flags
}

test "space can lengthen a run, make one of a solid row, or part one at the join" {
  expect motif_of([".#."]).spaced(2).longest_run() == 4
  expect motif_of(["####", "#.#."]).spaced(1).longest_run() == 4
  expect motif_of(["##.##"]).spaced(1).longest_run() == 2
}

test "a symmetrical motif is turned to start on a mirror line" {
  expect motif_of(["..#...", ".###.#"]).centered() == motif_of(["...#..", "#.###."])
  expect motif_of(["#..#..#."]).centered() == motif_of([".#..#..#"])
  expect motif_of(["..##...."]).centered() == motif_of(["...##..."])
}

test "a motif that starts on a mirror line, or has none, stays as it was drawn" {
  motif = motif_of(each(["..#..", ".###."], ["#...", "##.#"], ["##..", "#..."]))
  expect motif.centered() == motif
}

test "a figure that was drawn whole isn't cut in two" {
  cross = motif_of([".#..", "###.", ".#.."])
  expect cross.centered() == motif_of(["..#.", ".###", "..#."])
}

test "turning a motif leaves the same fabric" (yarns: List<Yarn>) {
  row: Row = [Yarn.contrast] + yarns.first_items(12)
  turned = Motif { name: "sample", rows: [row] }.centered().rows[0]
  expect turned.size == row.size
  expect List.filled_by(row.size, at => row[at..] + row[..at]).has(turned)
}

// Tries every stitch as the first. A repeat that reads the same backward has a mirror line on its
// edge, and one that does so after its first stitch has one through that.
fn centered_by_hand(motif: Motif) -> Motif {
  width = motif.width()
  var options = List<(Int, Motif)>()
  for step in 0..2 * width {
    start = if step % 2 == 0 { -step / 2 } else { (step + 1) / 2 }
    rows: List<Row> =
      motif.rows.map(row => copy (row + row + row)[width + start..2 * width + start])
    turned = Motif { name: motif.name, rows }
    if rows.all(row => row == row.reversed()) { options.push(((2 * start).abs(), turned)) }
    if rows.all(row => row[1..] == row[1..].reversed()) {
      options.push(((2 * start + 1).abs(), turned))
    }
  }

  options.min_by(((half_stitches, _)) => half_stitches).map(((_, turned)) => turned) else motif
}

test "every small motif is turned to its nearest mirror line, with its rows in step" {
  (width, height) = each((1, 3), (2, 3), (3, 3), (4, 3), (5, 2), (6, 2), (11, 1), (12, 1))
  for bits in 0..1 << (width * height) {
    yarns = List.filled_by(width * height, at => Yarn.all[(bits >> at) & 1])
    rows: List<Row> = List.filled_by(height, at => copy yarns[at * width..(at + 1) * width])
    motif = Motif { name: "sample", rows }
    expect motif.centered() == centered_by_hand(motif)
    expect motif.centered().longest_run() == motif.longest_run()
  }
}
