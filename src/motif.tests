fn row_of(text: Str) -> Row {
  text.bytes.map(mark => if mark == '#' { Yarn.contrast } else { Yarn.main })
}

fn motif_of(rows: [Str]) -> Motif { Motif { name: "sample", rows: rows.map(row => row_of(row)) } }

test "a run is counted in either color, and in every row" {
  expect motif_of(["#."]).longest_run() == 1
  expect motif_of(["#...#."]).longest_run() == 3
  expect motif_of(["#.#.#.", ".####."]).longest_run() == 4
}

test "a run carries on across the join" {
  motif = motif_of(["...#..."])
  expect motif.longest_run() == 6
  expect motif.is_allowed(6) and not motif.is_allowed(5)
}

test "a row of one color has no float" {
  expect motif_of(["####", "#..#", "...."]).longest_run() == 2
}

test "the longest run is the one seen in three repeats side by side" (yarns: List<Yarn>) {
  row: Row = [Yarn.main, Yarn.contrast] + yarns.first_items(40)
  knitted = row + row + row
  var longest = 1, run = 1
  for at in 1..knitted.size {
    run = if knitted[at] == knitted[at - 1] { run + 1 } else { 1 }
    longest = max(longest, run)
  }

  expect longest_run_in(row) == longest
}

test "a symmetrical motif is turned to start on a mirror line" {
  expect motif_of(["..#...", ".###.#"]).centered() == motif_of(["...#..", "#.###."])
  expect motif_of(["#..#..#."]).centered() == motif_of([".#..#..#"])
  expect motif_of(["..##...."]).centered() == motif_of(["...##..."])
}

test "a motif that starts on a mirror line, or has none, stays as it was drawn" {
  motif = motif_of(each(["..#..", ".###."], ["#...", "##.#"], ["##..", "#..."]))
  expect motif.centered() == motif
}

test "turning a motif leaves the same fabric" (yarns: List<Yarn>) {
  row: Row = [Yarn.contrast] + yarns.first_items(12)
  turned = Motif { name: "sample", rows: [row] }.centered().rows[0]
  expect turned.size == row.size
  expect List.filled_by(row.size, at => row[at..] + row[..at]).has(turned)
}
