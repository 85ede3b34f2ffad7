test "a chart is read from the bottom up, and from right to left" {
  expect parse("hook\n##.\n#..\n")
    == [Motif { name: "hook", rows: [[:main, :main, :contrast], [:main, :contrast, :contrast]] }]
}

test "comments, spare blank lines, indents and Windows line ends are ignored" {
  messy = "\u{feff}// mine\r\n\r\n  one \r\n// a note\r\n  #.\r\n \r\n\r\nnumber two\r\n#.."
  expect parse(messy) == parse("one\n#.\n\nnumber two\n#..\n")
  expect parse(messy).map(motif => motif.name) == ["one", "number two"]
  expect parse("// nothing yet\n").is_empty()
}

test "a mistake is reported with its line" {
  expect parse("#.\n.#") fails BadLine { number: 1, problem: :no_name }
  expect parse("a\u{1b}\n#.") fails BadLine { number: 1, problem: :bad_name }
  expect parse("a\n#.\n\na\n.#") fails BadLine { number: 4, problem: :repeated_name }
  expect parse("a\n\n#.") fails BadLine { number: 1, problem: :no_chart }
  expect parse("a\n#.\nb\n#.") fails BadLine { number: 3, problem: :bad_stitch }
  expect parse("a\n#.\n#..") fails BadLine { number: 3, problem: :ragged }
  expect parse("a\n{each("..", "##")}") fails BadLine { number: 1, problem: :one_color }
  expect parse("a\n{"#.".repeat(1001)}") fails BadLine { number: 1, problem: :too_large }
  expect parse("a\n{"#.\n".repeat(501)}") fails BadLine { number: 1, problem: :too_large }
}

test "a damaged collection is read or refused, and never panics" (position: u8, byte: u8) {
  var bytes = copy "// mine\none\n#.\n.#\n\ntwo\n#..\n".bytes
  bytes[Int(position) % bytes.size] = byte
  _ = parse(bytes.utf8_lossy()) catch _ { return }
}

test "the built-in motifs suit the usual limit of five stitches" {
  expect built_in.size == 23
  expect built_in.filter(motif => not motif.is_allowed(5)).map(motif => motif.name) == ["key"]
}
