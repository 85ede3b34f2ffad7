import ./samples { drawn }

fn motifs() -> List<Motif> { ["a", "a=1", "b c"].map(name => drawn(name, "#.")) }

fn widths(words: [Text]) -> List<Int> {
  Spacing.parse(words, motifs()).applied_to(motifs()).map(motif => motif.width())
}

test "only the motifs that are named are spaced" {
  expect Spacing.parse(["b c=2", "a=1"], motifs()).applied_to(motifs())
    == [drawn("a", ".#."), drawn("a=1", "#."), drawn("b c", "..#.")]
  expect Spacing.parse([], motifs()).applied_to(motifs()) == motifs()
}

test "the name is all that comes before the last =" {
  expect widths(["a=1=3"]) == [2, 5, 2]
  name = each("A", "a ", "b", "", ".", "a=2")
  expect widths(["{name}=1"]) fails :unknown(reported) and reported == name
}

test "N is digits, from 0 to 12" {
  expect widths(["a=0", "a=1=012", "b c=12"]) == [2, 14, 14]
  word = each("", "a", "2", "a=", "a=13", "a=-0", "a=+1", "a= 1", "a=1 ", "a=1.0", "a=two", "a=٢")
  expect widths([word]) fails :malformed(_)
  expect widths(["a=18446744073709551617"]) fails :malformed(_)
}

test "a motif can't be spaced twice, even alike or by 0" {
  expect widths([each("a=0", "a=1"), "b c=1", each("a=0", "a=1")]) fails :twice("a")
}
