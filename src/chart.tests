import ./design { designed }
import ./request { Request }
import ./samples { drawn, small_yoke }

// One round's squares as they look from left to right, with # for a dot and / for a k2tog.
fn squares_in(svg: Str, number: Int) -> Text {
  line = svg.lines().first_where(each_line => each_line.contains("id=\"round-{number}\""))
    else panic("no such round")
  marks = line.split_text("<rect")[1..].map(square => if square.contains("<circle") {
    "#"
  } else if square.contains("<path") {
    "/"
  } else {
    "."
  })

  marks.reversed().join("")
}

test "the chart shows motifs as they were drawn, with the decreases between them" {
  svg = draw(small_yoke(), Palette())
  expect [8, 7, 6, 5, 4, 3, 2].map(round => squares_in(svg, round))
    == ["../..", ".#..#.", "../...", ".../...", "##..##..", "#...#...", "........"]
}

test "a round that differs from wedge to wedge is written out" {
  svg = draw(small_yoke(), Palette())
  expect svg.contains("Round 1, once around: (k8, k2tog, k7) 2 times; 32 sts remain.")
  expect svg.contains("Round 9, once around: k9, k2tog, k9; 19 sts remain.")
}

test "a motif's name can't break the drawing" {
  request = Request { chest: 24, neck: 24, depth: 3, max_run: 5 }
  yoke = designed(request, [drawn("<b> & co", "#.")]) else panic("no stack fits")
  expect draw(yoke, Palette()).contains("&lt;b&gt; &amp; co: 12 repeats of 2 = 24 sts")
}

test "a name that reads from right to left is set apart in its label, but not in the words" {
  name = each("כוכב", "نجمة")
  request = Request { chest: 8, neck: 8, depth: 4, max_run: 3 }
  yoke = designed(request, [drawn(name, "#. .#")]) else panic("no stack fits")
  expect written.pattern(yoke, Palette()).contains("\nBand 1, {name}: 4 repeats of 2 = 8 sts\n")
  expect draw(yoke, Palette()).contains(">\u{2068}{name}\u{2069}: 4 repeats of 2 = 8 sts<")
}

test "the key shows the second band's color too" {
  (_, key) = draw(small_yoke(), Palette()).cut_text("knit in MC")
  expect key?.contains("#1f3a5f") == true and key?.contains("#b0452b") == true
}

test "with several yarns, the key and the labels name each" {
  svg = draw(small_yoke(), Palette())
  expect svg.contains(">knit in CC1<") and svg.contains(">knit in CC2<")
  expect svg.contains(">hooks: 8 repeats of 4 = 32 sts, in CC1<")
  expect svg.contains(">dots: 8 repeats of 3 = 24 sts, in CC2<")
}

test "one yarn has one square in the key, and isn't in the labels" {
  navy = Palette().contrasts[0]
  svg = draw(small_yoke(), Palette(none, [navy, navy]))
  expect svg.contains(">knit in CC<") and svg.count("CC") == 1
}

test "a label has room for characters that are as wide as the font is tall" {
  expect text_width(each("雪", "W").repeat(20)) >= 20 * 13
}
