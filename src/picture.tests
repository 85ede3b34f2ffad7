import ./samples { small_yoke }

fn drawn_round(svg: Str, number: Int) -> Str {
  svg.lines().first_where(line => line.contains("id=\"round-{number}\""))
    else panic("no such round")
}

test "every stitch is drawn once, in a wedge or in a whole round" {
  svg = draw(small_yoke(), Palette())
  expect List.filled_by(9, at => drawn_round(svg, at + 1).count("M"))
    == [32, 8, 8, 8, 7, 6, 6, 5, 19]
  expect svg.count("<use ") == 3 and svg.contains("rotate(270.0000)")
}

test "each band has its own contrast color" {
  svg = draw(small_yoke(), Palette())
  (_, navy) = drawn_round(svg, 4).cut_text("#1f3a5f")
  (_, rust) = drawn_round(svg, 7).cut_text("#b0452b")
  expect navy?.count("M") == 4 and rust?.count("M") == 2
}

test "rounds start at the top and go clockwise" {
  ring = Ring { radius: 100.0, stitches: 8 }
  expect ring.point(0.0, 0.0) == "0.0 -100.0" and ring.point(1.0, 0.0) == "70.7 -70.7"
}
