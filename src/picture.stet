// The yoke from above, laid flat, with every stitch drawn. The center back is at the top, and the
// rounds go clockwise from there.
import colors { Color }
import markup
import math { tau }
import ./palette { Palette, hex, shadow }
import ./rounds { Round, Stitch }
import ./written
import ./yoke { Yoke }

// A stitch at the neck is this large. Stranded stitches are a little wider than they're tall.
const stitch_width = 10.0
const round_height = 8.5

// One round's place in the picture. Its stitches stand on `radius`, and reach in toward the neck.
data Ring { radius: F64, stitches: Int }

pub fn draw(yoke: Yoke, palette: Palette) -> Text {
  main = palette.main.color
  neck_radius = F64(yoke.request.neck) * stitch_width / tau
  chest_radius = neck_radius + F64(yoke.request.depth) * round_height

  // One wedge is drawn, and then copied around. The rounds that don't divide are drawn whole.
  var wedge = List<Html>(), odd_rounds = List<Html>()
  for part in rounds.parts(yoke, palette) {
    contrast = part.contrast()?.shade.color
    for round in part.rounds() {
      radius = chest_radius - F64(round.number - 1) * round_height
      ring = Ring { radius, stitches: round.stitches() }
      match round.in_one_wedge(yoke.wedges) {
        some(stitches) => wedge.push(ring.draw(round, stitches, main, contrast))
        none => odd_rounds.push(ring.draw(round, round.in_full(), main, contrast))
      }
    }
  }

  copies = List.filled_by(yoke.wedges - 1, at => wedge_copy(at + 1, yoke.wedges))
  edge = 1.06 * chest_radius + round_height
  (corner, size) = (short(-edge), short(2.0 * edge))
  svg: Html = """
    <svg xmlns="http://www.w3.org/2000/svg" viewBox="{corner} {corner} {size} {short(2.08 * edge)}">
    <title>Round yoke from above</title>
    <rect x="{corner}" y="{corner}" width="100%" height="100%" fill="#fff"/>
    <circle r="{short((neck_radius + chest_radius) / 2.0)}" fill="none"
      stroke="{hex(shadow(main))}" stroke-width="{short(chest_radius - neck_radius)}"/>
    <g stroke-width="0.7" stroke-linejoin="round">
    <g id="wedge">
    {wedge}</g>
    {copies}{odd_rounds}</g>
    <text y="{short(1.02 * edge)}" font-family="sans-serif" font-size="{short(0.036 * edge)}"
      text-anchor="middle" fill="#444">{written.summary(yoke)}</text>
    </svg>

    """
  svg.xml()
}

fn wedge_copy(number: Int, wedges: Int) -> Html {
  degrees = 360.0 * F64(number) / F64(wedges)
  """
    <use href="#wedge" transform="rotate({degrees.to_fixed(4)})"/>

    """
}

fn Ring.draw(self, round: Round, stitches: [Stitch], main: Color, contrast: Color?) -> Html {
  var in_main = "", in_contrast = ""
  for at, stitch in stitches {
    if stitch is :contrast { in_contrast.add(@outline(at)) } else { in_main.add(@outline(at)) }
  }

  contrast_yarn: Html = if contrast is some(color) { yarn(in_contrast, color) } else { "" }
  """
    <g id="round-{round.number}">{yarn(in_main, main)}{contrast_yarn}</g>

    """
}

fn yarn(outlines: Str, color: Color) -> Html {
  if outlines.is_empty() { return "" }
  """
    <path fill="{hex(color)}" stroke="{hex(shadow(color))}" d="{outlines}"/>
    """
}

// A stitch is a V of two plump legs, whose point rests in the stitch below.
fn Ring.outline(self, stitch: Int) -> Text {
  middle = F64(stitch) + 0.5
  var path = "M{@point(middle, -0.22)}"
  for side in [-1.0, 1.0] {
    path.add("C{@point(middle + side * 0.5, 0.0)} {@point(middle + side * 0.56, 0.6)}")
    path.add(" {@point(middle + side * 0.46, 1.22)}")
    path.add("C{@point(middle + side * 0.1, 1.1)} {@point(middle, 0.6)} {@point(middle, -0.22)}")
  }

  path
}

// `along` is in stitches from the start of the round, and `up` is in rounds toward the neck.
fn Ring.point(self, along: F64, up: F64) -> Text {
  angle = tau * along / F64(@stitches)
  radius = @radius - up * round_height
  "{short(radius * angle.sin())} {short(-radius * angle.cos())}"
}

fn short(length: F64) -> Text { length.to_fixed(1) }
