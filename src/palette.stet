// The yarns: their colors in the drawings, and their names in the words.
import colors { Color }

// A color, and the way that the knitter knows it.
pub data Shade { color: Color, spelling: Text }

pub Shade is Shown {
  fn text(self) -> Text { @spelling }
}

pub Shade is FromText {
  misfit = "must be a color, such as #3366cc"

  fn read(text: Str) -> Shade? {
    // CSS allows a line break between a color's parts, but the pattern has one line for a yarn.
    Shade { color: try colors.parse(text), spelling: text.split_in(line_breaks).join(" ") }
  }
}

const line_breaks = ascii_set("\n\r\u{b}\u{c}")

// All are opaque, so two colors are equal exactly if their red, green and blue are.
pub type YarnShade = Shade where it.color.alpha() == 255, "a yarn can't be transparent"

// The bands take the contrast colors in turn.
pub type Palette { pub readonly main: YarnShade, pub readonly contrasts: List<YarnShade> }
  where contrasts.size > 0
  // No band is knitted in the main color.
  claim every contrast in @contrasts { not is_one_yarn(contrast.color, @main.color) }

pub spec fn is_one_yarn(a: Color, b: Color) -> Bool {
  a.red() == b.red() and a.green() == b.green() and a.blue() == b.blue()
}

const cream = stock("cream", colors.rgb(0xf4, 0xec, 0xdc))
const navy = stock("navy", colors.rgb(0x1f, 0x3a, 0x5f))
const rust = stock("rust", colors.rgb(0xb0, 0x45, 0x2b))

fn stock(name: Str, color: Color) -> YarnShade {
  Shade { color, spelling: "{name} ({hex(color)})" }
}

pub data SameAsMain { contrast: Shade, main: Shade }

pub fn Palette.new(main: YarnShade? = none, contrasts: [YarnShade] = []) -> Palette {
  claim fails == any contrast in or_defaults(contrasts) {
    is_one_yarn(contrast.color, (main else cream).color)
  }

  claim if succeeds {
    result.main == (main else cream) and result.contrasts == or_defaults(contrasts)
  }

  (ground, in_turn) = (main else cream, or_defaults(contrasts))
  if in_turn.first_where(shade => shade.color == ground.color) is some(contrast) {
    fail SameAsMain { contrast, main: ground }
  }

  Palette { main: ground, contrasts: in_turn }
}

fn or_defaults(contrasts: [YarnShade]) -> List<YarnShade> {
  if contrasts.is_empty() { [navy, rust] } else { contrasts }
}

pub fn Palette.contrast(self, band_number: Int) -> Color {
  @contrasts[(band_number - 1) % @contrasts.size].color
}

// A contrast yarn, under the name that the words and the chart give it.
pub data NamedYarn { name: Text, shade: YarnShade }

// The contrast yarns that so many bands use, in the order that they're first knitted.
pub fn Palette.knitted(self, bands: Size) -> List<NamedYarn> {
  // Every band's yarn is listed, and no other.
  claim every band in 1..=bands {
    any yarn in result { yarn.shade.color == @contrast(band) }
  }

  claim every yarn in result {
    any band in 1..=bands { yarn.shade.color == @contrast(band) }
  }

  // No yarn has two names, and no name stands for two yarns.
  claim every at, yarn in result {
    every earlier in result[..at] {
      not is_one_yarn(earlier.shade.color, yarn.shade.color) and earlier.name != yarn.name
    }
  }

  reached = @contrasts.first_items(bands)
  prove every at, shade in reached { shade.color == @contrast(at + 1) }
  shades = first_of_each_color(reached)
  List.filled_by(shades.size, at => NamedYarn {
    name: if shades.size == 1 { "CC" } else { "CC{at + 1}" },
    shade: shades[at],
  })
}

fn first_of_each_color(shades: [YarnShade]) -> List<YarnShade> {
  claim every shade in shades {
    any first in result { first.color == shade.color }
  }

  claim every first in result { shades.has(first) }
  claim every at, first in result {
    every earlier in result[..at] { earlier.color != first.color }
  }

  var firsts = List<YarnShade>()
  for shade in shades {
    if not firsts.any(first => first.color == shade.color) { firsts.push(shade) }
  }

  firsts
}

// Finds a band's own among the `knitted` yarns.
pub fn Palette.yarn_for(self, band_number: Int, knitted: [NamedYarn]) -> NamedYarn {
  claim knitted.has(result) and result.shade.color == @contrast(band_number)

  color = @contrast(band_number)
  knitted.first_where(yarn => yarn.shade.color == color) else panic("that color isn't knitted")
}

pub fn hex(color: Color) -> Text {
  "#{color.red().hex(2)}{color.green().hex(2)}{color.blue().hex(2)}"
}

// The color of the same yarn in the hollows between stitches.
pub fn shadow(color: Color) -> Color {
  (lightness, a, b) = color.to_oklab()
  colors.oklab(0.84 * lightness, a, b)
}
