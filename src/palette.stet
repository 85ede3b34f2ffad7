// The colors of the yarns in the drawings.
import colors { Color }

// The bands take the contrast colors in turn.
pub data Palette { main: Color, contrasts: List<Color> } where contrasts.size > 0

const cream = colors.rgb(0xf4, 0xec, 0xdc)
const navy = colors.rgb(0x1f, 0x3a, 0x5f)
const rust = colors.rgb(0xb0, 0x45, 0x2b)

pub fn Palette.new(main: Color? = none, contrasts: [Color] = []) -> Palette {
  Palette {
    main: main else cream,
    contrasts: if contrasts.is_empty() { [navy, rust] } else { contrasts },
  }
}

pub fn Palette.contrast(self, band_number: Int) -> Color {
  @contrasts[(band_number - 1) % @contrasts.size]
}

pub fn hex(color: Color) -> Text {
  "#{color.red().hex(2)}{color.green().hex(2)}{color.blue().hex(2)}"
}

// The color of the same yarn in the hollows between stitches.
pub fn shadow(color: Color) -> Color {
  (lightness, a, b) = color.to_oklab()
  colors.oklab(0.84 * lightness, a, b)
}

test "bands take the contrast colors in turn" {
  expect [1, 2, 3].map(band => hex(Palette().contrast(band))) == ["#1f3a5f", "#b0452b", "#1f3a5f"]
  expect Palette(navy, [cream]).contrast(2) == cream
}
