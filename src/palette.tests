fn typed(text: Str) -> YarnShade { Shade.read(text) else panic("{text} isn't a color") }

test "bands take the contrast colors in turn" {
  expect [1, 2, 3].map(band => hex(Palette().contrast(band))) == ["#1f3a5f", "#b0452b", "#1f3a5f"]
  expect Palette(navy, [cream]).contrast(2) == cream.color
}

test "yarns are numbered only once the bands reach a second one" {
  palette = Palette(none, ["Red", "#f00", "gold", "red"].map(typed))
  (bands, listed) = each((2, "CC: Red"), (3, "CC1: Red, CC2: gold"), (9, "CC1: Red, CC2: gold"))
  expect palette.knitted(bands).map(yarn => "{yarn.name}: {yarn.shade}").join(", ") == listed
}

test "a color that's typed over two lines is given on one" {
  expect typed("RGB(0\n0  128)").spelling == "RGB(0 0  128)"
}
