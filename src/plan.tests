import ./samples { drawn }

fn motifs() -> List<Motif> { ["a", "b", "c"].map(name => drawn(name, "#.")) }

fn parsed(bands: Str, without: Str = "") -> Plan {
  Plan.parse(bands.words().map(word => "{word}"), without.words().map(word => "{word}"), motifs())
}

test "each listed band ends a stage, which is open if ... came before it" {
  expect parsed("a ... b . a").stages == [
    Stage { is_open: false, goal: :named("a") },
    Stage { is_open: true, goal: :named("b") },
    Stage { is_open: false, goal: :any_band },
    Stage { is_open: false, goal: :named("a") },
    Stage { is_open: false, goal: :neck },
  ]
}

test "lists that mean the same have the same stages" {
  expect parsed("").stages == [Stage { is_open: true, goal: :neck }]
  expect parsed("... ...").stages == parsed("").stages
  expect parsed("... . ... . a ... .").stages == parsed(". . ... a . ...").stages
}

test "more bands can go around and between mine" {
  expect parsed("a . b", without: "c").with_more_bands()
    == parsed("... a ... . ... b ...", without: "c")
}

fn usable(bands: Str, without: Str = "") -> Text {
  plan = parsed(bands, without)
  motifs().filter(motif => plan.might_use(motif)).map(motif => motif.name).join(" ")
}

test "a motif might be used if it's named, or if there's an open place and it isn't ruled out" {
  expect usable("") == "a b c" and usable("", without: "b b") == "a c"
  expect usable("c a c") == "a c"
  expect usable("c .", without: "a") == "b c" and usable("... c") == "a b c"
}

test "a motif that might be used either can be, or is left out for its run" {
  spot = drawn("a", "#...")
  (bands, max_run, can_use, is_left_out) = each(
    ("a", 3, true, false),
    ("a", 2, false, true),
    ("b", 3, false, false),
    ("b", 2, false, false),
  )
  expect parsed(bands).can_use(spot, max_run) == can_use
  expect parsed(bands).leaves_out(spot, max_run) == is_left_out
}

test "mistakes are refused" {
  expect parsed("a B") fails :unknown("B")
  expect parsed("..") fails :unknown("..")
  expect parsed("a", without: "d") fails :unknown("d")
  expect parsed(".", without: ".") fails :unknown(".")
  expect parsed("a b", without: "c b") fails :in_both("b")
  expect parsed(each("", ".", "..."), without: "c a b") fails :no_motifs_left
  expect usable("", without: "a a b") == "c"
}
