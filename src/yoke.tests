import ./samples { band, drawn, plain, small_request, small_sections }

fn is_accepted_with(at: Int, section: Section) -> Bool {
  var sections = small_sections()
  sections[at] = section
  Yoke.of(small_request, 4, sections) is not none
}

test "a yoke has to match the request" {
  expect Yoke.of(small_request, 4, small_sections()) is not none
  other = each(
    Request { ..small_request, chest: 35 },
    Request { ..small_request, neck: 20 },
    Request { ..small_request, depth: 10 },
    Request { ..small_request, max_run: 2 },
  )
  expect Yoke.of(other, 4, small_sections()) is none
  expect Yoke.of(small_request, 4, []) is none
}

test "a band has whole repeats in every wedge" {
  expect is_accepted_with(5, band(drawn("two", "#."), 24))
  expect not is_accepted_with(5, band(drawn("five", "#.#.."), 24))
  expect not is_accepted_with(5, band(drawn("whole only around the round", "#.#."), 24))
}

test "each round starts with what the last one left" {
  expect not is_accepted_with(4, plain(28, 25))
}

// The request is made to match the sections, so only their own shape can be at fault.
fn is_accepted(wedges: Stitches, sections: List<Section>) -> Bool {
  request = Request {
    chest: sections[0].before(),
    neck: sections[sections.size - 1].after(),
    depth: sections.sum(section => section.height()),
    max_run: 3,
  }

  Yoke.of(request, wedges, sections) is not none
}

fn seeds(stitches: Int) -> Section { band(drawn("seeds", "#."), stitches) }

fn even(stitches: Int, rounds: Int) -> List<Section> {
  List.filled(rounds, plain(stitches, stitches))
}

test "a round doesn't grow, or lose more than a third" {
  expect is_accepted(4, [plain(120, 120), seeds(120), plain(120, 80)])
  expect not is_accepted(4, [plain(120, 120), seeds(120), plain(120, 76)])
  expect not is_accepted(4, [plain(120, 120), seeds(120), plain(120, 124), plain(124, 120)])
}

test "there are four or more wedges, at least two stitches wide" {
  sections: List<Section> = [plain(48, 48), seeds(48), plain(48, 48)]
  expect [1, 2, 3, 4, 24].filter(wedges => is_accepted(wedges, sections)) == [4, 24]
  expect is_accepted(4, [plain(8, 8), seeds(8), plain(8, 8)])
  expect not is_accepted(4, [plain(8, 8), seeds(8), plain(8, 8), plain(8, 7)])
}

test "there's a band, with one to four plain rounds on each side" {
  expect not is_accepted(4, even(24, 3))

  (below, between, above) = (each(0..=5), each(0..=5), each(0..=5))
  sections = even(24, below) + [seeds(24)] + even(24, between) + [seeds(24)] + even(24, above)
  expect is_accepted(4, sections) == [below, between, above].all(rounds => 1 <= rounds <= 4)
}

test "a round for odd stitches is an extra one, at the very end, and takes only those" {
  middle = even(48, 4) + [seeds(48)] + even(48, 4)
  expect is_accepted(4, [plain(51, 48)] + middle + [plain(48, 45)])
  expect not is_accepted(4, [plain(53, 48)] + middle)
  expect not is_accepted(4, middle + [plain(48, 43)])
  expect not is_accepted(4, [plain(51, 48), seeds(48), plain(48, 48)])
  expect not is_accepted(4, [plain(48, 48), seeds(48), plain(48, 45)])
}

test "decreases are alike in every wedge" {
  start: List<Section> = [plain(48, 48), seeds(48), plain(48, 48)]
  expect is_accepted(4, start + [plain(48, 44), plain(44, 44)])
  expect not is_accepted(4, start + [plain(48, 46), plain(46, 44)])
}

test "a band is at most a tenth tighter than the curve, or a quarter looser" {
  // The curve has 320 - 72 × 2 / 9 = 304 stitches on the second round, and 274 is the least.
  expect is_accepted(4, [plain(320, 280), seeds(280), plain(280, 248)])
  expect not is_accepted(4, [plain(320, 272), seeds(272), plain(272, 248)])

  // It has 240 - 128 × 3 / 8 = 192 stitches on the fourth of six rounds, and 240 is the most.
  below = even(240, 3) + [seeds(240), plain(240, 160)]
  expect is_accepted(4, below + [plain(160, 112)])
  expect not is_accepted(4, below + [plain(160, 108)])
}
