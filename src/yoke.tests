import ./samples { band, drawn, plain, small_request, small_sections }

fn is_accepted_with(at: Int, section: Section) -> Bool {
  var sections = small_sections()
  sections[at] = section
  Yoke.of(small_request, 4, sections) is not none
}

test "a yoke has to match the request" {
  expect Yoke.of(small_request, 4, small_sections()) is not none
  other = each(
    Request { ..small_request, chest: 35 },
    Request { ..small_request, neck: 20 },
    Request { ..small_request, depth: 10 },
    Request { ..small_request, max_run: 2 },
  )
  expect Yoke.of(other, 4, small_sections()) is none
  expect Yoke.of(small_request, 4, []) is none
}

test "a band has whole repeats in every wedge" {
  expect is_accepted_with(5, band(drawn("two", "#."), 24))
  expect not is_accepted_with(5, band(drawn("five", "#.#.."), 24))
  expect not is_accepted_with(5, band(drawn("whole only around the round", "#.#."), 24))
}

test "each round starts with what the last one left" {
  expect not is_accepted_with(4, plain(28, 25))
}

test "a round doesn't grow, or lose more than a third" {
  request = Request { chest: 30, neck: 19, depth: 1, max_run: 3 }
  expect Yoke.of(Request { ..request, neck: 20 }, 1, [plain(30, 20)]) is not none
  expect Yoke.of(request, 1, [plain(30, 19)]) is none
  expect Yoke.of(Request { ..request, neck: 30, depth: 2 }, 1, [plain(30, 31), plain(31, 30)])
    is none
}
