import ./samples { drawn, small_request, small_sections }

test "an end that doesn't divide into wedges costs a round" {
  expect frames(Request { chest: 24, neck: 12, depth: 10, max_run: 5 }) == [
    Frame { wedges: 4, bottom: 6, top: 3, rounds_below: 0, rounds: 10 },
    Frame { wedges: 5, bottom: 4, top: 3, rounds_below: 1, rounds: 8 },
    Frame { wedges: 6, bottom: 4, top: 2, rounds_below: 0, rounds: 10 },
  ]
}

test "no frame has to grow to reach the neck" {
  expect frames(Request { chest: 11, neck: 10, depth: 10, max_run: 5 }).map(frame => frame.wedges)
    == [5]
}

test "a stack is filled out with plain rounds" {
  stack = Stack {
    frame: frames(small_request)[0],
    tiers: [Tier { motif: 1, round: 1, stitches: 8 }, Tier { motif: 0, round: 5, stitches: 6 }],
  }

  yoke = stack.lay_out(small_request, [drawn("dots", ".#."), drawn("hooks", "##.. #...")])
  expect yoke.sections == small_sections()
}
