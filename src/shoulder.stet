// The shape that a yoke should have. It narrows slowly over the chest, and three times as fast
// where the shoulders turn in to the neck.
import ./request { Request }

// The curve's stitch count at a round, from 0, times `scale` so that it's a whole number.
fn scaled_count(request: Request, round: Int) -> Int {
  request.chest * scale(request) - (request.chest - request.neck) * round * (request.depth + round)
}

fn scale(request: Request) -> Int { 2 * request.depth * request.depth }

// A band may be a tenth tighter than the curve, since knitting stretches.
pub fn fewest_stitches(request: Request, round: Int) -> Int {
  (9 * scaled_count(request, round)).ceil_div(10 * scale(request))
}

// A band may be a quarter looser than the curve, before it ruffles.
pub fn most_stitches(request: Request, round: Int) -> Int {
  5 * scaled_count(request, round) / (4 * scale(request))
}

// How far a count is from the curve, as a share of the curve's. It's negative if it's too tight.
pub fn misfit(request: Request, round: Int, stitches: Int) -> F64 {
  F64(stitches * scale(request)) / F64(scaled_count(request, round)) - 1.0
}

test "the curve runs from the chest to the neck, and is fuller than a cone" {
  request = Request { chest: 300, neck: 100, depth: 60, max_run: 5 }
  expect misfit(request, 0, 300) == 0.0 and misfit(request, 60, 100) == 0.0
  expect misfit(request, 30, 225) == 0.0
  expect fewest_stitches(request, 30) == 203 and most_stitches(request, 30) == 281
}
