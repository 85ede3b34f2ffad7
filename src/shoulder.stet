// The shape that a yoke should have. It narrows slowly over the chest, and three times as fast
// where the shoulders turn in to the neck.
import ./request { Request }

// A share t of the way up, the curve has lost (t + t²) / 2 of the stitches between chest and neck.
// This is its count at a round, from 0, multiplied by 2 × depth² to keep it whole.
spec fn curve(request: Request, round: Int) -> Int {
  Request { chest, neck, depth, .. } = request
  chest * (2 * depth * depth) - (chest - neck) * (round * depth + round * round)
}

pub spec fn is_too_tight(request: Request, round: Int, stitches: Int) -> Bool {
  10 * stitches * (2 * request.depth * request.depth) < 9 * curve(request, round)
}

pub spec fn is_too_loose(request: Request, round: Int, stitches: Int) -> Bool {
  4 * stitches * (2 * request.depth * request.depth) > 5 * curve(request, round)
}

// Whether all the rounds of a band are near the curve, if it starts on round `first`.
pub spec fn follows_the_curve(request: Request, first: Int, height: Int, stitches: Int) -> Bool {
  every round in first..first + height {
    not is_too_tight(request, round, stitches) and not is_too_loose(request, round, stitches)
  }
}

pub fn suits(request: Request, first: Int, height: Int, stitches: Int) -> Bool {
  require 0 <= first, 1 <= height, first + height <= request.depth
  claim result == follows_the_curve(request, first, height, stitches)

  for round in first..first + height {
    if stitches < fewest_stitches(request, round) { return false }
    if stitches > most_stitches(request, round) { return false }
  }

  true
}

// The curve's stitch count at a round, from 0, times `scale` so that it's a whole number.
fn scaled_count(request: Request, round: Int) -> Int {
  claim result == curve(request, round)

  request.chest * scale(request) - (request.chest - request.neck) * round * (request.depth + round)
}

fn scale(request: Request) -> Int { 2 * request.depth * request.depth }

// A band may be a tenth tighter than the curve, since knitting stretches.
pub fn fewest_stitches(request: Request, round: Int) -> Int {
  claim every stitches: Int {
    (stitches < result) == is_too_tight(request, round, stitches)
  }

  (9 * scaled_count(request, round)).ceil_div(10 * scale(request))
}

// A band may be a quarter looser than the curve, before it ruffles.
pub fn most_stitches(request: Request, round: Int) -> Int {
  require 0 <= round <= request.depth
  claim every stitches: Int {
    (stitches > result) == is_too_loose(request, round, stitches)
  }

  5 * scaled_count(request, round) / (4 * scale(request))
}

// How far a count is from the curve, as a share of the curve's. It's negative if it's too tight.
pub fn misfit(request: Request, round: Int, stitches: Int) -> F64 {
  F64(stitches * scale(request)) / F64(scaled_count(request, round)) - 1.0
}

test "the curve runs from the chest to the neck, and is fuller than a cone" {
  request = Request { chest: 300, neck: 100, depth: 60, max_run: 5 }
  expect misfit(request, 0, 300) == 0.0 and misfit(request, 60, 100) == 0.0
  expect misfit(request, 30, 225) == 0.0
  expect fewest_stitches(request, 30) == 203 and most_stitches(request, 30) == 281
}
