test "decreases sit in the middle of their shares" {
  expect spread(6, 5) == [:knit, :knit, :k2tog, :knit, :knit]
  expect spread(8, 6) == [:knit, :k2tog, :knit, :knit, :k2tog, :knit]
  expect spread(3, 2) == [:knit, :k2tog]
  expect spread(2, 2) == [:knit, :knit]
}

test "the spaces between decreases differ by one stitch at most, all the way around" {
  for before in 3..80 {
    for after in fewest_after_round(before)..before {
      steps = spread(before, after)
      var places = List<Int>()
      for at, step in steps {
        if step is :k2tog { places.push(at) }
      }

      expect places.size == before - after

      places.push(places[0] + after)
      narrow = after / (before - after)
      for at in 1..places.size { expect narrow <= places[at] - places[at - 1] <= narrow + 1 }
    }
  }
}

test "plain rounds share the decreases" {
  expect taper(24, 18, 3) == [22, 20, 18]
  expect taper(24, 23, 3) == [23, 23, 23]
  expect taper(27, 12, 2) == [18, 12]  // An equal share would leave too many for the second round.
}

test "a taper ends on its count, and no round takes more than a third" {
  for from in 1..90 {
    for rounds in 1..=5 {
      for to in fewest_after(from, rounds)..=from {
        counts = [from] + taper(from, to, rounds)
        expect counts.size == rounds + 1 and counts[rounds] == to
        for at in 0..rounds { expect 0 <= 3 * (counts[at] - counts[at + 1]) <= counts[at] }
      }
    }
  }
}
