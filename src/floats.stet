// Floats at the center back, where a yarn is carried from one round of a band into a later one. A
// row that doesn't knit a yarn doesn't carry it either, so the yarn waits there for one that does.
part proofs/floats

import ./motif { Row, Yarn, floats_past }
import ./request { Stitches }
import ./rounds { Round, made_by, yarn_of }

// How many stitches a yarn hangs behind, `made` stitches into a round, if it began behind `before`.
spec fn hanging(round: Round, yarn: Yarn, before: Int, made: Int) -> Int {
  decreases made

  if made <= 0 or not round.repeat.any(stitch => yarn_of(stitch) == yarn) { return before }
  is_knitted = yarn_of(round.repeat[(made - 1) % round.repeat.size]) == yarn
  if is_knitted or (made == 1 and round.caught == yarn) { return 0 }
  hanging(round, yarn, before, made - 1) + 1
}

// The same after these rounds, which are the first of a band.
spec fn left_hanging(rounds: [Round], yarn: Yarn) -> Int {
  last = rounds.last() else return 0
  hanging(last, yarn, left_hanging(rounds[..rounds.size - 1], yarn), made_by(last))
}

spec fn hangs_past(round: Round, yarn: Yarn, before: Int, limit: Int) -> Bool {
  any made in 0..=made_by(round) { hanging(round, yarn, before, made) > limit }
}

// Whether a knitter who follows a band's rounds never carries a yarn too far, and only catches one
// where she otherwise would.
pub spec fn is_well_caught(rounds: [Round], max_run: Int) -> Bool {
  every up, round in rounds {
    every yarn: Yarn {
      before = left_hanging(rounds[..up], yarn)
      not hangs_past(round, yarn, before, max_run)
        and (round.caught != yarn
          or hangs_past(Round { ..round, caught: none }, yarn, before, max_run))
    }
  }
}

// The stitches after a yarn's last, in the last of these rows that knits it.
spec fn after_last(rows: [Row], yarn: Yarn) -> Int {
  claim result >= 0

  row = rows.last() else return 0
  last = row.find_last_where(stitch => stitch == yarn)
    else return after_last(rows[..rows.size - 1], yarn)
  row.size - 1 - last
}

// Whether `caught` is the yarn, if any, whose float from the rows below into this one is too long.
pub spec fn is_the_needed_catch(caught: Yarn?, below: [Row], row: [Yarn], max_run: Int) -> Bool {
  every yarn: Yarn {
    (caught == yarn)
      == (row.find(yarn) is some(first) and after_last(below, yarn) + first > max_run)
  }
}

// The yarn to catch behind the first stitch of a row, if `below` are the band's earlier rows.
pub fn yarn_to_catch(below: [Row], row: Row, max_run: Stitches) -> Yarn? {
  proved require not floats_past(row, max_run)
    and every other in below { not floats_past(other, max_run) }
  claim is_the_needed_catch(result, below, row, max_run)

  proof last_end_is_short(below, :main, max_run)
  proof last_end_is_short(below, :contrast, max_run)

  // The first stitch ends its own yarn's float, which is then no longer than a run in one row.
  yarn = if row[0] is :main { Yarn.contrast } else { Yarn.main }
  before_first = try row.find(yarn)
  proof after_last_skips(below, yarn)
  earlier = try below.last_where(other => other.has(yarn))
  last = earlier.find_last_where(stitch => stitch == yarn) else panic("that row has the yarn")
  if earlier.size - 1 - last + before_first > max_run { yarn } else { none }
}
