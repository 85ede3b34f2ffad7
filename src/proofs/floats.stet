part of floats

// In a row that knits a yarn, any stretch without it is part of a run.
proof fn stretch_is_short(row: [Yarn], yarn: Yarn, from: Int, to: Int, max_run: Int) {
  require row.has(yarn), max_run >= 0, not floats_past(row, max_run), 0 <= from
  require every at in from..to { row[at % row.size] != yarn }
  claim to - from <= max_run

  if to - from > max_run {
    start = from % row.size
    prove every at in start..start + max_run + 1 { row[at % row.size] == row[start] } by {
      prove (from + at - start) % row.size == at % row.size
    }
  }
}

proof fn ends_are_short(row: [Yarn], yarn: Yarn, max_run: Int) {
  require max_run >= 0, not floats_past(row, max_run)
  claim if row.find(yarn) is some(first) { first <= max_run }
  claim if row.find_last_where(stitch => stitch == yarn) is some(last) {
    row.size - 1 - last <= max_run
  }

  if row.find(yarn) is some(first) { stretch_is_short(row, yarn, 0, first, max_run) }
  if row.find_last_where(stitch => stitch == yarn) is some(last) {
    stretch_is_short(row, yarn, last + 1, row.size, max_run)
  }
}

proof fn last_end_is_short(rows: [Row], yarn: Yarn, max_run: Int) {
  require max_run >= 0, every row in rows { not floats_past(row, max_run) }
  decreases rows.size
  claim after_last(rows, yarn) <= max_run

  if rows.last() is some(row) {
    ends_are_short(row, yarn, max_run)
    last_end_is_short(rows[..rows.size - 1], yarn, max_run)
  }
}

proof fn after_last_skips(rows: [Row], yarn: Yarn) {
  decreases rows.size
  claim match rows.find_last_where(row => row.has(yarn)) {
    some(at) => rows[at].find_last_where(stitch => stitch == yarn) is some(last)
      and after_last(rows, yarn) == rows[at].size - 1 - last
    none => after_last(rows, yarn) == 0
  }

  if rows.size > 0 { after_last_skips(rows[..rows.size - 1], yarn) }
}

spec fn is_made_of(round: Round, row: [Yarn]) -> Bool {
  round.times > 0
    and round.repeat.size == row.size
    and every at in 0..row.size { yarn_of(round.repeat[at]) == row[at] }
}

// Up to its first stitch, a yarn hangs from the rounds below or from its catch. After that, it
// hangs from its latest stitch in this round.
proof fn hangs_from(round: Round, row: [Yarn], yarn: Yarn, before: Int, first: Int, made: Int) {
  require is_made_of(round, row), row.find(yarn) == first, made >= 0
  decreases made

  spec behind = hanging(round, yarn, before, made)
  claim if made <= first {
    behind == if made > 0 and round.caught == yarn { made - 1 } else { before + made }
  } else {
    0 <= behind < made
      and row[(made - behind - 1) % row.size] == yarn
      and every at in made - behind..made { row[at % row.size] != yarn }
  }

  if made > 0 { hangs_from(round, row, yarn, before, first, made - 1) }
}

proof fn round_is_followed(round: Round, row: [Yarn], yarn: Yarn, before: Int, max_run: Int) {
  require is_made_of(round, row), not floats_past(row, max_run), 0 <= before <= max_run
  claim hangs_past(round, yarn, before, max_run)
    == (round.caught != yarn and row.find(yarn) is some(first) and before + first > max_run)

  if row.find(yarn) is some(first) {
    ends_are_short(row, yarn, max_run)
    prove every made in first + 1..=made_by(round) {
      hanging(round, yarn, before, made) <= max_run
    } by {
      hangs_from(round, row, yarn, before, first, made)
      stretch_is_short(row, yarn, made - hanging(round, yarn, before, made), made, max_run)
    }

    prove every made in 0..=first {
      hanging(round, yarn, before, made)
        == if made > 0 and round.caught == yarn { made - 1 } else { before + made }
    }
  }
}

proof fn last_repeat(size: Int, times: Int, at: Int) {
  require times > 0, size * times - size <= at < size * times
  claim at % size == at - (size * times - size)
}

proof fn round_leaves(round: Round, row: [Yarn], yarn: Yarn, before: Int) {
  require is_made_of(round, row)
  claim hanging(round, yarn, before, made_by(round))
    == if row.find_last_where(stitch => stitch == yarn) is some(last) {
      row.size - 1 - last
    } else {
      before
    }

  if row.find(yarn) is some(first) and row.find_last_where(stitch => stitch == yarn) is some(last) {
    made = made_by(round)
    hangs_from(round, row, yarn, before, first, made)
    last_repeat(row.size, round.times, made - row.size + last)
  }
}

proof fn rounds_leave(rounds: [Round], rows: [Row], yarn: Yarn) {
  require rounds.size == rows.size, every up, round in rounds { is_made_of(round, rows[up]) }
  decreases rounds.size
  claim left_hanging(rounds, yarn) == after_last(rows, yarn)

  if rounds.size > 0 {
    up = rounds.size - 1
    rounds_leave(rounds[..up], rows[..up], yarn)
    round_leaves(rounds[up], rows[up], yarn, after_last(rows[..up], yarn))
  }
}

// Catching the floats that are too long at the center back is enough, and none of it is needless.
pub proof fn catches_suffice(rounds: [Round], rows: [Row], max_run: Int) {
  require rounds.size == rows.size,
    max_run >= 0,
    every row in rows { not floats_past(row, max_run) }
  require every up, round in rounds {
    round.times > 0
      and round.repeat.map(stitch => yarn_of(stitch)) == rows[up]
      and is_the_needed_catch(round.caught, rows[..up], rows[up], max_run)
  }

  claim is_well_caught(rounds, max_run)

  prove every up, round in rounds {
    every yarn: Yarn {
      before = left_hanging(rounds[..up], yarn)
      not hangs_past(round, yarn, before, max_run)
        and (round.caught != yarn
          or hangs_past(Round { ..round, caught: none }, yarn, before, max_run))
    }
  } by {
    rounds_leave(rounds[..up], rows[..up], yarn)

    // The round is followed once as it's written, and once without its catch.
    round_is_followed(round, rows[up], yarn, after_last(rows[..up], yarn), max_run)
    round_is_followed(
      Round { ..round, caught: none },
      rows[up],
      yarn,
      after_last(rows[..up], yarn),
      max_run,
    )
  }
}
