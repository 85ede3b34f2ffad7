// Quick ways to tell that no stack can fit. The offers try thousands of counts, and with a list of
// bands, a search can climb almost to the neck before it fails. So this works down from the neck,
// and keeps just the first and last round that might lead there, for each stage and stitch count.
// It never rules out a stack that fits, and seldom lets through a frame that has none.
part proofs/bounds

import ./fitting { Course, band_leads_on, can_finish, fits_in, gap_leads_on, has_room, tapers_to }
import ./motif { Motif }
import ./plan { Stage, can_move }
import ./request { Request, Stitches, max_rounds }
import ./shaping { shrunk }
import ./shoulder { is_too_loose, is_too_tight }
import ./stack { Frame, is_frame_of, most_plain_rounds }

// The rounds from `first` to `last`, including both.
data RoundRange { first: Int, last: Int }

const no_rounds = RoundRange { first: max_rounds, last: -1 }

fn RoundRange.is_empty(self) -> Bool { @first > @last }

fn RoundRange.joined(self, other: RoundRange) -> RoundRange {
  RoundRange { first: min(@first, other.first), last: max(@last, other.last) }
}

// The frames that are worth a search.
pub fn likely_frames(request: Request, motifs: [Motif], stages: [Stage]) -> List<Frame> {
  claim every frame in result { is_frame_of(frame, request) }
  claim every frame: Frame {
    if is_frame_of(frame, request) and fits_in(frame, request, motifs, stages) { result.has(frame) }
  }

  earliest = earliest_rounds(motifs, stages)
  prove every frame: Frame {
    if is_frame_of(frame, request) and fits_in(frame, request, motifs, stages) {
      earliest[earliest.size - 1] < request.depth
    }
  } by {
    every_stage_is_passed(Course { request, frame, motifs, stages }, earliest)
  }

  if earliest[earliest.size - 1] >= request.depth { return [] }
  curve = near_the_curve(request)
  stack.frames(request)
    .filter(frame => Survey { request, frame, motifs, stages, curve, earliest }.might_fit())
}

// For each stage, the rounds that it takes to get there with the shortest bands and gaps.
fn earliest_rounds(motifs: [Motif], stages: [Stage]) -> List<Int> {
  claim are_earliest(result, motifs, stages)

  var rounds: List<Int> = [0]
  for at in 0..stages.size - 1 {
    // If no motif can end the stage, then no yoke is deep enough.
    var shortest = max_rounds
    for motif in motifs {
      if stages[at].is_ended_by(motif) { shortest = min(shortest, motif.height()) }
    }

    rounds.push(rounds[at] + 1 + shortest)
  }

  rounds
}

// For each stitch count up to the chest's, the rounds of the yoke on which a band can have it.
fn near_the_curve(request: Request) -> List<RoundRange> {
  claim covers_the_curve(result, request)

  var ranges = List.filled(request.chest + 1, no_rounds), first = 0, last = request.depth - 1
  for stitches in reverse 0..ranges.size {
    invariant is_tight_before(request, stitches, first)
    invariant every done in stitches..ranges.size {
      is_tight_before(request, done, ranges[done].first)
    }

    while first < request.depth and stitches < shoulder.fewest_stitches(request, first) {
      first += 1
    }

    ranges[stitches].first = first
  }

  for stitches in 0..ranges.size {
    invariant every done in 0..stitches { is_loose_after(request, done, ranges[done].last) }

    while last >= 0 and stitches > shoulder.most_stitches(request, last) { last -= 1 }
    ranges[stitches].last = last
  }

  ranges
}

type Survey {
  request: Request,
  frame: Frame,
  motifs: [Motif],
  stages: [Stage],
  curve: [RoundRange],
  earliest: [Int],
}
  claim is_frame_of(@frame, @request) and covers_the_curve(@curve, @request)
  claim are_earliest(@earliest, @motifs, @stages)

fn Survey.might_fit(self) -> Bool {
  claim if fits_in(@frame, @request, @motifs, @stages) { result }

  prove if fits_in(@frame, @request, @motifs, @stages) {
    every stage in 0..@stages.size { is_passable(@course(), stage, @earliest[stage]) }
  } by {
    every_stage_is_passed(@course(), @earliest)
  }

  var gaps = List.filled(@frame.bottom + 1, no_rounds)
  for stage in reverse 0..@stages.size {
    // `gaps` has every place that leads to the neck, at the stage that was surveyed last.
    invariant gaps.size == @frame.bottom + 1 and covers(gaps, @course(), stage)

    gaps = @gap_starts(stage, gaps)
    if gaps.all(range => range.is_empty() or range.last < @earliest[stage]) { return false }
  }

  gaps[@frame.bottom].first <= 0 <= gaps[@frame.bottom].last
}

// For each count of a wedge's stitches, where a gap might start at this stage. `above` is the same
// for the next stage.
fn Survey.gap_starts(self, stage: Int, above: [RoundRange]) -> List<RoundRange> {
  proved require 0 <= stage < @stages.size
  proved require above.size == @frame.bottom + 1 and covers(above, @course(), stage + 1)
  claim result.size == above.size and covers(result, @course(), stage)

  var gaps = List.filled(@frame.bottom + 1, no_rounds)
  if stage == @stages.size - 1 {
    add_gaps(edit gaps, @frame.top, RoundRange { first: @frame.rounds, last: @frame.rounds })
  }

  for stitches in @frame.top..@frame.bottom + 1 {
    // It has every gap that leads to the neck through a band of fewer stitches than this.
    invariant gaps.size == above.size and covers_below(gaps, @course(), stage, stitches)

    var bands = @band_starts(@stages[stage], stitches, above[stitches])
    if @stages[stage].is_open { bands = @with_extra_bands(stitches, bands, gaps[stitches]) }
    prove every round in 0..@frame.rounds {
      if is_roomy(@course(), round, stitches) and band_leads_on(@course(), stage, round, stitches) {
        is_in(bands, round)
      }
    } by {
      band_is_covered(@course(), stage, above, gaps, bands, round, stitches)
    }

    add_gaps(edit gaps, stitches, bands)
  }

  gaps
}

// An open stage can have extra bands of the same stitches, below any of these bands or gaps. If it
// can have one then it might have many, so they could start on any earlier round.
fn Survey.with_extra_bands(self, stitches: Int, bands: RoundRange, gaps: RoundRange) -> RoundRange {
  claim result.first <= bands.first and bands.last <= result.last
  claim has_extra_bands(result, @course(), stitches, gaps)

  ends = gaps.joined(RoundRange { first: bands.first - most_plain_rounds, last: bands.last - 1 })
  if ends.first > @near(stitches).last + 1 { return bands }
  bands.joined(@band_starts(any_band, stitches, RoundRange { ..ends, first: 0 }))
}

// The rounds of the frame on which a band can have this many stitches in a wedge.
fn Survey.near(self, stitches: Int) -> RoundRange {
  claim every motif in @motifs {
    every round in 0..@frame.rounds {
      if can_start(@course(), round, stitches, motif) {
        result.first <= round and round + motif.rows.size <= result.last + 1
      }
    }
  }

  range = @curve[stitches * @frame.wedges]
  RoundRange { first: range.first - @frame.rounds_below, last: range.last - @frame.rounds_below }
}

const any_band = Stage { is_open: false, goal: :any_band }

// Where a band that ends this stage might start, if the gap above it has to start in `ends`.
fn Survey.band_starts(self, stage: Stage, stitches: Stitches, ends: RoundRange) -> RoundRange {
  claim has_last_bands(result, @course(), stage, stitches, ends)
  claim result.last < max(ends.last, 0)

  near = @near(stitches)
  last_end = min(ends.last, near.last + 1)
  if last_end < max(ends.first, near.first) { return no_rounds }

  var starts = no_rounds
  for motif in @motifs {
    range = RoundRange {
      first: max(ends.first - motif.height(), near.first),
      last: last_end - motif.height(),
    }

    if not range.is_empty() and stage.is_ended_by(motif) and stitches % motif.width() == 0 {
      starts = starts.joined(range)
    }
  }

  starts
}

// Adds the gaps that can leave `left` stitches on one of the rounds in `ends`.
fn add_gaps(edit gaps: List<RoundRange>, left: Int, ends: RoundRange) {
  proved require left >= 0
  claim gaps.size == (old gaps).size
  claim every at, range in old gaps {
    gaps[at].first <= range.first and range.last <= gaps[at].last
  }

  claim every stitches in left..gaps.size {
    every plain in 1..most_plain_rounds + 1 {
      if shrunk(stitches, plain) <= left and not ends.is_empty() {
        gaps[stitches].first <= ends.first - plain and ends.last - plain <= gaps[stitches].last
      }
    }
  }

  if ends.is_empty() { return }
  var from = left, most = left
  for plain in 1..most_plain_rounds + 1 {
    invariant left <= from <= most + 1
    invariant every count in from..gaps.size {
      every fewer in 1..plain { shrunk(count, fewer) > left }
    }

    invariant every count in left..min(from, gaps.size) {
      every rounds in 1..most_plain_rounds + 1 {
        if shrunk(count, rounds) <= left {
          gaps[count].first <= ends.first - rounds and ends.last - rounds <= gaps[count].last
        }
      }
    }

    // The counts up to `most` can get down to `left` in this many rounds, or more.
    most = shaping.most_before_round(most)
    starts = RoundRange { first: ends.first - most_plain_rounds, last: ends.last - plain }
    for stitches in from..min(most + 1, gaps.size) {
      gaps[stitches] = gaps[stitches].joined(starts)
    }

    from = most + 1
  }
}
