// Quick ways to tell that no stack can fit. The offers try thousands of counts, and with a list of
// bands, a search can climb almost to the neck before it fails. So this works down from the neck,
// and keeps just the first and last round that might lead there, for each stage and stitch count.
// It never rules out a stack that fits, and seldom lets through a frame that has none.
import ./motif { Motif }
import ./plan { Stage }
import ./request { Request, Stitches, max_rounds }
import ./shoulder
import ./stack { Frame }

// The rounds from `first` to `last`, including both.
data Span { first: Int, last: Int }

const no_rounds = Span { first: max_rounds, last: -1 }

fn Span.is_empty(self) -> Bool { @first > @last }

fn Span.has(self, round: Int) -> Bool { @first <= round <= @last }

fn Span.joined(self, other: Span) -> Span {
  Span { first: min(@first, other.first), last: max(@last, other.last) }
}

// The frames that are worth a search.
pub fn likely_frames(request: Request, motifs: [Motif], stages: [Stage]) -> List<Frame> {
  if stages.size > request.depth { return [] }
  for stage in 0..stages.size - 1 {
    if not motifs.any(motif => stages[stage].is_ended_by(motif)) { return [] }
  }

  curve = near_the_curve(request)
  stack.frames(request).filter(frame => Survey { frame, motifs, stages, curve }.might_fit())
}

// For each stitch count up to the chest's, the rounds of the yoke on which a band can have it.
fn near_the_curve(request: Request) -> List<Span> {
  var spans = List.filled(request.chest + 1, no_rounds), first = 0, last = request.depth - 1
  for stitches in reverse 0..spans.size {
    while first < request.depth and stitches < shoulder.fewest_stitches(request, first) {
      first += 1
    }

    spans[stitches].first = first
  }

  for stitches in 0..spans.size {
    while last >= 0 and stitches > shoulder.most_stitches(request, last) { last -= 1 }
    spans[stitches].last = last
  }

  spans
}

data Survey { frame: Frame, motifs: [Motif], stages: [Stage], curve: [Span] }

fn Survey.might_fit(self) -> Bool {
  var gaps = List.filled(@frame.bottom + 1, no_rounds)
  for stage in reverse 0..@stages.size {
    gaps = @gap_starts(stage, gaps)
    if gaps.all(span => span.is_empty()) { return false }
  }

  gaps[@frame.bottom].has(0)
}

// For each count of a wedge's stitches, where a gap might start at this stage. `above` is the same
// for the next stage.
fn Survey.gap_starts(self, stage: Int, above: [Span]) -> List<Span> {
  var gaps = List.filled(@frame.bottom + 1, no_rounds)
  if stage == @stages.size - 1 {
    add_gaps(edit gaps, @frame.top, Span { first: @frame.rounds, last: @frame.rounds })
  }

  for stitches in @frame.top..@frame.bottom + 1 {
    var bands = @band_starts(@stages[stage], stitches, above[stitches])
    if @stages[stage].is_open { bands = @with_extra_bands(stitches, bands, gaps[stitches]) }
    add_gaps(edit gaps, stitches, bands)
  }

  gaps
}

// An open stage can have extra bands of the same stitches, below any of these bands or gaps. If it
// can have one then it might have many, so they could start on any earlier round.
fn Survey.with_extra_bands(self, stitches: Int, bands: Span, gaps: Span) -> Span {
  ends = gaps.joined(Span { first: bands.first - 4, last: bands.last - 1 })
  if ends.first > @near(stitches).last + 1 { return bands }
  bands.joined(@band_starts(any_band, stitches, Span { ..ends, first: 0 }))
}

// The rounds of the frame on which a band can have this many stitches in a wedge.
fn Survey.near(self, stitches: Int) -> Span {
  span = @curve[stitches * @frame.wedges]
  Span { first: span.first - @frame.rounds_below, last: span.last - @frame.rounds_below }
}

const any_band = Stage { is_open: false, goal: :any_band }

// Where a band that ends this stage might start, if the gap above it has to start in `ends`.
fn Survey.band_starts(self, stage: Stage, stitches: Stitches, ends: Span) -> Span {
  near = @near(stitches)
  last_end = min(ends.last, near.last + 1)
  if last_end < max(ends.first, near.first) { return no_rounds }

  var starts = no_rounds
  for motif in @motifs {
    span = Span {
      first: max(ends.first - motif.height(), near.first),
      last: last_end - motif.height(),
    }

    if not span.is_empty() and stage.is_ended_by(motif) and stitches % motif.width() == 0 {
      starts = starts.joined(span)
    }
  }

  starts
}

// Adds the gaps that can leave `left` stitches on one of the rounds in `ends`.
fn add_gaps(edit gaps: List<Span>, left: Int, ends: Span) {
  if ends.is_empty() { return }
  var from = left, most = left
  for plain in 1..5 {
    // The counts up to `most` can get down to `left` in this many rounds, or more.
    most += most / 2
    starts = Span { first: ends.first - 4, last: ends.last - plain }
    for stitches in from..min(most + 1, gaps.size) {
      gaps[stitches] = gaps[stitches].joined(starts)
    }

    from = most + 1
  }
}
