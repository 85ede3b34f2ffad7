// The ways up through one frame, from any round and stitch count to the neck. Plain rounds and
// bands take turns, and the route starts and ends with plain rounds.
import ./fitting { Course, band_leads_on, can_finish, can_go_on, gap_leads_on, has_room, tapers_to }
import ./motif { Motif }
import ./request { Request }
import ./shaping { shrunk }
import ./shoulder
import ./stack { Frame }

// The cost of one to four plain rounds together. No other number is allowed.
const gap_costs = [2.5, 1.0, 1.8, 4.5]

// Each band costs this much, so that a few bold motifs are preferred to many thin ones.
const band_cost = 1.0

// A round that's a tenth off the shoulder's curve costs a hundredth of this.
const misfit_cost = 60.0

// Between two rounds of the frame, with a wedge's stitches on the needle.
pub data Place { round: Int, stitches: Int }

// `cost` is this step's own, and `rest` is the least that it then costs to reach the neck.
pub data Gap { end: Place, cost: F64, rest: F64 }
pub data Choice { motif: Size, end: Place, cost: F64, rest: F64 }

type Memo = unknown | dead_end | least(F64)

pub type Routes {
  request: Request,
  frame: Frame,
  motifs: [Motif],
  from_gap: List<Memo>,
  from_band: List<Memo>,
}
  claim @frame.wedges > 0 and 0 < @frame.top <= @frame.bottom
  // Whatever is remembered is right about whether there's a way on.
  claim every at, memo in @from_gap {
    memo is :unknown
      or (memo is :least(_))
        == gap_leads_on(@course(), at / span(@frame), @frame.top + at % span(@frame))
  }
  claim every at, memo in @from_band {
    memo is :unknown
      or (memo is :least(_))
        == band_leads_on(@course(), at / span(@frame), @frame.top + at % span(@frame))
  }

spec fn span(frame: Frame) -> Int { frame.bottom - frame.top + 1 }

pub spec fn Routes.course(self) -> Course {
  Course { request: @request, frame: @frame, motifs: @motifs }
}

pub spec fn is_inside(frame: Frame, place: Place) -> Bool {
  0 <= place.round < frame.rounds and frame.top <= place.stitches <= frame.bottom
}

pub fn Routes.new(request: Request, frame: Frame, motifs: [Motif]) -> Routes {
  proved require frame.wedges > 0 and 0 < frame.top <= frame.bottom
  claim result.course() == Course { request, frame, motifs }

  memos = List.filled(frame.rounds * (frame.bottom - frame.top + 1), Memo.unknown)
  Routes { request, frame, motifs, from_gap: memos, from_band: memos }
}

pub fn Routes.start(self) -> Place { Place { round: 0, stitches: @frame.bottom } }

pub fn Routes.finish(self) -> Place { Place { round: @frame.rounds, stitches: @frame.top } }

// Returns none if no stack fits the frame.
pub fn Routes.least_cost(edit self) -> F64? {
  proved require @frame.rounds > 0
  claim @course() == (old self).course()
  claim (result is not none) == gap_leads_on(@course(), 0, @frame.bottom)

  @least_from_gap(@start())
}

pub spec fn is_good_for_a_band(course: Course, place: Place) -> Bool {
  is_inside(course.frame, place) and band_leads_on(course, place.round, place.stitches)
}

pub spec fn is_good_for_a_gap(course: Course, place: Place) -> Bool {
  is_inside(course.frame, place) and gap_leads_on(course, place.round, place.stitches)
}

// Whether `plain` rounds from here lead to no band that has fewer than `limit` stitches.
spec fn leads_nowhere(course: Course, from: Place, plain: Int, limit: Int) -> Bool {
  every left in course.frame.top..limit {
    not (tapers_to(course, from.round, from.stitches, plain, left)
      and band_leads_on(course, from.round + plain, left))
  }
}

// Every run of plain rounds from here that leads on to the neck.
pub fn Routes.gaps(edit self, from: Place) -> List<Gap> {
  proved require is_inside(@frame, from)
  claim @course() == (old self).course()
  claim result.any(gap => gap.end == @finish()) == can_finish(@course(), from.round, from.stitches)
  claim result.any(gap => gap.end != @finish()) == can_go_on(@course(), from.round, from.stitches)
  claim every gap in result {
    gap.end == @finish() or is_good_for_a_band(@course(), gap.end)
  }

  spec course = @course()
  var gaps = List<Gap>(), fewest = from.stitches
  for index, cost in gap_costs {
    invariant @course() == course and from.round + index < @frame.rounds
    invariant fewest == max(shrunk(from.stitches, index), @frame.top)
    invariant every gap in gaps { is_good_for_a_band(course, gap.end) }
    invariant gaps.size == 0 or can_go_on(course, from.round, from.stitches)
    invariant gaps.size > 0
      or every plain in 1..index + 1 { leads_nowhere(course, from, plain, from.stitches + 1) }

    proof shaping.shrinks_again(from.stitches, index)
    round = from.round + index + 1
    fewest = max(shaping.fewest_after_round(fewest), @frame.top)
    if round == @frame.rounds {
      has_a_band = from != @start()
      if has_a_band and fewest == @frame.top { gaps.push(Gap { end: @finish(), cost, rest: 0.0 }) }
      break
    }

    // The curve only narrows, so a band is tightest on its first round.
    snug = shoulder.fewest_stitches(@request, @frame.rounds_below + round).ceil_div(@frame.wedges)
    for stitches in max(fewest, snug)..from.stitches + 1 {
      invariant @course() == course
      invariant every gap in gaps { is_good_for_a_band(course, gap.end) }
      invariant gaps.size == 0 or can_go_on(course, from.round, from.stitches)
      invariant gaps.size > 0
        or every plain in 1..index + 1 { leads_nowhere(course, from, plain, from.stitches + 1) }
      invariant gaps.size > 0 or leads_nowhere(course, from, index + 1, stitches)

      prove tapers_to(course, from.round, from.stitches, index + 1, stitches)
      end = Place { round, stitches }
      if @least_from_band(end) is some(rest) { gaps.push(Gap { end, cost, rest }) }
    }
  }

  gaps
}

// Every band that can start where a gap ends, and leads on to the neck.
pub fn Routes.choices(edit self, from: Place) -> List<Choice> {
  proved require 0 <= from.round and @frame.top <= from.stitches <= @frame.bottom
  claim @course() == (old self).course()
  claim (result.size > 0) == band_leads_on(@course(), from.round, from.stitches)
  claim every choice in result { is_good_for_a_gap(@course(), choice.end) }

  spec course = @course()
  var choices = List<Choice>()
  stitches = from.stitches * @frame.wedges
  first = @frame.rounds_below + from.round
  for index in 0..@motifs.size {
    invariant (choices.size > 0) == any motif in course.motifs[..index] {
      has_room(course, from.round, from.stitches, motif)
        and gap_leads_on(course, from.round + motif.rows.size, from.stitches)
    }

    height = @motifs[index].height()
    end = Place { ..from, round: from.round + height }
    if from.stitches % @motifs[index].width() != 0 or end.round >= @frame.rounds { continue }

    last = first + height - 1
    if stitches > shoulder.most_stitches(@request, last) { continue }
    rest = @least_from_gap(end) else continue

    // This is the mean square of a misfit that changes steadily from `low` to `high`.
    low = shoulder.misfit(@request, first, stitches)
    high = shoulder.misfit(@request, last, stitches)
    misfit = (low * low + low * high + high * high) / 3.0
    choices.push(Choice {
      motif: index,
      end,
      cost: band_cost + misfit_cost * misfit * F64(height),
      rest,
    })
  }

  choices
}

fn Routes.least_from_gap(edit self, from: Place) -> F64? {
  proved require is_inside(@frame, from)
  claim @course() == (old self).course()
  claim (result is not none) == gap_leads_on(@course(), from.round, from.stitches)

  at = @index(from)
  if @from_gap[at] is :unknown {
    least = @gaps(from).map(gap => gap.cost + gap.rest).min_by(cost => cost)
    @from_gap[at] = Memo.of(least)
  }

  @from_gap[at].cost()
}

fn Routes.least_from_band(edit self, from: Place) -> F64? {
  proved require is_inside(@frame, from)
  claim @course() == (old self).course()
  claim (result is not none) == band_leads_on(@course(), from.round, from.stitches)

  at = @index(from)
  if @from_band[at] is :unknown {
    least = @choices(from).map(choice => choice.cost + choice.rest).min_by(cost => cost)
    @from_band[at] = Memo.of(least)
  }

  @from_band[at].cost()
}

fn Routes.index(self, place: Place) -> Int {
  claim if is_inside(@frame, place) {
    result / span(@frame) == place.round and @frame.top + result % span(@frame) == place.stitches
  }

  place.round * (@frame.bottom - @frame.top + 1) + place.stitches - @frame.top
}

fn Memo.of(cost: F64?) -> Memo {
  if cost is some(least) { :least(least) } else { :dead_end }
}

fn Memo.cost(self) -> F64? {
  if self is :least(least) { least } else { none }
}

// Whether any stack of these motifs fits. The motifs' runs aren't looked at.
pub fn any_stack_fits(request: Request, motifs: [Motif]) -> Bool {
  claim result == fitting.fits(request, motifs)

  frames = stack.frames(request)
  for at, frame in frames {
    invariant every tried in frames[..at] { not fitting.fits_in(tried, request, motifs) }

    var routes = Routes(request, frame, motifs)
    if routes.least_cost() is not none { return true }
  }

  false
}
