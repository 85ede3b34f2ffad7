// The ways up through one frame, from any stage, round and stitch count to the neck. Plain rounds
// and bands take turns, and the route starts and ends with plain rounds.
import ./bounds
import ./fitting { Course, band_leads_on, can_finish, can_go_on, gap_leads_on, has_room, tapers_to }
import ./motif { Motif }
import ./plan { Stage, can_move }
import ./request { Request }
import ./shaping { shrunk }
import ./shoulder
import ./stack { Frame, most_plain_rounds }

// The cost of each number of plain rounds that may come together, from one up.
const gap_costs: [F64; most_plain_rounds] = [2.5, 1.0, 1.8, 4.5]

// Each band costs this much, so that a few bold motifs are preferred to many thin ones.
const band_cost = 1.0

// A round that's a tenth off the shoulder's curve costs a hundredth of this.
const misfit_cost = 60.0

// Between two rounds of the frame, at a stage of the plan, with a wedge's stitches on the needle.
pub data Place { stage: Int, round: Int, stitches: Int }

// `cost` is this step's own, and `rest` is the least that it then costs to reach the neck.
pub data Gap { end: Place, cost: F64, rest: F64 }
pub data Choice { motif: Size, end: Place, cost: F64, rest: F64 }

type Memo = unknown | dead_end | least(F64)

pub type Routes {
  request: Request,
  frame: Frame,
  motifs: [Motif],
  stages: [Stage],

  // A stage's memos are only made once the search gets to it.
  from_gap: List<List<Memo>>,
  from_band: List<List<Memo>>,
}
  claim @frame.wedges > 0 and 0 < @frame.top <= @frame.bottom
  // Whatever is remembered is right about whether there's a way on.
  claim every stage, memos in @from_gap {
    every at, memo in memos {
      memo is :unknown
        or (memo is :least(_))
          == gap_leads_on(@course(), stage, at / span(@frame), @frame.top + at % span(@frame))
    }
  }
  claim every stage, memos in @from_band {
    every at, memo in memos {
      memo is :unknown
        or (memo is :least(_))
          == band_leads_on(@course(), stage, at / span(@frame), @frame.top + at % span(@frame))
    }
  }

// How many different counts of stitches a wedge can have.
spec fn span(frame: Frame) -> Int { frame.bottom - frame.top + 1 }

pub spec fn Routes.course(self) -> Course {
  Course { request: @request, frame: @frame, motifs: @motifs, stages: @stages }
}

pub spec fn is_inside(frame: Frame, place: Place) -> Bool {
  0 <= place.round < frame.rounds and frame.top <= place.stitches <= frame.bottom
}

pub fn Routes.new(request: Request, frame: Frame, motifs: [Motif], stages: [Stage]) -> Routes {
  proved require frame.wedges > 0 and 0 < frame.top <= frame.bottom
  claim result.course() == Course { request, frame, motifs, stages }

  memos = List.filled(stages.size, List<Memo>())
  Routes { request, frame, motifs, stages, from_gap: memos, from_band: memos }
}

pub fn Routes.start(self) -> Place { Place { stage: 0, round: 0, stitches: @frame.bottom } }

pub fn Routes.is_finished_by(self, gap: Gap) -> Bool { gap.end.round == @frame.rounds }

// Returns none if no stack fits the frame.
pub fn Routes.least_cost(edit self) -> F64? {
  proved require @frame.rounds > 0
  claim @course() == (old self).course()
  claim (result is not none) == gap_leads_on(@course(), 0, 0, @frame.bottom)

  @least_from_gap(@start())
}

pub spec fn is_good_for_a_band(course: Course, place: Place) -> Bool {
  is_inside(course.frame, place) and band_leads_on(course, place.stage, place.round, place.stitches)
}

pub spec fn is_good_for_a_gap(course: Course, place: Place) -> Bool {
  is_inside(course.frame, place) and gap_leads_on(course, place.stage, place.round, place.stitches)
}

// Whether `plain` rounds from here lead to no band that has fewer than `limit` stitches.
spec fn leads_nowhere(course: Course, from: Place, plain: Int, limit: Int) -> Bool {
  every left in course.frame.top..limit {
    not (tapers_to(course, from.round, from.stitches, plain, left)
      and band_leads_on(course, from.stage, from.round + plain, left))
  }
}

// Every run of plain rounds from here that leads on to the neck.
pub fn Routes.gaps(edit self, from: Place) -> List<Gap> {
  proved require is_inside(@frame, from)
  claim @course() == (old self).course()
  claim result.any(gap => @is_finished_by(gap))
    == can_finish(@course(), from.stage, from.round, from.stitches)
  claim result.any(gap => not @is_finished_by(gap))
    == can_go_on(@course(), from.stage, from.round, from.stitches)
  claim every gap in result { gap.end.stage == from.stage }
  claim every gap in result {
    @is_finished_by(gap) or is_good_for_a_band(@course(), gap.end)
  }

  spec course = @course()
  var gaps = List<Gap>(), fewest = from.stitches
  for index, cost in gap_costs {
    invariant @course() == course and from.round + index < @frame.rounds
    invariant fewest == max(shrunk(from.stitches, index), @frame.top)
    invariant every gap in gaps { is_good_for_a_band(course, gap.end) }
    invariant gaps.size == 0 or can_go_on(course, from.stage, from.round, from.stitches)
    invariant gaps.size > 0
      or every plain in 1..index + 1 { leads_nowhere(course, from, plain, from.stitches + 1) }

    proof shaping.shrinks_again(from.stitches, index)
    round = from.round + index + 1
    fewest = max(shaping.fewest_after_round(fewest), @frame.top)
    if round == @frame.rounds {
      has_a_band = from.round != 0 or from.stitches != @frame.bottom
      if has_a_band and fewest == @frame.top and from.stage == @stages.size - 1 {
        gaps.push(Gap { end: Place { ..from, round, stitches: fewest }, cost, rest: 0.0 })
      }

      break
    }

    // The curve only narrows, so a band is tightest on its first round.
    snug = shoulder.fewest_stitches(@request, @frame.rounds_below + round).ceil_div(@frame.wedges)
    for stitches in max(fewest, snug)..from.stitches + 1 {
      invariant @course() == course
      invariant every gap in gaps { is_good_for_a_band(course, gap.end) }
      invariant gaps.size == 0 or can_go_on(course, from.stage, from.round, from.stitches)
      invariant gaps.size > 0
        or every plain in 1..index + 1 { leads_nowhere(course, from, plain, from.stitches + 1) }
      invariant gaps.size > 0 or leads_nowhere(course, from, index + 1, stitches)

      prove tapers_to(course, from.round, from.stitches, index + 1, stitches)
      end = Place { ..from, round, stitches }
      if @least_from_band(end) is some(rest) { gaps.push(Gap { end, cost, rest }) }
    }
  }

  gaps
}

pub spec fn is_a_move(course: Course, stage: Int, choice: Choice) -> Bool {
  choice.motif < course.motifs.size
    and can_move(course.stages, stage, course.motifs[choice.motif], choice.end.stage)
}

// Every band that can start where a gap ends, and leads on to the neck.
pub fn Routes.choices(edit self, from: Place) -> List<Choice> {
  proved require 0 <= from.round and @frame.top <= from.stitches <= @frame.bottom
  claim @course() == (old self).course()
  claim (result.size > 0) == band_leads_on(@course(), from.stage, from.round, from.stitches)
  claim every choice in result { is_good_for_a_gap(@course(), choice.end) }
  claim every choice in result { is_a_move(@course(), from.stage, choice) }

  spec course = @course()
  var choices = List<Choice>()
  choices.reserve(@motifs.size)
  for index in 0..@motifs.size {
    invariant (choices.size > 0) == any motif in course.motifs[..index] {
      any next in from.stage..from.stage + 2 {
        can_move(course.stages, from.stage, motif, next) and leads_on(course, from, motif, next)
      }
    }

    if from.stitches % @motifs[index].width() != 0 { continue }
    if @stages[from.stage].is_open and @choice(from, index, from.stage) is some(choice) {
      choices.push(choice)
    }

    if @stages[from.stage].is_ended_by(@motifs[index])
        and @choice(from, index, from.stage + 1) is some(choice) {
      choices.push(choice)
    }
  }

  choices
}

// Whether a band of this motif can start here, and lead on to the neck from `stage`.
spec fn leads_on(course: Course, from: Place, motif: Motif, stage: Int) -> Bool {
  has_room(course, from.round, from.stitches, motif)
    and gap_leads_on(course, stage, from.round + motif.rows.size, from.stitches)
}

inline fn Routes.choice(edit self, from: Place, motif: Size, stage: Int) -> Choice? {
  proved require 0 <= from.round and @frame.top <= from.stitches <= @frame.bottom
  proved require motif < @motifs.size and from.stitches % @motifs[motif].width() == 0
  claim @course() == (old self).course()
  claim (result is not none) == leads_on(@course(), from, @motifs[motif], stage)
  claim if result is some(choice) {
    is_good_for_a_gap(@course(), choice.end) and choice.motif == motif and choice.end.stage == stage
  }

  height = @motifs[motif].height()
  end = Place { ..from, stage, round: from.round + height }
  if end.round >= @frame.rounds { return none }

  stitches = from.stitches * @frame.wedges
  first = @frame.rounds_below + from.round
  last = first + height - 1
  if stitches > shoulder.most_stitches(@request, last) { return none }
  rest = try @least_from_gap(end)

  // This is the mean square of a misfit that changes steadily from `low` to `high`.
  low = shoulder.misfit(@request, first, stitches)
  high = shoulder.misfit(@request, last, stitches)
  misfit = (low * low + low * high + high * high) / 3.0
  Choice { motif, end, cost: band_cost + misfit_cost * misfit * F64(height), rest }
}

inline fn Routes.least_from_gap(edit self, from: Place) -> F64? {
  proved require is_inside(@frame, from)
  claim @course() == (old self).course()
  claim (result is not none) == gap_leads_on(@course(), from.stage, from.round, from.stitches)

  at = @index(from)
  if at >= @from_gap[from.stage].size or @from_gap[from.stage][at] is :unknown {
    least = @gaps(from).map(gap => gap.cost + gap.rest).min_by(cost => cost)
    @from_gap[from.stage].grow_to(at + 1, :unknown)
    @from_gap[from.stage][at] = Memo.of(least)
  }

  @from_gap[from.stage][at].cost()
}

fn Routes.least_from_band(edit self, from: Place) -> F64? {
  proved require is_inside(@frame, from)
  claim @course() == (old self).course()
  claim (result is not none) == band_leads_on(@course(), from.stage, from.round, from.stitches)

  at = @index(from)
  if at >= @from_band[from.stage].size or @from_band[from.stage][at] is :unknown {
    least = @choices(from).map(choice => choice.cost + choice.rest).min_by(cost => cost)
    @from_band[from.stage].grow_to(at + 1, :unknown)
    @from_band[from.stage][at] = Memo.of(least)
  }

  @from_band[from.stage][at].cost()
}

fn Routes.index(self, place: Place) -> Int {
  claim if is_inside(@frame, place) {
    result / span(@frame) == place.round and @frame.top + result % span(@frame) == place.stitches
  }

  place.round * (@frame.bottom - @frame.top + 1) + place.stitches - @frame.top
}

fn Memo.of(cost: F64?) -> Memo {
  if cost is some(least) { :least(least) } else { :dead_end }
}

fn Memo.cost(self) -> F64? {
  if self is :least(least) { least } else { none }
}

// Whether any stack of these motifs fits, and goes through the stages. Their runs aren't looked at.
pub fn any_stack_fits(request: Request, motifs: [Motif], stages: [Stage]) -> Bool {
  claim result == fitting.fits(request, motifs, stages)

  frames = bounds.likely_frames(request, motifs, stages)
  for at, frame in frames {
    invariant every tried in frames[..at] { not fitting.fits_in(tried, request, motifs, stages) }

    var routes = Routes(request, frame, motifs, stages)
    if routes.least_cost() is not none { return true }
  }

  false
}
