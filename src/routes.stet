// The ways up through one frame, from any round and stitch count to the neck. Plain rounds and
// bands take turns, and the route starts and ends with plain rounds.
import ./motif { Motif }
import ./request { Request }
import ./shaping
import ./shoulder
import ./stack { Frame }

// The cost of one to four plain rounds together. No other number is allowed.
const gap_costs = [2.5, 1.0, 1.8, 4.5]

// Each band costs this much, so that a few bold motifs are preferred to many thin ones.
const band_cost = 1.0

// A round that's a tenth off the shoulder's curve costs a hundredth of this.
const misfit_cost = 60.0

// Between two rounds of the frame, with a wedge's stitches on the needle.
pub data Place { round: Int, stitches: Int }

// `cost` is this step's own, and `rest` is the least that it then costs to reach the neck.
pub data Gap { end: Place, cost: F64, rest: F64 }
pub data Choice { motif: Size, end: Place, cost: F64, rest: F64 }

type Memo = unknown | dead_end | least(F64)

pub type Routes {
  request: Request,
  frame: Frame,
  motifs: [Motif],
  from_gap: List<Memo>,
  from_band: List<Memo>,
}

pub fn Routes.new(request: Request, frame: Frame, motifs: [Motif]) -> Routes {
  memos = List.filled(frame.rounds * (frame.bottom - frame.top + 1), Memo.unknown)
  Routes { request, frame, motifs, from_gap: memos, from_band: memos }
}

pub fn Routes.start(self) -> Place { Place { round: 0, stitches: @frame.bottom } }

pub fn Routes.finish(self) -> Place { Place { round: @frame.rounds, stitches: @frame.top } }

// Returns none if no stack fits the frame.
pub fn Routes.least_cost(edit self) -> F64? { @least_from_gap(@start()) }

// Every run of plain rounds from here that leads on to the neck.
pub fn Routes.gaps(edit self, from: Place) -> List<Gap> {
  var gaps = List<Gap>(), fewest = from.stitches
  for index, cost in gap_costs {
    round = from.round + index + 1
    fewest = max(shaping.fewest_after_round(fewest), @frame.top)
    if round == @frame.rounds {
      has_a_band = from != @start()
      if has_a_band and fewest == @frame.top { gaps.push(Gap { end: @finish(), cost, rest: 0.0 }) }
      break
    }

    // The curve only narrows, so a band is tightest on its first round.
    snug = shoulder.fewest_stitches(@request, @frame.rounds_below + round).ceil_div(@frame.wedges)
    for stitches in max(fewest, snug)..=from.stitches {
      end = Place { round, stitches }
      if @least_from_band(end) is some(rest) { gaps.push(Gap { end, cost, rest }) }
    }
  }

  gaps
}

// Every band that can start where a gap ends, and leads on to the neck.
pub fn Routes.choices(edit self, from: Place) -> List<Choice> {
  var choices = List<Choice>()
  stitches = from.stitches * @frame.wedges
  first = @frame.rounds_below + from.round
  for index in 0..@motifs.size {
    height = @motifs[index].height()
    end = Place { ..from, round: from.round + height }
    if from.stitches % @motifs[index].width() != 0 or end.round >= @frame.rounds { continue }

    last = first + height - 1
    if stitches > shoulder.most_stitches(@request, last) { continue }
    rest = @least_from_gap(end) else continue

    // This is the mean square of a misfit that changes steadily from `low` to `high`.
    low = shoulder.misfit(@request, first, stitches)
    high = shoulder.misfit(@request, last, stitches)
    misfit = (low * low + low * high + high * high) / 3.0
    choices.push(Choice {
      motif: index,
      end,
      cost: band_cost + misfit_cost * misfit * F64(height),
      rest,
    })
  }

  choices
}

fn Routes.least_from_gap(edit self, from: Place) -> F64? {
  at = @index(from)
  if @from_gap[at] is :unknown {
    least = @gaps(from).map(gap => gap.cost + gap.rest).min_by(cost => cost)
    @from_gap[at] = Memo.of(least)
  }

  @from_gap[at].cost()
}

fn Routes.least_from_band(edit self, from: Place) -> F64? {
  at = @index(from)
  if @from_band[at] is :unknown {
    least = @choices(from).map(choice => choice.cost + choice.rest).min_by(cost => cost)
    @from_band[at] = Memo.of(least)
  }

  @from_band[at].cost()
}

fn Routes.index(self, place: Place) -> Int {
  place.round * (@frame.bottom - @frame.top + 1) + place.stitches - @frame.top
}

fn Memo.of(cost: F64?) -> Memo {
  if cost is some(least) { :least(least) } else { :dead_end }
}

fn Memo.cost(self) -> F64? {
  if self is :least(least) { least } else { none }
}

// Whether any stack of these motifs fits. The motifs' runs aren't looked at.
pub fn any_stack_fits(request: Request, motifs: [Motif]) -> Bool {
  for frame in stack.frames(request) {
    var routes = Routes(request, frame, motifs)
    if routes.least_cost() is not none { return true }
  }

  false
}
