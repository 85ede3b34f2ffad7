// Chooses a good-looking stack from among those that fit. Routes knows the cheapest way on from any
// place, but not which motifs came before. So this keeps the most promising drafts, a band at a
// time, and charges them for repeating themselves. Every draft can be finished, so none is a dead
// end.
part proofs/design

import ./bounds
import ./fitting { Course, can_finish, can_go_on, fits, fits_in, has_a_stack, usable }
import ./motif { Motif, floats_past, is_turn_of }
import ./plan { Plan, Stage, reaches }
import ./request { Request }
import ./routes { Choice, Place, Routes, is_a_move, is_good_for_a_gap }
import ./stack { Frame, Stack, Tier, motifs_of }
import ./taste { Taste }
import ./yoke { Yoke, bands_in }

const drafts_kept = 60

// Each other band of the same motif adds this, and one right below adds more.
const reuse_cost = 4.0
const twin_cost = 8.0

// As in Fair Isle knitting, tall bands look best with short ones between them.
const sameness_cost = 2.5
const tall_rounds = 5

// Narrow wedges make a smaller chart, and line the bands up more often.
const wedge_stitch_cost = 0.25

// A round that takes up odd stitches can't be charted, so wedges that need none are preferred.
const odd_round_cost = 3.5

// A stack up to the top of its last band.
data Draft { tiers: List<Tier>, end: Place, cost: F64 }

// A band to try on top of a draft. `cost` is the whole draft's with it.
data Trial { draft: Size, tier: Tier, choice: Choice, cost: F64 }

data Finished { stack: Stack, cost: F64 }

// Returns none if no stack both fits and follows the plan.
pub fn design(request: Request, collection: [Motif], plan: Plan, taste: Taste) -> Yoke? {
  claim (result is not none) == has_a_stack(request, collection, plan)

  // The knitter is refused only if no yoke that keeps the rules can be made as she asked.
  claim every yoke: Yoke {
    if yoke.request == request and is_as_asked(yoke, collection, plan) { result is not none }
  } by {
    has_a_stack_if_knittable(yoke, collection, plan)
  }

  claim if result is some(yoke) { yoke.request == request }
  claim if result is some(yoke) { plan.is_followed_by(bands_in(yoke.sections)) }

  // Every band is one of the knitter's motifs, stitch for stitch.
  claim if result is some(yoke) {
    every section in yoke.sections {
      if section is :band(band) {
        any motif in collection { is_turn_of(band.motif, motif) }
      }
    }
  }

  motifs = motifs_to_stack(request, collection, plan)
  best = try best_stack(request, motifs, plan.stages, motifs.map(motif => taste.dislike(motif)))
  proof plan.admits_only(motifs_of(best.stack.tiers, motifs))
  best.stack.lay_out(request, motifs)
}

// Whether the bands follow the plan, and each has the name and size of a motif with no overlong
// run, however it's turned.
spec fn is_as_asked(yoke: Yoke, collection: [Motif], plan: Plan) -> Bool {
  plan.is_followed_by(bands_in(yoke.sections)) and every band in bands_in(yoke.sections) {
    any motif in collection {
      motif.name == band.name
        and motif.width() == band.width()
        and motif.height() == band.height()
        and every row in motif.rows { not floats_past(row, yoke.request.max_run) }
    }
  }
}

// The motifs that can be used, each turned to line up with the others.
fn motifs_to_stack(request: Request, collection: [Motif], plan: Plan) -> List<Motif> {
  claim fits(request, result, plan.stages) == has_a_stack(request, collection, plan)
  claim every turned in result {
    not plan.without.has(turned.name) and any motif in collection { is_turn_of(turned, motif) }
  }

  allowed = collection.filter(motif => plan.can_use(motif, request.max_run))
  motifs = allowed.map(motif => motif.centered())
  proof fitting.replacements_fit(request, motifs, allowed, plan.stages)
  proof fitting.replacements_fit(request, allowed, motifs, plan.stages)
  motifs
}

fn best_stack(request: Request, motifs: [Motif], stages: [Stage], dislikes: [F64]) -> Finished? {
  claim (result is not none) == fits(request, motifs, stages)
  claim is_complete(result, motifs, stages)

  var best: Finished? = none

  // Narrow wedges are quick to search, and what they find rules out most of the wide ones.
  frames = bounds.likely_frames(request, motifs, stages).reversed()
  for at, frame in frames {
    invariant is_complete(best, motifs, stages)
    invariant best is none or fits(request, motifs, stages)
    invariant best is not none
      or every tried in frames[..at] { not fits_in(tried, request, motifs, stages) }

    prove stack.is_frame_of(frame, request)
    odd_rounds = request.depth - frame.rounds
    frame_cost = wedge_stitch_cost * F64(frame.bottom) + odd_round_cost * F64(odd_rounds)
    if not improves(best, frame_cost) { continue }

    var routes = Routes(request, frame, motifs, stages)
    if routes.least_cost() is none { continue }
    var drafts: List<Draft> = [Draft { tiers: [], end: routes.start(), cost: frame_cost }]
    while not drafts.is_empty() {
      invariant can_all_be_finished(drafts, routes.course())
      invariant is_complete(best, motifs, stages)
      invariant best is not none or drafts.size > 0

      finish(edit routes, frame, drafts, edit best)
      var trials = trials_for(edit routes, drafts, motifs, stages, dislikes)
      prove best is not none or trials.size > 0 by {
        prove is_good_for_a_gap(routes.course(), drafts[0].end)
      }

      trials.retain(trial => improves(best, trial.outlook()))
      prove best is not none or trials.size > 0
      trials.sort_by(trial => trial.outlook())
      drafts = trials.first_items(drafts_kept).map(trial => trial.applied_to(drafts[trial.draft]))
    }
  }

  best
}

fn improves(best: Finished?, cost: F64) -> Bool { best.map(found => cost < found.cost) else true }

// Updates `best` from the drafts that need only plain rounds to reach the neck.
fn finish(edit routes: Routes, frame: Frame, drafts: [Draft], edit best: Finished?) {
  proved require can_all_be_finished(drafts, routes.course())
  claim routes.course() == (old routes).course()
  claim best is not none or every draft in drafts {
    not can_finish(routes.course(), draft.end.stage, draft.end.round, draft.end.stitches)
  }

  claim best is not none or (old best) is none

  spec course = (old routes).course()
  claim if is_complete(old best, course.motifs, course.stages) {
    is_complete(best, course.motifs, course.stages)
  }

  for draft in drafts {
    gaps = routes.gaps(draft.end)
    spec had_best = best is not none
    for count, gap in gaps {
      invariant best is not none or not had_best
      invariant best is not none
        or every tried in gaps[..count] { not routes.is_finished_by(tried) }

      cost = draft.cost + gap.cost
      if routes.is_finished_by(gap) and improves(best, cost) {
        best = Finished { stack: Stack { frame, tiers: draft.tiers }, cost }
      }
    }
  }
}

fn trials_for(
  edit routes: Routes,
  drafts: [Draft],
  motifs: [Motif],
  stages: [Stage],
  dislikes: [F64],
) -> List<Trial> {
  proved require can_all_be_finished(drafts, routes.course())
  claim routes.course() == (old routes).course()
  claim every trial in result { is_good_for_a_gap(routes.course(), trial.choice.end) }
  claim every trial in result { goes_on_its_draft(trial, drafts, routes.course()) }
  claim result.size > 0 or every draft in drafts {
    not can_go_on(routes.course(), draft.end.stage, draft.end.round, draft.end.stitches)
  }

  var trials = List<Trial>()
  for index, draft in drafts {
    gaps = routes.gaps(draft.end)
    for at, gap in gaps {
      invariant trials.size > 0 or every tried in gaps[..at] { routes.is_finished_by(tried) }

      if routes.is_finished_by(gap) { continue }
      for choice in routes.choices(gap.end) {
        tier = Tier { motif: choice.motif, round: gap.end.round, stitches: gap.end.stitches }
        for_looks = distaste(draft, choice, motifs, stages, dislikes)
        trials.push(Trial {
          draft: index,
          tier,
          choice,
          cost: draft.cost + gap.cost + choice.cost + for_looks,
        })
      }
    }
  }

  trials
}

// What it costs to put this band on top of the draft. A band that the knitter named is in every
// stack, so it only pays for its neighbor, or drafts that put it off would look cheaper. One of the
// program's choosing pays at once for the named ones above that it repeats.
fn distaste(
  draft: Draft,
  choice: Choice,
  motifs: [Motif],
  stages: [Stage],
  dislikes: [F64],
) -> F64 {
  motif = choice.motif
  is_named = choice.end.stage > draft.end.stage and stages[draft.end.stage].goal is :named(_)
  if is_named { return monotony(draft.tiers, motif, 0, motifs) }

  below = draft.tiers.count(tier => tier.motif == motif)
  above = stages[choice.end.stage..].count(stage => stage.names(motifs[motif]))
  dislikes[motif] + monotony(draft.tiers, motif, below + above, motifs)
}

fn monotony(tiers: [Tier], motif: Size, repeats: Int, motifs: [Motif]) -> F64 {
  var cost = reuse_cost * F64(repeats)
  below = tiers.last() else return cost
  if below.motif == motif { cost += twin_cost }
  if is_tall(motifs[below.motif]) == is_tall(motifs[motif]) { cost += sameness_cost }
  cost
}

fn is_tall(motif: Motif) -> Bool { motif.height() >= tall_rounds }

// The least that the finished stack could cost.
fn Trial.outlook(self) -> F64 { @cost + @choice.rest }

fn Trial.applied_to(self, draft: Draft) -> Draft {
  Draft { tiers: draft.tiers + [@tier], end: @choice.end, cost: @cost }
}
