// What to offer a knitter when no stack fits her counts. A candidate is other counts to try, and an
// offer is a candidate that a stack fits.
import ./fitting { fits, has_a_stack }
import ./motif { Motif }
import ./plan { Plan, Stage }
import ./request { Request, Rounds, Stitches, max_rounds, max_stitches }
import ./routes

// The changes to the chest and the neck add up to this many stitches at most.
const reach = 24

// Every change of up to this many stitches and rounds in all is tried.
pub const close = 12

// The kinds of change that are tried with each run, in the order that they're offered. The wider
// ones are likelier to fit, so `rank` puts them first when any offer will do.
table Change | most_offers: Int | rank: Int {
  stitches   | 3                | 3
  depth      | 1                | 2
  close      | 1                | 4
  scaled     | 1                | 1
}

// The nearest come first.
fn Change.candidates(self, request: Request) -> List<Request> {
  claim every other in result { other.max_run == request.max_run }
  claim if self is :close {
    every other: Request { result.has(other) == is_close(other, request) }
  }

  match self {
    :stitches => stitch_candidates(request)
    :depth => depth_candidates(request)
    :close => close_candidates(request).sorted_by(other => distance_between(other, request))
    :scaled => scaled_candidates(request)
  }
}

// Whether it's worth trying, given the offers so far. Every change is if there are none.
fn Change.is_needed(self, request: Request, offers: [Request]) -> Bool {
  claim if offers.is_empty() { result }

  match self {
    :stitches | :depth => true
    :close => not offers.any(offer => distance_between(offer, request) <= close)
    :scaled => offers.is_empty()
  }
}

spec fn is_close(other: Request, request: Request) -> Bool {
  stitches = (other.chest - request.chest).abs() + (other.neck - request.neck).abs()
  other.max_run == request.max_run and stitches + (other.depth - request.depth).abs() <= 12
}

// If any close counts work, the knitter is offered some.
spec fn is_close_if_possible(
  offers: [Request],
  request: Request,
  collection: [Motif],
  plan: Plan,
) -> Bool {
  every other: Request {
    if is_close(other, request) and has_a_stack(other, collection, plan) {
      any offer in offers { is_close(offer, request) }
    }
  }
}

// Returns requests that a stack does fit: the nearest stitch counts, then the nearest depth, and
// then the shortest longer run. Each changes only that, unless no such change comes close.
pub fn workable(request: Request, collection: [Motif], plan: Plan) -> List<Request> {
  // None of them is refused in its turn, since `design` gives up only where there's no stack.
  claim every offer in result { has_a_stack(offer, collection, plan) }
  claim is_close_if_possible(result, request, collection, plan)

  var offers = offers_with_the_same_run(request, collection, plan)
  if offer_with_a_longer_run(request, collection, plan) is some(offer) { offers.push(offer) }
  if not offers.is_empty() { return offers }

  // The motifs that were left out may need other counts as well as a longer run.
  max_run = shortest_run_with_offers(request, collection, plan) else return []
  offers_with_the_same_run(Request { ..request, max_run }, collection, plan)
}

// Counts that don't fit with one run can't with a shorter one. So this goes down from the longest,
// and rules each of them out just once, however many runs there are.
fn shortest_run_with_offers(request: Request, collection: [Motif], plan: Plan) -> Int? {
  var shortest: Int? = none
  var untried =
    Change.all.sorted_by(change => change.rank).flat_map(change => change.candidates(request))
  for max_run in reverse longer_runs(request, collection, plan) {
    motifs = motifs_to_try(collection, plan, max_run)
    at = untried.find_where(other => routes.any_stack_fits(other, motifs, plan.stages)) else break
    untried.remove_range(0, at)
    shortest = max_run
  }

  shortest
}

fn offers_with_the_same_run(request: Request, collection: [Motif], plan: Plan) -> List<Request> {
  claim every offer in result { has_a_stack(offer, collection, plan) }
  claim is_close_if_possible(result, request, collection, plan)

  motifs = motifs_to_try(collection, plan, request.max_run)
  var offers = List<Request>()
  for at, change in Change.all {
    invariant every offer in offers {
      offer.max_run == request.max_run and has_a_stack(offer, collection, plan)
    }

    invariant at <= Int(Change.close) or is_close_if_possible(offers, request, collection, plan)

    if not change.is_needed(request, offers) { continue }
    found = change.offers(request, motifs, plan.stages)
    prove if change is :close { is_close_if_possible(found, request, collection, plan) } by {
      prove found.is_empty() or is_close(found[0], request)
    }

    offers += found
  }

  offers
}

// The nearest candidates that a stack fits.
fn Change.offers(self, request: Request, motifs: [Motif], stages: [Stage]) -> List<Request> {
  claim every offer in result {
    offer.max_run == request.max_run and fits(offer, motifs, stages)
  }

  // Every close change is tried, until one fits.
  claim if self is :close {
    every offer in result { is_close(offer, request) }
  }

  claim if self is :close and result.is_empty() {
    every other: Request {
      not (is_close(other, request) and fits(other, motifs, stages))
    }
  }

  var offers = List<Request>()
  for candidate in @candidates(request) {
    if offers.any(offer => goes_past(candidate, offer, request)) { continue }
    if routes.any_stack_fits(candidate, motifs, stages) { offers.push(candidate) }
    if offers.size == @most_offers { break }
  }

  offers
}

// Once 290 stitches are offered in place of 292, it's no help to offer 289 too.
fn goes_past(candidate: Request, offer: Request, request: Request) -> Bool {
  is_between(offer.chest, request.chest, candidate.chest)
    and is_between(offer.neck, request.neck, candidate.neck)
}

fn is_between(count: Int, one: Int, other: Int) -> Bool {
  min(one, other) <= count <= max(one, other)
}

// Unless a motif is named, whether it fits depends only on its size, so one of each size will do.
fn motifs_to_try(collection: [Motif], plan: Plan, max_run: Stitches) -> List<Motif> {
  claim every request: Request {
    if request.max_run == max_run {
      fits(request, result, plan.stages) == has_a_stack(request, collection, plan)
    }
  }

  var motifs = collection.filter(motif => plan.can_use(motif, max_run))
  spec allowed = motifs
  motifs.sort_by(motif => kind(motif, plan.stages))
  motifs.dedup_by(motif => kind(motif, plan.stages))
  prove every motif in motifs { allowed.has(motif) }
  prove every request: Request {
    fits(request, motifs, plan.stages) == fits(request, allowed, plan.stages)
  } by {
    fitting.replacements_fit(request, allowed, motifs, plan.stages)
    fitting.replacements_fit(request, motifs, allowed, plan.stages)
  }

  motifs
}

fn kind(motif: Motif, stages: [Stage]) -> (Int, Int, Bool, Text) {
  is_named = stages.any(stage => stage.names(motif))
  (motif.width(), motif.height(), is_named, if is_named { motif.name } else { "" })
}

fn stitch_candidates(request: Request) -> List<Request> {
  stitch_changes().filter_map(((chest_change, neck_change)) => {
    chest = try Stitches.of(request.chest + chest_change)
    neck = try Stitches.of(request.neck + neck_change)
    if neck <= chest { Request { ..request, chest, neck } } else { none }
  })
}

// The smallest come first.
fn stitch_changes() -> List<(Int, Int)> {
  var changes = List<(Int, Int)>()
  for chest in -reach..=reach {
    for neck in -reach..=reach {
      if 0 < chest.abs() + neck.abs() <= reach { changes.push((chest, neck)) }
    }
  }

  changes.sorted_by(((chest, neck)) => chest.abs() + neck.abs())
}

fn depth_candidates(request: Request) -> List<Request> {
  var candidates = List<Request>()
  for distance in 1..max_rounds {
    for change in [distance, -distance] {
      depth = Rounds.of(request.depth + change) else continue
      candidates.push(Request { ..request, depth })
    }
  }

  candidates
}

// Some yokes are only a few stitches and a few rounds from fitting, but need both.
fn close_candidates(request: Request) -> List<Request> {
  claim every other: Request { result.has(other) == is_close(other, request) }

  var found = List<Request>()
  for chest in max(request.chest - close, 1)..min(request.chest + close, max_stitches) + 1 {
    for neck in max(request.neck - close, 1)..min(request.neck + close, chest) + 1 {
      for depth in max(request.depth - close, 1)..min(request.depth + close, max_rounds) + 1 {
        invariant every other: Request {
          found.has(other)
            == (is_close(other, request)
              and (other.chest, other.neck, other.depth) < (chest, neck, depth))
        }

        candidate = Request { ..request, chest, neck, depth }
        if distance_between(candidate, request) <= close { found.push(candidate) }
      }
    }
  }

  found
}

fn distance_between(one: Request, other: Request) -> Int {
  (one.chest - other.chest).abs() + (one.neck - other.neck).abs() + (one.depth - other.depth).abs()
}

// The last resort changes the chest, the neck and the depth together, by up to three tenths each.
fn scaled_candidates(request: Request) -> List<Request> {
  claim every other in result { other.max_run == request.max_run }

  var candidates = List<(Int, Request)>()
  for chest_tenths in -3..=3 {
    for neck_tenths in -3..=3 {
      for depth_tenths in -3..=3 {
        chest = Stitches.of(request.chest + request.chest * chest_tenths / 10) else continue
        neck = Stitches.of(request.neck + request.neck * neck_tenths / 10) else continue
        depth = Rounds.of(request.depth + request.depth * depth_tenths / 10) else continue
        distance = chest_tenths.abs() + neck_tenths.abs() + depth_tenths.abs()
        if neck <= chest {
          candidates.push((distance, Request { ..request, chest, neck, depth }))
        }
      }
    }
  }

  candidates.sort_by(((distance, _)) => distance)
  candidates.map(((_, candidate)) => candidate)
}

fn offer_with_a_longer_run(request: Request, collection: [Motif], plan: Plan) -> Request? {
  claim if result is some(offer) { has_a_stack(offer, collection, plan) }

  for max_run in longer_runs(request, collection, plan) {
    candidate = Request { ..request, max_run }
    if works(candidate, collection, plan) { return candidate }
  }

  none
}

pub fn works(request: Request, collection: [Motif], plan: Plan) -> Bool {
  claim result == has_a_stack(request, collection, plan)

  routes.any_stack_fits(request, motifs_to_try(collection, plan, request.max_run), plan.stages)
}

// The runs at which more motifs are allowed, from the shortest. A spaced motif's can be longer than
// --max-run takes, but then it's wider than any yoke.
fn longer_runs(request: Request, collection: [Motif], plan: Plan) -> List<Int> {
  var runs = collection
    .filter(motif => plan.might_use(motif))
    .map(motif => motif.longest_run())
    .filter(run => request.max_run < run <= max_stitches)
    .sorted()
  runs.dedup()
  runs
}
