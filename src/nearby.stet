// What to offer a knitter when no stack fits her counts.
import ./fitting { fits, has_a_stack }
import ./motif { Motif }
import ./plan { Plan, Stage }
import ./request { Request, Rounds, Stitches, max_rounds, max_stitches }
import ./routes

// The changes to the chest and the neck add up to this many stitches at most.
const reach = 24
const most_count_offers = 3

// Every change of up to this many stitches and rounds in all is tried.
pub const close = 12

spec fn is_close(other: Request, request: Request) -> Bool {
  stitches = (other.chest - request.chest).abs() + (other.neck - request.neck).abs()
  other.max_run == request.max_run and stitches + (other.depth - request.depth).abs() <= 12
}

// If any close counts work, the knitter is offered some.
spec fn is_close_if_possible(
  offers: [Request],
  request: Request,
  collection: [Motif],
  plan: Plan,
) -> Bool {
  every other: Request {
    if is_close(other, request) and has_a_stack(other, collection, plan) {
      any offer in offers { is_close(offer, request) }
    }
  }
}

// Returns requests that a stack does fit: the nearest stitch counts, then the nearest depth, and
// then the shortest longer run. Each changes only that, unless no such change comes close.
pub fn workable(request: Request, collection: [Motif], plan: Plan) -> List<Request> {
  // None of them is refused in its turn, since `design` gives up only where there's no stack.
  claim every offer in result { has_a_stack(offer, collection, plan) }
  claim is_close_if_possible(result, request, collection, plan)

  var offers = with_the_same_run(request, collection, plan)
  if longer_run(request, collection, plan) is some(offer) { offers.push(offer) }
  if not offers.is_empty() { return offers }

  // The motifs that were left out may need other counts as well as a longer run.
  max_run = shortest_run_with_offers(request, collection, plan) else return []
  with_the_same_run(Request { ..request, max_run }, collection, plan)
}

// Counts that don't fit with one run can't with a shorter one. So this goes down from the longest,
// and rules each of them out just once, however many runs there are.
fn shortest_run_with_offers(request: Request, collection: [Motif], plan: Plan) -> Int? {
  var shortest: Int? = none

  // This is all that `with_the_same_run` tries. Wide changes come first, as the likeliest to fit.
  var untried = with_other_sizes(request)
    + with_other_depths(request)
    + with_other_counts(request)
    + close_to(request)
  for max_run in reverse longer_runs(request, collection, plan) {
    motifs = allowed_sizes(collection, plan, max_run)
    at = untried.find_where(other => routes.any_stack_fits(other, motifs, plan.stages)) else break
    untried.remove_range(0, at)
    shortest = max_run
  }

  shortest
}

fn with_the_same_run(request: Request, collection: [Motif], plan: Plan) -> List<Request> {
  claim every offer in result { has_a_stack(offer, collection, plan) }
  claim is_close_if_possible(result, request, collection, plan)

  motifs = allowed_sizes(collection, plan, request.max_run)
  var offers = other_counts(request, motifs, plan.stages)
  if other_depth(request, motifs, plan.stages) is some(offer) { offers.push(offer) }
  has_a_close_one = offers.any(offer => distance_between(offer, request) <= close)
  if not has_a_close_one and closest(request, motifs, plan.stages) is some(offer) {
    offers.push(offer)
  }

  if offers.is_empty() and resized(request, motifs, plan.stages) is some(offer) {
    offers.push(offer)
  }

  offers
}

// Unless a motif is named, whether it fits depends only on its size, so one of each size will do.
fn allowed_sizes(collection: [Motif], plan: Plan, max_run: Stitches) -> List<Motif> {
  claim every request: Request {
    if request.max_run == max_run {
      fits(request, result, plan.stages) == has_a_stack(request, collection, plan)
    }
  }

  var motifs = collection.filter(motif => plan.can_use(motif, max_run))
  spec allowed = motifs
  motifs.sort_by(motif => kind(motif, plan.stages))
  motifs.dedup_by(motif => kind(motif, plan.stages))
  prove every motif in motifs { allowed.has(motif) }
  prove every request: Request {
    fits(request, motifs, plan.stages) == fits(request, allowed, plan.stages)
  } by {
    fitting.replacements_fit(request, allowed, motifs, plan.stages)
    fitting.replacements_fit(request, motifs, allowed, plan.stages)
  }

  motifs
}

fn kind(motif: Motif, stages: [Stage]) -> (Int, Int, Bool, Text) {
  is_named = stages.any(stage => stage.names(motif))
  (motif.width(), motif.height(), is_named, if is_named { motif.name } else { "" })
}

fn other_counts(request: Request, motifs: [Motif], stages: [Stage]) -> List<Request> {
  claim every offer in result {
    offer.max_run == request.max_run and fits(offer, motifs, stages)
  }

  var offers = List<Request>()
  for candidate in with_other_counts(request) {
    // Once 290 is offered in place of 292, it's no help to offer 289 too.
    goes_past_an_offer = offers.any(
      offer => is_between(offer.chest, request.chest, candidate.chest)
        and is_between(offer.neck, request.neck, candidate.neck)
    )
    if goes_past_an_offer { continue }

    if routes.any_stack_fits(candidate, motifs, stages) { offers.push(candidate) }
    if offers.size == most_count_offers { break }
  }

  offers
}

fn with_other_counts(request: Request) -> List<Request> {
  count_changes().filter_map(((chest_change, neck_change)) => {
    chest = try Stitches.of(request.chest + chest_change)
    neck = try Stitches.of(request.neck + neck_change)
    if neck <= chest { Request { ..request, chest, neck } } else { none }
  })
}

// The smallest come first.
fn count_changes() -> List<(Int, Int)> {
  var changes = List<(Int, Int)>()
  for chest in -reach..=reach {
    for neck in -reach..=reach {
      if 0 < chest.abs() + neck.abs() <= reach { changes.push((chest, neck)) }
    }
  }

  changes.sorted_by(((chest, neck)) => chest.abs() + neck.abs())
}

fn is_between(count: Int, one: Int, other: Int) -> Bool {
  min(one, other) <= count <= max(one, other)
}

fn other_depth(request: Request, motifs: [Motif], stages: [Stage]) -> Request? {
  claim if result is some(offer) {
    offer.max_run == request.max_run and fits(offer, motifs, stages)
  }

  with_other_depths(request).first_where(other => routes.any_stack_fits(other, motifs, stages))
}

// The nearest come first.
fn with_other_depths(request: Request) -> List<Request> {
  var candidates = List<Request>()
  for distance in 1..max_rounds {
    for change in [distance, -distance] {
      depth = Rounds.of(request.depth + change) else continue
      candidates.push(Request { ..request, depth })
    }
  }

  candidates
}

// Some yokes are only a few stitches and a few rounds from fitting, but need both.
fn closest(request: Request, motifs: [Motif], stages: [Stage]) -> Request? {
  claim match result {
    some(offer) => is_close(offer, request) and fits(offer, motifs, stages)
    none => every other: Request {
      not (is_close(other, request) and fits(other, motifs, stages))
    }
  }

  candidates = close_to(request).sorted_by(other => distance_between(other, request))
  for candidate in candidates {
    if routes.any_stack_fits(candidate, motifs, stages) { return candidate }
  }

  none
}

fn close_to(request: Request) -> List<Request> {
  claim every other: Request { result.has(other) == is_close(other, request) }

  var found = List<Request>()
  for chest in max(request.chest - close, 1)..min(request.chest + close, max_stitches) + 1 {
    for neck in max(request.neck - close, 1)..min(request.neck + close, chest) + 1 {
      for depth in max(request.depth - close, 1)..min(request.depth + close, max_rounds) + 1 {
        invariant every other: Request {
          found.has(other)
            == (is_close(other, request)
              and (other.chest, other.neck, other.depth) < (chest, neck, depth))
        }

        candidate = Request { ..request, chest, neck, depth }
        if distance_between(candidate, request) <= close { found.push(candidate) }
      }
    }
  }

  found
}

fn distance_between(one: Request, other: Request) -> Int {
  (one.chest - other.chest).abs() + (one.neck - other.neck).abs() + (one.depth - other.depth).abs()
}

// The last resort changes the chest, the neck and the depth together, by up to three tenths each.
fn resized(request: Request, motifs: [Motif], stages: [Stage]) -> Request? {
  claim if result is some(offer) {
    offer.max_run == request.max_run and fits(offer, motifs, stages)
  }

  with_other_sizes(request).first_where(other => routes.any_stack_fits(other, motifs, stages))
}

// The nearest come first.
fn with_other_sizes(request: Request) -> List<Request> {
  claim every other in result { other.max_run == request.max_run }

  var candidates = List<(Int, Request)>()
  for chest_tenths in -3..=3 {
    for neck_tenths in -3..=3 {
      for depth_tenths in -3..=3 {
        chest = Stitches.of(request.chest + request.chest * chest_tenths / 10) else continue
        neck = Stitches.of(request.neck + request.neck * neck_tenths / 10) else continue
        depth = Rounds.of(request.depth + request.depth * depth_tenths / 10) else continue
        distance = chest_tenths.abs() + neck_tenths.abs() + depth_tenths.abs()
        if neck <= chest {
          candidates.push((distance, Request { ..request, chest, neck, depth }))
        }
      }
    }
  }

  candidates.sort_by(((distance, _)) => distance)
  candidates.map(((_, candidate)) => candidate)
}

fn longer_run(request: Request, collection: [Motif], plan: Plan) -> Request? {
  claim if result is some(offer) { has_a_stack(offer, collection, plan) }

  for max_run in longer_runs(request, collection, plan) {
    candidate = Request { ..request, max_run }
    if works(candidate, collection, plan) { return candidate }
  }

  none
}

pub fn works(request: Request, collection: [Motif], plan: Plan) -> Bool {
  claim result == has_a_stack(request, collection, plan)

  routes.any_stack_fits(request, allowed_sizes(collection, plan, request.max_run), plan.stages)
}

// The runs at which more motifs are allowed, from the shortest. A spaced motif's can be longer than
// --max-run takes, but then it's wider than any yoke.
fn longer_runs(request: Request, collection: [Motif], plan: Plan) -> List<Int> {
  var runs = collection
    .filter(motif => plan.might_use(motif))
    .map(motif => motif.longest_run())
    .filter(run => request.max_run < run <= max_stitches)
    .sorted()
  runs.dedup()
  runs
}
