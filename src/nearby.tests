import random
import ./design { designed }
import ./model
import ./random_jobs { Job }
import ./samples { any_bands, drawn }

test "counts that a wide motif just misses" {
  motifs = [drawn("wide", "#.#.#.#.#.#. .#.#.#.#.#.#"), drawn("long runs", "#...")]
  request = Request { chest: 46, neck: 40, depth: 6, max_run: 2 }
  expect designed(request, motifs) is none
  expect workable(request, motifs, any_bands)
    == [Request { ..request, chest: 48 }, Request { ..request, max_run: 3 }]
}

test "a yoke that's too steep is offered more rounds" {
  motifs = [drawn("checks", "#. .#")]
  request = Request { chest: 200, neck: 40, depth: 4, max_run: 5 }
  [offer] = workable(request, motifs, any_bands) else panic("expected one offer")
  expect offer.depth > 4 and offer == Request { ..request, depth: offer.depth }
  expect not model.fits(Request { ..request, depth: offer.depth - 1 }, motifs)
}

test "offers stay inside the ranges that the command takes" {
  motifs = [drawn("checks", "#. .#")]
  expect workable(Request { chest: 1, neck: 1, depth: 1, max_run: 1 }, motifs, any_bands).is_empty()
  expect workable(Request { chest: 2000, neck: 2000, depth: 1, max_run: 1 }, motifs, any_bands)
    == [Request { chest: 2000, neck: 2000, depth: 4, max_run: 1 }]
}

test "a run that's spaced past the longest that the command takes isn't offered" {
  motifs = [drawn("widest", "#{".".repeat(1999)}").spaced(12)]
  request = Request { chest: 24, neck: 24, depth: 3, max_run: 5 }
  expect workable(request, motifs, any_bands).is_empty()
}

test "if no small change is enough, a larger one is offered" {
  motifs = [drawn("wide", "#.".repeat(25))]
  request = Request { chest: 160, neck: 160, depth: 5, max_run: 5 }
  expect workable(request, motifs, any_bands) == [Request { ..request, chest: 208 }]
}

test "a yoke that needs a few stitches and a few rounds changed is offered both" {
  motifs = [drawn("large", "{"#.".repeat(11)} ".repeat(15))]
  request = Request { chest: 297, neck: 114, depth: 64, max_run: 5 }
  expect model.fits(Request { chest: 295, neck: 118, depth: 61, max_run: 5 }, motifs)
  expect workable(request, motifs, any_bands).size == 1
  check_offers(request, motifs)
}

fn distance(one: Request, other: Request) -> Int {
  (one.chest - other.chest).abs() + (one.neck - other.neck).abs()
}

fn search_finds(request: Request, motifs: [Motif], plan: Plan) -> Bool {
  routes.any_stack_fits(request, model.usable(motifs, plan, request.max_run), plan.stages)
}

// Checks the offers for a request that nothing fits against NOTES.md.
fn check_offers(request: Request, motifs: [Motif], plan: Plan = any_bands) {
  offers = workable(request, motifs, plan)
  expect Set.of(offers).size == offers.size
  for offer in offers {
    expect model.fits(offer, motifs, plan) and designed(offer, motifs, plan) is not none
  }

  counts = offers.filter(
    offer => offer == Request { ..request, chest: offer.chest, neck: offer.neck }
      and distance(request, offer) <= 24
  )
  expect counts.size <= 3 and counts.map(offer => distance(request, offer)).is_sorted()
  check_none_nearer(
    request,
    motifs,
    plan,
    counts.first().map(offer => distance(request, offer)) else 25,
  )

  depth = List
    .filled_by(500, at => Request { ..request, depth: at + 1 })
    .sorted_by(other => ((other.depth - request.depth).abs(), -other.depth))
    .first_where(other => search_finds(other, motifs, plan))
  run = List
    .filled_by(24, at => Request { ..request, max_run: request.max_run + at + 1 })
    .first_where(other => search_finds(other, motifs, plan))
  var expected = counts
  if depth is some(offer) { expected.push(offer) }
  if expected.all(offer => change(request, offer) > 12)
      and nearest_close(request, motifs, plan) is some(offer) {
    expected.push(offer)
  }

  if expected.is_empty() and nearest_resized(request, motifs, plan) is some(offer) {
    expected.push(offer)
  }

  if run is some(offer) { expected.push(offer) }
  if expected.is_empty() {
    check_with_a_longer_run(request, motifs, plan, offers)
  } else {
    expect offers == expected
  }
}

// The offers have to be those that she'd get by asking again, with the next run that allows more.
fn check_with_a_longer_run(request: Request, motifs: [Motif], plan: Plan, offers: [Request]) {
  allowed = model.usable(motifs, plan, request.max_run).size
  longer = List
    .filled_by(24, at => Request { ..request, max_run: request.max_run + at + 1 })
    .first_where(other => model.usable(motifs, plan, other.max_run).size > allowed)
  if longer is some(again) {
    expect offers == workable(again, motifs, plan)
    check_offers(again, motifs, plan)
  } else {
    expect offers.is_empty()
  }
}

fn change(one: Request, other: Request) -> Int {
  distance(one, other) + (one.depth - other.depth).abs()
}

fn nearest_close(request: Request, motifs: [Motif], plan: Plan) -> Request? {
  usable = model.usable(motifs, plan, request.max_run)
  var found = List<Request>()
  for choice in 0..25 * 25 * 25 {
    chest = request.chest + choice / 625 - 12
    neck = request.neck + choice / 25 % 25 - 12
    depth = request.depth + choice % 25 - 12
    if not (1 <= neck <= chest and depth >= 1) { continue }
    other = Request { ..request, chest, neck, depth }
    if change(request, other) <= 12 and routes.any_stack_fits(other, usable, plan.stages) {
      found.push(other)
    }
  }

  found.min_by(other => change(request, other))
}

fn nearest_resized(request: Request, motifs: [Motif], plan: Plan) -> Request? {
  var found = List<(Int, Request)>()
  for choice in 0..7 * 7 * 7 {
    tenths = [choice / 49 - 3, choice / 7 % 7 - 3, choice % 7 - 3]
    chest = request.chest + request.chest * tenths[0] / 10
    neck = request.neck + request.neck * tenths[1] / 10
    if neck > chest { continue }
    other = Request {
      ..request,
      chest,
      neck,
      depth: request.depth + request.depth * tenths[2] / 10,
    }

    if search_finds(other, motifs, plan) { found.push((tenths.sum(tenth => tenth.abs()), other)) }
  }

  found.min_by(((tenths, _)) => tenths).map(((_, other)) => other)
}

fn check_none_nearer(request: Request, motifs: [Motif], plan: Plan, limit: Int) {
  usable = model.usable(motifs, plan, request.max_run)
  for chest in max(request.chest - limit, 1)..request.chest + limit {
    for neck in 1..=chest {
      other = Request { ..request, chest, neck }
      if distance(request, other) < limit {
        expect not routes.any_stack_fits(other, usable, plan.stages)
      }
    }
  }
}

test "every offer works, and is the nearest of its kind" {
  set_time_limit(120s)
  for job in random_jobs.small(300) {
    if not model.fits(job.request(), job.motifs()) { check_offers(job.request(), job.motifs()) }
  }
}

test "every offer for any small job works, and is the nearest of its kind" (job: Job) {
  set_time_limit(120s)
  if not model.fits(job.request(), job.motifs()) { check_offers(job.request(), job.motifs()) }
}

test "every offer for a sweater works, and is the nearest of its kind" {
  set_time_limit(120s)
  var refused = 0
  for seed in 0..100 {
    job = random_jobs.sweater(seed)
    if model.fits(job.request, job.motifs) { continue }
    refused += 1
    check_offers(job.request, job.motifs)
  }

  expect refused > 25
}

test "every offer works with my bands, and is the nearest that does" {
  set_time_limit(120s)
  var refused = 0
  for seed, job in random_jobs.small(120) {
    request = Request { ..job.request(), max_run: 4 + seed % 6 }
    plan = random_jobs.plan_for(job.motifs(), seed)
    if model.fits(request, job.motifs(), plan) { continue }
    refused += 1
    check_offers(request, job.motifs(), plan)
  }

  expect refused > 50
}

test "a motif that I named isn't mistaken for another of its size" {
  motifs = ["a", "b", "c", "d"].map(name => drawn(name, "#."))
  request = Request { chest: 24, neck: 24, depth: 4, max_run: 1 }
  expect workable(request, motifs, Plan([:named("c"), :named("b")], []))
    == [Request { ..request, depth: 5 }]
}

test "a knitter who's close to a yoke that fits gets an offer, however short her run" {
  set_time_limit(120s)
  var rng = random.new(1), refused = 0
  for job in random_jobs.small(200) {
    (good, motifs) = (job.request(), job.motifs())
    if not model.fits(good, motifs) { continue }
    neck = good.neck - rng.below(5)
    asked = Request {
      chest: max(good.chest - rng.below(5), neck),
      neck,
      depth: max(good.depth + rng.below(9) - 4, 1),
      max_run: 1 + rng.below(3),
    }

    if model.fits(asked, motifs) { continue }
    refused += 1
    offers = workable(asked, motifs, any_bands)
    expect offers.size > 0 and offers.all(offer => model.fits(offer, motifs))
  }

  expect refused > 25
}
